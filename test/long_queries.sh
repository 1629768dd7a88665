#!/bin/sh
# `stet test` wouldn't optimize this program, and its limits are on time, so it's built here.
set -e
stet build timed/long_queries.stet -o tmp/long_queries
tmp/long_queries
