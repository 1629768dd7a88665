#!/bin/sh
# `stet test` wouldn't optimize this program, and its limit is on time, so it's built here.
set -e
stet build bench/two_points.stet -o tmp/two_points
tmp/two_points
