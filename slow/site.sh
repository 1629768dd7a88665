#!/bin/sh
# Holds the server to README.md's promises, with ten million ads. The gate doesn't run this, so run
# it from the project's top, on four idle cores, after a change to the server or to upkeep.
exec bench/site.sh 10000000 250 1 long_ads slow_sales quick_sales quick_long_ads rush
