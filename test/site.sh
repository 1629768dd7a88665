#!/bin/sh
# This is slow/site.sh with fewer ads. The other scripts keep every core busy, so it allows more
# time, but still far less than merging or copying two million ads takes.
set -e
bench/site.sh 2000000 1000 25 long_ads slow_sales quick_sales
bench/site.sh 400000 1000 25 rush
