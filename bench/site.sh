#!/bin/sh
# Runs cases of bench/site.stet, each against a server of its own. The arguments are the number of
# ads, the longest search and the mean sale to allow, in milliseconds, and the cases.
set -e
ads=$1 search=$2 sale=$3
shift 3
export PORT="${PORT:-8080}"
export URL="http://127.0.0.1:$PORT"
stet build bench/site.stet -o tmp/site
trap 'kill $server 2>/dev/null || true' EXIT
for case in "$@"; do
  echo "$case:"
  : >tmp/site.out
  timeout -k 10 900 tmp/site serve "$case" "$ads" "$search" "$sale" >tmp/site.out &
  server=$!
  until grep -q ready tmp/site.out; do
    kill -0 $server
    sleep 0.1
  done

  timeout 900 tmp/site call "$case" "$ads" "$search" "$sale"

  # The server has to be running still, and to stop cleanly.
  kill $server
  wait $server
done
