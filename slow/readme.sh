#!/bin/sh
# Releases README.md's server in a project of its own, and makes the requests that README.md shows.
# That proves the package again, so the gate doesn't run this. Run it from the project's top.
set -e
package=$PWD
folder=$(mktemp -d)
trap 'kill $server 2>/dev/null || true; rm -rf "$folder"' EXIT
cd "$folder"
stet new site server empty
cd site
stet add "$package" local/nearads
sed -n '/^\/\/ A web server that/,/^```/p' "$package/README.md" | sed '$d' >src/main.stet
stet release

export PORT="${PORT:-8080}"
timeout 60 out/main &
server=$!

# The arguments are the right reply, a path and curl's options.
expect() {
  right=$1 path=$2
  shift 2
  reply=$(curl -s --retry 5 --retry-connrefused "$@" "http://127.0.0.1:$PORT$path")
  [ "$reply" = "$right" ] || { echo "$path gave $reply, and not $right"; exit 1; }
}

search='/ads?x=0&y=0&word=bike&limit=2'
ad='{"id":60,"x":7,"y":0,"words":["bike"]}'
expect '{"ids":[10,20],"next":"0_0_4_20"}' "$search"
expect '{"ids":[30,40],"next":"0_0_16_40"}' "$search&after=0_0_4_20"
expect '{"number":0}' /ads/20 -X DELETE
expect '{"number":1}' /ads -X PUT -H 'content-type: application/json' -d "$ad"
expect '{"number":2}' /ads -H 'content-type: application/json' -d "$ad"
expect '{"state":"made"}' /changes/0
expect '{"state":"refused","why":"unknown_id"}' /changes/1
expect '{"state":"made"}' /changes/2
expect '{"ids":[10,30,40,50,60]}' '/ads?x=0&y=0&word=bike'
kill $server
wait $server
