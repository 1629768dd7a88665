#!/bin/sh
# README.md's server has to be the one that's tested, apart from how it imports the package.
set -e
sed -n '/^\/\/ A web server that/,/^```/p' README.md |
  sed -e '$d' -e 's|^import local/nearads |import nearads |' |
  diff - demo/server.stet
