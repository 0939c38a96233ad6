#!/bin/sh
# Times merges in an optimized build. A .stet script here would get a development build, in which
# idmap checks a whole map at each addition and removal.
set -eu

mkdir -p tmp
stet build bench/merging.stet -o tmp/merging
tmp/merging
