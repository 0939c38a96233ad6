#!/bin/sh
# Runs each program in bench/ in an optimized build. A .stet script here would get a development
# build, in which idmap checks a whole map at each addition and removal.
set -eu

mkdir -p tmp
for source in bench/*.stet; do
  program=tmp/$(basename "$source" .stet)
  stet build "$source" -o "$program"
  "$program"
done
