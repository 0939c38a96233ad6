#!/bin/sh
# Times solves in an optimized build. A .stet script here would get a development build.
set -eu

mkdir -p tmp
stet build bench/solving.stet -o tmp/solving
tmp/solving
