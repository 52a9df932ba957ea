#!/bin/sh
# The limits are for an optimized build, which a script that's written in Stet doesn't get.
set -e
mkdir -p tmp
stet build limits/main.stet -o tmp/limits
tmp/limits
