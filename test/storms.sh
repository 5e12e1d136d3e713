#!/bin/sh
# Runs the long tests of storms, as an optimized build.
set -e
work=$(mktemp -d)
trap 'rm -rf "$work"' EXIT

stet build soak/storm_backlog.stet -o "$work/program"
"$work/program"
