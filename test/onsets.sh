#!/bin/sh
# Runs the long tests of how storms begin, as an optimized build.
set -e
work=$(mktemp -d)
trap 'rm -rf "$work"' EXIT

stet build soak/storm_recovery.stet -o "$work/program"
"$work/program"
