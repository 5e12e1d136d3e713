#!/bin/sh
# Runs the long tests of packets, as an optimized build.
set -e
work=$(mktemp -d)
trap 'rm -rf "$work"' EXIT

stet build soak/packets.stet -o "$work/program"
"$work/program"
