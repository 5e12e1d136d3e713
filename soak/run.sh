#!/bin/sh
# Runs each program as an optimized build, which also uses real vector instructions. Start it from
# the project's top, as in `sh soak/run.sh soak/wraps.stet`.
set -e
work=$(mktemp -d)
trap 'rm -rf "$work"' EXIT

for program in "$@"; do
  stet build "$program" -o "$work/program"
  "$work/program"
done
