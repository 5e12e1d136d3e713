#!/bin/sh
# Runs the long tests and the storm demo as optimized builds, which also use real vector instructions.
set -e
work=$(mktemp -d)
trap 'rm -rf "$work"' EXIT

for program in soak/wraps soak/sizes soak/long_fade demo/main; do
  stet build "$program.stet" -o "$work/program"
  "$work/program" > "$work/output"
done

grep -q 'frames arrived intact' "$work/output"
