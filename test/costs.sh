#!/bin/sh
# Runs the long measurements of what frames cost, as optimized builds.
set -e
work=$(mktemp -d)
trap 'rm -rf "$work"' EXIT

for program in soak/costs soak/batches; do
  stet build "$program.stet" -o "$work/program"
  "$work/program"
done
