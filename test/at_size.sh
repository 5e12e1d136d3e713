#!/bin/sh
set -e
sh soak/run.sh soak/wraps.stet soak/sizes.stet soak/long_fade.stet soak/packets.stet

demo_output=$(sh soak/run.sh demo/main.stet)
echo "$demo_output" | grep -q 'frames arrived intact'
