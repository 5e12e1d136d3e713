#!/bin/sh
sh soak/run.sh soak/costs.stet soak/batches.stet
