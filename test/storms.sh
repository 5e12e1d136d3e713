#!/bin/sh
sh soak/run.sh soak/storm_recovery.stet soak/storm_backlog.stet
