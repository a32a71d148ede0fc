#!/bin/sh
# Runs long series through an optimized build. A search that went quadratic would take hours.
set -e
stet build bench/main.stet -o tmp/bench
timeout 120 tmp/bench 500000
