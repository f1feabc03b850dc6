#!/bin/sh
# Checks the mix that test/busy.sh pins against every other that its roomy oven could bake. That
# takes half a minute on four cores, and 2 GB, so the gate skips it.
set -eu
cd "$(dirname "$0")/.."
stet build -o tmp/trays
stet build test/best_mix.stet -o tmp/best_mix
cd tmp
PROGRAM="$PWD/trays" ./best_mix ../test/mornings/busy.json
