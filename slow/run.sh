#!/bin/sh
# Runs the checks that are too slow or too large for the gate. They take a few minutes in all.
set -eu
cd "$(dirname "$0")/.."
stet build -o tmp/trays
stet build slow/even_spread.stet -o tmp/even_spread
stet build test/best_mix.stet -o tmp/best_mix
cd tmp
export PROGRAM="$PWD/trays"

./even_spread

# This checks the busy morning's mix against every other that its roomy oven could bake, in 2 GB.
./best_mix ../test/mornings/busy.json
