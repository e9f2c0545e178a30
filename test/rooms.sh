#!/bin/sh
# Plays the optimized code enough streams, with knocks, hum and fainter sounds, to count its mistakes.
set -e
work=$(mktemp -d)
trap 'rm -r "$work"' EXIT

stet build test/rooms/main.stet -o "$work/rooms"
"$work/rooms"
