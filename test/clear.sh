#!/bin/sh
# Plays the optimized code enough clear whistles, as recordings and as streams, to count its mistakes.
set -e
work=$(mktemp -d)
trap 'rm -r "$work"' EXIT

stet build test/rates/clear.stet -o "$work/clear"
"$work/clear"
