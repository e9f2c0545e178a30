#!/bin/sh
# Plays the optimized code enough whistles, among echoes, beeps and whines, to count its mistakes.
set -e
work=$(mktemp -d)
trap 'rm -r "$work"' EXIT

stet build test/scenes/main.stet -o "$work/scenes"
status=0
"$work/scenes" recorded &
"$work/scenes" streamed || status=1
wait $! || status=1
exit $status
