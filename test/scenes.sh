#!/bin/sh
# Plays the optimized code enough whistles, among echoes, beeps and whines, to count its mistakes.
set -e
work=$(mktemp -d)
trap 'rm -r "$work"' EXIT

stet build test/scenes/main.stet -o "$work/scenes"
"$work/scenes"
