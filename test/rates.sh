#!/bin/sh
# Plays the optimized code enough sounds to count its mistakes, and fails if any trial has too many.
# It takes the names of the subjects to try, as in `test/rates.sh echoes fades`, or else tries all.
set -e
work=$(mktemp -d)
trap 'rm -r "$work"' EXIT

stet build test/rates/main.stet -o "$work/rates"
"$work/rates" "$@"
