#!/bin/sh
# Plays the optimized code enough streams near their least volume to count its mistakes.
set -e
work=$(mktemp -d)
trap 'rm -r "$work"' EXIT

stet build test/rooms/least_volume.stet -o "$work/least_volume"
"$work/least_volume"
