#!/bin/sh
# Holds the optimized code's stack to the limits that README.md gives.
set -e
work=$(mktemp -d)
trap 'rm -r "$work"' EXIT

# Takes a name, a number of bytes and their limit. A missing number fails too.
check() {
  echo "$1: $2 bytes of stack, and the limit is $3"
  [ "$2" -gt 0 ]
  [ "$2" -le "$3" ]
}

stet build --lib c test/stack/probe.stet -o "$work"

# The compiler adds up each call's deepest frames, for any input and any x86-64 processor.
bound() { sed -n "s|^// $1 .* frames take about \([0-9]*\) bytes of stack.*|\1|p" "$work/probe.h"; }
check "run, at worst" "$(bound run)" 6144
check "hear, at worst" "$(bound hear)" 7168

# That's set by the versions for older processors, so the smaller ones are measured as they run.
cc -O2 -iquote "$work" test/stack/measure.c "$work/probe_rt.c" "$work/libprobe.a" -pthread \
  -o "$work/measure"
set -- $("$work/measure")
check "run, with :narrow" "$2" 2304
if grep -qs avx512_vbmi2 /proc/cpuinfo; then check "run, with AVX-512" "$1" 3328; fi
