#!/bin/sh
# Holds the optimized code's stack, and a stream's memory, to the limits that README.md gives.
set -e
work=$(mktemp -d)
trap 'rm -r "$work"' EXIT

# Takes a name, a number of bytes and their limit. A missing number fails too.
check() {
  echo "$1: $2 bytes of stack, and the limit is $3"
  [ "$2" -gt 0 ]
  [ "$2" -le "$3" ]
}

# The compiler adds up each call's deepest frames, for any input and any x86-64 processor.
bound() { sed -n "s|^// $2 .* frames take about \([0-9]*\) bytes of stack.*|\1|p" "$work/$1.h"; }

# Checks what a call takes as it runs on this processor.
measure() { check "$1, $2 $flags" "$("$work/measure" "$1" "$2")" "$3"; }

stet build --lib c test/stack/default.stet -o "$work"
check "run, default, at worst" "$(bound default run)" 2304

for flags in --no-avx512 ""; do
  stet build --lib c test/stack/probe.stet $flags -o "$work"
  cc -O2 -iquote "$work" test/stack/measure.c "$work/probe_rt.c" "$work/libprobe.a" -pthread \
    -o "$work/measure"
  measure multiply default 2304
  measure run default 2304
  measure hear default 3072
  measure listen default 3072
done

if grep -qs avx512_vbmi2 /proc/cpuinfo; then measure run wide 3328; fi
check "run, wide, at worst" "$(bound probe run)" 6144
check "hear, wide, at worst" "$(bound probe hear)" 7168
check "listen, wide, at worst" "$(bound probe listen)" 7168

# A stream fits in 4 KB, and listening and restarting add nothing to that.
kept=$("$work/measure" heap 0)
echo "a stream keeps $kept bytes, and the limit is 4096"
[ "$kept" -gt 0 ]
[ "$kept" -le 4096 ]
[ "$("$work/measure" heap 1000)" -eq "$kept" ]
