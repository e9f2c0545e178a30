#!/bin/sh
# Runs the optimized code, with its real vector instructions, at the size that SPEC.md speaks of.
set -e
work=$(mktemp -d)
trap 'rm -r "$work"' EXIT

stet build bench/main.stet -o "$work/bench"
stet build demo/main.stet -o "$work/demo"

# This fails if any output differs from plain multiplication.
"$work/bench" > "$work/bench.txt"
cat "$work/bench.txt"

"$work/demo" 45000 > "$work/demo.txt"
cat "$work/demo.txt"

# Each of the nine rows has 5,000 sounds. None may be taken for the wrong command, and at most 1% of
# a command's whistles may be ignored.
awk '
  /^played/ { for (i = 2; i <= NF; i++) answer[i] = $i; in_table = 1; next }
  NF == 0 { in_table = 0 }
  in_table {
    rows++
    right = $1 ~ /^(hiss|one_note|trill)$/ ? "ignored" : $1
    for (i = 2; i <= NF; i++) {
      if (answer[i] == right ? $i < 4950 : answer[i] != "ignored" && $i > 0) {
        print $1 " was answered with " answer[i] " " $i " times"
        failed = 1
      }
    }
  }
  END { exit failed || rows != 9 }
' "$work/demo.txt"

# In the stream, at least 99% of the whistles are obeyed, and at most 1 sound in 5,000 gets a wrong
# answer or a second one.
awk '
  /^streamed/ { for (i = 2; i <= NF; i++) answer[i] = $i; in_table = 1; next }
  NF == 0 { in_table = 0 }
  in_table {
    for (i = 2; i <= NF; i++) {
      total += $i
      if (answer[i] == $1) obeyed += $i; else if (answer[i] != "ignored") wrong += $i
    }
  }
  END { exit total < 45000 || obeyed < 29700 || wrong + total - 45000 > 9 }
' "$work/demo.txt"

# An hour of the stream may take 3 s.
awk '/^Listened/ { quick = $9 < 50 * $6 } END { exit !quick }' "$work/demo.txt"

# Each should take about a second or less, so ten leaves room for a slow machine.
packed_ms=$(sed -n 's/^packed: .* in \([0-9]*\) ms$/\1/p' "$work/bench.txt")
heard_ms=$(sed -n 's/^Heard .* in \([0-9]*\) ms,.*/\1/p' "$work/demo.txt")
[ "$packed_ms" -lt 10000 ]
[ "$heard_ms" -lt 10000 ]
