#!/bin/sh
# Checks that the optimized code still gives every answer that it gave before it was tuned: with and
# without AVX-512, and in each build with both :wide and :narrow. The digests are from that first
# version.
set -e
work=$(mktemp -d)
trap 'rm -r "$work"' EXIT

cat > "$work/expected.txt" <<'END'
whistles: dab4d744088cd904
384 x 270 x 6: 833ca03aadd18544
257 x 256 x 128 x 12: 5b52f1f596c20164
0 samples of noise: 90ceba1186012360
300 samples of noise: 90ceba1186012360
1000000 samples of noise: abd9a50fed7a84dc
a second at 8 kHz: fcb23d76407979f0
1 x 1: d93618a79684ddc0
7 x 2: 9337ba570c2648e0
16 x 16 x 16 x 4: d8730bab41268100
65535 x 1: 63552c923792f7e4
1 x 65535: 8bd731b9f7551f90
8000 x 8000: ed0481ac00a69654
END

for flags in "" --no-avx512; do
  stet build bench/load.stet $flags -o "$work/load"
  for vectors in "" --narrow; do
    echo "load $flags $vectors"
    "$work/load" $vectors > "$work/answers.txt"
    "$work/load" unusual $vectors >> "$work/answers.txt"
    diff "$work/expected.txt" "$work/answers.txt"
  done
done
