# Notes

## Open questions about the spec
- **How wide is an "integer input"?** The spec doesn't say. Inputs have 16 bits and sums have 32,
  and a layer has at most 65,535 inputs, which is the most for which every sum still fits.
- **What happens between layers?** The spec doesn't say. Each exact sum is shifted right and gets a
  bias, and is held to 0..32,767 if it feeds another layer. "Each layer's results" is taken to mean
  the sums before that step.
- **Is a byte "impossible" if it has a weight beyond the layer's last input?** It's taken to be,
  since no writer makes one, and it suggests that the width is wrong.
- **What counts as "one table and the layers' activations"?** Every group that isn't all zeros gets
  a table of all 243 sums, which its weight bytes index. For speed, that table may be held as up to
  three planes of bytes, with a layer's unfinished sums in the same form. Those sums, and a copy of
  the next 64 inputs, are taken to be activations. They take about 2.3 KB for any network.
- **How faint may part of a whistle be?** The spec doesn't say. Rule 5 is taken to cover a whistle
  that stays clear of the noise, and above about 1/32 of its loudest. If it drops below that quickly
  or during a rest, it seems to have ended, and what's left can be obeyed as another command.

## Rules that must always hold
1. A layer gives me exactly what plain integer multiplication would, whatever its width.
2. The weights that I pack read back as I wrote them.
3. An image that's cut short, has inconsistent dimensions or has an impossible weight byte is
   refused when I load it, and never crashes the loader. Any image that I packed is accepted.
4. The weights stay packed in read-only memory. Running a network takes one table and the
   activations, including unfinished ones, and nothing more.
5. The parrot obeys the command that I whistled, and sits still for silence or noise.
6. A network of about 100,000 weights classifies tens of thousands of whistles in seconds.
7. The answers don't depend on my processor, or on whether I ask for `:wide` or `:narrow`.

## Other rules
- An image of under 11 bytes is reported as cut short, even if it doesn't begin like an image.
- A shift rounds down, so -7 shifted by 1 is -4.
- The parrot ignores a whistle that matches no template well, or that ties between two commands. It
  would rather miss a command than obey the wrong one.
- At either end of a recording, sound that's at most a third as loud as its loudest 8 ms is left out,
  unless it's a clear tone. So a much louder noise in the same recording hides the whistle.
- A quiet tone that's as loud at both ends of the recording is taken for a whine in the background,
  and is left out. If the whistle covers one end, such a whine counts as part of the tune.
- If a whistle is barely above the background a twelfth of the way in from either end, its grid is
  empty and it's ignored, since more of it may be hidden.
