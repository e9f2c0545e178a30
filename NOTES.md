# Notes

## Rules that must always hold
1. A layer gives me exactly what plain integer multiplication would, whatever its width. Inputs have
   16 bits, sums have 32, and a layer has at most 65,535 inputs.
2. Each sum is shifted right and gets a bias, and is held to 0..32,767 if it feeds another layer.
   "Each layer's results" in SPEC.md are the sums before that step.
3. Any image that I packed is accepted, and its weights read back as I wrote them.
4. An image that's cut short, has inconsistent dimensions or has an impossible weight byte is
   refused when I load it, and never crashes the loader. A byte with a weight beyond the layer's
   last input is impossible. My program can only multiply by weights that `load` accepted.
5. The weights stay packed in read-only memory. Unless I ask for more, running a network takes one
   table and the activations, and nothing more. A short copy of the next inputs counts as
   activations. If I don't choose a way to multiply, run or listen, I get `:narrow`, and a run takes
   at most 2.25 KB of stack, table included.
6. A network of about 100,000 weights classifies tens of thousands of whistles in seconds.
7. The answers don't depend on my processor, or on whether I ask for `:wide` or `:narrow`.
8. Within the limits that README.md gives, the parrot obeys a clear whistle in spite of a much
   fainter echo, beep or whine, or a beep under the least volume. That goes too for a whistle whose
   ends each take up to 0.1 s, and up to a fifth of its length. It sits still for silence, for
   noise, and for much fainter echoes that begin before a whistle's pause is over.
9. How faint part of a whistle may be is the limit that README.md gives. Beyond it, missing a command
   is better than obeying the wrong one.
10. A clean cuckoo's call is obeyed as `chime` or ignored, and never taken for another command.
11. A stream's commands and their positions don't depend on how I cut it into pieces. They come in
    order and never overlap, so no whistle is obeyed twice.
12. No stream, however long or strange, crashes the parrot or makes it take more memory.
13. A whistle that never rises above four fifths of the least volume is never reported. Its volume
    is what reaches the microphone, with any echo or whine that sounds along with it.
14. A least volume may make the parrot miss a clean whistle that it would otherwise obey. Within the
    limits that README.md gives, it never makes it obey another command in its place.

## Other rules
- An image of under 11 bytes is reported as cut short, even if it doesn't begin like an image.
- A shift rounds down, so -7 shifted by 1 is -4.
- A tune that spans from 2 to 5 semitones may be either obeyed or ignored. Two held notes that fall
  with no rest between them may be `stay`, and two that rise may be `come`.
- At either end of a recording, sound that's at most a third as loud as its loudest 8 ms is left out,
  unless it's a clear tone that the whistle fades to. Even then it's left out if it's as loud at both
  ends, unless the volume rises gradually over the first eighth and falls gradually over the last.
- In a recording, a knock that's over a third as loud as the whistle counts as part of it, and often
  makes the parrot miss it. A much louder noise hides the whistle.
- The faint tones that were left out stop a command only if another command scores over half as much
  with all of them in, or with the nearer ones on one side. `whistle.features` gives just the grid
  without them.
- If a recorded whistle is barely above the background for all of its first or last twelfth, its grid
  is empty and it's ignored, since more of it may be hidden. That doesn't go for a soft end.
- Where either would do, a stream's whistle lasts 0.16 to 2.25 s, the first may start at 0.34 s, and
  it has to be about 5% above the least volume. One below an amplitude of 300 may be obeyed too.
- In a stream, noise that outlasts a knock and is over two fifths as loud as the whistle is no pause.
  It counts as part of the whistle, and often loses it.
- A fainter gliding tone, such as other whistling, loses a stream's command if it's in the pause
  before it, or is still going at the end of the pause after it and isn't its echo. One that's under
  the least volume only does if it could be more of the same tune.
- If a rise is ignored because a tone under the least volume follows it as a `preen`'s would, so is
  any whistle that starts within about 0.7 s of its end.
- A song's phrases that are suddenly under the least volume are silence, so a loud one between them
  may be obeyed.
- If an echo or a beep outlasts a whistle's pause, the next whistle needs a pause after that too,
  unless it's over two and a half times as loud.
- A stream stops reporting after 9 million years without a restart, so that its counts can't overflow.
