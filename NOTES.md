# Notes

## Rules that must always hold
1. A layer gives me exactly what plain integer multiplication would, whatever its width.
2. The weights that I pack read back as I wrote them.
3. An image that's cut short, has inconsistent dimensions or has an impossible weight byte is
   refused when I load it, and never crashes the loader. Any image that I packed is accepted.
4. The weights stay packed in read-only memory. Unless I ask for more, running a network takes one
   table and the activations, and nothing more. A short copy of the next inputs counts as
   activations. If I don't choose a way to multiply, run or listen, I get `:narrow`, and a run takes
   at most 2.25 KB of stack, table included.
5. The parrot obeys a clear whistle in spite of a much fainter echo, beep or whine, and still sits
   still for silence or noise.
6. A network of about 100,000 weights classifies tens of thousands of whistles in seconds.
7. The answers don't depend on my processor, or on whether I ask for `:wide` or `:narrow`.
8. How faint part of a whistle may be is the limit that README.md gives. Beyond it, missing a command
   is better than obeying the wrong one.
9. Inputs have 16 bits, sums have 32, and a layer has at most 65,535 inputs.
10. Each sum is shifted right and gets a bias, and is held to 0..32,767 if it feeds another layer.
    "Each layer's results" are the sums before that step.
11. A byte with a weight beyond the layer's last input is impossible.
12. A clean cuckoo's call is obeyed as `chime` or ignored, and never taken for another command.
13. The only weights that my program can multiply by are those of an image that `load` accepted.
14. A stream's commands and their positions don't depend on how I cut it into pieces.
15. Reported whistles come in order and never overlap, so none is obeyed twice.
16. No stream, however long or strange, crashes the parrot or makes it take more memory.
17. A whistle that never rises above four fifths of the least volume is never reported. Its volume
    is what reaches the microphone, with any echo or whine that sounds along with it.
18. A least volume of 0 is the same as none.
19. A whistle whose ends each take up to 0.1 s, and up to a fifth of its length, is obeyed in spite of
    a much fainter beep or echo, or a beep under the least volume.
20. Much fainter echoes that begin before a whistle's pause is over aren't obeyed as commands of their
    own.
21. A least volume may make the parrot miss a clean whistle that it would otherwise obey, but never
    makes it obey another command in its place.

## Other rules
- An image of under 11 bytes is reported as cut short, even if it doesn't begin like an image.
- A shift rounds down, so -7 shifted by 1 is -4.
- The parrot ignores a whistle that matches no template well, or that ties between two commands. It
  would rather miss a command than obey the wrong one.
- At either end of a recording, sound that's at most a third as loud as its loudest 8 ms is left out,
  unless it's a clear tone that the whistle fades to. So a much louder noise in the same recording
  hides the whistle.
- The faint tones that were left out stop a command only if another command scores over half as much
  with all of them in, or with the nearer ones on one side. `whistle.features` gives just the grid
  without them.
- A quiet tone that's as loud at both ends of the recording is left out even if the whistle fades to
  it, unless the volume rises gradually over the first eighth and falls gradually over the last.
- In a recording, a knock that's over a third as loud as the whistle counts as part of it, and often
  makes the parrot miss it.
- A tune that spans from 2 to 5 semitones may be either obeyed or ignored.
- Two held notes that fall with no rest between them may be `stay`, and two that rise may be `come`.
- If a recorded whistle is barely above the background for all of its first or last twelfth, its grid
  is empty and it's ignored, since more of it may be hidden. That doesn't go for a soft end.
- In a stream, a rest of up to 0.3 s is inside a whistle, and a pause of 0.4 s separates two. A whistle
  needs a pause on both sides, and is reported within 0.5 s of its end.
- A stream's whistles of 0.2 to 2 s are obeyed, each at its own volume from an amplitude of 300 up, if
  it's loud enough for the least volume. No part of a tune of over 2.5 s is, and nor is a whistle that
  starts in the first 0.3 s.
- Each stream has its own least volume, an amplitude from 0 to 32,767 that's 0 by default. No other
  value is accepted. Any sound that's quieter counts as silence.
- In any key, a clean, steady whistle of at least six fifths of the least volume is treated as if there
  were none, with the same start and end, and as soon. An offset, hum, or a knock in a pause doesn't
  make a whistle count as louder.
- Where either would do, a whistle has to be about 5% above the least volume. A least volume that's
  out of range panics.
- A restart drops any unreported whistle, and then behaves exactly as a new stream with the same least
  volume.
- Knocks, an offset, hum, and a faint echo, beep, whine or noise don't lose a stream's commands,
  interrupt its pauses or get obeyed.
- By default a stream keeps at most 4 KB between pieces, and allocates nothing after it's set up.
- Where either would do, a stream's pause takes about 0.36 s, a whistle lasts 0.16 to 2.25 s, and the
  first may start at 0.34 s. A whistle below an amplitude of 300 may be obeyed too.
- In a stream, noise that outlasts a knock and is over two fifths as loud as the whistle is no pause.
  It counts as part of the whistle, and often loses it.
- A fainter gliding tone, such as other whistling, loses a stream's command if it's in the pause
  before it, or is still going at the end of the pause after it and isn't its echo. One that's under
  the least volume only does if it could be more of the same tune.
- If a rise is ignored because a quiet one follows it as a `preen`'s would, so is any whistle that
  starts within about 0.7 s of its end.
- A song's phrases that are suddenly under the least volume are silence, so a loud one between them
  may be obeyed.
- If an echo or a beep outlasts a whistle's pause, the next whistle needs a pause after that too,
  unless it's over two and a half times as loud.
- A stream stops reporting after 9 million years without a restart, so that its counts can't overflow.
