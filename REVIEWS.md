# Reviews

## 2027-01-07, at ef8a53f
I called the built library with made-up sound, with and without AVX-512.

**No fault found in:**
- 2,000 random networks, up to 65,535 wide and with extreme inputs, against plain multiplication, both `:wide` and `:narrow`. Their images were refused when cut, doubled, or given an extra or an impossible byte.
- Clean whistles at six fifths of least volumes from 1 to 27,300, and ones at four fifths with an offset and loud hum.
- 60,000 cuckoo's calls, 20,000 wavering held notes, 8,000 songs, and 2,000 jumbled streams in pieces of different sizes.
- 12,000 recordings, clean, clipped, or with noise, a whine, a beep or an echo. It missed 29, and got none wrong. A recording of 25 minutes takes 0.06 s, or 0.35 s as a stream.

Below, the tunes and pauses are those of TICKET.md's cases, and the least volume is 2,000 unless it says otherwise.

### Bugs, worst first
**1. After a whistle with a soft end, sound under the least volume loses the command or changes it.** The stream is 3 s long. Its whistle lasts from 1 s to 1.5 s at amplitude 2,400. It rises evenly from zero over its first 0.1 s, and falls evenly to zero over its last 0.1 s. Alone, each of the six is obeyed, from 16,128 to 23,936.

| Add | Right answer | What it did |
|-|-|-|
| To `come`, a 1,000 Hz beep of amplitude 1,200, from 1.6 s to 1.75 s | `come` | **`flap`** from 16,128 to 28,032 |
| To any of the six, a 1,400 Hz beep of amplitude 1,200, from 1.7 s to 1.9 s | That command | Nothing, for all six |
| To any of the six, a `stay` of amplitude 600 that falls 5 semitones to 1,950 Hz, from 1.7 s to 2.2 s | That command | Nothing, for all six |

The ticket and README.md say that sound under the least volume counts as silence. Neither of README.md's exceptions lets it make another command, and rule 8 prefers a miss. If the whistle starts and stops abruptly, every row gets the right answer.

It isn't rare. With a beep of amplitude 1,200 at a random pitch, within 0.35 s before or after such a whistle in a random key, 3,649 of 3,970 commands were lost and 51 were wrong. With abrupt ends, none of 4,030 was. A whistle of 3,000 also gives `flap` in the first row. With ends of 0.05 s, quiet whistling of 1,200 or 1,600 nearby loses about 30% of whistles of 2,400, where README.md gives 3 to 5%. I didn't see it at an amplitude of 6,000.

**2. A `preen` that sinks under the least volume is obeyed as `flap`.** Each of these comes after a pause, and is `preen` with no least volume.
- It lasts 1.5 s. Its amplitude falls in a straight line from 8,000 to 1,000 over the first half, and stays there. The least volume is 1,400. It reported `flap` from 8,064 to 19,328.
- It lasts 1 s. Its amplitude is 3,000 until 0.45 s, falls evenly in decibels to 1,800 by 0.48 s, and stays there. It reported `flap` from 8,064 to 15,616.

The right answer is `preen` or nothing. The first is within README.md's limit for a fade, and README.md says that a tune that gradually sinks under the least volume is still followed. In the second, rule 8 prefers a miss. It takes a narrow range of volumes and times: 7 of 20,000 random fades, and 6 of 8,000 random drops.

**3. A quiet whine lifts a whistle of four fifths over the least volume.** Play a pause, `preen` at amplitude 1,600, and a pause, with a 1,200 Hz sine of amplitude 700 throughout. Nothing should be reported, by rule 17 and the ticket's must-hold 1, and since each sound is under the least volume. It reported `preen` from 7,936 to 16,128. `flap` is reported too with a whine of 1,000 at 1,000 Hz, and `bow` with one of 1,000 at 1,400 Hz. In random keys it's rare, and I didn't see it with a whine of up to a third of the whistle. NOTES.md only asks about an echo.

### For the owner to decide
README.md or NOTES.md names the first four. I saw each of them.
- **An echo changes a whistle's volume.** An echo of a quarter, 328 samples late, loses a `chime` of 2,400. One 99 samples late got a `chime` of 1,600 reported, against rule 17 (1.06 s, falling 8.6 semitones to 808 Hz). That was 1 of 38,000 tries.
- **A least volume can get part of a song obeyed.** `come` at 6,000 and then five `flap`s at 1,200, with rests of 0.1 s, is `come`. With no least volume, it's ignored.
- **Quiet whistling can stop a command.** One quiet tune within 0.4 s of an abrupt whistle lost about 1 in 100.
- **Half a whistle can be obeyed.** A `flap` of 6,000 whose second half suddenly drops to 300, in noise of 600, is `come`, both as a recording and in a stream.
- **A knock that rings isn't ignored.** README.md promises to listen through "knocks of up to 50 ms", while the stream's ticket spoke only of noise. A 1,000 Hz ring of 30,000 that lasts 50 ms, dies by a factor of e every 20 ms and comes 0.2 s after the whistle loses all six commands, with no least volume. Such a ring before a `flap` can make it `preen`. One that dies by e every 15 ms does no harm.
- **A very faint whine and beep together can lose a command,** even far under the least volume. `come` from 1 s is lost with a 1,400 Hz whine of 60 throughout and a 1,600 Hz beep of 120 from 0.7 s to 0.8 s. Such pairs lost about 1 in 200. README.md only promises each alone.
