# Reviews

## 2027-01-07, at ef8a53f
I called the built library with made-up sound, with and without AVX-512.

**No fault found in:**
- 2,000 random networks, up to 65,535 wide and with extreme inputs, against plain multiplication, both `:wide` and `:narrow`. Their images were refused when cut, doubled, or given an extra or an impossible byte.
- Clean whistles at six fifths of least volumes from 1 to 27,300, and ones at four fifths with an offset and loud hum.
- 60,000 cuckoo's calls, 20,000 wavering held notes, 8,000 songs, and 2,000 jumbled streams in pieces of different sizes.
- 12,000 recordings, clean, clipped, or with noise, a whine, a beep or an echo. It missed 29, and got none wrong. A recording of 25 minutes takes 0.06 s, or 0.35 s as a stream.

Below, the tunes and pauses are those of TICKET.md's cases, and the least volume is 2,000 unless it says otherwise.

### Bugs, worst first
**1. After a whistle with a soft end, sound under the least volume loses the command or changes it.** The stream is 3 s long. Its whistle lasts from 1 s to 1.5 s at amplitude 2,400. It rises evenly from zero over its first 0.1 s, and falls evenly to zero over its last 0.1 s. Alone, each of the six is obeyed, from 16,128 to 23,936.

| Add | Right answer | What it did |
|-|-|-|
| To `come`, a 1,000 Hz beep of amplitude 1,200, from 1.6 s to 1.75 s | `come` | **`flap`** from 16,128 to 28,032 |
| To any of the six, a 1,400 Hz beep of amplitude 1,200, from 1.7 s to 1.9 s | That command | Nothing, for all six |
| To any of the six, a `stay` of amplitude 600 that falls 5 semitones to 1,950 Hz, from 1.7 s to 2.2 s | That command | Nothing, for all six |

The ticket and README.md say that sound under the least volume counts as silence. Neither of README.md's exceptions lets it make another command, and rule 8 prefers a miss. If the whistle starts and stops abruptly, every row gets the right answer.

It isn't rare. With a beep of amplitude 1,200 at a random pitch, within 0.35 s before or after such a whistle in a random key, 3,649 of 3,970 commands were lost and 51 were wrong. With abrupt ends, none of 4,030 was. A whistle of 3,000 also gives `flap` in the first row. With ends of 0.05 s, quiet whistling of 1,200 or 1,600 nearby loses about 30% of whistles of 2,400, where README.md gives 3 to 5%. I didn't see it at an amplitude of 6,000.

**2. A `preen` that sinks under the least volume is obeyed as `flap`.** Each of these comes after a pause, and is `preen` with no least volume.
- It lasts 1.5 s. Its amplitude falls in a straight line from 8,000 to 1,000 over the first half, and stays there. The least volume is 1,400. It reported `flap` from 8,064 to 19,328.
- It lasts 1 s. Its amplitude is 3,000 until 0.45 s, falls evenly in decibels to 1,800 by 0.48 s, and stays there. It reported `flap` from 8,064 to 15,616.

The right answer is `preen` or nothing. The first is within README.md's limit for a fade, and README.md says that a tune that gradually sinks under the least volume is still followed. In the second, rule 8 prefers a miss. It takes a narrow range of volumes and times: 7 of 20,000 random fades, and 6 of 8,000 random drops.

**3. A quiet whine lifts a whistle of four fifths over the least volume.** Play a pause, `preen` at amplitude 1,600, and a pause, with a 1,200 Hz sine of amplitude 700 throughout. Nothing should be reported, by rule 17 and the ticket's must-hold 1, and since each sound is under the least volume. It reported `preen` from 7,936 to 16,128. `flap` is reported too with a whine of 1,000 at 1,000 Hz, and `bow` with one of 1,000 at 1,400 Hz. In random keys it's rare, and I didn't see it with a whine of up to a third of the whistle. NOTES.md only asks about an echo.

### For the owner to decide
README.md or NOTES.md names the first four. I saw each of them.
- **An echo changes a whistle's volume.** An echo of a quarter, 328 samples late, loses a `chime` of 2,400. One 99 samples late got a `chime` of 1,600 reported, against rule 17 (1.06 s, falling 8.6 semitones to 808 Hz). That was 1 of 38,000 tries.
- **A least volume can get part of a song obeyed.** `come` at 6,000 and then five `flap`s at 1,200, with rests of 0.1 s, is `come`. With no least volume, it's ignored.
- **Quiet whistling can stop a command.** One quiet tune within 0.4 s of an abrupt whistle lost about 1 in 100.
- **Half a whistle can be obeyed.** A `flap` of 6,000 whose second half suddenly drops to 300, in noise of 600, is `come`, both as a recording and in a stream.
- **A knock that rings isn't ignored.** README.md promises to listen through "knocks of up to 50 ms", while the stream's ticket spoke only of noise. A 1,000 Hz ring of 30,000 that lasts 50 ms, dies by a factor of e every 20 ms and comes 0.2 s after the whistle loses all six commands, with no least volume. Such a ring before a `flap` can make it `preen`. One that dies by e every 15 ms does no harm.
- **A very faint whine and beep together can lose a command,** even far under the least volume. `come` from 1 s is lost with a 1,400 Hz whine of 60 throughout and a 1,600 Hz beep of 120 from 0.7 s to 0.8 s. Such pairs lost about 1 in 200. README.md only promises each alone.

## 2027-01-07, at 69c3f64
The review above looked mostly at the least volume, so this one sets none. I called the built library with made-up sound, both as a recording and as a stream.

**No fault found in:**
- 30,000 random networks, up to 65,535 layers deep, against plain arithmetic, with both `:wide` and `:narrow`, and with and without AVX-512. Each image was in read-only memory, and it, the inputs and the outputs lay against unreadable pages. Each unpacked and packed to the same bytes.
- README.md's three programs, an image as a `const` and by `embed`, and `Volume.of`, in an importing project.
- Whistles with overtones, vibrato, tremolo, clipping, rumble or up to 6 s of silence around them, and streams with knocks over and over. That was 5,000 of each, with at most 5 missed and none wrong.
- Staccato songs, songs of uneven volume, long fading tunes, bursts of colored noise, repeated beeps, tunes of under 2 semitones, and soft, uneven or wavering cuckoo's calls. That was about 8,000 of each, with none wrong.

Below, the tunes and pauses are those of TICKET.md's cases: amplitude 6,000, 0.5 s, and 9 semitones up from 1,000 Hz.

### Bugs, worst first
**4. A beep or an echo of a quarter changes or loses a whistle that has soft ends.** The sound is 2.5 s long, and its whistle lasts from 1 s to 1.5 s. Its volume rises evenly from zero at its start, and falls evenly to zero at its end, over the time in the first column. Alone, each of the six is obeyed both ways. The right answer is the command that was whistled.

| Ends | Whistle | Add | `hear` | A stream |
|-|-|-|-|-|
| 0.05 s | `come` | A 1,000 Hz beep of 1,500, from 1.6 s to 1.7 s | **`flap`** | `come` |
| 0.1 s | `come` | A 1,200 Hz beep of 1,500, from 1.6 s to 1.8 s | **`flap`** | **`flap`** from 16,128 to 28,800 |
| 0.05 s | `flap` | An echo of a quarter, 0.3 s later | **`preen`** | `flap` |
| 0.1 s | `flap` or `bow` | An echo of a quarter, 0.15 s later | Nothing | Nothing |
| 0.1 s | `come`, but held at 1,500 Hz | An 1,800 Hz beep of 1,500, from 1.55 s to 1.75 s | **`come`**, for a held note | **`come`** from 16,128 to 28,032 |

README.md says that both ways are reliable with a beep or an echo of up to a quarter, and so do rule 5 and the stream's ticket. README.md does warn that a tone may count as part of a whistle that fades to it. But these whistles are at full volume for all but their ends, no real whistle stops dead, and each beep comes after a silence. It isn't bug 1, since it needs no least volume, and happens at 6,000 and in recordings.

These are the shares of 2,000 random whistles of 0.3 to 1 s that weren't rightly obeyed, with a beep or an echo of a quarter within 0.3 s. The shares that were taken for another command are in brackets.

| Ends | Beep, `hear` | Beep, stream | Echo, `hear` | Echo, stream |
|-|-|-|-|-|
| Abrupt | None | None | 2% (0.1%) | None |
| 0.05 s | 23% (1%) | 2% (0.05%) | 33% (1.4%) | 2% (0.05%) |
| 0.1 s | 52% (2.4%) | 40% (0.8%) | 36% (1.7%) | 20% (1%) |

With a beep or an echo of a tenth, the worst of those is 5%.

**5. With two faint echoes, a stream obeys `preen` and then a `flap` that nobody whistled.** The stream is 3 s long, with `preen` from 0.5 s to 1 s. Add a copy of it at a fifth of the volume 0.25 s later, and another at a twentieth 0.7 s later. It reported `preen` from 8,064 to 16,000, and then **`flap` from 22,528 to 27,264**.

The right answer is `preen` alone, which is what it gives with either echo by itself. The second echo begins 0.2 s after the whistle's end, so it isn't one that "only begins after a whole pause", and NOTES.md says that a faint echo doesn't get obeyed. It also happens with one wall's echo and its repeat, at a fifth after 0.34 s and a twenty-fifth after 0.68 s. With a first echo within 0.3 s, and a second that begins within 0.3 s of the whistle's end, it happened for 110 of 10,000 random whistles. All were `preen`, so that's about 1 `preen` in 15.

**6. A stream obeys a held note if there's a faint whine or noise.** The stream is 1.4 s long, with a whine of amplitude 1,200 throughout, and a perfectly steady note of amplitude 6,000. Both are sines that start at phase zero.

| The note | The whine | What it reported |
|-|-|-|
| 1,440 Hz, for 0.28 s from 0.51 s | 780 Hz | **`preen`** from 8,064 to 12,672 |
| 1,360 Hz, for 0.26 s from 0.51 s | 840 Hz | **`flap`** from 8,064 to 12,416 |
| 1,080 Hz, for 0.27 s from 0.505 s | 1,530 Hz | **`bow`** from 8,064 to 12,544 |

The right answer is nothing, which is what `hear` gives. README.md says that a note that strays by under 2 semitones is ignored, and that a whine of a fifth is reliable. It's rare. Of 10,000 random notes of 0.2 to 0.5 s, 9 were obeyed with a whine of a fifth, 1 with a whine of a twentieth, and 5 with noise of a quarter. Of 60,000 short ones in silence, none was.

**7. `hear` ignores a short, clean whistle that fades gently.** The recording is a pause, a whistle of 0.27 s that fades evenly in decibels from 6,000 to 750, and a pause. It returned none for all six commands. It does the same at 0.2 s, and for a whistle of 0.2 s that only fades to a quarter, over its second half.

The right answer is the command, since README.md allows whistles from 0.2 s and fades to a thirtieth. A stream obeys all of these, and `hear` obeys the first at 0.26 s and 0.28 s. With random keys and starts, the fade to an eighth lost 27% of whistles of 0.2 s, and 9% of those of 0.25 s. If it's all in the second half, it lost 47% at 0.2 s and 13% at 0.35 s. None was lost from 0.4 s to 0.6 s, and none was taken for another command.

### For the owner to decide
- **A whistle that goes too high can be another command.** README.md gives the range as 700 to 2,650 Hz, but not what happens beyond it. In a stream, a `flap` whose low note is from 1,900 to 2,000 Hz is `preen`. And a song's first `flap` is obeyed if the five that follow, just as loud and with rests of 0.1 s, are above 3,200 Hz.
- **A repeating echo is obeyed again and again.** Take a `come` of 0.2 s whose echo repeats every 0.3 s, each a fifth of the last. A stream reports it three times in 3 s. The second echo does begin 0.4 s after the whistle, which README.md excuses, but the first is sounding in that pause.
- **A whine of a fifth loses a whistle with soft ends.** With ends of 0.1 s, a stream lost 23% and `hear` 9%. An earlier ticket accepted that for a whistle that fades to near a whine, but README.md's rates for a whine don't show it.
- **A beep or a whine in a `chime`'s rest can make it `stay`** in a recording, if it falls by 5 semitones. A beep of a quarter during a random whistle gave a wrong command for 8 of 5,000. README.md only names an echo or noise.
- **Speech may be obeyed.** A stream took 22 of 8,000 crudely made gliding vowels for commands. Nothing says what speech should do, and real speech hasn't been tried.
