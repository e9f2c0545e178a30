# parrot
This package lets a clockwork parrot with very little memory obey six whistled commands. You give it a recording or a microphone's samples, and it tells you which command was whistled.

It does that with a neural network whose weights are all -1, 0 or 1, and you can run such networks of your own too. The weights are stored five to a byte, and stay packed in read-only memory. For each group of five inputs, the package builds a table of their 243 signed sums, and looks up each output's weight byte in it.

The arithmetic is [proved](#whats-proved) to be exact. How well the parrot hears is [only tested](#whats-only-tested), and only on made-up sound, so read [its limits](#the-limits-of-hearing) before you rely on it.

## Recognizing a whistle
Add the package to your project with `stet add PATH_TO_THIS_FOLDER toys/parrot`. This program makes up a rising whistle, and plays it to the parrot as a recording and then as a stream.
```stet
import math { tau }
import toys/parrot/whistle

// Half a second that rises from 1,000 to 1,700 Hz, between two pauses.
fn rising_whistle() -> List<i16> {
  pause = List.filled(8000, i16(0))
  var phase = 0.0
  rise = List.filled_by(8000, at => {
    phase += tau * (1000.0 + 700.0 * F64(at) / 8000.0) / F64(whistle.sample_rate)
    i16((6000.0 * phase.sin()).to_int_clamped(-6000, 6000))
  })

  pause + rise + pause
}

fn main() {
  sound = rising_whistle()

  var listener = whistle.Listener.new()  // Allocates all of its memory, once.
  Console.print(listener.hear(sound)?.name else "ignored")

  var stream = whistle.Stream.new()
  for piece in sound.chunks(256) {  // In place of the microphone's next samples.
    stream.listen(piece, report => {
      Console.print("{report.command.name} from {report.start} to {report.end}")
    })
  }
}
```
It prints:
```text
come
come from 8064 to 16000
```
Samples are at 16 kHz. A whistle can be in any key between about 700 and 2,650 Hz, and should span 5 to 13 semitones and last at least 0.2 s. The parrot would rather miss a command than obey the wrong one, so it ignores a whistle that matches no command well, or that ties between two.

| Command | Whistle |
|-|-|
| `come` | A rise |
| `stay` | A fall |
| `flap` | Up, and then down |
| `bow` | Down, and then up |
| `chime` | A cuckoo's call: high, a rest, low |
| `preen` | A wolf whistle |

| Call | What it does |
|-|-|
| `Listener.new(vectors = :narrow)` | Sets up a listener for recordings. `:wide` gives the same answers (see [Memory and speed](#memory-and-speed)). |
| `listener.hear(recording)` | Returns the command in a recording of one whistle, or none. The samples have to be centered on zero. |
| `Stream.new(vectors = :narrow, least_volume = 0)` | Sets up a stream. |
| `stream.listen(piece, obey)` | Takes the next samples, of any number, and keeps no hold on your buffer. It calls `obey` with a `Report` for each command, once and in order. |
| `stream.restart()` | Drops any unreported whistle, and behaves from then on as a new stream with the same least volume. |
| `features(recording, edit grid)` | Draws a recording as the parrot's network sees it, in 16 slices of time by 24 semitones. |

In a stream, a whistle lasts up to 2 s, may have rests of up to 0.3 s, and needs a pause of 0.4 s on both sides. Its report comes about 0.37 s after its end. The report's `start` and `end` count samples from the stream's beginning.

By default the parrot obeys a whistle however faint it is, even from the next room. To have a stream treat quieter sound as silence, give it a **least volume**, as in `Stream.new(least_volume: 2000)`. That's an amplitude from 0 to 32,767, and 0 shuts nothing out. Any other value panics, so check a number from outside with `whistle.Volume.of(number)`, which returns none if it's out of range.

## Running a network of your own
```stet
import toys/parrot { Neuron, PlainLayer, Runner }

fn main() {
  rom = parrot.pack([
    PlainLayer {
      neurons: [
        Neuron { weights: [1, 0, 0, 0, -1, 1, 1] },
        Neuron { weights: [0, -1, 0, 0, 0, 0, -1], bias: 10 },
      ],
    },
  ])

  network = parrot.load(rom)        // Checks the image, and borrows it.
  var runner = Runner.new(network)  // Allocates the working memory, once.
  var outputs = [i32(0); 2]
  runner.run([1, 2, 3, 4, 5, 6, 7], edit outputs)
  Console.print("{outputs[0]} {outputs[1]}")
}
```
It prints:
```text
9 1
```
To put an image in read-only memory, make it a `const`, or save it to a file and `embed` that.

| Call | What it does |
|-|-|
| `pack(layers)` | Returns the image. It fails with `BadShape` if the layers don't fit together. |
| `load(image)` | Returns the `Network`. It fails with `BadImage` if the image is cut short, has inconsistent dimensions or an impossible weight byte, or has bytes left over. |
| `Runner.new(network, vectors = :narrow)` | Allocates the working memory. |
| `runner.run(inputs, edit outputs)` | Runs every layer. It panics unless the sizes are the network's `input_count` and `output_count`. |
| `network.layers()` | Goes through the layers. Each has `weights.multiply(inputs, edit sums)`, `weights.weight(output, input)`, `bias(output)` and `shift`. |
| `network.unpack()` | Returns the layers that were packed. |

Inputs are `i16` and outputs are `i32`. A neuron's value is `(sum >> shift) + bias`, where `sum` is the exact product of its weights and the inputs. A value that feeds another layer is first held between 0 and 32,767. A layer has from 1 to 65,535 inputs and outputs, so no sum can overflow.

The image's layout is at the top of image.stet. It has no checksum, so damage that leaves a possible image, such as one weight changed to another, isn't noticed.

## What's proved
- **Multiplying.** `multiply` gives exactly what plain integer multiplication does, for every shape and every input, with both `:wide` and `:narrow`.
- **Running.** `run` gives each output the value that plain arithmetic does on the layers in the image, with their shifts and biases, and with earlier layers' values held between 0 and 32,767. Nothing that an earlier run left can change that. A runner's two buffers are no longer than the widest layer.
- **Packing.** `pack` accepts exactly the layers that fit together. `load` accepts every image that it makes, and `unpack` then returns the same layers, with the same weights, biases and shifts.
- **Loading.** `load` accepts exactly the images that follow the format. It refuses inconsistent dimensions and impossible weight bytes, and a good image is refused wherever it's cut short.
- **Hearing.** A recording of all zeros gives an empty grid, and `hear` ignores it. `hear` only returns the command that the network scores above zero and above all the others, and only if the grid has tones at least three bands apart. Each band is a semitone wide, so a tune of just over two semitones can pass. That the grid shows the tune that was whistled, and that `hear` ever obeys, is only tested.
- **Streams.** A stream's reports, and all that it keeps, are the same wherever it's cut into pieces. The reports are in order and never overlap, and none starts in the first 0.3 s or spans over 2.5 s. A restart leaves exactly a new stream with the same least volume, but for the network's working memory, which can't change an answer. That it ever reports a whistle, that the command is the right one, and that `listen` calls your function just once for each report, is only tested.
- **The least volume.** Sound under the least volume should count as silence, but only part of that is proved: a new or restarted stream reports nothing until some sample reaches its least volume. After one such sample, even from a knock, an offset or hum, it's only tested that quiet sound isn't obeyed and doesn't disturb a louder whistle.
- **No crashes.** No image makes `load` panic or run forever, and no recording does that to `hear` or `features`. Nor do any inputs of the right size to `multiply` or `run`. No sample does that to a stream, however long it has run. `pack`, `unpack`, `Runner.new` and `restart` never panic either.

The proofs are about the source code, so they trust the compiler to turn it into each processor's instructions. They assume that memory doesn't run out. model.stet and proofs/ hold their terms and lemmas.

The compiler also checks, on this package's own builds, that `load`, `multiply`, `run`, `hear`, `restart` and a stream's work on each sample never allocate.

## What's checked at run time
- `multiply`, `run` and `features` panic if they're passed slices of the wrong sizes.
- `Stream.new` panics if it's passed a least volume that's out of range.
- `weight` and `bias` panic if they're passed a position that the layer doesn't have.
- `Listener.new` and `Stream.new` check that the parrot's own image loads, takes a grid and gives six scores.

## What's only tested
- All of the limits and rates of hearing below are only tested. They include that the parrot obeys the right command, that it sits still for noise, songs, echoes and held notes, and where and when a stream reports.
- The features are compared with those of a plain version, on made-up whistles and generated sounds. No proof says which cells a tone fills.
- Tests check that a least volume of 0 is the same as none, and which reason a refusal gives.
- Your program can only multiply by the weights of an image that `load` accepted, since the compiler keeps it from the package's hidden names. test/importer.sh checks that only the calls on this page are public, and runs this page's programs.
- The optimized code is checked against recorded answers, with and without AVX-512 and with both `:wide` and `:narrow`. It's also compared with plain multiplication on 50,000 runs.
- test/stack.sh checks the limits on the stack, and that a stream fits in 4 KB. It uses the compiler's own bounds for a default run and for the largest limits, and measures the others on the processor that runs it.
- The speed is only measured.

## The limits of hearing
The parrot hasn't been tried on real recordings or real speech. Made-up vowels were now and then obeyed.

### Tunes and their lengths
- A note that strays by under 2 semitones is ignored. But a stream obeys about 1 in 1,000 short held notes if there's a whine.
- **A clean cuckoo's call is `chime` or is ignored,** in any key and with any fall. That's two notes, high and then low, that each stay within a semitone for at least a quarter of the whistle, with a silent rest of at least a tenth between them. A call that falls by under 5 semitones, as a real cuckoo's does, is usually ignored, and so is one with a long rest or very uneven notes.
- A tone, an echo or noise in a `chime`'s rest can make it `stay`. A narrow `stay` with a break of over a tenth is now and then ignored.
- Above the range, a `flap` can be `preen` in a stream, and a song's unheard phrases count as a pause.
- A stream obeys whistles of 0.2 to 2 s, each at its own amplitude from 300 up. It ignores one that starts in its first 0.3 s, and every part of a tune of over 2.5 s. But a `preen` of 3 s rests for as long as a pause, so a stream reports `come` and then `flap`.
- A clean whistle's `start` and `end` are right to within 30 ms. A knock or a swelling tone can delay its report until 0.44 s after that end. If another tone hides a soft end, the report leaves that part out.

### Fades and soft ends
| | In a recording | In a stream |
|-|-|-|
| Sound is part of the whistle if, next to it, it's over | A third as loud | Two fifths as loud |
| A gradual fade or swell may go down to | A thirtieth | An eighth |
| The fade has to be spread over at least half of | The sound, with any faint tones | The whistle |
| The whistle has to stay about three times as loud as | Any noise | Any noise, whine or echo |

In a recording, a fading tune may rest for at most a fifth of the sound. Right at these limits the parrot often misses.

**A whistle's ends may each take up to 0.1 s, and up to a fifth of its length.** What follows such a soft end is measured against the volume that the note had before. A slower end is a fade.

Beyond these limits the parrot nearly always sits still or gets it right, but it can guess wrong in these ways:
- If part of a whistle quickly drops to under about three times the noise, what's left often passes for another command, as half a `flap` does for `come`.
- The middle of a whistle that fills a recording can do the same, if both of its ends are suddenly and equally faint.
- If a whistle fades until another tone is a third as loud as it, that tone can count as part of the tune.
- If a long tune in a stream suddenly turns faint and goes on as an echo would, its loud first phrase may be obeyed.

### Other sounds
- The parrot is reliable with a beep, an echo or noise of up to a quarter of the whistle's volume, or a whine of up to a fifth. But a whine of a fifth loses about 2% of recordings with soft ends, and a very faint whine and beep together can lose a stream's command.
- A stream also listens through an offset of up to 8,000, hum of 50 or 60 Hz, and knocks of up to 50 ms that are 0.1 s from any whistle. Neither these nor the faint sounds above interrupt a pause or get obeyed. But a knock that rings can lose a command.
- An echo that begins before the whistle's pause is over isn't obeyed, even if it goes on for longer. So a much fainter whistle is ignored if it repeats part of the last one, comes just after a tone as loud as itself, and ends when such an echo could. The pause takes about 0.36 s, or as little as 0.3 s if an echo hides a soft end.
- An echo that only begins after a whole pause is a whistle of its own, unless it's under the least volume. So an echo that keeps repeating is obeyed again. Three echoes that garble each other get a false report about once in 1,000 whistles.

### The least volume
- In any key, a clean, steady whistle of at least six fifths of the least volume gets the same report as with none, and as soon. One of four fifths or less isn't reported, and one in between may be.
- An offset, hum, or a knock in a pause doesn't make a whistle count as louder. But an echo or a whine that sounds along with it changes its volume by up to their own amplitude, so leave room for them. An echo of a quarter gets about 1 in 1,000 whistles of four fifths reported.
- A tune is still followed if it gradually sinks under the least volume, or steps under it while its pitch runs straight on. It's obeyed if most of it is loud enough, and usually ignored if a whole note or phrase is too quiet. Within the limits on fades, a clean whistle never becomes another command in this way. In noise or a whine, a step can still make it one.
- Quiet whistling within a pause's length of yours stops a command if the two could add up to another, as a rise and a quiet fall do to `flap`.
- A beep of up to four fifths of the least volume is silence beside a soft end too. But if it sounds during that end, and is over two fifths as loud as the whistle, it can pass for more of the tune. Now and then it also makes the report come over 0.5 s after the whistle.

### Rates
The first row is from the demo, and the others are from test/rates.sh, which has 1,000 to 6,000 whistles in each trial. A dash means that the trial doesn't play recordings.

| Sound | Missed in a recording | Missed in a stream | Wrong, at worst |
|-|-|-|-|
| The demo's 30,000 whistles and 15,000 other sounds | 4 whistles | 2 whistles | None |
| A room whose echoes are 10 or 15 dB down | Up to 0.8% | 0.2% | None |
| An echo of up to a fifth, or a beep or a whine of up to an eighth | Up to 0.5% | Under 0.1% | None |
| Knocks, hum, noise, a whine or a beep, each at its limit | - | None | None |
| An echo of a quarter | - | Up to 0.25% | None |
| Two or three echoes that add up to a quarter | - | 1.5% | None |
| An echo, a whine and noise, all at their limits | - | 1% | 0.05% |
| A fall with a break of up to 15% | 0.7% | Under 0.1% | None |
| Any clean cuckoo's call | 88% | 85% | None |
| A short whistle that fades to as little as an eighth | 0.15% | None | None |
| A part that's suddenly too faint | 73% | 88% to 95% | 0.8% |
| The same, among echoes, beeps or whines | 71% to 74% | 78% to 89% | 2.5% |
| Soft ends, and a beep of a quarter before or after them | 0.25% | None | None |
| The same, with the beep during an end | 3.5% | 0.1% | None |
| Soft ends, and an echo of a quarter | 3.4% | 0.5% | None |
| Six fifths of the least volume, with an echo of a quarter | - | 1.1% | None |
| Six fifths of it, with a quiet beep during a soft end | - | 2.1% | 0.1% |
| Someone whistling all the time, under the least volume | - | 4.5% | None |
| A clean whistle that sinks or steps under the least volume | - | About half | None |

## Memory and speed
By default, a group's table stays in memory, which suits any processor. If you pass `:wide` to `Runner.new`, `Listener.new`, `Stream.new` or `multiply`, it's held in vector registers, where one instruction looks up 64 weights. That's quick with AVX-512, but it's **slow without it**, as on most laptops, and it takes more stack. The results are the same either way.

A runner's working memory is at most 6 bytes for each neuron of the widest layer. The parrot's own network, `whistle.rom`, is 270 templates that hold 105,300 weights in 21,682 bytes, and it needs 1.6 KB of working memory. A stream keeps 3,712 bytes in all, and allocates nothing after `Stream.new`. The vector code adds about 400 KB to an x86-64 program.

| Most stack, on x86-64 | By default | With `:wide` |
|-|-|-|
| `run` | 2.25 KB | 3.25 KB with AVX-512, and 6 KB without it |
| `hear` or `listen` | 3 KB with AVX2, and never over 7 KB | 7 KB |

These are the best of several timings of one call, on one core of a recent Xeon. The last two columns are from builds with `--no-avx512`.

| | `:wide`, with AVX-512 | `:wide`, without it | The default, without it |
|-|-|-|-|
| Hearing a recording of 0.4 to 1 s | 2.2 µs | 4.9 µs | 4.5 µs |
| A network of 384 x 270 x 6, on dense inputs | 2.7 µs | 21 µs | 6.5 µs |
| One of 257 x 256 x 128 x 12 | 2.4 µs | 18 µs | 6.1 µs |

A recording with echoes or other faint tones takes several times as long, since the parrot scores it more than once. An hour of a stream takes about 0.4 s, even in pieces of one sample.

## Working on the package
    stet build demo/main.stet -o tmp/demo && tmp/demo
    stet build bench/main.stet -o tmp/bench && tmp/bench
    stet build bench/load.stet -o tmp/load && tmp/load

The demo draws each command as the parrot hears it, and then plays it 45,000 made-up sounds, as recordings and as one stream. The first benchmark compares a random network with plain multiplication. The second times the calls in the table above, and `tmp/load unusual` times tiny and huge ones. It asks for `:wide`, unless you add `--narrow`.

A recording's rules are in pitch.stet and pitch/, and a stream's are in finder.stet and finder/, which has a file for each subject. Both hand their whistle to `Listener.command_in` in whistle.stet. The tests of hearing are filed by subject in tests/, and the trials behind the rates are in test/rates/. To run one subject's trials, name it, as in `test/rates.sh echoes`.
