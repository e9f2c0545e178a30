# parrot
Neural networks whose weights are all -1, 0 or 1, stored five to a byte and run straight from read-only memory. For each group of five inputs, the package builds a table of their 243 signed sums, and looks up each output's weight byte in it. It comes with a network that recognizes six whistled commands.

Add it to a project with `stet add PATH_TO_THIS_FOLDER toys/parrot`.

## A network of your own
```stet
import toys/parrot { Neuron, PlainLayer, Runner }

fn main() {
  rom = parrot.pack([
    PlainLayer {
      neurons: [
        Neuron { weights: [1, 0, 0, 0, -1, 1, 1] },
        Neuron { weights: [0, -1, 0, 0, 0, 0, -1], bias: 10 },
      ],
    },
  ])

  network = parrot.load(rom)        // Checks the image, and borrows it.
  var runner = Runner.new(network)  // Allocates the working memory, once.
  var outputs = [i32(0); 2]
  runner.run([1, 2, 3, 4, 5, 6, 7], edit outputs)
  Console.print("{outputs[0]} {outputs[1]}")  // 9 1
}
```
To put an image in read-only memory, make it a `const`, or save it to a file and `embed` that.

| Call | What it does |
|-|-|
| `pack(layers)` | Returns the image. It fails with `BadShape` if the layers don't fit together. |
| `load(image)` | Returns the `Network`. It fails with `BadImage` if the image is cut short, has inconsistent dimensions or an impossible weight byte, or has bytes left over. |
| `Runner.new(network, vectors = :narrow)` | Allocates the working memory. `:wide` is quicker with AVX-512, and takes more stack (see Speed). |
| `runner.run(inputs, edit outputs)` | Runs every layer. It panics unless the sizes are the network's `input_count` and `output_count`. |
| `network.layers()` | Goes through the layers. Each has `weights.multiply(inputs, edit sums)`, `weights.weight(output, input)`, `bias(output)` and `shift`. |
| `network.unpack()` | Returns the layers that were packed. |

Inputs are `i16` and outputs are `i32`. A neuron's value is `(sum >> shift) + bias`, where `sum` is the exact product of its weights and the inputs. A value that feeds another layer is first held between 0 and 32,767. A layer has from 1 to 65,535 inputs and outputs, so no sum can overflow.

Working memory is at most 6 bytes for each neuron of the widest layer, and at most 2.25 KB of stack on any x86-64 processor, which holds one table and a copy of the next 64 inputs. `:wide` also keeps the running totals of up to 320 outputs there, so it takes up to 1 KB more with AVX-512 (3.25 KB), and up to 3.75 KB more without it (6 KB). `hear` also holds a grid of features. By default it takes at most 3 KB of stack with AVX2, and it never takes more than 7 KB.

The image's layout is at the top of image.stet. It has no checksum, so damage that leaves a possible image, such as one weight changed to another, isn't noticed.

## The parrot's whistles
```stet
import toys/parrot/whistle

fn main() {
  var listener = whistle.Listener.new()
  recording = List.filled(whistle.sample_rate, i16(0))  // A second of silence.
  Console.print(listener.hear(recording)?.name else "ignored")
}
```
`hear` takes a recording of one whistle, at 16 kHz and centered on zero. The whistle can be in any key between about 700 and 2,650 Hz, and should span 5 to 13 semitones and last at least 0.2 s. A note that strays by under 2 semitones is ignored.

| Command | Whistle |
|-|-|
| `come` | A rise |
| `stay` | A fall |
| `flap` | Up, and then down |
| `bow` | Down, and then up |
| `chime` | A cuckoo's call: high, a rest, low |
| `preen` | A wolf whistle |

**A clean cuckoo's call is `chime` or is ignored,** in any key and with any fall. That's two held notes, high and then low, that each last at least a quarter of the whistle, with a silent rest of at least a tenth between them. A note counts as held if it stays within one semitone. A call that falls by under 5 semitones, as a real cuckoo's does, is usually ignored, and so is one with a long rest or very uneven notes. If an echo or noise fills the rest, the call can still pass for `stay`. And a narrow `stay` with a break of over a tenth is now and then ignored, since it can look like two held notes.

### How faint part of a whistle may be
**Sound is part of the whistle if it's over a third as loud as the whistle next to it.** So an echo, a beep or a whine that's fainter than that is left out, and a whistle may swell or fade, if it does so gradually. The limit is a fade to about a thirtieth of its full volume, spread over at least half of the sound, with no rest longer than a fifth of the sound. Faint tones count toward that length. The whistle also has to stay about three times as loud as the noise. Right at these limits the parrot often misses. It's reliable with a beep, an echo or noise of up to a quarter of the whistle's volume, and a whine of up to a fifth.

**A whistle's ends may each take up to 0.1 s, and up to a fifth of its length.** A steady note that dies away that quickly has ended, so what comes next is measured against the volume that it had before. A slower end is a fade, and a beep or an echo may then count as part of the tune. With a quarter of the whistle's volume, a beep that sounds during a soft end or an echo loses about 1 recording in 30, most of them very short or with a rest.

Beyond those limits, the parrot would rather miss a command than obey the wrong one. It nearly always sits still if the whistle slowly sinks into the noise, or if the faint tones that it left out would make another command. It can still guess wrong, mainly in three ways. If part of a whistle quickly drops to under about three times the noise, what's left often passes for another command, as half a `flap` does for `come`. So can the middle of a whistle that fills the recording, if both of its ends are suddenly and equally faint. And if a whistle fades until another tone is a third as loud as it, that tone can count as part of the tune.

### The network
The recording becomes a grid of 16 slices of time by 24 semitones (`whistle.features`), and 270 templates score it. The network, `whistle.rom`, holds 105,300 weights in 21,682 bytes, and needs 1.6 KB of working memory, besides the stack and the recording.

## Listening to a stream
```stet
import toys/parrot/whistle

fn main() {
  var stream = whistle.Stream.new()  // Allocates all of its memory, once.
  piece = [i16(0); 256]              // In place of the microphone's next samples.
  for _ in 0..1000 {
    stream.listen(piece, report => {
      Console.print("{report.command.name} from {report.start} to {report.end}")
    })
  }
}
```
| Call | What it does |
|-|-|
| `Stream.new(vectors = :narrow, least_volume = 0)` | Sets up a stream. `:wide` gives the same answers. |
| `stream.listen(piece, obey)` | Takes the next 16 kHz samples, of any number, and keeps no hold on your buffer. It calls `obey` with a `Report` for each command, once and in order. |
| `stream.restart()` | Drops any unreported whistle, and behaves from then on as a new stream with the same least volume. |

A report's `start` and `end` count samples from the stream's beginning, and are right to within 30 ms for a clean whistle. It comes about 0.37 s after the whistle's end, or up to 0.44 s if there's a knock or a swelling tone just then. If another tone hides a soft end, the report leaves that part out.

The tunes are those above, with the same rules for a held note and a cuckoo's call. A whistle lasts 0.2 to 2 s, at any amplitude from 300 up, and may have rests of up to 0.3 s. It needs a pause of 0.4 s on both sides, so one that starts in the first 0.3 s is ignored. No part of a tune of over 2.5 s is obeyed, within the limits on faint sound below.

The parrot listens through knocks of up to 50 ms that are 0.1 s from any whistle, an offset of up to 8,000, and 50 or 60 Hz hum. As with a recording, it's reliable with a beep, an echo or noise of up to a quarter of the whistle's volume, or a whine of up to a fifth, and the whistle's ends may be as soft.

An echo that begins before the whistle's pause is over isn't obeyed, even if it goes on for longer. So a much fainter whistle is ignored if it repeats part of the last one, comes just after a tone as loud as itself, and ends when such an echo could. That pause takes about 0.36 s, but an echo that hides a soft end can bring it down to 0.3 s. Three echoes that garble each other still get a false report about once in 1,000 whistles.

### The least volume
By default the parrot obeys a whistle however faint it is, even from the next room or as a late echo. To have it heed only what's loud enough, give the stream a least volume:
```stet
var stream = whistle.Stream.new(least_volume: 2000)
```
It's an amplitude from 0 to 32,767, and the default of 0 shuts nothing out. Any other value panics, so check a number from outside with `whistle.Volume.of(number)`, which returns none if it's out of range. Each stream has its own, a restart keeps it, and it works with `:wide`.

**Sound that's quieter than the least volume counts as silence.** In any key, a clean, steady whistle of at least six fifths of it gets the same report as with none, and as soon. One of four fifths or less isn't reported, and one in between may be. An offset, hum, or a knock in a pause doesn't make a whistle count as louder. But a whistle's volume is what reaches the microphone, so an echo or a whine that sounds along with it does change that. An echo of a quarter changes it by up to a quarter either way, and a whine by up to its own amplitude, even if it's under the least volume. So leave room for them.

Half of one command can be all of another, so there are two exceptions:
- A tune that gradually sinks under the least volume is still followed, and so is one that steps under it while its pitch runs straight on. It's obeyed if most of it is loud enough, and usually ignored if a whole note or phrase is too quiet. So a least volume may lose a clean whistle, but doesn't turn it into another command, if its volume changes within the limits below. In noise or a whine, a step can still do that.
- Quiet whistling within a pause's length of yours stops a command if the two could add up to another, as a rise and a quiet fall do to `flap`. If someone is whistling all the time, that loses about 5% of your commands.

A beep of up to four fifths of the least volume is silence beside a soft end too. But if it sounds during that end, and is over two fifths as loud as the whistle, it can pass for more of the tune. That loses a few commands in 100, and changes about 1 in 1,000.

### How faint part of a stream's whistle may be
**In a stream, sound is part of the whistle if it's over two fifths as loud as the whistle next to it, and a gradual fade may go down to an eighth.** A recording's limits are a third and a thirtieth. The fade has to be spread over at least half of the whistle, and stay about three times as loud as any noise, whine or echo. With a least volume, most of the whistle has to reach that too.

Beyond that, the parrot nearly always sits still or gets it right. It can guess wrong as it does for a recording, and in two more ways, since it can't wait to hear what follows. If a long tune or a song suddenly turns faint and goes on as an echo would, its loud first phrase may be obeyed, as a `preen`'s is for `come`. And an echo that only begins after a whole pause is a whistle of its own, unless it's under the least volume.

### Its rates, memory and speed
Of the demo's 30,000 whistles, the stream misses 2, and it does the wrong thing for none of the 45,000 sounds. These are the scenes of test/scenes.sh, with 6,000 whistles each:

| Scene | Obeyed | Taken for another |
|-|-|-|
| A live room or a dry one | 99.8% | None |
| An echo, a beep or a whine | Over 99.9% | None |
| A fall with a break | Over 99.9% | None |
| Any clean cuckoo's call | 15% | None |
| A part that's suddenly too faint | 12% | 0.1% |
| The same, in the five scenes | 11% to 24% | 0.1% to 2.5% |

test/rooms.sh plays 2,000 whistles of any length, key and volume against each thing in the room, at its limit. An echo loses up to 5 of them, and the others lose none. With an echo, a whine and noise all at their limits together, 21 are missed and one is wrong.

test/least_volume.sh plays 1,000 whistles near the least volume in each trial. At six fifths of it, noise loses none and an echo of a quarter loses 11, as when it cancels a note of a `chime`. At four fifths, none is reported through knocks, hum, noise, a whine or a beep. An echo of a quarter can lift such a whistle to the least volume, and about 1 in 1,000 is then reported.

test/clear.sh plays 2,000 whistles in each of its trials. These have soft ends. Two in the last row are taken for another command, and no others are:

| Beside the whistle | Missed in a recording | Missed in a stream |
|-|-|-|
| A beep of a quarter, before or after it | 5 | None |
| The same, during one of its ends | 70 | 2 |
| An echo of a quarter | 68 | 9 |
| A beep under the least volume, before or after it | | 1 |
| The same, during one of its ends | | 40 |

Of 4,000 streams with two or three echoes, 57 lose their whistle and none has a false report. Of 4,000 clean whistles that sink or step under the least volume, half are missed and none is changed.

A stream keeps 3,728 bytes between pieces, with the network's working memory, and allocates nothing after `Stream.new`. `listen` has the same limits on its stack as `hear`. An hour of sound takes about 0.6 s, or up to 1 s in pieces of one sample.

## Speed
By default, a group's table stays in memory, which suits any processor. If you pass `:wide` to `Runner.new`, `Listener.new` or `multiply`, it's held in vector registers, where one instruction looks up 64 weights (planes.stet). That's quick with AVX-512, but it's **slow without it**, as on most laptops, and it takes more stack. The results are the same either way.

These are the times for one call, on one core of a recent Xeon. The last two columns are from builds with `--no-avx512`. Hearing was timed before the parrot learned to follow a fade, which added 5 to 10%. A recording with echoes or other faint tones takes several times as long, since the parrot scores it more than once.

| | `:wide`, with AVX-512 | `:wide`, without it | The default, without it |
|-|-|-|-|
| Hearing a recording of 0.4 to 1 s | 1.7 µs | 3.8 µs | 3.2 µs |
| A network of 384 x 270 x 6, on dense inputs | 2.5 µs | 19 µs | 5.8 µs |
| One of 257 x 256 x 128 x 12 | 2.3 µs | 17 µs | 5.7 µs |

The vector code adds about 400 KB to an x86-64 program, since it has a version for each kind of processor.

## The demo and the benchmarks
    stet build demo/main.stet -o tmp/demo && tmp/demo
    stet build bench/main.stet -o tmp/bench && tmp/bench
    stet build bench/load.stet -o tmp/load && tmp/load

The demo draws each command as the parrot hears it, and then plays it 30,000 made-up whistles and 15,000 other sounds. Listening to them takes about 0.2 s. The parrot misses 4 whistles, and never does the wrong thing. The demo also plays them as one stream of 15 hours, with pauses, which takes under 10 s. The parrot hasn't been tried on real recordings.

test/scenes.sh plays it 6,000 whistles in each of five scenes. In a room whose echoes are 10 dB below the whistle and last half a second, it obeys over 99%. With fainter echoes, a beep or a whine, it obeys at least 99.5%. It takes none of those for another command. Of 6,000 whistles with a part that's suddenly too faint, it ignores most, and takes 15 for another. When such whistles are played in the five scenes, it takes from 0.4% to 2.4% for another. It takes none of 6,000 clean cuckoo's calls for another command, and obeys over 99% of 6,000 falls with a break of up to 15%.

The first benchmark runs a random network of the same size 50,000 times. That takes about 0.15 s with `:wide`, against 0.9 s for plain multiplication by unpacked weights. The second times the calls in the table above, and `tmp/load unusual` times tiny and huge ones. It asks for `:wide`, unless you add `--narrow`.

## What's proved
- **Multiplying.** `multiply` gives exactly what plain integer multiplication does, for every shape and every input, with both `:wide` and `:narrow`.
- **Running.** `run` gives each output the value that plain arithmetic does on the layers in the image, with their shifts and biases, and with earlier layers' values held between 0 and 32,767. Nothing that an earlier run left can change that. A runner's two buffers are no longer than the widest layer.
- **Packing.** `pack` accepts exactly the layers that fit together. `load` accepts every image that it makes, and `unpack` then returns the same layers, with the same weights, biases and shifts.
- **Loading.** `load` accepts exactly the images that follow the format. It refuses inconsistent dimensions and impossible weight bytes, and a good image is refused wherever it's cut short.
- **Hearing.** A recording of all zeros gives an empty grid, and `hear` ignores it. `hear` only returns the command that the network scores above zero and above all the others, and only if the grid has tones at least three bands apart. Each band is a semitone wide, so a tune of just over two semitones can pass. That the grid shows the tune that was whistled, and that `hear` ever obeys, is only tested.
- **Streams.** A stream's reports, and all that it keeps, are the same wherever it's cut into pieces. The reports are in order and never overlap, and none starts in the first 0.3 s or spans over 2.5 s. A restart leaves exactly a new stream with the same least volume, but for the network's working memory, which can't change an answer. That it ever reports a whistle, that the command is the right one, and that `listen` calls your function just once for each report, is only tested.
- **The least volume.** Sound under the least volume should count as silence, but only part of that is proved: a new or restarted stream reports nothing until some sample reaches its least volume. After one such sample, even from a knock, an offset or hum, it's only tested that quiet sound isn't obeyed and doesn't disturb a louder whistle.
- **No crashes.** No image makes `load` panic or run forever, and no recording does that to `hear` or `features`. Nor do any inputs of the right size to `multiply` or `run`. No sample does that to a stream, however long it has run. `pack`, `unpack`, `Runner.new` and `restart` never panic either.

The proofs are about the source code, so they trust the compiler to turn it into each processor's instructions. They assume that memory doesn't run out. model.stet and proofs/ hold their terms and lemmas.

The compiler also checks, on this package's own builds, that `load`, `multiply`, `run`, `hear`, `restart` and a stream's work on each sample never allocate.

## What's checked at run time
- `multiply`, `run` and `features` panic if they're passed slices of the wrong sizes.
- `Stream.new` panics if it's passed a least volume that's out of range.
- `weight` and `bias` panic if they're passed a position that the layer doesn't have.
- `Listener.new` and `Stream.new` check that the parrot's own image loads, takes a grid and gives six scores.

## What's only tested
- How well the parrot hears, and that it sits still for noise, for a held note, and when faint tones would make another command. That's tried on made-up whistles that are steady, fade, swell, dip or suddenly drop, and on steady, soft-ended and dropping ones among echoes, beeps and whines.
- That a clean cuckoo's call is never taken for another command. That's tried on made-up calls of any key, fall and rhythm.
- That the features equal those of a plain version, on made-up whistles and generated sounds. No proof says which cells a tone fills.
- How well it hears a stream: its commands, their positions, how soon they come, and that it sits still for songs, knocks, echoes and half whistles.
- That a whistle of six fifths of the least volume gets the same report as with none, that a least volume of 0 is the same as none, and that one never turns a clean whistle into another command.
- That a stream fits in 4 KB. test/stack.sh counts what it allocates.
- Which reason a refusal gives.
- That your program can only multiply by the weights of an image that `load` accepted. The compiler keeps it from the package's hidden names, and test/importer.sh checks that only the calls on this page are public.
- That the optimized code, with and without AVX-512 and with both `:wide` and `:narrow`, gives the answers that it gave before it was tuned. It's also compared with plain multiplication on the benchmark's 50,000 runs.
- The stack. test/stack.sh holds the compiler's own bounds to 2.25 KB for a default run, and to the largest limits above. It measures the others on the processor that runs it.
- The speed.
