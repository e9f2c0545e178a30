// Times a program that loads each network once, and then classifies one input at a time. It prints
// a digest of every answer, so that two builds can be compared.
import parrot { Neuron, PlainLayer, Runner, Trit, Vectors }
import random
import whistle { Command, Listener }
import ../demo/made_up { Distraction }

const input_count = 2000
const pass_count = 100

fn main() -> u8 {
  var rng = random.new(1), words = Env.args()
  vectors: Vectors = if words.has("--narrow") { :narrow } else { :wide }
  words.retain(word => word != "--narrow")
  match words {
    [] => {
      time_whistles(edit rng, vectors)
      time_networks(edit rng, vectors)
    }

    ["whistles"] => time_whistles(edit rng, vectors)
    ["networks"] => time_networks(edit rng, vectors)
    ["unusual"] => time_unusual(edit rng, vectors)
    else => {
      Log.line("usage: load [whistles | networks | unusual] [--narrow]")
      return 2
    }
  }

  0
}

// Two thirds of the recordings are commands.
fn time_whistles(edit rng: random.Rng, vectors: Vectors) {
  time_hearing(vectors, "whistles", pass_count, List.filled_by(input_count, at => {
    kind = at % (Command.all.size + Distraction.all.size)
    if kind < Command.all.size { return made_up.command(edit rng, Command.all[kind]) }
    made_up.distraction(edit rng, Distraction.all[kind - Command.all.size])
  }))
}

fn time_networks(edit rng: random.Rng, vectors: Vectors) {
  time_network(edit rng, vectors, [384, 270, 6], input_count, pass_count)
  time_network(edit rng, vectors, [257, 256, 128, 12], input_count, pass_count)
}

// Tuning for the usual load mustn't make these much slower.
fn time_unusual(edit rng: random.Rng, vectors: Vectors) {
  for (size, count) in [(0, 100_000), (300, 100_000), (1_000_000, 100)] {
    noise = List.filled_by(size, _ => i16.wrap(rng.next()))
    time_hearing(vectors, "{size} samples of noise", count, [noise])
  }

  shriek = List.filled_by(16_000, at => i16(at % 2 * 20_000 - 10_000))
  time_hearing(vectors, "a second at 8 kHz", 10_000, [shriek])

  time_network(edit rng, vectors, [1, 1], 2, 500_000)
  time_network(edit rng, vectors, [7, 2], 2, 500_000)
  time_network(edit rng, vectors, [16, 16, 16, 4], 2, 100_000)
  time_network(edit rng, vectors, [65_535, 1], 2, 100)
  time_network(edit rng, vectors, [1, 65_535], 2, 1000)
  time_network(edit rng, vectors, [8000, 8000], 2, 10)
}

fn time_hearing(vectors: Vectors, name: Str, passes: Size, recordings: [List<i16>]) {
  var listener = Listener.new(vectors), digest = u64(0)
  start = Clock.monotonic()
  for _ in 0..passes {
    for recording in recordings {
      digest = mix(digest, listener.hear(recording).map(command => Int(command)) else -1)
    }
  }

  report(name, digest, Clock.monotonic() - start, passes * recordings.size)
}

// The widths start with the network's inputs. Every other input has values from 0 to 255, and the
// rest have any values.
fn time_network(edit rng: random.Rng, vectors: Vectors, widths: [Size], count: Size, passes: Size) {
  rom = parrot.pack(List.filled_by(widths.size - 1, at => {
    random_layer(edit rng, widths[at], widths[at + 1])
  }))

  runs = List.filled_by(count, run => List.filled_by(widths[0], _ => {
    if run % 2 == 0 { i16(rng.below(256)) } else { i16.wrap(rng.next()) }
  }))

  network = parrot.load(rom)
  var runner = Runner.new(network, vectors), outputs = List.filled(network.output_count, i32(0))
  var digest = u64(0)
  start = Clock.monotonic()
  for _ in 0..passes {
    for inputs in runs {
      runner.run(inputs, edit outputs)
      for output in outputs { digest = mix(digest, output) }
    }
  }

  name = widths.map(width => "{width}").join(" x ")
  report(name, digest, Clock.monotonic() - start, passes * count)
}

fn random_layer(edit rng: random.Rng, width: Size, neuron_count: Size) -> PlainLayer {
  neurons = List.filled_by(neuron_count, _ => Neuron {
    weights: List.filled_by(width, _ => Trit(rng.below(3) - 1)),
    bias: i16(rng.between(-100, 100)),
  })

  PlainLayer { neurons, shift: 2 }
}

fn mix(digest: u64, answer: Int) -> u64 { digest *% 33 +% u64.wrap(answer) }

// The times go to the log, so that the output is the same on every run.
fn report(name: Str, digest: u64, time: Duration, call_count: Size) {
  Console.print("{name}: {digest.hex(16)}")
  Log.line("{name}: {time.ms()} ms, {time.micros() * 1000 / call_count} ns a call")
}
