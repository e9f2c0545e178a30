// Times a network of 105,300 random weights against plain multiplication, and checks that the two
// agree. No input is zero, so no group of the first layer is skipped.
import parrot { Neuron, PlainLayer, Runner, Trit, Vectors }
import random

const run_count = 50_000
const input_count = 384
const hidden_count = 270
const output_count = 6

fn main() -> u8 {
  var rng = random.new(1)
  layers = [
    random_layer(edit rng, input_count, hidden_count),
    random_layer(edit rng, hidden_count, output_count),
  ]

  runs = List.filled_by(run_count, _ => List.filled_by(input_count, _ => i16.wrap(rng.next() | 1)))

  rom = parrot.pack(layers)
  packed_outputs = time_packed("packed", rom, runs, :wide)
  narrow_outputs = time_packed("packed, for narrow vectors", rom, runs, :narrow)

  plain_outputs = time_runs("plain", runs, inputs => {
    hidden = plain_values(layers[0], inputs).map(value => i16(value.clamp(0, 32_767)))
    plain_values(layers[1], hidden)
  })

  if packed_outputs != plain_outputs or narrow_outputs != plain_outputs {
    Log.line("the outputs differ")
    return 1
  }

  Console.print("All the outputs agree.")
  0
}

// The shift leaves most hidden values below the cap, where a wrong sum can still show.
fn random_layer(edit rng: random.Rng, width: Size, neuron_count: Size) -> PlainLayer {
  neurons = List.filled_by(neuron_count, _ => Neuron {
    weights: List.filled_by(width, _ => Trit(rng.below(3) - 1)),
    bias: i16.wrap(rng.next()),
  })

  PlainLayer { neurons, shift: 4 }
}

fn plain_values(layer: PlainLayer, inputs: [i16]) -> List<i32> {
  layer.neurons.map(neuron => {
    var sum = 0
    for at, weight in neuron.weights { sum += Int(weight) * inputs[at] }
    i32((sum >> layer.shift) + neuron.bias)
  })
}

fn time_packed(name: Str, rom: [u8], runs: [List<i16>], vectors: Vectors) -> List<List<i32>> {
  var runner = Runner.new(parrot.load(rom), vectors)
  time_runs(name, runs, inputs => {
    var outputs = List.filled(output_count, i32(0))
    runner.run(inputs, edit outputs)
    outputs
  })
}

fn time_runs(name: Str, runs: [List<i16>], run: fn([i16]) -> List<i32>) -> List<List<i32>> {
  start = Clock.monotonic()
  outputs = runs.map(inputs => run(inputs))
  Console.print("{name}: {runs.size} runs in {(Clock.monotonic() - start).ms()} ms")
  outputs
}
