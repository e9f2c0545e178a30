import random
import ./image { Neuron, PlainLayer }
import ./plain

// Returns the outputs of each run, all made by one runner.
fn outputs_of(
  layers: [PlainLayer],
  runs: [List<i16>],
  vectors: Vectors = :wide,
) -> List<List<Int>> {
  rom = image.pack(layers)
  network = image.load(rom)
  var runner = Runner.new(network, vectors), outputs = List.filled(network.output_count, i32(0))
  runs.map(inputs => {
    runner.run(inputs, edit outputs)
    outputs.map(output => Int(output))
  })
}

test "a network, worked by hand" {
  layers = [
    PlainLayer {
      neurons: [Neuron { weights: [1, -1, 0], bias: 1 }, Neuron { weights: [-1, 0, -1] }],
      shift: 1,
    },
    PlainLayer { neurons: [Neuron { weights: [-1, 1], bias: 2 }] },
  ]

  // The hidden values are (9 - 2) / 2 + 1, which rounds down to 4, and -7, which is raised to 0.
  expect outputs_of(layers, [[9, 2, 5]]) == [[-4 + 2]]
}

test "a hidden value is held between 0 and 32,767, and a shift rounds down" {
  layers = [
    PlainLayer { neurons: [Neuron { weights: [1, 1] }] },
    PlainLayer { neurons: [Neuron { weights: [-1], bias: 5 }], shift: 1 },
  ]

  expect outputs_of(layers, [[32_767, 32_767], [3, 4], [-3, -4]], each(Vectors.all))
    == [[-16_379], [1], [5]]
}

test "each run matches plain arithmetic, whatever ran before it" (seed: u32) {
  var rng = random.new(seed)
  layers = plain.any_layers(edit rng)
  input_count = layers[0].neurons[0].weights.size
  runs = List.filled_by(4, _ => plain.any_inputs(edit rng, input_count))
  expect outputs_of(layers, runs) == runs.map(inputs => plain.run(layers, inputs))
}

test "a wider network matches plain arithmetic" (seed: u32, vectors: Vectors) {
  var rng = random.new(seed)
  layers = plain.any_layers(edit rng, max_width: 70)
  inputs = plain.any_inputs(edit rng, layers[0].neurons[0].weights.size)
  expect outputs_of(layers, [inputs], vectors) == [plain.run(layers, inputs)]
}

test "the largest sums leave room for the largest biases" {
  neurons = [
    Neuron { weights: List.filled(65_535, -1), bias: 32_767 },
    Neuron { weights: List.filled(65_535, 1), bias: -32_768 },
  ]

  inputs = List.filled(65_535, i16(-32_768))
  expect outputs_of([PlainLayer { neurons }], [inputs]) == [[2.pow(31) - 1, -(2.pow(31))]]
}

// Returns how many sums and activations a network of these widths is given, starting with its
// inputs.
fn buffer_sizes(widths: [Size]) -> (Int, Int) {
  rom = image.pack(List.filled_by(widths.size - 1, at => PlainLayer {
    neurons: List.filled(widths[at + 1], Neuron { weights: List.filled(widths[at], 0) }),
  }))

  runner = Runner.new(image.load(rom))
  (runner.sums.size, runner.activations.size)
}

test buffer_sizes {
  [50, 3]       => (3, 0)
  [50, 9, 3]    => (9, 9)
  [2, 9, 4, 20] => (20, 9)
}
