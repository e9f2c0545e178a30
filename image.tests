const sample_layers: List<PlainLayer> = [
  PlainLayer {
    neurons: [
      Neuron { weights: [1, 0, 0, 0, -1, 1, 1], bias: 258 },
      Neuron { weights: [0, -1, 0, 0, 0, 0, -1], bias: -2 },
    ],
    shift: 3,
  },
  PlainLayer { neurons: [Neuron { weights: [-1, 1] }] },
]

const sample_image: List<u8> = [
  'T', 'R', 'T', '1', 2, 0,
  7, 0, 2, 0, 3,     // The first layer starts at byte 6,
  2, 1, 0xfe, 0xff,  // its biases at byte 11,
  163, 6, 4, 6,      // and its weights at byte 15.
  2, 0, 1, 0, 0,     // The second starts at byte 19,
  0, 0,              // its bias at byte 24,
  5,                 // and its weights at byte 26.
]

fn blank_layer(input_count: Size, output_count: Size) -> PlainLayer {
  PlainLayer { neurons: List.filled(output_count, Neuron { weights: List.filled(input_count, 0) }) }
}

test "the format, worked by hand" { expect pack(sample_layers) == sample_image }

test "layers that don't fit together aren't packed" {
  expect pack([blank_layer(3, 2), blank_layer(3, 1)]) fails :wrong_weight_count(1)

  var ragged = blank_layer(3, 2)
  ragged.neurons[1].weights.push(1)
  expect pack([ragged]) fails :wrong_weight_count(0)
}

test "a network that the format can't describe isn't packed" {
  expect pack([]) fails :bad_layer_count
  expect pack(List.filled(65_536, blank_layer(1, 1))) fails :bad_layer_count
  expect pack([blank_layer(each(0, 65_536), 1)]) fails :bad_width(0)
  expect pack([blank_layer(1, 0)]) fails :bad_width(0)
  expect pack([blank_layer(1, 1), blank_layer(1, each(0, 65_536))]) fails :bad_width(1)
}
