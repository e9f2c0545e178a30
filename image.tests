import random
import ./plain

const sample_layers: List<PlainLayer> = [
  PlainLayer {
    neurons: [
      Neuron { weights: [1, 0, 0, 0, -1, 1, 1], bias: 258 },
      Neuron { weights: [0, -1, 0, 0, 0, 0, -1], bias: -2 },
    ],
    shift: 3,
  },
  PlainLayer { neurons: [Neuron { weights: [-1, 1] }] },
]

const sample_image: List<u8> = [
  'T', 'R', 'T', '1', 2, 0,
  7, 0, 2, 0, 3,     // The first layer starts at byte 6,
  2, 1, 0xfe, 0xff,  // its biases at byte 11,
  163, 6, 4, 6,      // and its weights at byte 15.
  2, 0, 1, 0, 0,     // The second starts at byte 19,
  0, 0,              // its bias at byte 24,
  5,                 // and its weights at byte 26.
]

fn blank_layer(input_count: Size, output_count: Size) -> PlainLayer {
  PlainLayer { neurons: List.filled(output_count, Neuron { weights: List.filled(input_count, 0) }) }
}

test "the format, worked by hand" { expect pack(sample_layers) == sample_image }

test "layers that don't fit together aren't packed" {
  expect pack([blank_layer(3, 2), blank_layer(3, 1)]) fails :wrong_weight_count(1)

  var ragged = blank_layer(3, 2)
  ragged.neurons[1].weights.push(1)
  expect pack([ragged]) fails :wrong_weight_count(0)
}

test "a network that the format can't describe isn't packed" {
  expect pack([]) fails :bad_layer_count
  expect pack(List.filled(65_536, blank_layer(1, 1))) fails :bad_layer_count
  expect pack([blank_layer(each(0, 65_536), 1)]) fails :bad_width(0)
  expect pack([blank_layer(1, 0)]) fails :bad_width(0)
  expect pack([blank_layer(1, 1), blank_layer(1, each(0, 65_536))]) fails :bad_width(1)
}

test "the sample loads" {
  network = load(sample_image)
  expect network.input_count == 7 and network.output_count == 1
  expect network.unpack() == sample_layers
}

test "a network reads back as it was written" (seed: u32) {
  var rng = random.new(seed)
  layers = plain.any_layers(edit rng)
  image = pack(layers)
  expect load(image).unpack() == layers
}

test "the largest dimensions read back" {
  set_time_limit(120s)
  var rng = random.new(1)
  wide = List.filled_by(65_535, _ => Neuron { weights: plain.any_weights(edit rng, 1) })
  narrow = Neuron { weights: plain.any_weights(edit rng, 65_535) }
  var layers = List.filled(65_535, blank_layer(1, 1))
  layers[1] = PlainLayer { neurons: wide }
  layers[2] = PlainLayer { neurons: [narrow], shift: 31 }
  image = pack(layers)
  expect load(image).unpack() == layers
}

test "an image that's cut short anywhere is refused" (seed: u32) {
  var rng = random.new(seed)
  image = pack(plain.any_layers(edit rng))
  for size in 0..image.size { expect load(image[..size]) fails :cut_short }
}

// Returns why the sample is refused once one of its bytes has been changed.
fn refusal_with(at: Size, byte: u8) -> BadImage? {
  var image = copy sample_image
  image[at] = byte
  _ = load(image) catch problem { return problem }
  none
}

test refusal_with {
  3, '2'  => :wrong_format

  // The number of layers.
  4, 0    => :bad_dimensions(4)
  4, 1    => :trailing_bytes(19)
  4, 3    => :cut_short

  // Inputs and outputs.
  6, 0    => :bad_dimensions(6)
  8, 0    => :bad_dimensions(8)
  9, 255  => :cut_short
  19, 1   => :bad_dimensions(19)
  19, 3   => :bad_dimensions(19)
  6, 6    => :impossible_weight(17)

  // A shift.
  10, 31  => none
  10, 32  => :bad_shift(10)

  // Weights in a full group, in a group of two, and in a later layer.
  16, 242 => none
  16, 243 => :impossible_weight(16)
  17, 8   => none
  17, 9   => :impossible_weight(17)
  26, 255 => :impossible_weight(26)
}

test "a changed image is refused, unless it's exactly the image of another network" {
  for at in 0..sample_image.size {
    for byte in 0..256 {
      var image = copy sample_image
      image[at] = u8(byte)
      network = load(image) catch _ { continue }
      expect pack(network.unpack()) == image
    }
  }
}

fn refusal_text(image: [u8]) -> Text {
  _ = load(image) catch problem { return "{problem}" }
  "accepted"
}

test "an image that's too short for a layer is cut short, however it begins" {
  expect refusal_text(List.filled(10, u8(0))) == "the image is cut short"
  expect refusal_text(List.filled(11, u8(0))) == "the image doesn't begin with TRT1"
}

test "a refusal says which byte or layer is at fault" {
  first = PlainLayer { neurons: [Neuron { weights: [1, 1] }] }
  image = pack([first, PlainLayer { neurons: [Neuron { weights: [-1], bias: 5 }], shift: 1 }])
  expect image.size == 22
  expect refusal_text(image + [u8(0)]) == "there's more data after the last layer, at byte 22"

  too_wide = PlainLayer { neurons: [Neuron { weights: [-1, 1], bias: 5 }], shift: 1 }
  _ = pack([first, too_wide]) catch problem {
    expect "{problem}" == "a neuron in layer 1 doesn't have one weight for each input"
    return
  }

  panic("it was packed")
}
