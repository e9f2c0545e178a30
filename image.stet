// The bytes of a whole network, as they lie in read-only memory. Numbers are little-endian, and
// nothing needs to be aligned.
//
//   4 bytes   "TRT1"
//   u16       the number of layers, at least 1
//
// Then, for each layer:
//
//   u16       its number of inputs, at least 1. A later layer's must be the previous one's outputs
//   u16       its number of outputs, at least 1
//   u8        its shift, from 0 to 31
//   i16 each  a bias for each output
//   the rest  its weights, in ceil(inputs / 5) * outputs bytes, laid out as matrix.stet says
import cpu/simd512
import ./matrix { Matrix, Width, max_width }
import ./model
import ./trits { Trit }

part proofs/image

const magic = "TRT1"
const header_size = 6
const layer_header_size = 5
const max_layers = 65_535
const max_shift = 31

pub type Shift = Int where 0 <= it <= max_shift

// One output of a layer, with a weight for each of the layer's inputs.
pub data Neuron { weights: List<Trit>, bias: i16 = 0 }

// A layer that isn't packed. Each neuron's value is `(sum >> shift) + bias`.
pub data PlainLayer { neurons: List<Neuron>, shift: Shift = 0 }

// The cases that hold a number give the position of the layer at fault.
pub type BadShape = bad_layer_count | bad_width(Size) | wrong_weight_count(Size)

BadShape is Shown {
  fn text(self) -> Text {
    match self {
      :bad_layer_count => "a network needs from 1 to {max_layers} layers"
      :bad_width(layer) => "layer {layer} needs from 1 to {max_width} inputs and neurons"
      :wrong_weight_count(layer) =>
        "a neuron in layer {layer} doesn't have one weight for each input"
    }
  }
}

pub fn pack(layers: [PlainLayer]) -> List<u8> fails BadShape {
  claim succeeds == fit_together(layers)
  claim if succeeds { is_well_formed(result) and contents_of(result) == layers }
  claim never panics

  if not (1 <= layers.size <= max_layers) { fail :bad_layer_count }

  var image = copy magic.bytes
  image.put_le16(u16(layers.size))

  first_neuron = layers[0].neurons.first() else fail :bad_width(0)
  var input_count = Width.of(first_neuron.weights.size) else fail :bad_width(0)
  for position, layer in layers {
    invariant input_count == width_before(layers, position)
    invariant every earlier in 0..position { takes(layers[earlier], width_before(layers, earlier)) }

    // So far, the image has just the layers before this one.
    invariant has_packed(image, image.size, layers, position)

    output_count = Width.of(layer.neurons.size) else fail :bad_width(position)
    if not layer.neurons.all(neuron => neuron.weights.size == input_count) {
      fail :wrong_weight_count(position)
    }

    spec before = image
    put_layer(layer, input_count, edit image)
    proof packed_layers_stay(before, image, before.size, layers, position)
    input_count = output_count
  }

  proof packed_layers_read_back(image, image.size, layers, layers.size)
  image
}

// Whether the format can describe these layers, and each takes what the one before it gives.
pub spec fn fit_together(layers: [PlainLayer]) -> Bool {
  1 <= layers.size <= 65_535
    and every at in 0..layers.size { takes(layers[at], width_before(layers, at)) }
}

spec fn takes(layer: PlainLayer, input_count: Int) -> Bool {
  1 <= input_count <= 65_535
    and 1 <= layer.neurons.size <= 65_535
    and every neuron in layer.neurons { neuron.weights.size == input_count }
}

// How many inputs the layer at this position is given.
spec fn width_before(layers: [PlainLayer], position: Int) -> Int {
  require 0 <= position <= layers.size, layers.size >= 1

  if position > 0 { return layers[position - 1].neurons.size }
  if layers[0].neurons.size == 0 { 0 } else { layers[0].neurons[0].weights.size }
}

fn put_layer(layer: PlainLayer, input_count: Width, edit image: List<u8>) {
  proved require takes(layer, input_count)
  claim (old image).is_prefix_of(image)
  claim is_packed_at(image, old image.size, image.size, layer, input_count)

  image.put_le16(u16(input_count))
  image.put_le16(u16(layer.neurons.size))
  image.push(u8(layer.shift))
  spec header = image
  for neuron in layer.neurons { image.put_le16(u16.wrap(neuron.bias)) }

  spec weights_at = image.size
  weights = matrix.pack(input_count, layer.neurons.map(neuron => neuron.weights[..]))
  spec packed = weights
  image.append(weights)
  proof parts_make_layer(layer, input_count, image[header.size..weights_at], packed)
}

// The cases that hold a number give the offset in the image at which the problem was found.
pub type BadImage =
  | wrong_format
  | cut_short
  | bad_dimensions(Size)
  | bad_shift(Size)
  | impossible_weight(Size)
  | trailing_bytes(Size)

BadImage is Shown {
  fn text(self) -> Text {
    match self {
      :wrong_format => "the image doesn't begin with {magic}"
      :cut_short => "the image is cut short"
      :bad_dimensions(at) => "the dimension at byte {at} is zero, or doesn't fit the layer before"
      :bad_shift(at) => "the shift at byte {at} is more than {max_shift}"
      :impossible_weight(at) => "byte {at} isn't a possible weight byte"
      :trailing_bytes(at) => "there's more data after the last layer, at byte {at}"
    }
  }
}

// An image that `load` has accepted. It borrows the image, and copies none of it.
pub type Network { image: [u8], pub readonly input_count: Width, pub readonly output_count: Width }
  claim is_well_formed(@image) and @input_count == number_at(@image, 6)
  claim @output_count == last_width(@image, 6, number_at(@image, 4), @input_count)

// The layers that its image holds.
pub spec fn Network.contents(self) -> [PlainLayer] {
  claim result.size >= 1 and are_chained(result, @input_count)
  claim result[result.size - 1].neurons.size == @output_count

  proof layers_are_chained(@image, 6, number_at(@image, 4), @input_count)

  contents_of(@image)
}

// Whether each layer takes what the one before it gives, and the first takes `width` inputs.
pub spec fn are_chained(layers: [PlainLayer], width: Int) -> Bool {
  every at in 0..layers.size {
    layers[at].neurons.size >= 1
      and layers[at].neurons[0].weights.size
        == if at == 0 { width } else { layers[at - 1].neurons.size }
  }
}

// One layer of a Network, which also borrows the image.
pub type Layer { pub readonly weights: Matrix, pub readonly shift: Shift, biases: [u8] }
  where biases.size == 2 * weights.output_count

// Its weights, biases and shift, as they were written.
pub spec fn Layer.contents(self) -> PlainLayer {
  claim result.neurons.size == @weights.output_count
    and result.neurons[0].weights.size == @weights.input_count

  plain_layer(@weights.input_count, @weights.output_count, @shift, @biases, @weights.packed())
}

pub fn Layer.bias(self, output: Size) -> i16 {
  require output < @weights.output_count

  i16.wrap(@biases.load_le16(2 * output))
}

// What a neuron's value is, in plain arithmetic.
pub spec fn PlainLayer.value(self, inputs: [i16], output: Int) -> Int {
  require 0 <= output < @neurons.size

  neuron = @neurons[output]
  count = min(inputs.size, neuron.weights.size)
  (range_list(0, count).sum(at => neuron.weights[at] * inputs[at]) >> @shift) + neuron.bias
}

// Sets each of the values to that neuron's, given these inputs.
internal fn Layer.apply(self, inputs: [i16], edit values: [i32], vectors: matrix.Vectors) {
  require inputs.size == @weights.input_count, values.size == @weights.output_count
  claim every output in 0..values.size { values[output] == @contents().value(inputs, output) }
  claim never panics

  @weights.multiply(inputs, edit values, vectors)
  prove every output in 0..values.size {
    @contents().value(inputs, output) == (values[output] >> @shift) + @bias(output)
  } by {
    value_is_plain(self, inputs, output)
  }

  @shift_and_add_biases(edit values)
}

const lanes = 16

// Turns what `weights.multiply` gave into the neurons' values. Those always fit, since the largest
// sum is 65,535 * 32,768, which is 32,768 short of 2^31.
simd fn Layer.shift_and_add_biases(self, edit sums: [i32]) {
  require sums.size == @weights.output_count
  claim every output in 0..sums.size {
    sums[output] == ((old sums)[output] >> @shift) + @bias(output)
  }

  simd512.enable()
  var at: Size = 0
  while at + lanes <= sums.size {
    invariant every output in at..sums.size { sums[output] == (old sums)[output] }

    bytes = @biases[2 * at..][..2 * lanes]
    var biases = [i16(0); lanes], values = [i32(0); lanes]
    for k in 0..lanes {
      biases[k] = i16.wrap(u16(bytes[2 * k]) | (u16(bytes[2 * k + 1]) << 8))
    }

    for k in 0..lanes { values[k] = (sums[at + k] >> @shift) + biases[k] }
    for k in 0..lanes { sums[at + k] = values[k] }
    at += lanes
  }

  for output in at..sums.size {
    invariant every done in 0..output { sums[done] == ((old sums)[done] >> @shift) + @bias(done) }
    invariant every later in output..sums.size { sums[later] == (old sums)[later] }

    sums[output] = (sums[output] >> @shift) + @bias(output)
  }
}

fn Layer.size_in_image(self) -> Size {
  layer_header_size + @biases.size + matrix.packed_size(@weights.input_count, @weights.output_count)
}

pub fn load(image: [u8]) -> Network fails BadImage {
  claim succeeds == is_well_formed(image)
  claim if succeeds { result.contents() == contents_of(image) }
  claim never panics
  claim never allocates
  claim terminates

  if image.size < header_size + layer_header_size { fail :cut_short }
  if not image.starts_with(magic) { fail :wrong_format }
  layer_count = image.load_le16(magic.size)
  if layer_count == 0 { fail :bad_dimensions(magic.size) }

  input_count = read_width(image, header_size)
  var width = input_count, at: Size = header_size
  for done in 0..layer_count {
    invariant is_well_formed(image) == has_layers(image, at, layer_count - done, width)
    invariant last_width(image, 6, layer_count, input_count)
      == last_width(image, at, layer_count - done, width)

    layer = read_layer(image, at)
    if layer.weights.input_count != width { fail :bad_dimensions(at) }
    if layer.weights.find_impossible_byte() is some(offset) {
      fail :impossible_weight(at + layer_header_size + layer.biases.size + offset)
    }

    width = layer.weights.output_count
    at += layer.size_in_image()
  }

  if at < image.size { fail :trailing_bytes(at) }
  Network { image, input_count, output_count: width }
}

// The format at the top of this file, said again for the prover. It shares no code with `load`.
pub spec fn is_well_formed(image: [u8]) -> Bool {
  image.size >= 8
    and image[0] == 'T'
    and image[1] == 'R'
    and image[2] == 'T'
    and image[3] == '1'
    and number_at(image, 4) >= 1
    and has_layers(image, 6, number_at(image, 4), number_at(image, 6))
}

// Whether the image ends with just this many layers, of which the first starts at `at` and has
// `width` inputs.
spec fn has_layers(image: [u8], at: Int, count: Int, width: Int) -> Bool {
  decreases count

  if count <= 0 { return at == image.size }
  if at < 0 or at + 5 > image.size { return false }
  inputs = number_at(image, at)
  outputs = number_at(image, at + 2)
  if inputs != width or inputs < 1 or outputs < 1 or image[at + 4] > 31 { return false }

  weights_at = at + 5 + 2 * outputs
  end = weights_at + (inputs + 4) / 5 * outputs
  end <= image.size
    and matrix.has_possible_bytes(image[weights_at..end], inputs, outputs)
    and has_layers(image, end, count - 1, outputs)
}

// The layers that a well-formed image holds.
pub spec fn contents_of(image: [u8]) -> [PlainLayer] {
  if image.size < 6 { [] } else { layers_at(image, 6, number_at(image, 4)) }
}

spec fn layers_at(image: [u8], at: Int, count: Int) -> [PlainLayer] {
  decreases count

  if count <= 0 or not has_layer(image, at) { return [] }
  [layer_at(image, at)] + layers_at(image, layer_end(image, at), count - 1)
}

// Whether there's a whole layer here.
spec fn has_layer(image: [u8], at: Int) -> Bool {
  0 <= at <= image.size - 5
    and number_at(image, at) >= 1
    and number_at(image, at + 2) >= 1
    and image[at + 4] <= 31
    and layer_end(image, at) <= image.size
}

spec fn layer_end(image: [u8], at: Int) -> Int {
  require 0 <= at <= image.size - 5

  at + 5 + 2 * number_at(image, at + 2) + (number_at(image, at) + 4) / 5 * number_at(image, at + 2)
}

spec fn layer_at(image: [u8], at: Int) -> PlainLayer {
  require has_layer(image, at)

  inputs = number_at(image, at)
  outputs = number_at(image, at + 2)
  weights_at = at + 5 + 2 * outputs
  plain_layer(
    inputs,
    outputs,
    image[at + 4],
    image[at + 5..weights_at],
    image[weights_at..layer_end(image, at)],
  )
}

// The layer that these packed parts stand for.
spec fn plain_layer(
  inputs: Width,
  outputs: Width,
  shift: Shift,
  biases: [u8],
  weights: [u8],
) -> PlainLayer {
  opaque

  require biases.size == 2 * outputs
  claim result.shift == shift and result.neurons.size == outputs
  claim every output in 0..outputs {
    neuron = result.neurons[output]
    neuron.bias == i16.wrap(number_at(biases, 2 * output))
      and neuron.weights.size == inputs
      and every input in 0..inputs {
        neuron.weights[input] == model.stored_weight(weights, outputs, output, input)
      }
  }

  neurons = range_list(0, outputs).map(output => Neuron {
    weights: range_list(0, inputs)
      .map(input => model.stored_weight(weights, outputs, output, input)),
    bias: i16.wrap(number_at(biases, 2 * output)),
  })

  PlainLayer { neurons, shift }
}

spec fn number_at(image: [u8], at: Int) -> Int {
  require 0 <= at, at + 2 <= image.size

  image[at] + 256 * image[at + 1]
}

// Wherever a good image is cut, what's left can't pass for a smaller network.
pub proof fn cut_image_is_refused(image: [u8], size: Size) {
  require is_well_formed(image), size < image.size
  claim not is_well_formed(image[..size])

  cut_layers_are_refused(image, size, 6, number_at(image, 4), number_at(image, 6))
}

proof fn cut_layers_are_refused(image: [u8], size: Size, at: Int, count: Int, width: Int) {
  require has_layers(image, at, count, width), size < image.size
  claim not has_layers(image[..size], at, count, width)
}

fn read_width(image: [u8], at: Size) -> Width fails BadImage {
  require at + 2 <= image.size

  Width.of(image.load_le16(at)) else fail :bad_dimensions(at)
}

// Finds a layer's parts without looking at its weights, so it's quick enough to do on every run.
fn read_layer(image: [u8], at: Size) -> Layer fails BadImage {
  claim succeeds == has_layer(image, at)
  claim if succeeds {
    result.contents() == layer_at(image, at) and at + result.size_in_image() == layer_end(image, at)
  }

  biases_at = at + layer_header_size
  if biases_at > image.size { fail :cut_short }
  input_count = read_width(image, at)
  output_count = read_width(image, at + 2)
  shift = Shift.of(image[at + 4]) else fail :bad_shift(at + 4)

  weights_at = biases_at + 2 * output_count
  end = weights_at + matrix.packed_size(input_count, output_count)
  if end > image.size { fail :cut_short }

  weights = Matrix.new(input_count, output_count, image[weights_at..end])
  Layer { weights, shift, biases: image[biases_at..weights_at] }
}

// Goes through a network's layers, from the first. It reads each one's header from the image again,
// so that a network needs no list of them in working memory.
pub type Layers { image: [u8], at: Size, count: Size }
  claim has_layers(
    @image,
    @at,
    @count,
    if @count > 0 and @at + 2 <= @image.size { number_at(@image, @at) } else { 0 },
  )

// The layers that `next` has yet to give.
pub spec fn Layers.to_come(self) -> [PlainLayer] { layers_at(@image, @at, @count) }

pub fn Network.layers(self) -> Layers {
  claim result.to_come() == @contents()

  Layers { image: @image, at: header_size, count: @image.load_le16(magic.size) }
}

pub Layers is Iterator {
  fn next(edit self) -> Layer? {
    claim never panics
    claim if result is some(layer) {
      (old self).to_come() == [layer.contents()] + @to_come() and @count < old @count
    } else {
      (old self).to_come().size == 0
    }

    if @count == 0 { return none }
    layer = read_layer(@image, @at) catch _ { panic("load has checked every layer") }
    @at += layer.size_in_image()
    @count -= 1
    layer
  }
}

// Returns the layers that were packed. It's for tools, since they take over five times the memory.
pub fn Network.unpack(self) -> List<PlainLayer> {
  claim result == @contents()
  claim never panics

  var layers = List<PlainLayer>()
  for layer in @layers() { layers.push(layer.unpack()) }
  layers
}

fn Layer.unpack(self) -> PlainLayer {
  claim result == @contents()

  neurons = List.filled_by(@weights.output_count, output => Neuron {
    weights: List.filled_by(@weights.input_count, input => @weights.weight(output, input)),
    bias: @bias(output),
  })

  PlainLayer { neurons, shift: @shift }
}
