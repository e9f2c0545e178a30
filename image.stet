// The bytes of a whole network, as they lie in read-only memory. Numbers are little-endian, and
// nothing needs to be aligned.
//
//   4 bytes   "TRT1"
//   u16       the number of layers, at least 1
//
// Then, for each layer:
//
//   u16       its number of inputs, at least 1. After the first layer, it's the last one's outputs
//   u16       its number of outputs, at least 1
//   u8        its shift, from 0 to 31
//   i16 each  a bias for each output
//   the rest  its weights, in ceil(inputs / 5) * outputs bytes, laid out as matrix.stet says
import ./matrix { Width, max_width }
import ./trits { Trit }

const magic = "TRT1"
const max_layers = 65_535
const max_shift = 31

pub type Shift = Int where 0 <= it <= max_shift

// One output of a layer, with a weight for each of the layer's inputs.
pub data Neuron { weights: List<Trit>, bias: i16 = 0 }

// A layer that isn't packed. Each neuron's value is `(sum >> shift) + bias`.
pub data PlainLayer { neurons: List<Neuron>, shift: Shift = 0 }

// The cases that hold a number give the position of the layer at fault.
pub type BadShape = bad_layer_count | bad_width(Size) | wrong_weight_count(Size)

BadShape is Shown {
  fn text(self) -> Text {
    match self {
      :bad_layer_count => "a network needs from 1 to {max_layers} layers"
      :bad_width(layer) => "layer {layer} needs from 1 to {max_width} inputs and neurons"
      :wrong_weight_count(layer) =>
        "a neuron in layer {layer} doesn't have one weight for each input"
    }
  }
}

pub fn pack(layers: [PlainLayer]) -> List<u8> fails BadShape {
  if not (1 <= layers.size <= max_layers) { fail :bad_layer_count }

  var image = copy magic.bytes
  image.put_le16(u16(layers.size))

  first_neuron = layers[0].neurons.first() else fail :bad_width(0)
  var input_count = Width.of(first_neuron.weights.size) else fail :bad_width(0)
  for position, layer in layers {
    output_count = Width.of(layer.neurons.size) else fail :bad_width(position)
    rows = layer.neurons.map(neuron => neuron.weights[..])
    if not rows.all(row => row.size == input_count) { fail :wrong_weight_count(position) }

    image.put_le16(u16(input_count))
    image.put_le16(u16(output_count))
    image.push(u8(layer.shift))
    for neuron in layer.neurons { image.put_le16(u16.wrap(neuron.bias)) }
    image.append(matrix.pack(input_count, rows))
    input_count = output_count
  }

  image
}
