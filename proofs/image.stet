// Why an image that was packed is accepted, and holds the layers that it was packed from.
part of image

// How many outputs the last of these layers has.
spec fn last_width(image: [u8], at: Int, count: Int, width: Int) -> Int {
  decreases count

  if count <= 0 or not has_layer(image, at) { return width }
  last_width(image, layer_end(image, at), count - 1, number_at(image, at + 2))
}

// Whether the bytes from `at` to `end` are this layer's, and none of them is impossible.
spec fn is_packed_at(image: [u8], at: Int, end: Int, layer: PlainLayer, input_count: Int) -> Bool {
  has_layer(image, at)
    and layer_end(image, at) == end
    and number_at(image, at) == input_count
    and number_at(image, at + 2) == layer.neurons.size
    and layer_at(image, at) == layer
    and matrix.has_possible_bytes(
      image[at + 5 + 2 * layer.neurons.size..end],
      input_count,
      layer.neurons.size,
    )
}

// Where a layer starts, if it ends at `end`.
spec fn layer_start(end: Int, layers: [PlainLayer], position: Int) -> Int {
  require 0 <= position < layers.size

  outputs = layers[position].neurons.size
  end - 5 - 2 * outputs - (width_before(layers, position) + 4) / 5 * outputs
}

// Whether the image has the first `count` layers between its header and `end`.
spec fn has_packed(image: [u8], end: Int, layers: [PlainLayer], count: Int) -> Bool {
  require count <= layers.size
  decreases count

  if count <= 0 { return end == 6 }
  at = layer_start(end, layers, count - 1)
  is_packed_at(image, at, end, layers[count - 1], width_before(layers, count - 1))
    and has_packed(image, at, layers, count - 1)
}

proof fn parts_make_layer(layer: PlainLayer, input_count: Width, biases: [u8], weights: [u8]) {
  require takes(layer, input_count), biases.size == 2 * layer.neurons.size
  require every output in 0..layer.neurons.size {
    i16.wrap(number_at(biases, 2 * output)) == layer.neurons[output].bias
  }

  require every output in 0..layer.neurons.size {
    every input in 0..input_count {
      model.stored_weight(weights, layer.neurons.size, output, input)
        == layer.neurons[output].weights[input]
    }
  }

  claim plain_layer(input_count, layer.neurons.size, layer.shift, biases, weights) == layer
}

proof fn packed_layer_stays(
  image: [u8],
  longer: [u8],
  at: Int,
  end: Int,
  layer: PlainLayer,
  input_count: Int,
) {
  require image.is_prefix_of(longer), is_packed_at(image, at, end, layer, input_count)
  claim is_packed_at(longer, at, end, layer, input_count)
}

proof fn packed_layers_stay(image: [u8], longer: [u8], end: Int, layers: [PlainLayer], count: Int) {
  require count <= layers.size, image.is_prefix_of(longer), has_packed(image, end, layers, count)
  decreases count
  claim has_packed(longer, end, layers, count)

  if count > 0 {
    at = layer_start(end, layers, count - 1)
    packed_layer_stays(image, longer, at, end, layers[count - 1], width_before(layers, count - 1))
    packed_layers_stay(image, longer, at, layers, count - 1)
  }
}

// Packing adds layers at the end, and reading takes them from the front. This moves the point where
// the two descriptions meet back to the header, a layer at a time.
proof fn packed_layers_read_back(image: [u8], at: Int, layers: [PlainLayer], count: Size) {
  require 1 <= layers.size, count <= layers.size, has_packed(image, at, layers, count)
  require has_layers(image, at, layers.size - count, width_before(layers, count))
  require layers_at(image, at, layers.size - count) == layers[count..]
  decreases count
  claim has_layers(image, 6, layers.size, width_before(layers, 0))
  claim layers_at(image, 6, layers.size) == layers

  if count > 0 {
    packed_layers_read_back(image, layer_start(at, layers, count - 1), layers, count - 1)
  }
}

proof fn layers_are_chained(image: [u8], at: Int, count: Size, width: Int) {
  require has_layers(image, at, count, width)

  spec layers = layers_at(image, at, count)

  decreases count

  claim layers.size == count and are_chained(layers, width)
  claim last_width(image, at, count, width)
    == if count == 0 { width } else { layers[count - 1].neurons.size }

  if count > 0 {
    layers_are_chained(image, layer_end(image, at), count - 1, number_at(image, at + 2))
  }
}

// A layer's packed weights and biases give the values that its plain ones do.
proof fn value_is_plain(layer: Layer, inputs: [i16], output: Size) {
  require inputs.size == layer.weights.input_count, output < layer.weights.output_count
  claim layer.contents().value(inputs, output)
    == (layer.weights.plain_sum(inputs, output) >> layer.shift) + layer.bias(output)

  neuron = layer.contents().neurons[output]
  sum_same(
    range_list(0, inputs.size),
    at => neuron.weights[at] * inputs[at],
    at => layer.weights.weight(output, at) * inputs[at],
  )
}
