// Runs a network's layers one after another, in the same two buffers.
import cpu/simd512
import ./image { Network, PlainLayer }
import ./matrix { Vectors }

const max_activation = 32_767

// A network and its working memory. The only other memory that a run needs is on the stack: one
// table and a copy of the next inputs. `:wide` adds the running totals of up to 320 outputs.
pub type Runner {
  pub readonly network: Network,
  vectors: Vectors,

  // The current layer's results. There's room for the widest layer.
  sums: List<i32>,

  // What the layer before gave the current one. There's room for the widest layer but the last.
  activations: List<i16>,
}
  claim every at, layer in @network.contents() {
    layer.neurons.size <= @sums.size
      and (at == @network.contents().size - 1 or layer.neurons.size <= @activations.size)
  }

// Allocates all the working memory that the network will ever need. Passing `:wide` takes more
// stack. It makes a run over twice as fast with AVX-512, and three times as slow without.
pub fn Runner.new(network: Network, vectors: Vectors = :narrow) -> Runner {
  spec layers = network.contents()
  claim result.network.contents() == layers
  claim never panics

  // The buffers are no larger than they have to be.
  claim any layer in layers { layer.neurons.size == result.sums.size }
  claim result.activations.size <= result.sums.size

  var widest_hidden: Size = 0, width: Size = 0
  spec var done = 0
  for layer in network.layers() {
    invariant 0 <= done <= layers.size and _rest.to_come() == layers[done..]
    invariant width == if done == 0 { 0 } else { layers[done - 1].neurons.size }
    invariant every at in 0..done - 1 { layers[at].neurons.size <= widest_hidden }
    invariant widest_hidden == 0 or any hidden in layers { hidden.neurons.size == widest_hidden }

    widest_hidden = max(widest_hidden, width)
    width = layer.weights.output_count
    spec done += 1
  }

  Runner {
    network,
    vectors,
    sums: List.filled(max(widest_hidden, width), 0),
    activations: List.filled(widest_hidden, 0),
  }
}

// Sets the outputs to the values of the last layer's neurons. Those of an earlier layer are
// held to 0..=32,767 on their way to the next.
pub fn Runner.run(edit self, inputs: [i16], edit outputs: [i32]) {
  require inputs.size == @network.input_count, outputs.size == @network.output_count
  spec layers = (old @network).contents()
  claim every output in 0..outputs.size {
    outputs[output] == value_in(layers, inputs, layers.size - 1, output)
  }

  claim identical(@network, old @network)
  claim never allocates
  claim never panics
  claim terminates

  var is_first = true
  spec var done = 0
  for layer in @network.layers() {
    invariant 0 <= done <= layers.size
      and _rest.to_come() == layers[done..]
      and is_first == (done == 0)
    invariant done == 0 or every output in 0..layers[done - 1].neurons.size {
      @sums[output] == value_in(layers, inputs, done - 1, output)
    }

    prove layer.contents() == layers[done]
    input_count = layer.weights.input_count
    output_count = layer.weights.output_count
    if is_first {
      layer.apply(inputs, edit @sums[..output_count], @vectors)
    } else {
      activate(@sums[..input_count], edit @activations[..input_count])
      prove @activations[..input_count] == inputs_to(layers, inputs, done)
      layer.apply(@activations[..input_count], edit @sums[..output_count], @vectors)
    }

    is_first = false
    spec done += 1
  }

  outputs.copy_from(@sums[..outputs.size])
}

// The value of a neuron in the layer at this position, when the network is given these inputs.
pub spec fn value_in(layers: [PlainLayer], inputs: [i16], position: Int, output: Int) -> Int {
  require 0 <= position < layers.size, 0 <= output < layers[position].neurons.size

  layers[position].value(inputs_to(layers, inputs, position), output)
}

// A later layer is given the values of the one before, held to 0..=32,767.
spec fn inputs_to(layers: [PlainLayer], inputs: [i16], position: Int) -> [i16] {
  require 0 <= position < layers.size
  decreases position

  if position == 0 { return inputs }
  before = layers[position - 1]
  earlier_inputs = inputs_to(layers, inputs, position - 1)
  range_list(0, before.neurons.size)
    .map(output => i16(min(max(before.value(earlier_inputs, output), 0), 32_767)))
}

simd fn activate(values: [i32], edit activations: [i16]) {
  require values.size == activations.size
  claim every at, value in values { activations[at] == min(max(value, 0), 32_767) }

  simd512.enable()
  for at, value in values { activations[at] = i16(value.clamp(0, max_activation)) }
}
