// Runs a network's layers one after another, in the same two buffers.
import cpu/simd512
import ./image { Network }
import ./matrix { Vectors }

const max_activation = 32_767

// A network and its working memory. The only other memory that a run needs is on the stack: one
// table, and the running totals of up to 320 outputs.
pub type Runner {
  network: Network,
  vectors: Vectors,

  // The current layer's results. There's room for the widest layer.
  sums: List<i32>,

  // What the layer before gave the current one. There's room for the widest layer but the last.
  activations: List<i16>,
}

// Allocates all the working memory that the network will ever need. On a processor without
// AVX-512, passing `:narrow` makes it about three times as fast.
pub fn Runner.new(network: Network, vectors: Vectors = :wide) -> Runner {
  var widest_hidden: Size = 0, width: Size = 0
  for layer in network.layers() {
    widest_hidden = max(widest_hidden, width)
    width = layer.weights.output_count
  }

  Runner {
    network,
    vectors,
    sums: List.filled(max(widest_hidden, width), 0),
    activations: List.filled(widest_hidden, 0),
  }
}

// Sets the outputs to the values of the last layer's neurons. Those of an earlier layer are
// held to 0..=32,767 on their way to the next.
pub fn Runner.run(edit self, inputs: [i16], edit outputs: [i32]) {
  require inputs.size == @network.input_count, outputs.size == @network.output_count
  claim never allocates

  var is_first = true
  for layer in @network.layers() {
    input_count = layer.weights.input_count
    output_count = layer.weights.output_count
    if is_first {
      layer.weights.multiply(inputs, edit @sums[..output_count], @vectors)
    } else {
      activate(@sums[..input_count], edit @activations[..input_count])
      layer.weights.multiply(@activations[..input_count], edit @sums[..output_count], @vectors)
    }

    layer.shift_and_add_biases(edit @sums[..output_count])
    is_first = false
  }

  outputs.copy_from(@sums[..outputs.size])
}

simd fn activate(values: [i32], edit activations: [i16]) {
  require values.size == activations.size

  simd512.enable()
  for at, value in values { activations[at] = i16(value.clamp(0, max_activation)) }
}
