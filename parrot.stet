// Ternary neural networks that run straight from read-only memory, five weights to a byte.

pub module

import ./image
import ./matrix
import ./runner
import ./trits

// A weight, which is -1, 0 or 1.
pub type Trit = trits.Trit

// A network as it's written, before it's packed.
pub type Neuron = image.Neuron
pub type PlainLayer = image.PlainLayer
pub type Shift = image.Shift
pub type BadShape = image.BadShape

// Returns a network's image, for read-only memory. Each layer's neurons need a weight for each
// neuron of the layer before.
pub fn pack(layers: [PlainLayer]) -> List<u8> fails BadShape {
  claim succeeds == image.fit_together(layers)
  claim never panics

  // Every image that's packed is accepted, and reads back as it was written.
  claim if succeeds { load(result).unpack() == layers }

  image.pack(layers)
}

// A network that's been loaded, and its parts. They all borrow the image.
pub type Network = image.Network
pub type Layers = image.Layers
pub type Layer = image.Layer
pub type Matrix = matrix.Matrix
pub type Width = matrix.Width
pub type BadImage = image.BadImage

// Checks every byte of an image's structure and weights, and returns the network that it holds.
pub fn load(bytes: [u8]) -> Network fails BadImage {
  claim succeeds == image.is_well_formed(bytes)
  claim never panics
  claim terminates

  image.load(bytes)
}

// `Runner.new(network)` makes a network's working memory, and `run(inputs, edit outputs)` runs it.
pub type Runner = runner.Runner

// `Runner.new` also takes `:narrow`, the default, or `:wide`, which trades stack for speed on a
// processor with AVX-512.
pub type Vectors = matrix.Vectors
