// Ternary neural networks that run straight from read-only memory, five weights to a byte.

pub module

import ./image
import ./trits

pub type Shift = image.Shift

// A weight, which is -1, 0 or 1.
pub type Trit = trits.Trit

pub type Neuron = image.Neuron
pub type PlainLayer = image.PlainLayer
pub type BadShape = image.BadShape

// Returns a network's image, for read-only memory. Each layer's neurons need a weight for each
// neuron of the layer before.
pub fn pack(layers: [PlainLayer]) -> List<u8> fails BadShape { image.pack(layers) }
