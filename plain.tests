// The slow and obvious arithmetic that the package has to match, and inputs to try it on. Nothing
// here calls the package.
import random
import ./image { Neuron, PlainLayer }
import ./trits { Trit }

pub fn dot(weights: [Trit], inputs: [Int]) -> Int {
  var sum = 0
  for at, weight in weights { sum += Int(weight) * inputs[at] }
  sum
}

pub fn run(layers: [PlainLayer], inputs: [i16]) -> List<Int> {
  var values = inputs.map(input => Int(input))
  for position, layer in layers {
    fed = if position == 0 { values } else { values.map(value => min(max(value, 0), 32_767)) }
    values = layer.neurons.map(
      neuron => dot(neuron.weights, fed).floor_div(2.pow(layer.shift)) + neuron.bias
    )
  }

  values
}

pub fn any_weights(edit rng: random.Rng, count: Size) -> List<Trit> {
  List.filled_by(count, _ => Trit(rng.below(3) - 1))
}

// Zeros are common enough that some whole groups are zero, and some have just one other input.
pub fn any_inputs(edit rng: random.Rng, count: Size) -> List<i16> {
  zero_chance = rng.float()
  List.filled_by(count, _ => {
    if rng.chance(zero_chance) { return i16(0) }
    match rng.below(5) {
      0 => i16(-32_768)
      1 => i16(32_767)
      2 => i16(rng.below(21) - 10)
      else => i16.wrap(rng.next())
    }
  })
}

// Returns a network of one to three layers, each at most 12 wide.
pub fn any_layers(edit rng: random.Rng) -> List<PlainLayer> {
  widths = List.filled_by(2 + rng.below(3), _ => 1 + rng.below(12))
  List.filled_by(widths.size - 1, position => {
    biases = any_inputs(edit rng, widths[position + 1])
    neurons = biases.map(bias => Neuron { weights: any_weights(edit rng, widths[position]), bias })
    PlainLayer { neurons, shift: if rng.chance(0.2) { rng.below(32) } else { rng.below(3) } }
  })
}
