// What a packed matrix's product is, said for the prover. Every way of multiplying is proved to
// give `product`, and matrix.stet proves that to be plain multiplication. None of this is compiled.
import ./trits { signed_sum }

// The input at this position, or zero past the end.
pub spec fn padded(inputs: [i16], at: Int) -> i16 {
  if 0 <= at < inputs.size { inputs[at] } else { 0 }
}

// The five inputs from `at` on, each times its weight in the byte.
pub spec fn group_sum(byte: u8, inputs: [i16], at: Int) -> Int {
  signed_sum(
    byte,
    padded(inputs, at),
    padded(inputs, at + 1),
    padded(inputs, at + 2),
    padded(inputs, at + 3),
    padded(inputs, at + 4),
  )
}

// What the magnitudes of those five add up to.
pub spec fn group_total(inputs: [i16], at: Int) -> Int {
  Int(padded(inputs, at)).abs()
    + Int(padded(inputs, at + 1)).abs()
    + Int(padded(inputs, at + 2)).abs()
    + Int(padded(inputs, at + 3)).abs()
    + Int(padded(inputs, at + 4)).abs()
}

// An output's byte for a group, where each group's bytes start `stride` after the last one's.
pub spec fn byte_for(weights: [u8], stride: Int, group: Int, output: Int) -> u8 {
  at = group * stride + output
  if 0 <= at < weights.size { weights[at] } else { 0 }
}

// The weight that an output has for an input.
pub spec fn stored_weight(weights: [u8], stride: Int, output: Int, input: Int) -> trits.Trit {
  require input >= 0

  trits.weight_at(byte_for(weights, stride, input / 5, output), input % 5)
}

// An output's sum over the first `groups` groups of inputs.
pub spec fn product(weights: [u8], stride: Int, inputs: [i16], output: Int, groups: Int) -> Int {
  decreases groups
  claim -32_768 * inputs.size <= result <= 32_768 * inputs.size
  claim if groups >= 0 { -5 * 32_768 * groups <= result <= 5 * 32_768 * groups }

  if groups <= 0 { return 0 }
  product(weights, stride, inputs, output, groups - 1)
    + group_sum(byte_for(weights, stride, groups - 1, output), inputs, 5 * (groups - 1))
}

// How many groups these inputs make.
pub spec fn groups_in(inputs: [i16]) -> Int { (inputs.size + 4) / 5 }

// Whether there are `stride` bytes for each group of inputs. The last only needs `width` of them.
pub spec fn has_every_group(weights: [u8], stride: Int, inputs: [i16], width: Int) -> Bool {
  (groups_in(inputs) - 1) * stride + width <= weights.size
}

pub proof fn group_is_inside(weights: [u8], stride: Int, inputs: [i16], width: Int, group: Int) {
  require has_every_group(weights, stride, inputs, width), stride >= 0, 0 <= 5 * group < inputs.size
  claim 0 <= group * stride <= weights.size - width
}

// Whether the groups from `first` to just before `end` are all zeros.
pub spec fn is_silent(inputs: [i16], first: Int, end: Int) -> Bool {
  every at in 5 * first..5 * end { padded(inputs, at) == 0 }
}

pub proof fn skip_silence(weights: [u8], stride: Int, inputs: [i16], first: Int, end: Int) {
  require 0 <= first <= end, is_silent(inputs, first, end)
  decreases end
  claim every output in 0..stride {
    product(weights, stride, inputs, output, end) == product(weights, stride, inputs, output, first)
  }

  if first < end { skip_silence(weights, stride, inputs, first, end - 1) }
}

// Whether the sums are a layer's, over its first `groups` groups.
pub spec fn are_products(sums: [i32], weights: [u8], inputs: [i16], groups: Int) -> Bool {
  every output in 0..sums.size {
    sums[output] == product(weights, sums.size, inputs, output, groups)
  }
}

// Whether these are all of a layer's bytes, and it isn't too wide for its sums to fit.
pub spec fn is_layer(weights: [u8], inputs: [i16], output_count: Int) -> Bool {
  1 <= inputs.size <= 65_535
    and 1 <= output_count <= 65_535
    and has_every_group(weights, output_count, inputs, output_count)
}

// Whether a sum fits an i32.
pub spec fn fits(sum: Int) -> Bool { -(1 << 31) <= sum < 1 << 31 }
