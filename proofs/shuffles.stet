// Why totals that wrap still give each output's exact sum.
part of shuffles

// Whether this is the plane for one group of the digits.
spec fn is_plane(plane: Plane, digits: [i16], group: Int) -> Bool {
  every byte: u8 {
    entry(plane, byte) == planes.bias + group_sum(byte, digits, 5 * group)
  }
}

proof fn group_has_digits(six: [i16], inputs: [i16], plane: Int, count: Int, group: Size) {
  require 0 <= plane < count <= planes.max_count, planes.is_enough(inputs, count), six.size == 6
  require every k in 0..5 {
    six[k] == planes.digit_of(model.padded(inputs, 5 * group + k), plane, count)
  }

  claim model.group_total(six, 0) <= 127
  claim every byte: u8 {
    group_sum(byte, six, 0) == group_sum(byte, digits_of(inputs, plane, count), 5 * group)
  }

  planes.digits_fit(inputs, plane, count, group)
  prove every k in 0..5 {
    model.padded(six, k) == model.padded(digits_of(inputs, plane, count), 5 * group + k)
  }
}

// Whether the totals of `width` outputs take in the first `done` groups, and `count` biases.
spec fn are_totals<plane_count>(
  totals: [[Totals; plane_count]; tile_rows],
  weights: [u8],
  stride: Int,
  inputs: [i16],
  width: Int,
  done: Int,
  count: Int,
) -> Bool {
  width <= tile_size and every plane in 0..plane_count {
    every output in 0..width {
      totals[output / row_size][plane].lane(output % row_size)
        == (
          product(weights, stride, digits_of(inputs, plane, plane_count), output, done)
            + planes.bias * count
        ).floor_mod(65_536)
    }
  }
}

// Whether each of the first `width` outputs has had the entry for its byte added.
spec fn has_added<plane_count>(
  before: [[Totals; plane_count]; tile_rows],
  after: [[Totals; plane_count]; tile_rows],
  table: [Plane; plane_count],
  bytes: [u8],
  width: Int,
) -> Bool {
  width <= min(bytes.size, tile_size) and every plane in 0..plane_count {
    every output in 0..width {
      after[output / row_size][plane].lane(output % row_size)
        == (
          before[output / row_size][plane].lane(output % row_size)
            + entry(table[plane], bytes[output])
        ) % 65_536
    }
  }
}

proof fn totals_take_group<plane_count>(
  before: [[Totals; plane_count]; tile_rows],
  after: [[Totals; plane_count]; tile_rows],
  table: [Plane; plane_count],
  bytes: [u8],
  weights: [u8],
  stride: Int,
  inputs: [i16],
  group: Size,
  count: Int,
) {
  require are_totals(before, weights, stride, inputs, bytes.size, group, count)
  require has_added(before, after, table, bytes, bytes.size)
  require every plane in 0..plane_count {
    is_plane(table[plane], digits_of(inputs, plane, plane_count), group)
  }

  require every output in 0..bytes.size {
    bytes[output] == model.byte_for(weights, stride, group, output)
  }

  claim are_totals(after, weights, stride, inputs, bytes.size, group + 1, count + 1)

  prove every plane in 0..plane_count {
    every output in 0..bytes.size {
      product(weights, stride, digits_of(inputs, plane, plane_count), output, group + 1)
          + planes.bias
        == product(weights, stride, digits_of(inputs, plane, plane_count), output, group)
          + entry(table[plane], bytes[output])
    }
  }
}

proof fn totals_skip_silence<plane_count>(
  totals: [[Totals; plane_count]; tile_rows],
  weights: [u8],
  stride: Int,
  inputs: [i16],
  width: Int,
  first: Int,
  end: Int,
  count: Int,
) {
  require 0 <= first <= end, model.is_silent(inputs, first, end), width <= stride
  claim are_totals(totals, weights, stride, inputs, width, first, count)
    == are_totals(totals, weights, stride, inputs, width, end, count)

  prove every plane in 0..plane_count {
    every output in 0..width {
      product(weights, stride, digits_of(inputs, plane, plane_count), output, first)
        == product(weights, stride, digits_of(inputs, plane, plane_count), output, end)
    }
  } by {
    model.skip_silence(weights, stride, digits_of(inputs, plane, plane_count), first, end)
  }
}

// The number from -32,768 to 32,767 that a total stands for, once its biases are taken off.
spec fn plane_sum(totals: Totals, count: Int, k: Int) -> Int {
  require 0 <= k < row_size
  claim -32_768 <= result < 32_768

  (totals.lane(k) - planes.bias * count + 32_768).floor_mod(65_536) - 32_768
}

// What the first `used` planes add to the row's output k.
spec fn sum_of_planes<plane_count>(
  totals: [Totals; plane_count],
  count: Int,
  k: Int,
  used: Int,
) -> Int {
  require 0 <= k < row_size, used <= plane_count

  (if used > 0 { plane_sum(totals[0], count, k) } else { 0 })
    + (if used > 1 { 32 * plane_sum(totals[min(used, 2) - 1], count, k) } else { 0 })
    + if used > 2 { 32 * 51 * plane_sum(totals[min(used, 3) - 1], count, k) } else { 0 }
}

// A span is so short that each plane's sum fits 16 bits, so the wrapping has lost nothing.
proof fn totals_give_product<plane_count>(
  totals: [[Totals; plane_count]; tile_rows],
  weights: [u8],
  stride: Int,
  inputs: [i16],
  width: Int,
  count: Int,
  row: Int,
  k: Int,
) {
  require inputs.size <= span_size, planes.is_enough(inputs, plane_count)
  require row >= 0, 0 <= k < row_size, row * row_size + k < width
  require are_totals(totals, weights, stride, inputs, width, groups_in(inputs), count)

  spec output = row * row_size + k
  claim sum_of_planes(totals[row], count, k, plane_count)
    == product(weights, stride, inputs, output, groups_in(inputs))

  prove every plane in 0..plane_count {
    plane_sum(totals[row][plane], count, k)
      == product(weights, stride, digits_of(inputs, plane, plane_count), output, groups_in(inputs))
  } by {
    planes.plane_sum_is_small(
      weights,
      stride,
      inputs,
      plane,
      plane_count,
      output,
      groups_in(inputs),
    )
  }

  planes.planes_add_up(weights, stride, inputs, plane_count, output, groups_in(inputs))
}

proof fn tile_is_inside(
  weights: [u8],
  stride: Int,
  inputs: [i16],
  start: Int,
  first: Int,
  end: Int,
) {
  require model.is_layer(weights, inputs, stride),
    0 <= start < inputs.size,
    start % 5 == 0,
    0 <= first < end <= stride

  spec span = inputs[start..min(start + span_size, inputs.size)]
  claim 0 <= start / 5 * stride + first <= weights.size
  claim model.has_every_group(weights[start / 5 * stride + first..], stride, span, end - first)
}

// A tile of a span is a small matrix, whose sums carry on from those of the groups before it.
proof fn span_continues(
  weights: [u8],
  stride: Size,
  inputs: [i16],
  done: Size,
  first: Size,
  output: Size,
  groups: Size,
) {
  require 5 * done < inputs.size, done * stride + first <= weights.size, 5 * groups <= span_size

  spec span = inputs[5 * done..min(5 * done + span_size, inputs.size)]
  spec bytes = weights[done * stride + first..]

  decreases groups

  claim product(weights, stride, inputs, first + output, done + groups)
    == product(weights, stride, inputs, first + output, done)
      + product(bytes, stride, span, output, groups)

  if groups > 0 {
    span_continues(weights, stride, inputs, done, first, output, groups - 1)
  }
}
