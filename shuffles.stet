// Multiplies a packed matrix 64 outputs at a time, with each group's table in vector registers.
import lanes
import masks
import cpu/simd512
import ./chunks
import ./planes { Plane, Row, Words, row_size }
import ./trits { group_size }

// The outputs are taken a tile at a time, so that their totals take under 2 KB of the stack.
const tile_rows = 5
const tile_size = tile_rows * row_size

// How many groups ahead a wide layer's bytes are asked for.
const prefetch_distance = 8

// A plane's entries are added up in 16 bits, which is enough for a span of 240 groups.
const span_size = 20 * chunks.size

// Sets each sum to the inputs times that output's weights, which are laid out as matrix.stet says.
pub simd fn multiply(weights: [u8], inputs: [i16], edit sums: [i32]) {
  simd512.enable()
  stride = sums.size
  for start in 0..inputs.size by span_size {
    span = inputs[start..min(start + span_size, inputs.size)]
    plane_count = planes.count_needed(span)
    for first in 0..sums.size by tile_size {
      bytes = weights[start / group_size * stride + first..]
      edit tile = sums[first..min(first + tile_size, sums.size)]
      match plane_count {
        1 => add_span<1>(bytes, stride, span, start > 0, edit tile)
        2 => add_span<2>(bytes, stride, span, start > 0, edit tile)
        else => add_span<3>(bytes, stride, span, start > 0, edit tile)
      }
    }
  }
}

// The totals of one plane's entries for a row of outputs, modulo 2^16. Widening each byte to a word
// would take shuffles, so `both` adds up pairs of bytes as they come, and `odd` tells them apart.
type Totals { both: Words = [0; 32], odd: Words = [0; 32] }

inline fn Totals.add(edit self, entries: Words) {
  for k in 0..32 { @both[k] +%= entries[k] }
  for k in 0..32 { @odd[k] +%= entries[k] >> 8 }
}

// Puts a span's products in a tile's sums, or adds them if it's a later span than the first. A
// group's bytes start `stride` after the last one's.
simd fn add_span<plane_count>(
  weights: [u8],
  stride: Size,
  inputs: [i16],
  is_later: Bool,
  edit sums: [i32],
) {
  require 1 <= sums.size <= tile_size, inputs.size <= span_size, stride <= 65_535

  simd512.enable()
  var totals = [[Totals {}; plane_count]; tile_rows], digits = [[i16(0); 64]; plane_count]
  var group_count = 0
  last_row = (sums.size - 1) / row_size
  for start in 0..inputs.size by chunks.size {
    chunk = chunks.read(inputs, start)
    for plane in 0..plane_count {
      for k in 0..64 {
        digits[plane][k] = planes.digit(chunk[k], plane, plane_count)
      }
    }

    var groups = chunks.used_groups(chunk)
    group_count += groups.count_ones()
    while groups != 0 {
      at = masks.first_set_bit(groups)
      groups = masks.clear_first_set_bit(groups)

      var table: [Plane; plane_count] = [[[0; row_size]; 4]; plane_count]
      for plane in 0..plane_count { table[plane] = planes.build(digits[plane][at..][..6]) }

      first_byte = (start / group_size + at / group_size) * stride
      bytes = weights[first_byte..][..sums.size]

      // The processor can't foresee the jumps through a layer that's wider than a tile.
      if stride > tile_size {
        for row in 0..tile_rows {
          weights.prefetch(first_byte + prefetch_distance * stride + row * row_size)
        }
      }

      // The count is a constant so that the loop is unrolled, which is 4% quicker.
      for row in 0..tile_rows - 1 {
        if row >= last_row { break }
        var indexes: Row = [0; row_size]
        for k in 0..row_size { indexes[k] = bytes[row * row_size + k] }
        for plane in 0..plane_count {
          totals[row][plane].add(planes.look_up(table[plane], indexes))
        }
      }

      indexes =
        lanes.Lanes<64>.load_partial(bytes, last_row * row_size, sums.size - last_row * row_size)
      for plane in 0..plane_count {
        totals[last_row][plane].add(planes.look_up(table[plane], indexes))
      }
    }
  }

  for row in 0..=last_row {
    put_row(combine(totals[row], group_count), is_later, edit sums[row * row_size..])
  }
}

type RowSums = [[i32; 16]; 4]

// Returns the sums that a row's totals stand for.
inline fn combine<plane_count>(totals: [Totals; plane_count], group_count: Int) -> RowSums {
  biases = u16.wrap(group_count * planes.bias)

  // Quarter q has the outputs q, q + 4, q + 8 and so on.
  var quarters = [[i32(0); 16]; 4]
  for plane in 0..plane_count {
    var even = [i16(0); 32], odd = [i16(0); 32]
    for k in 0..32 {
      even[k] = i16.wrap(totals[plane].both[k] -% (totals[plane].odd[k] <<% 8) -% biases)
      odd[k] = i16.wrap(totals[plane].odd[k] -% biases)
    }

    scale = i32(planes.scales[plane])
    for half in 0..2 {
      first = if half == 0 { scale } else { 0 }
      second = scale - first
      for k in 0..16 {
        quarters[2 * half][k] += first * i32(even[2 * k]) + second * i32(even[2 * k + 1])
      }

      for k in 0..16 {
        quarters[2 * half + 1][k] += first * i32(odd[2 * k]) + second * i32(odd[2 * k + 1])
      }
    }
  }

  var sums: RowSums = [[0; 16]; 4]
  for part in 0..4 {
    for k in 0..16 { sums[part][k] = quarters[k % 4][4 * part + k / 4] }
  }

  sums
}

// Sets or adds to the first 64 sums, or all of them if there are fewer.
inline fn put_row(row: RowSums, adds: Bool, edit sums: [i32]) {
  for part in 0..4 {
    from = min(16 * part, sums.size)
    count = min(16, sums.size - from)
    var values = copy row[part]
    if adds {
      earlier = lanes.Lanes<16>.load_partial(sums, from, count)
      for k in 0..16 { values[k] += earlier[k] }
    }

    lanes.store_partial(edit sums, from, count, values)
  }
}
