// Multiplies a packed matrix 64 outputs at a time, with each group's table in vector registers.
import lanes
import masks
import cpu/simd512
import ./chunks
import ./model { are_products, group_sum, groups_in, product }
import ./planes { Plane, Row, Words, digits_of, entry, row_size }
import ./trits { group_size }

part proofs/shuffles

// The outputs are taken a tile at a time, so that their totals take under 2 KB of the stack.
const tile_rows = 5
const tile_size = tile_rows * row_size

// How many groups ahead a wide layer's bytes are asked for.
const prefetch_distance = 8

// A plane's entries are added up in 16 bits, which is enough for a span of 240 groups.
const span_size = 20 * chunks.size

// Sets each sum to the inputs times that output's weights, which are laid out as matrix.stet says.
pub simd fn multiply(weights: [u8], inputs: [i16], edit sums: [i32]) {
  proved require model.is_layer(weights, inputs, sums.size)
  claim are_products(sums, weights, inputs, groups_in(inputs))
  claim never panics

  simd512.enable()
  stride = sums.size
  spec var done = 0
  for start in 0..inputs.size by span_size {
    invariant 5 * done == min(start, 5 * groups_in(inputs)) and start % 5 == 0
    invariant start == 0 or are_products(sums, weights, inputs, done)

    span = inputs[start..min(start + span_size, inputs.size)]
    plane_count = planes.count_needed(span)
    spec next = done + groups_in(span)
    for first in 0..sums.size by tile_size {
      // The tiles before this one have the span's products, and the rest don't yet.
      invariant every output in 0..min(first, stride) {
        sums[output] == product(weights, stride, inputs, output, next)
      }

      invariant start == 0 or every output in first..stride {
        sums[output] == product(weights, stride, inputs, output, done)
      }

      end = min(first + tile_size, sums.size)
      proof tile_is_inside(weights, stride, inputs, start, first, end)
      bytes = weights[start / group_size * stride + first..]
      prove every output in 0..end - first {
        product(weights, stride, inputs, first + output, next)
          == product(weights, stride, inputs, first + output, done)
            + product(bytes, stride, span, output, groups_in(span))
      } by {
        span_continues(weights, stride, inputs, done, first, output, groups_in(span))
      }

      edit tile = sums[first..end]
      match plane_count {
        1 => add_span<1>(bytes, stride, span, start > 0, edit tile)
        2 => add_span<2>(bytes, stride, span, start > 0, edit tile)
        else => add_span<3>(bytes, stride, span, start > 0, edit tile)
      }
    }

    spec done = next
  }
}

// The totals of one plane's entries for a row of outputs, modulo 2^16. Widening each byte to a word
// would take shuffles, so `both` adds up pairs of bytes as they come, and `odd` tells them apart.
type Totals { both: Words = [0; 32], odd: Words = [0; 32] }

// The total for the row's output k.
spec fn Totals.lane(self, k: Int) -> Int {
  require 0 <= k < row_size

  if k % 2 == 0 {
    (Int(@both[k / 2]) - 256 * Int(@odd[k / 2])).floor_mod(65_536)
  } else {
    @odd[k / 2]
  }
}

inline fn Totals.add(edit self, entries: Words) {
  claim every k in 0..row_size {
    @lane(k) == ((old self).lane(k) + planes.byte_at(entries, k)) % 65_536
  }

  for k in 0..32 { @both[k] +%= entries[k] }
  for k in 0..32 { @odd[k] +%= entries[k] >> 8 }
}

// Puts a span's products in a tile's sums, or adds them if it's a later span than the first. A
// group's bytes start `stride` after the last one's.
simd fn add_span<plane_count>(
  weights: [u8],
  stride: Size,
  inputs: [i16],
  is_later: Bool,
  edit sums: [i32],
) {
  require 1 <= sums.size <= tile_size, inputs.size <= span_size, stride <= 65_535
  proved require sums.size <= stride and model.has_every_group(weights, stride, inputs, sums.size)
  proved require planes.is_enough(inputs, plane_count)
  proved require not is_later or every output in 0..sums.size {
    model.fits(sums[output] + product(weights, stride, inputs, output, groups_in(inputs)))
  }

  claim every output in 0..sums.size {
    sums[output]
      == product(weights, stride, inputs, output, groups_in(inputs))
        + if is_later { (old sums)[output] } else { 0 }
  }

  claim never panics

  simd512.enable()
  var totals = [[Totals {}; plane_count]; tile_rows], digits = [[i16(0); 64]; plane_count]
  var group_count = 0
  spec var covered = 0
  for start in 0..inputs.size by chunks.size {
    invariant 5 * covered == start and 0 <= group_count <= covered
    invariant are_totals(totals, weights, stride, inputs, sums.size, covered, group_count)

    chunk = chunks.read(inputs, start)
    write_digits(chunk, edit digits)
    var groups = chunks.used_groups(chunk)
    spec var done = covered
    while groups != 0 {
      // The totals take in the first `done` groups, and the mask has the chunk's other used ones.
      invariant chunks.are_left(groups, inputs, start, done) and 0 <= group_count <= done
      invariant are_totals(totals, weights, stride, inputs, sums.size, done, group_count)

      proof chunks.take_first(groups, inputs, start, done)
      at = masks.first_set_bit(groups)
      groups = masks.clear_first_set_bit(groups)
      group = start / group_size + at / group_size
      proof totals_skip_silence(
        totals, weights, stride, inputs, sums.size, done, group, group_count,
      )

      var table: [Plane; plane_count] = [[[0; row_size]; 4]; plane_count]
      for plane in 0..plane_count {
        proof group_has_digits(digits[plane][at..][..6], inputs, plane, plane_count, group)
        table[plane] = planes.build(digits[plane][at..][..6])
      }

      proof model.group_is_inside(weights, stride, inputs, sums.size, group)
      first_byte = group * stride
      bytes = weights[first_byte..][..sums.size]

      // The processor can't foresee the jumps through a layer that's wider than a tile.
      if stride > tile_size {
        for row in 0..tile_rows {
          weights.prefetch(first_byte + prefetch_distance * stride + row * row_size)
        }
      }

      spec before = totals
      add_group(table, bytes, edit totals)
      proof totals_take_group(
        before, totals, table, bytes, weights, stride, inputs, group, group_count,
      )
      group_count += 1
      spec done = group + 1
    }

    spec covered += chunks.group_count
    proof chunks.none_are_left(groups, inputs, start, done)
    proof totals_skip_silence(
      totals, weights, stride, inputs, sums.size, done, covered, group_count,
    )
  }

  proof totals_skip_silence(
    totals,
    weights,
    stride,
    inputs,
    sums.size,
    groups_in(inputs),
    covered,
    group_count,
  )
  for row in 0..(sums.size + row_size - 1) / row_size {
    row_sums = combine(totals[row], group_count)
    prove every k in 0..min(row_size, sums.size - row * row_size) {
      row_sums[k / 16][k % 16]
        == product(weights, stride, inputs, row * row_size + k, groups_in(inputs))
    } by {
      totals_give_product(totals, weights, stride, inputs, sums.size, group_count, row, k)
    }

    put_row(row_sums, is_later, edit sums[row * row_size..])
  }
}

inline fn write_digits<plane_count>(chunk: chunks.Chunk, edit digits: [[i16; 64]; plane_count]) {
  claim every plane in 0..plane_count {
    every k in 0..64 {
      digits[plane][k] == planes.digit_of(chunk[k], plane, plane_count)
    }
  }

  for plane in 0..plane_count {
    for k in 0..64 {
      digits[plane][k] = planes.digit(chunk[k], plane, plane_count)
    }
  }
}

// Adds to each output's totals the table's entry for its byte.
inline fn add_group<plane_count>(
  table: [Plane; plane_count],
  bytes: [u8],
  edit totals: [[Totals; plane_count]; tile_rows],
) {
  require 1 <= bytes.size <= tile_size
  claim has_added(old totals, totals, table, bytes, bytes.size)

  // The count is a constant so that the loop is unrolled, which is 4% quicker.
  last_row = (bytes.size - 1) / row_size
  for row in 0..tile_rows - 1 {
    invariant row <= last_row and has_added(old totals, totals, table, bytes, row * row_size)

    if row >= last_row { break }
    var indexes: Row = [0; row_size]
    for k in 0..row_size { indexes[k] = bytes[row * row_size + k] }
    add_row(table, indexes, edit totals[row])
  }

  indexes =
    lanes.Lanes<64>.load_partial(bytes, last_row * row_size, bytes.size - last_row * row_size)
  add_row(table, indexes, edit totals[last_row])
}

inline fn add_row<plane_count>(
  table: [Plane; plane_count],
  bytes: Row,
  edit totals: [Totals; plane_count],
) {
  claim every plane in 0..plane_count {
    every k in 0..row_size {
      totals[plane].lane(k)
        == ((old totals)[plane].lane(k) + entry(table[plane], bytes[k])) % 65_536
    }
  }

  for plane in 0..plane_count { totals[plane].add(planes.look_up(table[plane], bytes)) }
}

type RowSums = [[i32; 16]; 4]

// Returns the sums that a row's totals stand for.
inline fn combine<plane_count>(totals: [Totals; plane_count], group_count: Int) -> RowSums {
  proved require 0 <= group_count <= 240
  claim every k in 0..row_size {
    result[k / 16][k % 16] == sum_of_planes(totals, group_count, k, plane_count)
  }

  // Quarter q has the outputs q, q + 4, q + 8 and so on.
  var quarters = [[i32(0); 16]; 4]
  for plane in 0..plane_count {
    invariant every q in 0..4 {
      every k in 0..16 {
        quarters[q][k] == sum_of_planes(totals, group_count, 4 * k + q, plane)
      }
    }

    (even, odd) = totals[plane].without_biases(group_count)
    add_scaled(even, odd, planes.scales[plane], edit quarters)
  }

  prove every k in 0..row_size {
    quarters[k % 4][k / 4] == sum_of_planes(totals, group_count, k, plane_count)
  } by {
    prove 4 * (k / 4) + k % 4 == k
  }

  interleave(quarters)
}

// Returns the sums of the even outputs, and those of the odd ones.
inline fn Totals.without_biases(self, group_count: Int) -> ([i16; 32], [i16; 32]) {
  proved require 0 <= group_count <= 240
  claim every k in 0..32 { result.0[k] == plane_sum(self, group_count, 2 * k) }
  claim every k in 0..32 { result.1[k] == plane_sum(self, group_count, 2 * k + 1) }

  biases = u16.wrap(group_count * planes.bias)
  var even = [i16(0); 32], odd = [i16(0); 32]
  for k in 0..32 {
    even[k] = i16.wrap(@both[k] -% (@odd[k] <<% 8) -% biases)
    odd[k] = i16.wrap(@odd[k] -% biases)
  }

  (even, odd)
}

inline fn add_scaled(even: [i16; 32], odd: [i16; 32], scale: i16, edit quarters: [[i32; 16]; 4]) {
  claim every k in 0..16 { quarters[0][k] == (old quarters)[0][k] + scale * even[2 * k] }
  claim every k in 0..16 { quarters[1][k] == (old quarters)[1][k] + scale * odd[2 * k] }
  claim every k in 0..16 {
    quarters[2][k] == (old quarters)[2][k] + scale * even[2 * k + 1]
  }

  claim every k in 0..16 {
    quarters[3][k] == (old quarters)[3][k] + scale * odd[2 * k + 1]
  }

  add_multiples(even, scale, 0, edit quarters[0])
  add_multiples(odd, scale, 0, edit quarters[1])
  add_multiples(even, 0, scale, edit quarters[2])
  add_multiples(odd, 0, scale, edit quarters[3])
}

// One instruction multiplies each pair by two numbers and adds it up, so a zero picks one of the
// two.
inline fn add_multiples(pairs: [i16; 32], first: i16, second: i16, edit sums: [i32; 16]) {
  claim every k in 0..16 {
    sums[k] == (old sums)[k] + first * pairs[2 * k] + second * pairs[2 * k + 1]
  }

  for k in 0..16 {
    sums[k] += i32(first) * i32(pairs[2 * k]) + i32(second) * i32(pairs[2 * k + 1])
  }
}

inline fn interleave(quarters: [[i32; 16]; 4]) -> RowSums {
  claim every k in 0..row_size { result[k / 16][k % 16] == quarters[k % 4][k / 4] }

  var sums: RowSums = [[0; 16]; 4]
  for part in 0..4 {
    for k in 0..16 { sums[part][k] = quarters[k % 4][4 * part + k / 4] }
  }

  sums
}

// Sets or adds to the first 64 sums, or all of them if there are fewer.
inline fn put_row(row: RowSums, adds: Bool, edit sums: [i32]) {
  proved require not adds
    or every k in 0..min(row_size, sums.size) { model.fits(sums[k] + row[k / 16][k % 16]) }
  claim every k in 0..sums.size {
    sums[k]
      == if k >= row_size {
        (old sums)[k]
      } else {
        row[k / 16][k % 16] + if adds { (old sums)[k] } else { 0 }
      }
  }

  claim never panics

  for part in 0..4 {
    invariant every k in 0..sums.size {
      sums[k]
        == if k >= 16 * part {
          (old sums)[k]
        } else {
          row[k / 16][k % 16] + if adds { (old sums)[k] } else { 0 }
        }
    }

    from = min(16 * part, sums.size)
    count = min(16, sums.size - from)
    var values = copy row[part]
    if adds {
      earlier = lanes.Lanes<16>.load_partial(sums, from, count)
      for k in 0..16 { values[k] += earlier[k] }
    }

    lanes.store_partial(edit sums, from, count, values)
  }
}
