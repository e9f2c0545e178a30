// Five weights in one byte, and the table of sums that such a byte indexes.
//
// A byte is a number of five digits in base 3, with the first weight in the lowest digit. The
// digits 0, 1 and 2 stand for the weights 0, 1 and -1. Since a zero digit is a zero weight, a short
// group of n weights needs no padding, and is simply a byte below 3^n.

pub const group_size = 5

pub type Trit = i8 where -1 <= it <= 1

// A weight's position in its group.
pub type Place = Int where 0 <= it < group_size

// How many weights a group has. Only a layer's last group can be short.
pub type GroupSize = Int where 0 <= it <= group_size

// How many different bytes can stand for a group of this size. They're the lowest ones.
pub table pattern_count(size: GroupSize) -> u8 {
  0 => 1
  1 => 3
  2 => 9
  3 => 27
  4 => 81
  5 => 243
}

pub fn pack(weights: [Trit]) -> u8 {
  require weights.size <= group_size
  claim result < pattern_count(weights.size)
  claim every place in 0..weights.size { weight_at(result, place) == weights[place] }

  digit(weights, 0)
    + 3 * digit(weights, 1)
    + 9 * digit(weights, 2)
    + 27 * digit(weights, 3)
    + 81 * digit(weights, 4)
}

fn digit(weights: [Trit], place: Place) -> u8 {
  if place >= weights.size { 0 } else if weights[place] < 0 { 2 } else { u8(weights[place]) }
}

pub fn weight_at(byte: u8, place: Place) -> Trit {
  match byte / pattern_count(place) % 3 {
    0 => 0
    1 => 1
    else => -1
  }
}

// A number times the weight in one place of a byte.
pub spec fn weighted(byte: u8, place: Place, number: Int) -> Int {
  weight = weight_at(byte, place)
  if weight == 0 { 0 } else if weight == 1 { number } else { -number }
}

// Five numbers, each times its weight in the byte.
pub spec fn signed_sum(byte: u8, a: Int, b: Int, c: Int, d: Int, e: Int) -> Int {
  opaque

  claim result.abs() <= a.abs() + b.abs() + c.abs() + d.abs() + e.abs()
  claim if byte == 0 { result == 0 }

  weighted(byte, 0, a)
    + weighted(byte, 1, b)
    + weighted(byte, 2, c)
    + weighted(byte, 3, d)
    + weighted(byte, 4, e)
}

// The largest magnitude of a signed sum of five inputs.
pub const max_group_sum = group_size * 32_768

pub type GroupSum = i32 where -max_group_sum <= it <= max_group_sum

// Entry b is the sum of a group's inputs, each times its weight in the byte b. Only the first 243
// bytes are possible. The rest let any byte be an index, and let `fill_table` store whole vectors.
pub type Table = [GroupSum; 256]

// The table is filled a row of this many entries at a time.
const lanes = 16

type ShortTrit = i16 where -1 <= it <= 1

// Two neighboring weights of each of 16 bytes. One instruction multiplies them by two inputs, and
// adds up each byte's two products.
type PairedWeights = [ShortTrit; 2 * lanes]

// The weights in places 0 and 1, 2 and 3, and 4 alone, for each row of the table.
const first_weights = paired_weights(0)
const middle_weights = paired_weights(2)
const last_weights = paired_weights(4)

fn paired_weights(first_place: Place) -> [PairedWeights; 256 / lanes] {
  var rows: [PairedWeights; 256 / lanes] = [[0; 2 * lanes]; 256 / lanes]
  for byte in 0..256 {
    for place in first_place..min(first_place + 2, group_size) {
      rows[byte / lanes][byte % lanes * 2 + place % 2] = weight_at(u8(byte), place)
    }
  }

  rows
}

type SumOfFour = i32 where -4 * 32_768 <= it <= 4 * 32_768

// Fills the table for the first five of these inputs. The sixth is only read so that they can be
// loaded in pairs.
//
// The table is 3 runs of 81 entries. Every run is the 81 sums of the first four inputs, plus the
// fifth times 0, 1 or -1.
pub inline fn fill_table(inputs: [i16], edit table: Table) {
  require inputs.size == group_size + 1
  claim every byte in 0..256 {
    table[byte] == signed_sum(u8(byte), inputs[0], inputs[1], inputs[2], inputs[3], inputs[4])
  }

  pairs = paired_inputs(inputs)

  // The sums start again after the 81st, so a whole row can be read from any of them.
  var low: [[SumOfFour; lanes]; 6] = [[0; lanes]; 6]
  for row in 0..6 {
    for k in 0..lanes {
      invariant every at in 0..row * lanes + k {
        low[at / lanes][at % lanes] == sum_of_four(at, inputs)
      }

      proof weights_are_paired(row, k)
      low[row][k] =
        add_pair(first_weights[row], pairs[0], k) + add_pair(middle_weights[row], pairs[1], k)
    }
  }

  for row in 0..256 / lanes {
    from = row * lanes % 81
    var sums: [SumOfFour; lanes] = [0; lanes]
    for k in 0..lanes { sums[k] = low[(from + k) / lanes][(from + k) % lanes] }
    for k in 0..lanes {
      invariant every byte in 0..row * lanes + k { table[byte] == sum_of_five(byte, inputs) }

      proof weights_are_paired(row, k)
      proof sums_repeat(row, k, inputs)
      last = if (row + 1) * lanes <= 81 { 0 } else { add_pair(last_weights[row], pairs[2], k) }
      table[row * lanes + k] = sums[k] + last
    }
  }
}

// Does the same, but keeps the first run in the table itself. Where registers can't hold that run,
// this saves stack. Where they can, and a layer has few outputs, `fill_table` is much quicker.
pub inline fn fill_table_in_place(inputs: [i16], edit table: Table) {
  require inputs.size == group_size + 1
  claim every byte in 0..256 {
    table[byte] == signed_sum(u8(byte), inputs[0], inputs[1], inputs[2], inputs[3], inputs[4])
  }

  pairs = paired_inputs(inputs)
  for row in 0..6 {
    for k in 0..lanes {
      invariant every at in 0..row * lanes + k { table[at] == sum_of_four(at, inputs) }

      proof weights_are_paired(row, k)
      table[row * lanes + k] =
        add_pair(first_weights[row], pairs[0], k) + add_pair(middle_weights[row], pairs[1], k)
    }
  }

  // The first five rows are finished. The sixth goes last, since other rows read from it.
  for row in reverse 5..256 / lanes {
    var sums: [SumOfFour; lanes] = [0; lanes]
    for k in 0..lanes { sums[k] = SumOfFour(table[row * lanes % 81 + k]) }
    for k in 0..lanes {
      invariant every at in 0..min(6, row) * lanes { table[at] == sum_of_four(at, inputs) }
      invariant every byte in row * lanes..256 {
        row * lanes + k <= byte < (row + 1) * lanes or table[byte] == sum_of_five(byte, inputs)
      }

      proof weights_are_paired(row, k)
      proof sums_repeat(row, k, inputs)
      table[row * lanes + k] = sums[k] + add_pair(last_weights[row], pairs[2], k)
    }
  }
}

// Repeats each two inputs across a row.
inline fn paired_inputs(inputs: [i16]) -> [[i16; 2 * lanes]; 3] {
  require inputs.size == group_size + 1
  claim every pair in 0..3 {
    every k in 0..lanes {
      result[pair][2 * k] == inputs[2 * pair] and result[pair][2 * k + 1] == inputs[2 * pair + 1]
    }
  }

  var pairs = [[i16(0); 2 * lanes]; 3]
  for pair in 0..3 {
    for k in 0..2 * lanes { pairs[pair][k] = inputs[2 * pair + k % 2] }
  }

  pairs
}

inline fn add_pair(weights: PairedWeights, inputs: [i16; 2 * lanes], k: Size) -> i32 {
  require k < lanes

  i32(weights[2 * k]) * i32(inputs[2 * k]) + i32(weights[2 * k + 1]) * i32(inputs[2 * k + 1])
}

spec fn sum_of_four(byte: Int, inputs: [i16]) -> Int {
  require 0 <= byte < 256, inputs.size >= group_size

  signed_sum(u8(byte), inputs[0], inputs[1], inputs[2], inputs[3], 0)
}

spec fn sum_of_five(byte: Int, inputs: [i16]) -> Int {
  require 0 <= byte < 256, inputs.size >= group_size

  signed_sum(u8(byte), inputs[0], inputs[1], inputs[2], inputs[3], inputs[4])
}

// What the constant tables hold.
proof fn weights_are_paired(row: Int, k: Int) {
  require 0 <= row < 256 / lanes, 0 <= k < lanes

  spec byte = u8(row * lanes + k)
  claim first_weights[row][2 * k] == weight_at(byte, 0)
  claim first_weights[row][2 * k + 1] == weight_at(byte, 1)
  claim middle_weights[row][2 * k] == weight_at(byte, 2)
  claim middle_weights[row][2 * k + 1] == weight_at(byte, 3)
  claim last_weights[row][2 * k] == weight_at(byte, 4)
  claim last_weights[row][2 * k + 1] == 0
}

// An entry is the one at the same place in the first run of 81, plus its share of the fifth input.
proof fn sums_repeat(row: Int, k: Int, inputs: [i16]) {
  require 0 <= row < 256 / lanes, 0 <= k < lanes, inputs.size >= group_size

  spec byte = row * lanes + k
  claim sum_of_five(byte, inputs)
    == sum_of_four(row * lanes % 81 + k, inputs) + weight_at(u8(byte), 4) * inputs[4]
  claim if byte < 81 { weight_at(u8(byte), 4) == 0 }
}
