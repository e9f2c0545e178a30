// Five weights in one byte, and the table of sums that such a byte indexes.
//
// A byte is a number of five digits in base 3, with the first weight in the lowest digit. The
// digits 0, 1 and 2 stand for the weights 0, 1 and -1. Since a zero digit is a zero weight, a short
// group of n weights needs no padding, and is simply a byte below 3^n.

pub const group_size = 5

pub type Trit = i8 where -1 <= it <= 1

// A weight's position in its group.
pub type Place = Int where 0 <= it < group_size

// How many weights a group has. Only a layer's last group can be short.
pub type GroupSize = Int where 0 <= it <= group_size

// How many different bytes can stand for a group of this size. They're the lowest ones.
pub table pattern_count(size: GroupSize) -> u8 {
  0 => 1
  1 => 3
  2 => 9
  3 => 27
  4 => 81
  5 => 243
}

pub fn pack(weights: [Trit]) -> u8 {
  require weights.size <= group_size
  claim result < pattern_count(weights.size)
  claim every place in 0..weights.size { weight_at(result, place) == weights[place] }

  digit(weights, 0)
    + 3 * digit(weights, 1)
    + 9 * digit(weights, 2)
    + 27 * digit(weights, 3)
    + 81 * digit(weights, 4)
}

fn digit(weights: [Trit], place: Place) -> u8 {
  if place >= weights.size { 0 } else if weights[place] < 0 { 2 } else { u8(weights[place]) }
}

pub fn weight_at(byte: u8, place: Place) -> Trit {
  match byte / pattern_count(place) % 3 {
    0 => 0
    1 => 1
    else => -1
  }
}

// The largest magnitude of a signed sum of five inputs.
pub const max_group_sum = group_size * 32_768

pub type GroupSum = i32 where -max_group_sum <= it <= max_group_sum

// Entry b is the sum of a group's inputs, each times its weight in the byte b. Only the first 243
// entries mean anything. The rest let any byte be an index, and let `fill_table` store whole
// vectors.
pub type Table = [GroupSum; 256]

// The weight in each of the lowest three places of the bytes 0 to 31.
const first_weights = weights_in_place(0)
const second_weights = weights_in_place(1)
const third_weights = weights_in_place(2)

type WideTrit = i32 where -1 <= it <= 1

fn weights_in_place(place: Place) -> [WideTrit; 32] {
  var weights: [WideTrit; 32] = [0; 32]
  for byte in 0..32 { weights[byte] = weight_at(u8(byte), place) }
  weights
}

// The table is 9 runs of 27 entries. Every run is the 27 sums of the first three inputs, plus one
// of the 9 sums of the last two. A run is stored as 32 entries, which is a whole number of vectors,
// and the next run overwrites the 5 extra ones.
pub inline fn fill_table(inputs: [i16; group_size], edit table: Table) {
  var low_sums = [i32(0); 32]
  for k in 0..32 {
    low_sums[k] =
      first_weights[k] * inputs[0] + second_weights[k] * inputs[1] + third_weights[k] * inputs[2]
  }

  for run in 0..9 {
    high_sum = first_weights[run] * inputs[3] + second_weights[run] * inputs[4]
    for k in 0..32 { table[27 * run + k] = low_sums[k] + high_sum }
  }
}
