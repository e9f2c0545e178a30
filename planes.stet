// A group's table of signed sums, in a form that fits in vector registers.
//
// One instruction can look up 64 weight bytes at once, but only in a table of 64 bytes. So each
// input is written as up to three digits, which are so small that any signed sum of five fits a
// byte. The table has a *plane* of those sums for each digit, and a plane is four rows of 64 bytes.
// The table's entry for a weight byte is each plane's entry times its digit's scale, all added up.
import lanes
import ./model { group_sum, group_total, groups_in, padded, product }
import ./trits { Place, group_size, weighted }

part proofs/planes

pub const row_size = 64

pub type Row = [u8; row_size]

// The same bytes, two to a word, with the earlier one in the low half.
pub type Words = [u16; row_size / 2]

// Entry b is `bias` plus the sum of a group's digits, each times its weight in the byte b.
pub type Plane = [Row; 4]

pub const bias = 128

// The magnitudes of a group's digits in one plane may add up to this.
const max_digit_total = 127

pub const max_count = 3

// What one is worth in each plane. The first digit runs from -16 to 15, and the second from -25 to
// 25. An input's last digit takes whatever is left, which in a third plane is -20 to 20.
pub const scales: [i16; max_count] = [1, 32, 32 * 51]

// Returns how many planes are enough for every group of these inputs.
pub inline fn count_needed(inputs: [i16]) -> Int {
  claim 1 <= result <= max_count and is_enough(inputs, result)

  total = largest_group_total(inputs)
  if total <= max_digit_total { return 1 }

  // A second digit is rounded, so it can stand for 16 more than its input.
  if total + group_size * 16 <= max_digit_total * 32 { 2 } else { 3 }
}

// Whether this many planes will do, by the limits above.
pub spec fn is_enough(inputs: [i16], count: Int) -> Bool {
  count == 3 or totals_are_within(inputs, groups_in(inputs), if count == 1 { 127 } else { 3984 })
}

pub spec fn totals_are_within(inputs: [i16], groups: Int, limit: Int) -> Bool {
  every group in 0..groups { group_total(inputs, 5 * group) <= limit }
}

// The most that the magnitudes of a group's inputs add up to, or 65,535 if that's less.
inline fn largest_group_total(inputs: [i16]) -> Int {
  claim every group in 0..groups_in(inputs) {
    min(group_total(inputs, 5 * group), 65_535) <= result
  }

  var largest = [u16(0); 32]
  spec var covered = 0
  for start in 0..inputs.size by 6 * group_size {
    invariant 5 * covered == start and covered % 6 == 0
    invariant every group in 0..covered {
      min(group_total(inputs, 5 * group), 65_535) <= largest[group % 6]
    }

    six_groups = lanes.Lanes<32>.load_partial(inputs, start, min(32, inputs.size - start))
    var sizes = [u16(0); 32], totals = [u16(0); 32]
    for k in 0..32 { sizes[k] = six_groups[k].abs() }
    prove every k in 0..32 { sizes[k] == Int(padded(inputs, start + k)).abs() }
    for place in 0..group_size {
      invariant every k in 0..6 {
        totals[k] == min(total_of_first(sizes, 5 * k, place), 65_535)
      }

      for k in 0..32 {
        totals[k] = totals[k].saturating_add(sizes[k % 6 * group_size + place])
      }
    }

    prove every k in 0..6 {
      totals[k] == min(group_total(inputs, 5 * (covered + k)), 65_535)
    }

    spec before = largest
    for k in 0..32 { largest[k] = max(largest[k], totals[k]) }
    prove every k in 0..6 { largest[k] == max(before[k], totals[k]) }

    spec covered += 6
  }

  var result = u16(0)
  for k in 0..32 {
    invariant every lane in 0..k { largest[lane] <= result }

    result = max(result, largest[k])
  }

  result
}

// Returns one of an input's digits, when it's written with `count` of them.
pub inline fn digit(input: i16, plane: Int, count: Int) -> i16 {
  claim result == digit_of(input, plane, count)

  if count == 1 { return input }
  if plane == 0 { return (input & 15) - (input & 16) }

  thirty_twos = ((input >> 4) + 1) >> 1
  if count == 2 { return thirty_twos }

  // This rounds to the nearest. It adds 20 * 51 so as to divide a number that isn't negative.
  top = i16(u16(thirty_twos + 25 + 20 * 51) / 51) - 20
  if plane == 1 { thirty_twos - 51 * top } else { top }
}

// The same digits, in plain arithmetic.
pub spec fn digit_of(input: i16, plane: Int, count: Int) -> i16 {
  thirty_twos = (Int(input) + 16).floor_div(32)
  top = (thirty_twos + 25).floor_div(51)
  if count == 1 { return input }
  if plane == 0 { return i16(input - 32 * thirty_twos) }
  if count == 2 { return i16(thirty_twos) }
  i16(if plane == 1 { thirty_twos - 51 * top } else { top })
}

// One digit of each input.
pub spec fn digits_of(inputs: [i16], plane: Int, count: Int) -> [i16] {
  opaque

  claim result.size == inputs.size
  claim every at in 0..inputs.size { result[at] == digit_of(inputs[at], plane, count) }

  inputs.map(input => digit_of(input, plane, count))
}

pub spec fn entry(plane: Plane, byte: u8) -> u8 { plane[byte / row_size][byte % row_size] }

// Byte k of a row that's held as words.
pub spec fn byte_at(words: Words, k: Int) -> Int {
  require 0 <= k < row_size

  if k % 2 == 0 { words[k / 2] % 256 } else { words[k / 2] / 256 }
}

// Returns the plane for the first five of these digits. The sixth is only read so that they can be
// loaded in pairs.
//
// Each entry is a sum of the digits in places 0, 2 and 4, of which there are 27, plus one of the 9
// sums of those in places 1 and 3. Those 36 *parts* are all worked out in one vector.
pub inline fn build(digits: [i16]) -> Plane {
  require digits.size == group_size + 1
  proved require group_total(digits, 0) <= max_digit_total
  claim every byte: u8 { entry(result, byte) == bias + group_sum(byte, digits, 0) }

  // An even word has a part in each byte, and the bias keeps one from borrowing from the other. An
  // odd word has one part, in its low byte.
  var words: Words = [0; 32]
  for k in 0..32 {
    words[k] = if k % 2 == 0 { 257 * bias } else { 0 }
  }

  for pair in 0..3 {
    invariant every k in 0..32 { words[k] == word_after(digits, k, pair).floor_mod(65_536) }

    var repeated: Words = [0; 32]
    for k in 0..32 { repeated[k] = u16.wrap(digits[2 * pair + k % 2]) }
    spec before = words
    for k in 0..32 { words[k] +%= part_weights[pair][k] *% repeated[k] }
    prove every k in 0..32 {
      words[k] == word_after(digits, k, pair + 1).floor_mod(65_536)
    } by {
      prove words[k] == before[k] +% part_weights[pair][k] *% u16.wrap(digits[2 * pair + k % 2])
      add_pair_to_word(digits, k, pair, before[k])
    }
  }

  var parts: Row = [0; row_size], plane: Plane = [[0; row_size]; 4]
  for k in 0..row_size { parts[k] = u8.wrap(words[k / 2] >> (8 * (k % 2))) }
  prove every k in 0..row_size { parts[k] == byte_at(words, k) }
  for row in 0..4 {
    invariant every byte in 0..row * row_size {
      entry(plane, u8(byte)) == bias + group_sum(u8(byte), digits, 0)
    }

    for k in 0..row_size {
      invariant every byte in 0..row * row_size + k {
        entry(plane, u8(byte)) == bias + group_sum(u8(byte), digits, 0)
      }

      proof parts_add_up(digits, words, row, k)
      plane[row][k] = parts[even_parts[row][k]] +% parts[odd_parts[row][k]]
    }
  }

  plane
}

// What each word of the parts multiplies its digit from each pair by.
const part_weights = [weights_for_pair(0), weights_for_pair(1), weights_for_pair(2)]

fn weights_for_pair(pair: Place) -> Words {
  var words: Words = [0; 32]
  for k in 0..16 {
    low = Int(trits.weight_at(u8(2 * k), pair))
    high = Int(trits.weight_at(u8(2 * k + 1), pair))
    words[2 * k] = u16.wrap(low + 256 * high)
    if 2 * pair + 1 < group_size { words[2 * k + 1] = u16.wrap(trits.weight_at(u8(k), pair)) }
  }

  words
}

type Lane = u8 where it < row_size

// For each weight byte, the two bytes of the parts that make up its entry.
const even_parts = for_each_byte(byte => {
  part = byte % 3 + 3 * (byte / 9 % 3) + 9 * (byte / 81 % 3)
  part / 2 * 4 + part % 2
})

const odd_parts = for_each_byte(byte => 4 * (byte / 3 % 3 + 3 * (byte / 27 % 3)) + 2)

fn for_each_byte(lane_for: fn(Int) -> Int) -> [[Lane; row_size]; 4] {
  var rows: [[Lane; row_size]; 4] = [[0; row_size]; 4]
  for byte in 0..256 {
    rows[byte / row_size][byte % row_size] = Lane(lane_for(byte))
  }

  rows
}

// Returns the plane's entry for each of 64 weight bytes.
pub inline fn look_up(plane: Plane, bytes: Row) -> Words {
  claim every k in 0..row_size { byte_at(result, k) == entry(plane, bytes[k]) }

  // A byte's top two bits choose the row. They're tested as signs, which leaves the processor's
  // shuffle unit free for the lookups.
  var found: Row = [0; row_size]
  for k in 0..row_size { found[k] = plane[0][bytes[k] % row_size] }
  for row in 1..4 {
    invariant every k in 0..row_size {
      if bytes[k] / row_size < row { found[k] == entry(plane, bytes[k]) }
    }

    for k in 0..row_size {
      has_64 = i8.wrap(bytes[k] +% bytes[k]) < 0
      has_128 = i8.wrap(bytes[k]) < 0
      is_here = if row == 1 { has_64 } else if row == 2 { has_128 } else { has_128 & has_64 }
      found[k] = if is_here { plane[row][bytes[k] % row_size] } else { found[k] }
    }
  }

  var words: Words = [0; 32]
  for k in 0..32 { words[k] = u16(found[2 * k]) | (u16(found[2 * k + 1]) << 8) }
  words
}
