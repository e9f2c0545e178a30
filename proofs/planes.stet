// Why a plane holds what planes.stet says, and why the planes add up to the whole table.
part of planes

// The sum of `count` sizes, from `first` on.
spec fn total_of_first(sizes: [u16; 32], first: Int, count: Int) -> Int {
  require 0 <= first <= 32 - group_size

  (if count > 0 { Int(sizes[first]) } else { 0 })
    + (if count > 1 { Int(sizes[first + 1]) } else { 0 })
    + (if count > 2 { Int(sizes[first + 2]) } else { 0 })
    + (if count > 3 { Int(sizes[first + 3]) } else { 0 })
    + (if count > 4 { Int(sizes[first + 4]) } else { 0 })
}

// What one pair of digits adds to word k of the parts.
spec fn pair_term(digits: [i16], k: Int, pair: Place) -> Int {
  require 0 <= k < 32

  if k % 2 == 0 {
    digit = padded(digits, 2 * pair)
    return weighted(u8(k), pair, digit) + 256 * weighted(u8(k + 1), pair, digit)
  }

  if pair < 2 { weighted(u8(k / 2), pair, padded(digits, 2 * pair + 1)) } else { 0 }
}

// What word k would be after this many pairs, if it didn't wrap.
spec fn word_after(digits: [i16], k: Int, pairs: Int) -> Int {
  require 0 <= k < 32

  (if k % 2 == 0 { 257 * bias } else { 0 })
    + (if pairs > 0 { pair_term(digits, k, 0) } else { 0 })
    + (if pairs > 1 { pair_term(digits, k, 1) } else { 0 })
    + (if pairs > 2 { pair_term(digits, k, 2) } else { 0 })
}

proof fn add_pair_to_word(digits: [i16], k: Int, pair: Place, word: u16) {
  require digits.size == 6,
    0 <= k < 32,
    pair < 3,
    word == word_after(digits, k, pair).floor_mod(65_536)
  claim word +% part_weights[pair][k] *% u16.wrap(digits[2 * pair + k % 2])
    == word_after(digits, k, pair + 1).floor_mod(65_536)

  prove part_weights[pair][k] *% u16.wrap(digits[2 * pair + k % 2])
    == pair_term(digits, k, pair).floor_mod(65_536)
}

// A weight byte's two parts make its entry.
proof fn parts_add_up(digits: [i16], words: Words, row: Int, k: Int) {
  require 0 <= row < 4, 0 <= k < row_size, group_total(digits, 0) <= max_digit_total
  require every at in 0..32 { words[at] == word_after(digits, at, 3).floor_mod(65_536) }

  spec byte = u8(row * row_size + k)
  claim (byte_at(words, even_parts[row][k]) + byte_at(words, odd_parts[row][k])) % 256
    == bias + group_sum(byte, digits, 0)

  even = byte % 3 + 3 * (byte / 9 % 3) + 9 * (byte / 81 % 3)
  odd = byte / 3 % 3 + 3 * (byte / 27 % 3)
  prove even_parts[row][k] == even / 2 * 4 + even % 2 and odd_parts[row][k] == 4 * odd + 2
  even_part_is_exact(digits, words, even)
  odd_part_wraps(digits, words, odd)
}

proof fn even_part_is_exact(digits: [i16], words: Words, part: Int) {
  require 0 <= part < 27, group_total(digits, 0) <= max_digit_total
  require words[part / 2 * 2] == word_after(digits, part / 2 * 2, 3).floor_mod(65_536)
  claim byte_at(words, part / 2 * 4 + part % 2)
    == bias
      + weighted(u8(part), 0, padded(digits, 0))
      + weighted(u8(part), 1, padded(digits, 2))
      + weighted(u8(part), 2, padded(digits, 4))
}

proof fn odd_part_wraps(digits: [i16], words: Words, part: Int) {
  require 0 <= part < 9
  require words[2 * part + 1] == word_after(digits, 2 * part + 1, 3).floor_mod(65_536)
  claim byte_at(words, 4 * part + 2)
    == (
      weighted(u8(part), 0, padded(digits, 1)) + weighted(u8(part), 1, padded(digits, 3))
    ).floor_mod(256)
}

// With enough planes, every group's digits are small enough for `build`.
pub proof fn digits_fit(inputs: [i16], plane: Int, count: Int, group: Int) {
  require 0 <= plane < count <= max_count, is_enough(inputs, count), group >= 0
  claim group_total(digits_of(inputs, plane, count), 5 * group) <= max_digit_total

  digit_is_small(inputs, plane, count, 5 * group)
  digit_is_small(inputs, plane, count, 5 * group + 1)
  digit_is_small(inputs, plane, count, 5 * group + 2)
  digit_is_small(inputs, plane, count, 5 * group + 3)

  // The prover could do without one of the five.
  digit_is_small(inputs, plane, count, 5 * group + 4)
}

proof fn digit_is_small(inputs: [i16], plane: Int, count: Int, at: Int) {
  require 0 <= plane < count <= max_count

  spec input = Int(padded(inputs, at)).abs()
  spec digit = Int(padded(digits_of(inputs, plane, count), at)).abs()
  claim if count == 1 {
    digit == input
  } else if count == 2 and plane == 1 {
    32 * digit <= input + 16
  } else {
    digit <= 25
  }
}

// So a plane's sums fit in 16 bits, for as many groups as a span has.
pub proof fn plane_sum_is_small(
  weights: [u8],
  stride: Int,
  inputs: [i16],
  plane: Int,
  count: Int,
  output: Int,
  groups: Size,
) {
  require 0 <= plane < count <= max_count, is_enough(inputs, count)
  decreases groups
  claim product(weights, stride, digits_of(inputs, plane, count), output, groups).abs()
    <= max_digit_total * groups

  if groups > 0 {
    plane_sum_is_small(weights, stride, inputs, plane, count, output, groups - 1)
    digits_fit(inputs, plane, count, groups - 1)
  }
}

// The number whose first `count` digits are these.
pub spec fn from_digits(count: Int, first: Int, second: Int, third: Int) -> Int {
  first + (if count > 1 { 32 * second } else { 0 }) + if count > 2 { 32 * 51 * third } else { 0 }
}

// The planes' sums are the digits of the whole sum.
pub proof fn planes_add_up(
  weights: [u8],
  stride: Int,
  inputs: [i16],
  count: Int,
  output: Int,
  groups: Size,
) {
  require 1 <= count <= max_count
  decreases groups
  claim product(weights, stride, inputs, output, groups) == from_digits(
    count,
    product(weights, stride, digits_of(inputs, 0, count), output, groups),
    product(weights, stride, digits_of(inputs, 1, count), output, groups),
    product(weights, stride, digits_of(inputs, 2, count), output, groups),
  )

  if groups > 0 {
    planes_add_up(weights, stride, inputs, count, output, groups - 1)
    entries_add_up(
      model.byte_for(weights, stride, groups - 1, output),
      inputs,
      count,
      5 * (groups - 1),
    )
  }
}

proof fn entries_add_up(byte: u8, inputs: [i16], count: Int, at: Int) {
  require 1 <= count <= max_count
  claim group_sum(byte, inputs, at) == from_digits(
    count,
    group_sum(byte, digits_of(inputs, 0, count), at),
    group_sum(byte, digits_of(inputs, 1, count), at),
    group_sum(byte, digits_of(inputs, 2, count), at),
  )

  term_adds_up(byte, 0, inputs, count, at)
  term_adds_up(byte, 1, inputs, count, at + 1)
  term_adds_up(byte, 2, inputs, count, at + 2)
  term_adds_up(byte, 3, inputs, count, at + 3)
  term_adds_up(byte, 4, inputs, count, at + 4)  // The prover could do without one of the five.
}

proof fn term_adds_up(byte: u8, place: Place, inputs: [i16], count: Int, at: Int) {
  require 1 <= count <= max_count
  claim weighted(byte, place, padded(inputs, at)) == from_digits(
    count,
    weighted(byte, place, padded(digits_of(inputs, 0, count), at)),
    weighted(byte, place, padded(digits_of(inputs, 1, count), at)),
    weighted(byte, place, padded(digits_of(inputs, 2, count), at)),
  )
}
