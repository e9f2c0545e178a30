test "every input is the sum of its digits, and five of any digit fit a plane" {
  for input in -32_768..=32_767 {
    digits = List.filled_by(max_count, plane => Int(digit(i16(input), plane, max_count)))
    expect digits[0] + 32 * digits[1] + 32 * 51 * digits[2] == input
    expect digits.all(digit => group_size * digit.abs() <= max_digit_total)
    expect Int(digit(i16(input), 0, 2)) + 32 * Int(digit(i16(input), 1, 2)) == input
  }
}

fn planes_for(inputs: List<i16>) -> Int { count_needed(inputs) }

test planes_for {
  [0]                         => 1
  [100, 0, -27, 0, 0, 127]    => 1
  [100, 0, -28]               => 2
  [255, 255, 255, 255, 255]   => 2
  [0, 0, 0, 0, 3984, -3984]   => 2
  [1, 0, 0, 0, 3984]          => 3
  [-32_768, -32_768, 0, 0, 0] => 3
}

test "the number of planes takes in every input" {
  for at in 0..100 {
    var inputs = List.filled(100, i16(1))
    inputs[at] = 4000
    expect count_needed(inputs) == 3
  }
}

test "a plane has every signed sum" (seeds: [i8; 6]) {
  digits = seeds.map(seed => i16(seed % 26))
  plane = build(digits)
  for first in 0..243 by row_size {
    var bytes: Row = [0; row_size]
    for k in 0..row_size { bytes[k] = u8((first + k * 37) % 243) }
    entries = look_up(plane, bytes)
    for k, byte in bytes {
      expect entries[k / 2].le_bytes()[k % 2] == plane[byte / row_size][byte % row_size]
    }
  }

  for byte in 0..243 {
    var sum = bias
    for place in 0..group_size { sum += Int(trits.weight_at(u8(byte), place)) * digits[place] }
    expect plane[byte / row_size][byte % row_size] == sum
  }
}
