test "bytes, worked by hand" {
  expect pack([0, 0, 0, 0, 0]) == 0
  expect pack([1, -1, 0, 0, 1]) == 1 + 2 * 3 + 81
  expect pack([-1, -1, -1, -1, -1]) == 242
  expect pack([-1, 1]) == 2 + 3
}

test "every possible byte is the packing of its own weights" {
  for size in 0..=5 {
    for byte in 0..3.pow(size) {
      expect pack(List.filled_by(size, place => weight_at(u8(byte), place))) == byte
    }
  }
}

fn expect_every_signed_sum(inputs: [i16; 5]) {
  // Nothing that an earlier group left may show, and nor may the next group's first input.
  var table: Table = [77; 256], table_in_place: Table = [77; 256]
  fill_table(inputs[..] + [i16(999)], edit table)
  fill_table_in_place(inputs[..] + [i16(999)], edit table_in_place)
  for byte in 0..243 {
    var sum = 0
    for place, input in inputs { sum += Int(weight_at(u8(byte), place)) * input }
    expect table[byte] == sum and table_in_place[byte] == sum
  }
}

test "the table has every signed sum" (inputs: [i16; 5]) { expect_every_signed_sum(inputs) }

test "the table holds the largest sums" {
  expect_every_signed_sum([each(i16(-32_768), i16(32_767)); 5])
}
