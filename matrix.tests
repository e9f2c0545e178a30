import random
import ./plain

fn pack_rows(rows: [List<Trit>]) -> List<u8> { pack(rows[0].size, rows.map(row => row[..])) }

fn expect_plain_product(rows: [List<Trit>], inputs: [i16]) {
  bytes = pack_rows(rows)
  var sums = List.filled(rows.size, i32(99))  // What was there before mustn't count.
  Matrix.new(inputs.size, rows.size, bytes).multiply(inputs, edit sums)
  wide_inputs = inputs.map(input => Int(input))
  expect sums.map(sum => Int(sum)) == rows.map(row => plain.dot(row, wide_inputs))
}

test "the layout and a product, worked by hand" {
  bytes = pack_rows([[1, 0, 0, 0, -1, 1, 1], [0, -1, 0, 0, 0, 0, -1]])
  expect bytes == [1 + 2 * 81, 2 * 3, 1 + 3, 2 * 3]

  var sums = [i32(0); 2]
  Matrix.new(7, 2, bytes).multiply([1, 2, 3, 4, 5, 6, 7], edit sums)
  expect sums == [1 - 5 + 6 + 7, -2 - 7]
}

// These shapes have every size of last group, and every number of outputs left over after a vector.
test "every small shape multiplies exactly, and reads back" (seed: u32) {
  var rng = random.new(seed)
  for input_count in 1..=11 {
    for output_count in 1..=2 * lanes + 1 {
      rows = List.filled_by(output_count, _ => plain.any_weights(edit rng, input_count))
      expect_plain_product(rows, plain.any_inputs(edit rng, input_count))

      bytes = pack_rows(rows)
      matrix = Matrix.new(input_count, output_count, bytes)
      expect matrix.find_impossible_byte() is none
      for output, row in rows {
        expect List.filled_by(input_count, input => matrix.weight(output, input)) == row
      }
    }
  }
}

test "a layer of 100,000 weights multiplies exactly" {
  var rng = random.new(1)
  rows = List.filled_by(261, _ => plain.any_weights(edit rng, 384))
  for _ in 0..4 { expect_plain_product(rows, plain.any_inputs(edit rng, 384)) }
}

test "the widest layer doesn't overflow on the largest inputs" {
  rows = List.filled_by(lanes + 2, output => List.filled(max_width, Trit(output % 2 * 2 - 1)))
  expect_plain_product(rows, List.filled(max_width, each(i16(-32_768), i16(32_767))))
}

test "a byte is impossible exactly when it has more digits than its group has weights" {
  for input_count in 6..=10 {
    for at in 0..4 {
      weight_count = if at < 2 { 5 } else { input_count - 5 }
      for byte in 0..256 {
        var bytes = [u8(0); 4]
        bytes[at] = u8(byte)
        found = Matrix.new(input_count, 2, bytes).find_impossible_byte()
        expect found == if byte >= 3.pow(weight_count) { some(at) } else { none }
      }
    }
  }
}
