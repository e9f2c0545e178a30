import random
import ./plain

fn pack_rows(rows: [List<Trit>]) -> List<u8> { pack(rows[0].size, rows.map(row => row[..])) }

fn expect_plain_product(rows: [List<Trit>], inputs: [i16]) {
  bytes = pack_rows(rows)
  wide_inputs = inputs.map(input => Int(input))
  expected = rows.map(row => plain.dot(row, wide_inputs))
  for vectors in Vectors.all {
    var sums = List.filled(rows.size, i32(99))  // What was there before mustn't count.
    Matrix.new(inputs.size, rows.size, bytes).multiply(inputs, edit sums, vectors)
    expect sums.map(sum => Int(sum)) == expected
  }
}

test "the layout and a product, worked by hand" {
  bytes = pack_rows([[1, 0, 0, 0, -1, 1, 1], [0, -1, 0, 0, 0, 0, -1]])
  expect bytes == [1 + 2 * 81, 2 * 3, 1 + 3, 2 * 3]

  var sums = [i32(0); 2]
  Matrix.new(7, 2, bytes).multiply([1, 2, 3, 4, 5, 6, 7], edit sums)
  expect sums == [1 - 5 + 6 + 7, -2 - 7]
}

// These shapes have every size of last group, and every number of outputs that fits one vector.
test "every small shape multiplies exactly, and reads back" (seed: u32) {
  var rng = random.new(seed)
  for input_count in 1..=11 {
    for output_count in 1..=gathers.max_few_outputs + 1 {
      rows = List.filled_by(output_count, _ => plain.any_weights(edit rng, input_count))
      expect_plain_product(rows, plain.any_inputs(edit rng, input_count))

      bytes = pack_rows(rows)
      matrix = Matrix.new(input_count, output_count, bytes)
      expect matrix.find_impossible_byte() is none
      for output, row in rows {
        expect List.filled_by(input_count, input => matrix.weight(output, input)) == row
      }
    }
  }
}

// These are on each side of the end of a vector, a row and a tile of outputs, and of a chunk and a
// span of inputs.
const output_edges = [1, 16, 17, 33, 63, 64, 65, 128, 129, 319, 320, 321, 641]
const input_edges = [1, 5, 30, 31, 32, 33, 59, 60, 61, 64, 65, 121, 1199, 1200, 1201]

test "any shape multiplies exactly, with inputs of any size" (seed: u32) {
  var rng = random.new(seed)
  output_count = output_edges[rng.below(output_edges.size)]
  input_count = input_edges[rng.below(input_edges.size - if output_count > 65 { 3 } else { 0 })]
  rows = List.filled_by(output_count, _ => plain.any_weights(edit rng, input_count))
  shift = rng.below(16)
  expect_plain_product(rows, plain.any_inputs(edit rng, input_count).map(input => input >> shift))
}

test "each span has its own number of planes, and adds to every tile" {
  var rng = random.new(1)
  rows = List.filled_by(330, _ => plain.any_weights(edit rng, 2403))
  inputs = List.filled_by(2403, at => i16.wrap(rng.next()) >> [11, 0, 7][at / 1200])
  expect_plain_product(rows, inputs)
}

test "whole spans of the largest sums that a plane holds don't overflow" {
  group: List<i16> = each(
    [127, 0, 0, 0, 0],
    [25, 26, 25, 26, 25],
    [0, 128, 0, 0, 0],
    [784, 784, 784, 816, 816],
    [784, 784, 816, 816, 816],
    [784, 816, 816, 816, 816],
    [800, 800, 800, 800, 800],
    [816, 816, 816, 816, 816],
  )

  sign = i16(each(1, -1))
  rows = List.filled_by(18, output => List.filled(2405, Trit(output % 3 - 1)))
  expect_plain_product(rows, List.filled_by(2405, at => sign * group[at % 5]))
}

test "a layer of 100,000 weights multiplies exactly" {
  var rng = random.new(1)
  rows = List.filled_by(261, _ => plain.any_weights(edit rng, 384))
  for _ in 0..4 { expect_plain_product(rows, plain.any_inputs(edit rng, 384)) }
}

test "the widest layer doesn't overflow on the largest inputs" {
  rows = List.filled_by(each(10, 18), output => List.filled(max_width, Trit(output % 2 * 2 - 1)))
  expect_plain_product(rows, List.filled(max_width, each(i16(-32_768), i16(32_767))))
}

test "a byte is impossible exactly when it has more digits than its group has weights" {
  for input_count in 6..=10 {
    for at in 0..4 {
      weight_count = if at < 2 { 5 } else { input_count - 5 }
      for byte in 0..256 {
        var bytes = [u8(0); 4]
        bytes[at] = u8(byte)
        found = Matrix.new(input_count, 2, bytes).find_impossible_byte()
        expect found == if byte >= 3.pow(weight_count) { some(at) } else { none }
      }
    }
  }
}

test "even an impossible byte gives the same sums both ways" {
  bytes = List.filled_by(256, byte => u8(byte))
  matrix = Matrix.new(5, 256, bytes)
  var sums = [i32(0); 256]
  matrix.multiply([1, 10, 100, 1000, 10_000], edit sums, each(Vectors.all))
  for byte in 243..256 { expect sums[byte] == sums[byte - 243] }
}
