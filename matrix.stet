// A layer's weights, multiplied while they're still packed.
//
// The bytes go group by group: every output's byte for inputs 0 to 4, then every output's byte for
// inputs 5 to 9, and so on. So each group's table is built, used for one run of bytes, and then
// overwritten.
import ./gathers
import ./model
import ./shuffles
import ./trits { Trit, group_size }

// A larger limit wouldn't fit an image's 16-bit dimensions, and could overflow a 32-bit sum.
pub const max_width = 65_535

// A number of inputs or outputs.
pub type Width = Int where 1 <= it <= max_width

// It borrows its bytes, which stay wherever they are.
pub type Matrix { pub readonly input_count: Width, pub readonly output_count: Width, bytes: [u8] }
  where bytes.size == packed_size(input_count, output_count)

pub fn packed_size(input_count: Width, output_count: Width) -> Size {
  group_count(input_count) * output_count
}

fn group_count(input_count: Width) -> Width { (input_count + group_size - 1) / group_size }

// Packs a row of weights for each output.
pub fn pack(input_count: Width, rows: [[Trit]]) -> List<u8> {
  require 1 <= rows.size <= max_width, rows.all(row => row.size == input_count)
  claim result.size == packed_size(input_count, rows.size)
  claim has_possible_bytes(result, input_count, rows.size)
  claim every output in 0..rows.size {
    every input in 0..input_count {
      Matrix.new(input_count, rows.size, result).weight(output, input) == rows[output][input]
    }
  }

  claim every output in 0..rows.size {
    every input in 0..input_count {
      model.stored_weight(result, rows.size, output, input) == rows[output][input]
    }
  }

  List.filled_by(packed_size(input_count, rows.size), at => {
    first_input = at / rows.size * group_size
    trits.pack(rows[at % rows.size][first_input..min(first_input + group_size, input_count)])
  })
}

// It doesn't look for impossible bytes, so importers only get a Matrix from a loaded network.
internal fn Matrix.new(input_count: Width, output_count: Width, bytes: [u8]) -> Matrix {
  require bytes.size == packed_size(input_count, output_count)

  Matrix { input_count, output_count, bytes }
}

// Its bytes, for other modules' claims.
pub spec fn Matrix.packed(self) -> [u8] { @bytes }

// Returns the position of the first byte that `pack` couldn't have written.
internal fn Matrix.find_impossible_byte(self) -> Size? {
  claim (result is none) == has_possible_bytes(@bytes, @input_count, @output_count)

  short_group_start = @input_count / group_size * @output_count
  for at, byte in @bytes {
    size = if at < short_group_start { group_size } else { @input_count % group_size }
    if byte >= trits.pattern_count(size) { return at }
  }

  none
}

// Whether each byte is below 3^5, or below 3^n if it's in a last group of only n weights.
pub spec fn has_possible_bytes(bytes: [u8], input_count: Int, output_count: Int) -> Bool {
  every at in 0..bytes.size {
    bytes[at] < if at < input_count / 5 * output_count { 243 } else { power_of_3(input_count % 5) }
  }
}

spec fn power_of_3(exponent: Int) -> Int {
  if exponent <= 0 { 1 } else { 3 * power_of_3(exponent - 1) }
}

pub fn Matrix.weight(self, output: Size, input: Size) -> Trit {
  require output < @output_count, input < @input_count
  claim result == model.stored_weight(@bytes, @output_count, output, input)

  trits.weight_at(@bytes[input / group_size * @output_count + output], input % group_size)
}

// How to multiply. The narrow way needs no memory but one table. The wide way is quicker with
// AVX-512, and takes more stack. Both work on any processor, and give the same results.
pub type Vectors = wide | narrow

// Sets each output's sum to the inputs times that output's weights, exactly.
pub fn Matrix.multiply(self, inputs: [i16], edit sums: [i32], vectors: Vectors = :narrow) {
  require inputs.size == @input_count, sums.size == @output_count
  claim never allocates
  claim never panics
  claim terminates
  claim every output in 0..@output_count { sums[output] == @plain_sum(inputs, output) }
  claim every output in 0..@output_count { Int(sums[output]).abs() <= 32_768 * @input_count }

  prove every output in 0..@output_count {
    model.product(@bytes, @output_count, inputs, output, model.groups_in(inputs))
      == @plain_sum(inputs, output)
  } by {
    product_is_plain(self, inputs, output, model.groups_in(inputs))
  }

  // A table is quicker to build in memory, but quicker to read from registers that can hold it.
  if vectors is :narrow {
    gathers.multiply(@bytes, inputs, edit sums)
  } else if sums.size <= gathers.max_few_outputs {
    gathers.multiply_few(@bytes, inputs, edit sums)
  } else {
    shuffles.multiply(@bytes, inputs, edit sums)
  }
}

// Plain multiplication: each input times the output's weight for it, all added up.
pub spec fn Matrix.plain_sum(self, inputs: [i16], output: Size) -> Int {
  require output < @output_count, inputs.size <= @input_count

  range_list(0, inputs.size).sum(at => @weight(output, at) * inputs[at])
}

// Going a group at a time gives the same sum as going an input at a time.
proof fn product_is_plain(matrix: Matrix, inputs: [i16], output: Size, groups: Size) {
  require output < matrix.output_count,
    inputs.size == matrix.input_count,
    groups <= model.groups_in(inputs)
  decreases groups
  claim model.product(matrix.bytes, matrix.output_count, inputs, output, groups)
    == sum_before(matrix, inputs, output, 5 * groups)

  if groups > 0 {
    product_is_plain(matrix, inputs, output, groups - 1)
    add_input(matrix, inputs, output, groups - 1, 0)
    add_input(matrix, inputs, output, groups - 1, 1)
    add_input(matrix, inputs, output, groups - 1, 2)
    add_input(matrix, inputs, output, groups - 1, 3)
    add_input(matrix, inputs, output, groups - 1, 4)
  }
}

spec fn sum_before(matrix: Matrix, inputs: [i16], output: Size, end: Size) -> Int {
  require output < matrix.output_count, inputs.size == matrix.input_count

  range_list(0, min(end, inputs.size)).sum(at => matrix.weight(output, at) * inputs[at])
}

proof fn add_input(matrix: Matrix, inputs: [i16], output: Size, group: Size, place: trits.Place) {
  require output < matrix.output_count, inputs.size == matrix.input_count, 5 * group < inputs.size

  spec at = 5 * group + place
  spec byte = model.byte_for(matrix.bytes, matrix.output_count, group, output)
  claim sum_before(matrix, inputs, output, at + 1)
    == sum_before(matrix, inputs, output, at)
      + trits.weighted(byte, place, model.padded(inputs, at))

  if at < inputs.size {
    prove matrix.weight(output, at) == trits.weight_at(byte, place)
  }
}
