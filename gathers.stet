// Multiplies a packed matrix with each group's table in memory, where one instruction gathers the
// entries for a row of outputs.
import lanes
import masks
import cpu/simd
import cpu/simd512
import ./chunks
import ./model { are_products, group_sum, groups_in, product }
import ./trits { GroupSum, Table, group_size, max_group_sum }

// Sets each sum to the inputs times that output's weights, which are laid out as matrix.stet says.
pub simd fn multiply(weights: [u8], inputs: [i16], edit sums: [i32]) {
  proved require model.is_layer(weights, inputs, sums.size)
  claim are_products(sums, weights, inputs, groups_in(inputs))
  claim never panics

  simd.enable_gathers()
  var table: Table = [0; 256]
  sums.fill(0)
  spec var covered = 0
  for start in 0..inputs.size by chunks.size {
    invariant 5 * covered == start and are_products(sums, weights, inputs, covered)

    chunk = chunks.read(inputs, start)
    var groups = chunks.used_groups(chunk)
    spec var done = covered
    proof chunks.all_are_left(inputs, start)
    while groups != 0 {
      // The sums take in the first `done` groups, and the mask has the chunk's other used ones.
      invariant chunks.are_left(groups, inputs, start, done)
      invariant are_products(sums, weights, inputs, done)

      proof chunks.take_first(groups, inputs, start, done)
      at = masks.first_set_bit(groups)
      groups = masks.clear_first_set_bit(groups)

      group = (start + at) / group_size
      proof model.skip_silence(weights, sums.size, inputs, done, group)
      proof model.group_is_inside(weights, sums.size, inputs, sums.size, group)
      trits.fill_table_in_place(chunk[at..][..group_size + 1], edit table)
      prove every byte in 0..256 { table[byte] == group_sum(u8(byte), inputs, 5 * group) }
      bytes = weights[group * sums.size..][..sums.size]
      prove every output in 0..sums.size {
        sums[output] + table[bytes[output]]
          == product(weights, sums.size, inputs, output, group + 1)
      }

      add_entries(table, bytes, edit sums)
      spec done = group + 1
    }

    // The rest of the chunk is zeros.
    spec covered += chunks.group_count
    proof model.skip_silence(weights, sums.size, inputs, done, covered)
  }

  proof model.skip_silence(weights, sums.size, inputs, groups_in(inputs), covered)
}

// This many sums fill a vector of 32 bytes.
const row_size = 8

// Adds to each sum the table's entry for that output's byte.
inline fn add_entries(table: Table, bytes: [u8], edit sums: [i32]) {
  require bytes.size == sums.size
  proved require every output in 0..bytes.size {
    -(1 << 31) <= sums[output] + table[bytes[output]] < 1 << 31
  }

  claim every output in 0..sums.size { sums[output] == (old sums)[output] + table[bytes[output]] }
  claim never panics

  // The lookups have a loop to themselves, which compiles to one gather instruction.
  var at: Size = 0
  while at + row_size <= sums.size {
    invariant every output in 0..sums.size {
      sums[output] == (old sums)[output] + if output < at { table[bytes[output]] } else { 0 }
    }

    var entries = [i32(0); row_size]
    for k in 0..row_size { entries[k] = table[bytes[at + k]] }
    for k in 0..row_size { sums[at + k] += entries[k] }
    at += row_size
  }

  for output in at..sums.size { sums[output] += table[bytes[output]] }
}

// The most outputs whose sums fit in one vector of 64 bytes.
pub const max_few_outputs = 16

// Does the same for `:wide`, when there are so few outputs that their sums can stay in a register.
pub simd fn multiply_few(weights: [u8], inputs: [i16], edit sums: [i32]) {
  require 1 <= sums.size <= max_few_outputs
  proved require model.is_layer(weights, inputs, sums.size)
  claim are_products(sums, weights, inputs, groups_in(inputs))
  claim never panics

  simd.enable_gathers()
  simd512.enable()
  var table: Table = [0; 256], totals = [i32(0); max_few_outputs]
  spec var covered = 0
  for start in 0..inputs.size by chunks.size {
    invariant 5 * covered == start

    // The lanes past the last output look up the byte 0, so they stay at zero.
    invariant every k in 0..max_few_outputs {
      totals[k] == if k < sums.size { product(weights, sums.size, inputs, k, covered) } else { 0 }
    }

    chunk = chunks.read(inputs, start)
    var groups = chunks.used_groups(chunk), chunk_totals = [i32(0); max_few_outputs]
    spec var done = covered
    for pass in 0..chunks.group_count {
      invariant every k in 0..max_few_outputs {
        -pass * max_group_sum <= chunk_totals[k] <= pass * max_group_sum
      }

      invariant every k in 0..max_few_outputs {
        totals[k] + chunk_totals[k]
          == if k < sums.size { product(weights, sums.size, inputs, k, done) } else { 0 }
      }

      if groups == 0 { break }
      proof chunks.take_first(groups, inputs, start, done)
      at = masks.first_set_bit(groups)
      groups = masks.clear_first_set_bit(groups)

      group = start / group_size + at / group_size
      proof model.skip_silence(weights, sums.size, inputs, done, group)
      proof model.group_is_inside(weights, sums.size, inputs, sums.size, group)
      trits.fill_table(chunk[at..][..group_size + 1], edit table)
      bytes = lanes.Lanes<max_few_outputs>.load_partial(weights, group * sums.size, sums.size)
      var entries: [GroupSum; max_few_outputs] = [0; max_few_outputs]
      for k in 0..max_few_outputs { entries[k] = table[bytes[k]] }
      prove every k in 0..max_few_outputs {
        totals[k] + chunk_totals[k] + entries[k]
          == if k < sums.size { product(weights, sums.size, inputs, k, group + 1) } else { 0 }
      }

      for k in 0..max_few_outputs { chunk_totals[k] += entries[k] }
      spec done = group + 1
    }

    spec covered += chunks.group_count
    proof chunks.none_are_left(groups, inputs, start, done)
    proof model.skip_silence(weights, sums.size, inputs, done, covered)
    for k in 0..max_few_outputs { totals[k] += chunk_totals[k] }
  }

  proof model.skip_silence(weights, sums.size, inputs, groups_in(inputs), covered)
  lanes.store_partial(edit sums, 0, sums.size, totals)
}
