// Multiplies a packed matrix with each group's table in memory, where one instruction gathers the
// entries for a row of outputs.
import lanes
import masks
import cpu/simd
import cpu/simd512
import ./chunks
import ./trits { GroupSum, Table, group_size, max_group_sum }

// Sets each sum to the inputs times that output's weights, which are laid out as matrix.stet says.
pub simd fn multiply(weights: [u8], inputs: [i16], edit sums: [i32]) {
  simd.enable_gathers()
  var table: Table = [0; 256]
  sums.fill(0)
  for start in 0..inputs.size by chunks.size {
    chunk = chunks.read(inputs, start)
    var groups = chunks.used_groups(chunk)
    while groups != 0 {
      at = masks.first_set_bit(groups)
      groups = masks.clear_first_set_bit(groups)

      trits.fill_table(chunk[at..][..group_size + 1], edit table)
      add_entries(table, weights[(start + at) / group_size * sums.size..][..sums.size], edit sums)
    }
  }
}

// This many sums fill a vector of 32 bytes.
const row_size = 8

// Adds to each sum the table's entry for that output's byte.
inline fn add_entries(table: Table, bytes: [u8], edit sums: [i32]) {
  require bytes.size == sums.size

  // The lookups have a loop to themselves, which compiles to one gather instruction.
  var at: Size = 0
  while at + row_size <= sums.size {
    var entries = [i32(0); row_size]
    for k in 0..row_size { entries[k] = table[bytes[at + k]] }
    for k in 0..row_size { sums[at + k] += entries[k] }
    at += row_size
  }

  for output in at..sums.size { sums[output] += table[bytes[output]] }
}

// The most outputs whose sums fit in one vector of 64 bytes.
pub const max_narrow = 16

// Does the same for so few outputs that their sums can stay in a register.
pub simd fn multiply_narrow(weights: [u8], inputs: [i16], edit sums: [i32]) {
  require 1 <= sums.size <= max_narrow

  simd.enable_gathers()
  simd512.enable()
  var table: Table = [0; 256], totals = [i32(0); max_narrow]
  for start in 0..inputs.size by chunks.size {
    chunk = chunks.read(inputs, start)
    var groups = chunks.used_groups(chunk), chunk_totals = [i32(0); max_narrow]
    for done in 0..chunks.group_count {
      invariant every k in 0..max_narrow {
        -done * max_group_sum <= chunk_totals[k] <= done * max_group_sum
      }

      if groups == 0 { break }
      at = masks.first_set_bit(groups)
      groups = masks.clear_first_set_bit(groups)

      trits.fill_table(chunk[at..][..group_size + 1], edit table)
      first_byte = (start / group_size + at / group_size) * sums.size
      bytes = lanes.Lanes<max_narrow>.load_partial(weights, first_byte, sums.size)
      var entries: [GroupSum; max_narrow] = [0; max_narrow]
      for k in 0..max_narrow { entries[k] = table[bytes[k]] }
      for k in 0..max_narrow { chunk_totals[k] += entries[k] }
    }

    for k in 0..max_narrow { totals[k] += chunk_totals[k] }
  }

  lanes.store_partial(edit sums, 0, sums.size, totals)
}
