// Multiplies a packed matrix with each group's table in memory, where one instruction gathers the
// entries for a row of outputs.
import lanes
import masks
import cpu/simd
import cpu/simd512
import ./chunks
import ./trits { GroupSum, Table, group_size, max_group_sum }

// The most outputs whose sums fit in one vector.
pub const max_narrow = 16

// Sets each sum to the inputs times that output's weights, which are laid out as matrix.stet says.
pub simd fn multiply_narrow(weights: [u8], inputs: [i16], edit sums: [i32]) {
  require 1 <= sums.size <= max_narrow

  simd.enable_gathers()
  simd512.enable()
  var table: Table = [0; 256], totals = [i32(0); max_narrow]
  for start in 0..inputs.size by chunks.size {
    chunk = chunks.read(inputs, start)
    var groups = chunks.used_groups(chunk), chunk_totals = [i32(0); max_narrow]
    for done in 0..chunks.group_count {
      invariant every k in 0..max_narrow {
        -done * max_group_sum <= chunk_totals[k] <= done * max_group_sum
      }

      if groups == 0 { break }
      at = masks.first_set_bit(groups)
      groups = masks.clear_first_set_bit(groups)

      trits.fill_table(chunk[at..][..group_size + 1], edit table)
      first_byte = (start / group_size + at / group_size) * sums.size
      bytes = lanes.Lanes<max_narrow>.load_partial(weights, first_byte, sums.size)
      var entries: [GroupSum; max_narrow] = [0; max_narrow]
      for k in 0..max_narrow { entries[k] = table[bytes[k]] }
      for k in 0..max_narrow { chunk_totals[k] += entries[k] }
    }

    for k in 0..max_narrow { totals[k] += chunk_totals[k] }
  }

  lanes.store_partial(edit sums, 0, sums.size, totals)
}
