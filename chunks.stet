// Reads a layer's inputs twelve groups at a time, which is as many as fit in 64 lanes.
import lanes
import masks
import ./trits { group_size }

pub const group_count = 12
pub const size = group_count * group_size

// The four lanes after the last group are only there to fill the vectors.
pub type Chunk = [i16; 64]

// Returns the inputs from `start` on, with zeros for any that are past the end.
pub inline fn read(inputs: [i16], start: Size) -> Chunk {
  var chunk: Chunk = [0; 64]
  for half in 0..2 {
    from = min(start + 32 * half, inputs.size)
    part = lanes.Lanes<32>.load_partial(inputs, from, min(32, inputs.size - from))
    for k in 0..32 { chunk[32 * half + k] = part[k] }
  }

  chunk
}

// A bit for the first lane of each group.
const group_starts: u64 = 0x0084_2108_4210_8421

// Returns a mask with a bit at the first lane of each group that isn't all zeros. Zeros add
// nothing, and they're common in whistles' features and in activations.
pub inline fn used_groups(chunk: Chunk) -> u64 {
  used = masks.bitmask_x64(k => chunk[k] != 0)
  (used | (used >> 1) | (used >> 2) | (used >> 3) | (used >> 4)) & group_starts
}
