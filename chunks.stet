// Reads a layer's inputs twelve groups at a time, which is as many as fit in 64 lanes.
import lanes
import masks
import ./model { is_silent, padded }
import ./trits { group_size }

pub const group_count = 12
pub const size = group_count * group_size

// The four lanes after the last group are only there to fill the vectors.
pub type Chunk = [i16; 64]

// Returns the inputs from `start` on, with zeros for any that are past the end.
pub inline fn read(inputs: [i16], start: Size) -> Chunk {
  claim every k in 0..64 { result[k] == padded(inputs, start + k) }

  var chunk: Chunk = [0; 64]
  for half in 0..2 {
    from = min(start + 32 * half, inputs.size)
    part = lanes.Lanes<32>.load_partial(inputs, from, min(32, inputs.size - from))
    for k in 0..32 { chunk[32 * half + k] = part[k] }
  }

  chunk
}

// A bit for the first lane of each group.
const group_starts: u64 = 0x0084_2108_4210_8421

// Returns a mask with a bit at the first lane of each group that isn't all zeros. Zeros add
// nothing, and they're common in whistles' features and in activations.
pub inline fn used_groups(chunk: Chunk) -> u64 {
  claim every k in 0..64 { has_bit(result, k) == starts_used_group(chunk, 0, k) }

  used = masks.bitmask_x64(k => chunk[k] != 0)
  (used | (used >> 1) | (used >> 2) | (used >> 3) | (used >> 4)) & group_starts
}

// Whether lane k of the chunk at `start` begins a group that isn't all zeros.
pub spec fn starts_used_group(inputs: [i16], start: Int, k: Int) -> Bool {
  at = start + k
  k % 5 == 0
    and k < size
    and (padded(inputs, at) != 0
      or padded(inputs, at + 1) != 0
      or padded(inputs, at + 2) != 0
      or padded(inputs, at + 3) != 0
      or padded(inputs, at + 4) != 0)
}

// Whether the mask has the used groups of the chunk at `start`, but for the layer's first `done`.
pub spec fn are_left(groups: u64, inputs: [i16], start: Int, done: Int) -> Bool {
  opaque

  start >= 0 and start % 5 == 0 and start <= 5 * done <= start + size and every k in 0..64 {
    has_bit(groups, k) == (start + k >= 5 * done and starts_used_group(inputs, start, k))
  }
}

pub proof fn all_are_left(inputs: [i16], start: Size) {
  require start % 5 == 0
  claim are_left(used_groups(read(inputs, start)), inputs, start, start / 5)
}

// The mask's first bit is the next group that adds anything.
pub proof fn take_first(groups: u64, inputs: [i16], start: Int, done: Int) {
  require are_left(groups, inputs, start, done), groups != 0

  spec at = masks.first_set_bit(groups)
  spec group = (start + at) / 5
  claim at % 5 == 0 and at < size and start + at < inputs.size and 0 <= done <= group
  claim is_silent(inputs, done, group)
  claim are_left(masks.clear_first_set_bit(groups), inputs, start, group + 1)
}

pub proof fn none_are_left(groups: u64, inputs: [i16], start: Int, done: Int) {
  require are_left(groups, inputs, start, done), groups == 0 or 5 * done >= start + size
  claim 0 <= done <= start / 5 + group_count and is_silent(inputs, done, start / 5 + group_count)
}
