// Turns a recording into a picture of its tune: a grid of 16 slices of time by 24 bands of pitch.
//
// A whistle is nearly a pure tone, so timing its cycles gives its pitch, in integer arithmetic and
// with no buffers. The slices divide up just the loud part of the recording, so it doesn't matter
// when the whistle starts, how long it lasts or how loud it is.

pub const sample_rate = 16_000
pub const slice_count = 16
pub const band_count = 24
pub const feature_count = slice_count * band_count

// The bands are a semitone apart, and the lowest is centered on this many hertz.
const lowest_pitch = 700.0

// In hertz. Band b runs from edge b to edge b + 1.
const band_edges = List.filled_by(
  band_count + 1,
  edge => (lowest_pitch * F64(2).pow((F64(edge) - 0.5) / 12.0)).round().to_int()
    else panic("it's finite"),
)

// Loudness is measured over this many samples (8 ms), which a stray click can't dominate.
const block_size = 128

// A cycle is steady if its length is within this many samples of the one before.
const max_jitter = 2

// Noise has some steady cycles by chance, but seldom for this percentage of a slice.
const min_clarity = 50

// Fills the grid, slice by slice, from samples at 16 kHz that are centered on zero. In a slice that
// has a tone, the cell for its band gets the percentage of the slice for which the tone was steady.
// Every other cell gets 0.
pub fn features(recording: [i16], edit grid: [i16]) {
  require grid.size == feature_count
  claim never allocates

  grid.fill(0)
  block_count = recording.size / block_size
  var loudest = 0
  for block in 0..block_count { loudest = max(loudest, loudness(recording, block)) }

  // Anything under a third of the loudest block is background.
  background = loudest / 3
  var first = 0, end = block_count
  while first < end and loudness(recording, first) <= background { first += 1 }
  while first < end and loudness(recording, end - 1) <= background { end -= 1 }

  slice_size = (end - first) * block_size / slice_count
  for slice in 0..slice_count {
    samples = recording[first * block_size + slice * slice_size..][..slice_size]
    if find_tone(samples, background) is some(tone) {
      grid[slice * band_count + tone.band] = i16(tone.clarity)
    }
  }
}

// The mean magnitude of a block's samples.
simd fn loudness(recording: [i16], block: Size) -> Int {
  samples = recording[block * block_size..][..block_size]
  var total = u32(0)
  for sample in samples { total += i32(sample).abs() }
  total / block_size
}

data Tone { band: Size, clarity: Int }

// A cycle starts when the wave rises above the background, having been as far below zero. So noise
// around a zero crossing doesn't count as extra cycles.
fn find_tone(samples: [i16], background: Int) -> Tone? {
  var steady_cycles = 0, steady_time = 0
  var cycle_start: Int? = none, last_length: Int? = none, was_low = false
  for at, sample in samples {
    if sample < -background { was_low = true }
    if not (was_low and sample > background) { continue }

    if cycle_start is some(start) {
      length = at - start
      if last_length is some(last) and (length - last).abs() <= max_jitter {
        steady_cycles += 1
        steady_time += length
      }

      last_length = length
    }

    cycle_start = at
    was_low = false
  }

  if steady_cycles == 0 { return none }
  clarity = 100 * steady_time / samples.size
  if clarity < min_clarity { return none }
  Tone { band: try band_of(sample_rate * steady_cycles / steady_time), clarity }
}

fn band_of(hertz: Int) -> Size? {
  if not (band_edges[0] <= hertz < band_edges[band_count]) { return none }
  band_edges.partition_point(edge => edge <= hertz) - 1
}
