// Turns a recording into a picture of its tune: a grid of 16 slices of time by 24 bands of pitch.
//
// A whistle is nearly a pure tone, so timing its cycles gives its pitch, in integer arithmetic.
// The slices divide up just the loud part of the recording, so it doesn't matter when the whistle
// starts, how long it lasts or how loud it is.

part pitch/background
part pitch/walk

import cpu/simd512
import ./cycles { Level }
import ./extents { Found, Span }

pub const sample_rate = 16_000
pub const slice_count = cycles.slice_count
pub const band_count = 24
pub const feature_count = slice_count * band_count

// The bands are a semitone apart, and the lowest is centered on this many hertz.
const lowest_pitch = 700.0

// In hertz. Band b runs from edge b to edge b + 1.
const band_edges = List.filled_by(
  band_count + 1,
  edge => (lowest_pitch * F64(2).pow((F64(edge) - 0.5) / 12.0)).round().to_int()
    else panic("it's finite"),
)

// Loudness is measured over this many samples (8 ms), which a stray click can't dominate.
pub const block_size = 128

// In samples. These take in the cycles of every band.
pub const shortest_cycle = 5
pub const longest_cycle = 25

// Noise has some steady cycles by chance, but seldom for this percentage of a slice.
pub const min_clarity = 50

// Fills the grid, slice by slice, from samples at 16 kHz that are centered on zero. In a slice that
// has a tone, the cell for its band gets the percentage of the slice for which the tone was steady.
// Every other cell gets 0.
//
// It returns what the grid was drawn from, or none if there's no whistle to draw.
pub simd fn features(recording: [i16], edit grid: [i16]) -> Source? {
  require grid.size == feature_count
  claim if result is some(source) {
    is_in(source.found.whistle, recording) and is_in(source.found.every_tone, recording)
  }

  claim never allocates
  claim never panics
  claim terminates

  // Silence shows nothing.
  claim if recording.all(sample => sample == 0) { grid.all(cell => cell == 0) }

  simd512.enable()
  measured = Recording.new(recording)
  every_tone = measured.every_tone()

  // With no tone under the plain background, there's nothing to tell from the whistle.
  has_faint_tones = every_tone.background < measured.plain_background()
  whistle = if has_faint_tones {
    measured.whistle_in(every_tone)
  } else {
    Whistle { stretch: every_tone }
  }

  span = whistle.stretch.span
  if span.size() == 0 or measured.fades_away(whistle) {
    grid.fill(0)
    return none
  }

  draw(recording, span, whistle.stretch.level_beside(every_tone), edit grid)
  Source {
    found: Found { whistle: span, every_tone: every_tone.span },
    has_doubt: whistle.stretch != every_tone,
    faint_level: every_tone.background,
  }
}

// What a recording's grid was drawn from.
pub data Source {
  found: Found,

  // Whether the grid leaves out faint tones, which may all be in the whistle's rests.
  has_doubt: Bool,

  // The level at which `draw` shows those too.
  faint_level: Level,
}

pub spec fn is_in(span: Span, recording: [i16]) -> Bool {
  span.first <= span.end <= recording.size / block_size
}

// Returns the level that the whistle's cycles have to pass. If fainter tones were left out, that's
// a quarter above its background. A tone's peaks are half as high again as its loudness, so one
// that's under the background could otherwise still be drawn in a rest.
fn Stretch.level_beside(self, every_tone: Stretch) -> Level {
  if every_tone.background < @background { @background + @background / 4 } else { @background }
}

// Fills the grid as `features` does, from the cycles in these blocks that pass this level.
pub simd fn draw(recording: [i16], span: Span, level: Level, edit grid: [i16]) {
  require grid.size == feature_count
  proved require is_in(span, recording)
  claim never panics

  simd512.enable()
  grid.fill(0)
  if span.size() == 0 { return }

  samples = recording[span.first * block_size..span.end * block_size]
  slice_size = samples.size / slice_count
  steady = cycles.find_steady(samples, level)
  for slice in 0..slice_count {
    clarity = 100 * steady.times[slice] / slice_size
    if clarity < min_clarity { continue }
    band = band_of(sample_rate * steady.counts[slice] / steady.times[slice]) else continue
    grid[slice * band_count + band] = i16(clarity)
  }
}

// Whether it's barely above the background for all of its first or last twelfth. Then more of the
// tune may be hidden, and half of one command can be the whole of another. One faint block says
// little, since echoes make the loudness waver. A soft end hides nothing, since it was heard to go
// lower.
inline fn Recording.fades_away(self, whistle: Whistle) -> Bool {
  Stretch { span, background } = whistle.stretch
  size = span.size() / 12 + 1
  (not whistle.has_soft_start and @is_faint(span.first, span.first + size, background))
    or (not whistle.has_soft_end and @is_faint(span.end - size, span.end, background))
}

// Whether none of these blocks is half as loud again as the background.
inline fn Recording.is_faint(self, first: Size, end: Size, background: Background) -> Bool {
  proved require end <= @block_count()
  claim never panics

  for block in first..end {
    if 2 * @loudness(block) >= 3 * Int(background) { return false }
  }

  true
}

// This many samples fill a vector, or a line of the cache.
const row_size = 32

// In blocks. A recording is seldom in the cache, and waiting for it takes longer than anything
// else.
const prefetch_distance = 16

inline fn prefetch_block(recording: [i16], block: Size) {
  for at in 0..block_size by row_size { recording.prefetch(block * block_size + at) }
}

pub type Loudness = Int where 0 <= it <= 32_768

// The mean magnitude of a block's samples.
pub inline fn loudness(recording: [i16], block: Size) -> Loudness {
  claim if recording.all(sample => sample == 0) { result == 0 }

  samples = recording[block * block_size..][..block_size]
  var totals = [i32(0); row_size / 2]
  for row in 0..block_size / row_size {
    // One instruction adds up pairs of i16s. A magnitude always fits one if it's negated.
    var negated = [i16(0); row_size]
    for k in 0..row_size { negated[k] = i16(-i32(samples[row * row_size + k].abs())) }
    for k in 0..row_size / 2 { totals[k] += i32(negated[2 * k]) + i32(negated[2 * k + 1]) }
  }

  var total = i32(0)
  for k in 0..row_size / 2 { total += totals[k] }
  -total / block_size
}

pub fn band_of(hertz: Int) -> Size? {
  if not (band_edges[0] <= hertz < band_edges[band_count]) { return none }
  band_edges.partition_point(edge => edge <= hertz) - 1
}
