// Turns a recording into a picture of its tune: a grid of 16 slices of time by 24 bands of pitch.
//
// A whistle is nearly a pure tone, so timing its cycles gives its pitch, in integer arithmetic.
// The slices divide up just the loud part of the recording, so it doesn't matter when the whistle
// starts, how long it lasts or how loud it is.
import cpu/simd512
import ./cycles { Level }
import ./extents { Found, Span }

pub const sample_rate = 16_000
pub const slice_count = cycles.slice_count
pub const band_count = 24
pub const feature_count = slice_count * band_count

// The bands are a semitone apart, and the lowest is centered on this many hertz.
const lowest_pitch = 700.0

// In hertz. Band b runs from edge b to edge b + 1.
const band_edges = List.filled_by(
  band_count + 1,
  edge => (lowest_pitch * F64(2).pow((F64(edge) - 0.5) / 12.0)).round().to_int()
    else panic("it's finite"),
)

// Loudness is measured over this many samples (8 ms), which a stray click can't dominate.
pub const block_size = 128

// Noise has some steady cycles by chance, but seldom for this percentage of a slice.
pub const min_clarity = 50

// Fills the grid, slice by slice, from samples at 16 kHz that are centered on zero. In a slice that
// has a tone, the cell for its band gets the percentage of the slice for which the tone was steady.
// Every other cell gets 0.
//
// It returns what the grid was drawn from.
pub simd fn features(recording: [i16], edit grid: [i16]) -> Source {
  require grid.size == feature_count
  claim is_in(result.found.whistle, recording) and is_in(result.found.every_tone, recording)
  claim never allocates
  claim never panics
  claim terminates

  // Silence shows nothing.
  claim if recording.all(sample => sample == 0) { grid.all(cell => cell == 0) }

  simd512.enable()
  (whistle, every_tone) = find_whistle(recording)
  is_clear = whistle.first < whistle.end and not whistle.fades_away(recording)
  span = if is_clear { whistle.span() } else { Span { first: 0, end: 0 } }
  draw(recording, span, whistle.level_beside(every_tone), edit grid)
  found = Found { whistle: span, every_tone: every_tone.span() }
  Source {
    found,
    has_doubt: is_clear and every_tone != whistle,
    faint_level: every_tone.background,
  }
}

// What a recording's grid was drawn from.
pub data Source {
  found: Found,

  // Whether the grid leaves out faint tones, which may all be in the whistle's rests.
  has_doubt: Bool,

  // The level at which `draw` shows those too.
  faint_level: Level,
}

pub spec fn is_in(span: Span, recording: [i16]) -> Bool {
  span.first <= span.end <= recording.size / block_size
}

// The blocks from the first that's louder than the background to the last.
type Stretch {
  first: Size,
  end: Size,
  background: Background,
  has_soft_start: Bool = false,
  has_soft_end: Bool = false,
}

type Background = Level where it <= 32_768 / max_drop

fn Stretch.span(self) -> Span { Span { first: @first, end: @end } }

spec fn Stretch.is_in(self, recording: [i16]) -> Bool { is_in(@span(), recording) }

// Returns the level that the whistle's cycles have to pass. If fainter tones were left out, that's
// a quarter above its background. A tone's peaks are half as high again as its loudness, so one
// that's under the background could otherwise still be drawn in a rest.
fn Stretch.level_beside(self, every_tone: Stretch) -> Level {
  if every_tone.background < @background { @background + @background / 4 } else { @background }
}

// Fills the grid as `features` does, from the cycles in these blocks that pass this level.
pub simd fn draw(recording: [i16], span: Span, level: Level, edit grid: [i16]) {
  require grid.size == feature_count
  proved require is_in(span, recording)
  claim if span.size() == 0 { grid.all(cell => cell == 0) }
  claim never panics

  simd512.enable()
  grid.fill(0)
  if span.size() == 0 { return }

  samples = recording[span.first * block_size..span.end * block_size]
  slice_size = samples.size / slice_count
  steady = cycles.find_steady(samples, level)
  for slice in 0..slice_count {
    clarity = 100 * steady.times[slice] / slice_size
    if clarity < min_clarity { continue }
    band = band_of(sample_rate * steady.counts[slice] / steady.times[slice]) else continue
    grid[slice * band_count + band] = i16(clarity)
  }
}

// Sound is no part of the whistle if it's this many times fainter than the whistle just was.
const max_drop = 3

// In blocks. A note lasts far longer, so there's no need to listen to each block for one.
const tone_spacing = 8

// In blocks. A whistle's start or end may take 0.1 s.
const max_soft_size = 13

// In samples. These take in the cycles of every band.
pub const shortest_cycle = 5
pub const longest_cycle = 25

// Returns the whistle, and the stretch that also takes in every faint tone.
inline fn find_whistle(recording: [i16]) -> (Stretch, Stretch) {
  claim result.0.is_in(recording) and result.1.is_in(recording)
  claim if recording.all(sample => sample == 0) { result.0.first == result.0.end }
  claim never panics

  block_count = recording.size / block_size
  var loudest: Loudness = 0
  for block in 0..block_count {
    prefetch_block(recording, block + prefetch_distance)
    loudest = max(loudest, loudness(recording, block))
  }

  // Anything under a third of the loudest block is background, unless some of it is a clear tone.
  background = Background(loudest / max_drop)
  steady = steady_background(recording)
  whine = if steady < background { Level(steady) } else { Level(0) }
  var every_tone = Stretch { first: 0, end: block_count, background }
  for block in 0..block_count by tone_spacing {
    every_tone.listen_for_tone(recording, block, whine)
  }

  // A quick fade can sink under the background between two of those blocks.
  loop {
    decreases every_tone.background

    every_tone.trim(recording)
    before = every_tone.background
    if every_tone.end - every_tone.first < 2 { break }
    every_tone.listen_at_end(recording, every_tone.first, -1, whine)
    every_tone.listen_at_end(recording, every_tone.end - 1, 1, whine)
    if every_tone.background == before { break }
    (every_tone.first, every_tone.end) = (0, block_count)
  }

  if every_tone.background == background { return (every_tone, every_tone) }

  // That tone may be the whistle as it swells or fades, or it may be an echo, a beep or a whine.
  soft_size = soft_size_of(recording, every_tone, background)
  whistle = every_tone.followed(recording, loudest, whine, soft_size)

  // If only the last of its soft ends would be left out, there's nothing to doubt.
  is_soft = whistle.has_soft_start or whistle.has_soft_end
  left_out = max(whistle.first - every_tone.first, every_tone.end - whistle.end)
  if is_soft and 2 * left_out <= soft_size { return (every_tone, every_tone) }
  (whistle, every_tone)
}

// Returns the part of this stretch that the loudest block leads to. Without `simd`, it's inlined,
// and its locals stay on the stack while the grid is drawn.
simd fn Stretch.followed(
  self,
  recording: [i16],
  loudest: Loudness,
  whine: Level,
  soft_size: Size,
) -> Stretch {
  proved require @is_in(recording), soft_size <= max_soft_size
  claim result.is_in(recording)
  claim never panics

  var peak = @first
  while peak < @end and loudness(recording, peak) < loudest { peak += 1 }
  var whistle = Stretch { first: peak, end: peak, background: Background(loudest / max_drop) }
  whistle.has_soft_start = whistle.follow(recording, peak, -1, self, whine, soft_size)
  whistle.has_soft_end = whistle.follow(recording, peak, 1, self, whine, soft_size)
  whistle.trim(recording)
  whistle
}

// Returns how many blocks a soft end may take: 0.1 s, or a quarter as many as are loud if that's
// fewer.
fn soft_size_of(recording: [i16], within: Stretch, background: Level) -> Size {
  proved require within.is_in(recording)
  claim result <= max_soft_size
  claim never panics

  var loud_count = 0
  for block in within.first..within.end {
    if loudness(recording, block) > background { loud_count += 1 }
  }

  min(loud_count / 4, max_soft_size)
}

// Takes in the whistle on one side of its loudest block, and returns whether it ends softly there.
// A whistle's volume changes gradually, even across a rest, while there's a sudden drop from it to
// an echo, a beep or a whine.
fn Stretch.follow(
  edit self,
  recording: [i16],
  peak: Size,
  step: Int,
  within: Stretch,
  whine: Level,
  soft_size: Size,
) -> Bool {
  require step is -1 | 1, within.first <= peak <= within.end
  proved require @is_in(recording), within.is_in(recording), soft_size <= max_soft_size
  claim @is_in(recording)
  claim never panics

  size = within.end - within.first
  var block: Int = peak, last_heard: Int = peak, envelope: Loudness = 0
  var ending: Size = 0, is_soft = false
  while within.first <= block < within.end {
    decreases if step > 0 { within.end - block } else { block + 1 }
    invariant @is_in(recording) and (peak < within.end or block == peak)
    invariant if step > 0 { peak <= last_heard <= block } else { block <= last_heard <= peak }

    // A tune's rests are short. After a longer gap, only loud sound counts.
    if (block - last_heard).abs() > size / 5 { envelope = loudness(recording, peak) }
    level = loudness(recording, block)
    if level > envelope / max_drop {
      is_ending = ends_after(recording, block, step * soft_size, whine)
      if ending == 0 {
        // This lets it fall to a thirtieth in half of the sound's length. Much faster, and it would
        // follow a room's echoes as they die away.
        envelope = max(level, envelope - 7 * envelope / size)
        if is_ending or block % tone_spacing == 0 { @listen_for_tone(recording, block, whine) }
      }

      // The envelope is held while a note ends, or it would slide down to whatever comes next.
      if is_ending { ending = soft_size + 1 }
      envelope = max(envelope, level)
      is_soft = ending > 0 and 2 * level < envelope
      last_heard = block
      (@first, @end) = (min(@first, block), max(@end, block + 1))
    }

    ending = max(ending - 1, 0)
    block += step
  }

  if not is_soft and last_heard != peak { @listen_at_end(recording, last_heard, step, whine) }
  is_soft
}

// Whether a note that was steady up to this block gives way to a much fainter tone within this many
// blocks, which may be negative. A fade is slower than that, and a sudden rest has no such tone but
// the whine.
fn ends_after(recording: [i16], block: Size, distance: Int, whine: Level) -> Bool {
  proved require block < recording.size / block_size, -max_soft_size <= distance <= max_soft_size
  claim never panics

  block_count = recording.size / block_size
  (before, after) = (block - distance, block + distance)
  if not (0 <= after < block_count) { return false }

  level = loudness(recording, block)
  if max_drop * loudness(recording, after) >= level { return false }
  if 0 <= before < block_count and 2 * loudness(recording, before) > 3 * level { return false }
  for at in min(block, after)..=max(block, after) {
    faint = loudness(recording, at)
    if whine < faint and max_drop * faint < level and is_tone(recording, at, Level(faint / 2)) {
      return true
    }
  }

  false
}

// If this block is a faint but clear tone, the noise must be well below it. So this lowers the
// background to match, so long as that keeps it above the whine.
inline fn Stretch.listen_for_tone(edit self, recording: [i16], block: Size, whine: Int) {
  level = Level(loudness(recording, block) / 2)
  if whine < level < @background and is_tone(recording, block, level) { @background = level }
}

inline fn is_tone(recording: [i16], block: Size, level: Level) -> Bool {
  samples = recording[block * block_size..][..block_size]
  cycles.is_clear_tone(samples, level, shortest_cycle, longest_cycle)
}

// Listens to the block that's just inside this end, since the end itself may be only partly filled.
// It has to be three times as loud as a whine, or more of the tune may be hidden under that.
inline fn Stretch.listen_at_end(edit self, recording: [i16], end: Size, step: Int, whine: Level) {
  @listen_for_tone(recording, end - step, 3 * Int(whine) / 2)
}

inline fn Stretch.trim(edit self, recording: [i16]) {
  while @first < @end and loudness(recording, @first) <= @background { @first += 1 }
  while @first < @end and loudness(recording, @end - 1) <= @background { @end -= 1 }
}

// A recording that's as loud at its end as at its start has noise or a whine throughout, unless the
// whistle swells from one end and fades to the other. Returns a loudness that's just above that
// background, or 0 if there's none.
inline fn steady_background(recording: [i16]) -> Int {
  if recording.size < block_size { return 0 }
  last = recording.size / block_size - 1
  start = loudness(recording, 0)
  end = loudness(recording, last)
  louder = max(start, end)
  if 4 * louder > 5 * min(start, end) { return 0 }

  is_whistle = swells(start, loudness(recording, last / 8))
    and swells(end, loudness(recording, last - last / 8))
  if is_whistle { 0 } else { louder + louder / 8 }
}

// Whether the volume rises by more than a background wavers, but doesn't jump.
fn swells(from: Loudness, to: Loudness) -> Bool { 5 * from < 4 * to and to < max_drop * from }

// Whether it's barely above the background for all of its first or last twelfth. Then more of the
// tune may be hidden, and half of one command can be the whole of another. One faint block says
// little, since echoes make the volume waver. A soft end hides nothing, since it was heard to go
// lower.
inline fn Stretch.fades_away(self, recording: [i16]) -> Bool {
  size = (@end - @first) / 12 + 1
  (not @has_soft_start and @is_faint(recording, @first, @first + size))
    or (not @has_soft_end and @is_faint(recording, @end - size, @end))
}

inline fn Stretch.is_faint(self, recording: [i16], first: Size, end: Size) -> Bool {
  proved require end <= recording.size / block_size
  claim never panics

  for block in first..end {
    if 2 * loudness(recording, block) >= 3 * Int(@background) { return false }
  }

  true
}

// This many samples fill a vector, or a line of the cache.
const row_size = 32

// In blocks. A recording is seldom in the cache, and waiting for it takes longer than anything
// else.
const prefetch_distance = 16

inline fn prefetch_block(recording: [i16], block: Size) {
  for at in 0..block_size by row_size { recording.prefetch(block * block_size + at) }
}

pub type Loudness = Int where 0 <= it <= 32_768

// The mean magnitude of a block's samples.
pub inline fn loudness(recording: [i16], block: Size) -> Loudness {
  claim if recording.all(sample => sample == 0) { result == 0 }

  samples = recording[block * block_size..][..block_size]
  var totals = [i32(0); row_size / 2]
  for row in 0..block_size / row_size {
    // One instruction adds up pairs of i16s. A magnitude always fits one if it's negated.
    var negated = [i16(0); row_size]
    for k in 0..row_size { negated[k] = i16(-i32(samples[row * row_size + k].abs())) }
    for k in 0..row_size / 2 { totals[k] += i32(negated[2 * k]) + i32(negated[2 * k + 1]) }
  }

  var total = i32(0)
  for k in 0..row_size / 2 { total += totals[k] }
  -total / block_size
}

pub fn band_of(hertz: Int) -> Size? {
  if not (band_edges[0] <= hertz < band_edges[band_count]) { return none }
  band_edges.partition_point(edge => edge <= hertz) - 1
}
