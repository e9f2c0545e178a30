// Finds the whistles in a stream of blocks.
//
// It follows each sound forward until a pause. Then it follows it back from its end to the pause
// before, since only then is it known how loud the whistle was, and so what was too faint to count.

part finder/compare
part finder/echoes
part finder/faint_tones
part finder/follower
part finder/least_volume
part finder/soft_ends

import ./blocks { Block, Hertz, Packed }
import ./pitch { band_count, feature_count, min_clarity, slice_count }

// These are all in blocks, of 8 ms each.
const pause_size = 45  // Longer than a rest of 0.3 s, and shorter than a pause of 0.4 s.
const min_size = 20    // A little under 0.2 s.
const max_size = 281   // Halfway between a whistle of 2 s and a song of 2.5 s.
const knock_size = 8   // The most that 50 ms can touch.
const note_size = 4    // Noise isn't a tone for this long.
const lead_size = 42   // The stream's first 0.3 s, and the 30 ms that a start may be off by.

// There's room for a whistle, its pauses, and a knock that holds up the end of the second.
const history_size = max_size + 2 * pause_size + knock_size

// Positions in samples fit an Int for this many blocks, which take 9 million years.
const max_count = 1 << 55

// Blocks that are counted from the stream's beginning.
pub data Span { first: Size, end: Size }

pub fn Span.size(self) -> Int { @end - @first }

// A whistle, and the most that it could really have been, with the faint tones around it.
pub data Found { whistle: Span, every_tone: Span }

pub spec fn Found.is_in(self, finder: Finder) -> Bool {
  @every_tone.first <= @whistle.first
    and @whistle.end <= @every_tone.end <= finder.count
    and min_size <= @whistle.size() <= max_size
    and @every_tone.size() <= history_size
}

pub type Finder {
  // A ring of the latest blocks.
  history: List<Packed>,
  pub readonly count: Size = 0,

  // Where the last pause ended. No whistle can start before it.
  pub readonly earliest: Size = 0,
  follower: Follower = Follower {},

  // A whistle that starts before this may be the rest of a tune that went on quietly.
  unfinished_until: Size = 0,

  // The last sound that could have been a whistle, whether or not it was obeyed.
  latest: Span = Span { first: 0, end: 0 },
} where history.size == history_size
  claim @earliest <= @count <= max_count

pub fn Finder.new() -> Finder {
  Finder { history: List.filled(history_size, Block {}.packed()) }
}

// Whether the follower's gap is in the sound since the last pause, and isn't yet a pause itself.
pub spec fn Finder.is_following(self) -> Bool {
  (if @follower.envelope.loudness == 0 {
    @follower.gap == 0
  } else {
    @earliest + @follower.gap < @count
  }) and not @follower.has_paused()
}

// Whether it remembers no tone that reached the least volume.
pub spec fn Finder.is_hushed(self) -> Bool {
  every kept in @history { kept.unpacked().is_quiet or not kept.unpacked().is_tone() }
}

pub fn Finder.restart(edit self) {
  claim identical(self, Finder.new())

  @history.fill(Block {}.packed())
  (@count, @earliest, @follower, @unfinished_until) = (0, 0, Follower {}, 0)
  @latest = Span { first: 0, end: 0 }
}

// Takes the next block. If that completes the pause after a whistle, it returns the whistle.
pub fn Finder.add(edit self, block: Block) -> Found? {
  proved require @is_following()
  claim @is_following() and @earliest >= old @earliest
  claim @count == min(old @count + 1, max_count)
  claim if (old self).is_hushed() and block.is_quiet { @is_hushed() and result is none }
  claim if result is some(found) {
    found.is_in(self)
      and max(old @earliest, lead_size) <= found.whistle.first
      and found.whistle.end <= @earliest
      and @count - found.whistle.end <= pause_size + knock_size
  }

  claim never panics
  claim terminates

  if @count == max_count { return none }
  @history[@count % history_size] = block.packed()
  @count += 1
  @follower.add(block, @steady_before(@count - 1, 1, @follower))
  if not @follower.has_paused() { return none }

  found = @whistle_until(@count - @follower.gap)
  (@earliest, @follower) = (@count, Follower {})
  found
}

// Returns the sound that ends here, if it's a whistle with a pause on both sides. Without `simd`,
// it's inlined, and its locals stay on the stack while the network runs.
simd fn Finder.whistle_until(edit self, end: Size) -> Found? {
  proved require 0 < end <= @count, @count - end <= pause_size + knock_size
  claim @count == old @count and @earliest == old @earliest
  claim if (old self).is_hushed() { @is_hushed() and result is none }
  claim if result is some(found) {
    found.is_in(self)
      and max(@earliest, lead_size) <= found.whistle.first
      and end <= found.whistle.end
  }

  claim never panics

  whistle = Span { first: @follow_back(end), end }
  if whistle.first < max(@earliest, lead_size) { return none }
  if not (min_size <= whistle.size() <= max_size) { return none }
  if @is_quiet(whistle) or @is_echo(whistle) { return none }

  @latest = whistle
  if @goes_on_quietly(whistle) { @unfinished_until = @count + pause_size }
  if whistle.first < @unfinished_until { return none }
  if @begins_faintly(whistle) or @goes_on_faintly(whistle) { return none }
  Found { whistle, every_tone: @with_faint_tones(whistle) }
}

fn Finder.oldest(self) -> Size { max(@count - history_size, 0) }

fn Finder.block(self, at: Size) -> Block { @history[at % history_size].unpacked() }

// Returns where the sound that ends here began, and silences any fainter tones in its rests. If it
// was already going as the last pause ended, that's before `earliest`.
fn Finder.follow_back(edit self, end: Size) -> Size {
  claim result <= end and @count == old @count and @earliest == old @earliest
  claim if (old self).is_hushed() { @is_hushed() }
  claim never panics

  var follower = Follower {}, first = end, soft_first = end
  for at in reverse max(@earliest - 1, @oldest())..end {
    before = follower
    follower.add(@block(at), @steady_before(at, -1, follower))
    if follower.has_paused() { break }
    soft_first = min(soft_first, at + follower.gap)
    if follower.gap > 0 { continue }

    for rest in at + 1..first {
      block = @block(rest)
      if not before.is_loud(block) {
        @history[rest % history_size] = Block { ..block, hertz: 0 }.packed()
      }
    }

    first = at
  }

  soft_first
}

// Fills a grid from these blocks, as `pitch.features` does from a recording. It's `simd` for the
// same reason as `whistle_until`.
pub simd fn Finder.draw(self, span: Span, edit grid: [i16]) {
  require grid.size == feature_count, 0 < span.size() <= history_size
  claim never panics

  // Each block is cut into as many parts as there are slices, so that each slice has `size` parts.
  size = span.size()
  grid.fill(0)
  for slice in 0..slice_count {
    var tone_count = 0, total_hertz = 0
    for part in slice * size..(slice + 1) * size {
      block = @block(span.first + part / slice_count)
      tone_count += Int(block.is_tone())
      total_hertz += block.hertz
    }

    clarity = 100 * tone_count / size
    if clarity < min_clarity { continue }
    band = pitch.band_of(total_hertz / tone_count) else continue
    grid[slice * band_count + band] = i16(clarity)
  }
}
