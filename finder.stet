// Finds the whistles in a stream of blocks.
//
// It follows each sound forward until a pause. Then it follows it back from its end to the pause
// before, since only then is it known how loud the whistle was, and so what was too faint to count.

part finder/compare
part finder/echoes
part finder/faint_tones
part finder/follower
part finder/least_volume
part finder/soft_ends

import ./blocks { Block, Hertz, Packed }
import ./extents { Found, Span }
import ./pitch { band_count, feature_count, min_clarity, slice_count }

// These are all in blocks, of 8 ms each.
const pause_size = 45  // Longer than a rest of 0.3 s, and shorter than a pause of 0.4 s.
const min_size = 20    // A little under 0.2 s.
const max_size = 281   // Halfway between a whistle of 2 s and a song of 2.5 s.
const knock_size = 8   // The most that 50 ms can touch.
const note_size = 4    // Noise isn't a tone for this long.
const lead_size = 42   // The stream's first 0.3 s, and the 30 ms that a start may be off by.

// There's room for a whistle, its pauses, and a knock that holds up the end of the second.
const history_size = max_size + 2 * pause_size + knock_size

// Positions in samples fit an Int for this many blocks, which take 9 million years.
const max_count = 1 << 55

pub type Finder {
  // A ring of the latest blocks.
  history: List<Packed>,
  pub readonly count: Size = 0,

  // Where the last pause ended. No whistle can start before it.
  pub readonly earliest: Size = 0,
  follower: Follower = Follower {},

  // A whistle that starts before this may be the rest of a tune that went on quietly.
  unfinished_until: Size = 0,

  // The last sound that could have been a whistle, whether or not it was obeyed.
  latest: Span = Span { first: 0, end: 0 },
} where history.size == history_size
  claim @earliest <= @count <= max_count

pub fn Finder.new() -> Finder {
  Finder { history: List.filled(history_size, Block {}.packed()) }
}

// Whether the finder still remembers all of it, and the whistle has a whistle's length.
pub spec fn Finder.holds(self, found: Found) -> Bool {
  found.every_tone.first <= found.whistle.first
    and found.whistle.end <= found.every_tone.end <= @count
    and min_size <= found.whistle.size() <= max_size
    and found.every_tone.size() <= history_size
}

// Whether the follower's gap is in the sound since the last pause, and isn't yet a pause itself.
pub spec fn Finder.is_following(self) -> Bool {
  (if @follower.envelope.loudness == 0 {
    @follower.gap == 0
  } else {
    @earliest + @follower.gap < @count
  }) and not @follower.has_paused()
}

// Whether it remembers no tone that reached the least volume.
pub spec fn Finder.is_hushed(self) -> Bool {
  every kept in @history { kept.unpacked().is_quiet or not kept.unpacked().is_tone() }
}

pub fn Finder.restart(edit self) {
  claim identical(self, Finder.new())

  @history.fill(Block {}.packed())
  (@count, @earliest, @follower, @unfinished_until) = (0, 0, Follower {}, 0)
  @latest = Span { first: 0, end: 0 }
}

// Takes the next block. If that completes the pause after a whistle, it returns the whistle.
pub fn Finder.add(edit self, block: Block) -> Found? {
  proved require @is_following()
  claim @is_following() and @earliest >= old @earliest
  claim @count == min(old @count + 1, max_count)
  claim if (old self).is_hushed() and block.is_quiet { @is_hushed() and result is none }
  claim if result is some(found) {
    @holds(found)
      and max(old @earliest, lead_size) <= found.whistle.first
      and found.whistle.end <= @earliest
      and @count - found.whistle.end <= pause_size + knock_size
  }

  claim never panics
  claim terminates

  if @count == max_count { return none }
  @history[@count % history_size] = block.packed()
  @count += 1
  @follower.add(block, @steady_before(@count - 1, 1, @follower))
  if not @follower.has_paused() { return none }

  found = @close_sound(@count - @follower.gap)
  (@earliest, @follower) = (@count, Follower {})
  found
}

// Judges the sound that ends here, remembers what the next one's verdict needs, and returns it if
// it's a whole whistle. Without `simd`, it's inlined, and its locals stay on the stack while the
// network runs.
simd fn Finder.close_sound(edit self, end: Size) -> Found? {
  proved require 0 < end <= @count, @count - end <= pause_size + knock_size
  claim @count == old @count and @earliest == old @earliest
  claim if (old self).is_hushed() { @is_hushed() and result is none }
  claim if result is some(found) {
    @holds(found) and max(@earliest, lead_size) <= found.whistle.first and end <= found.whistle.end
  }

  claim never panics

  trace = @follow_back(end)
  @silence_strays(trace, end)

  sound = Span { first: trace.first, end }
  verdict = @verdict_on(sound)
  if verdict is not :no_whistle { @latest = sound }
  if verdict is :unfinished { @unfinished_until = @count + pause_size }
  if verdict is not :whole { return none }
  Found { whistle: sound, every_tone: @with_faint_tones(sound) }
}

type Verdict =
  | no_whistle
  | unfinished  // Its tune may be going on under the least volume.
  | partial     // It may be part of a longer tune in some other way.
  | whole

fn Finder.verdict_on(self, sound: Span) -> Verdict {
  if not @fits_whistle(sound) or @is_quiet(sound) or @is_late_echo(sound) {
    :no_whistle
  } else if @goes_on_quietly(sound) {
    :unfinished
  } else if sound.first < @unfinished_until or @begins_faintly(sound) or @goes_on_faintly(sound) {
    :partial
  } else {
    :whole
  }
}

// Whether it has a whistle's length, and began after a pause.
fn Finder.fits_whistle(self, sound: Span) -> Bool {
  sound.first >= max(@earliest, lead_size) and min_size <= sound.size() <= max_size
}

fn Finder.oldest(self) -> Size { max(@count - history_size, 0) }

fn Finder.block(self, at: Size) -> Block { @history[at % history_size].unpacked() }

// Its first blocks may be only partly filled, so this is from just after them.
fn Finder.opening_loudness(self, whistle: Span) -> u16 {
  @block(whistle.first + note_size).loudness
}

// What's learned by following a sound back from its end.
type Trace {
  // Where it began. If it was already going as the last pause ended, that's before `earliest`.
  first: Size,

  // For each place in the history, whether it's in one of the sound's rests and too faint to count.
  is_stray: [Bool; history_size] = [false; history_size],
}

fn Finder.follow_back(self, end: Size) -> Trace {
  claim result.first <= end
  claim never panics

  var trace = Trace { first: end }, follower = Follower {}, rest_end = end
  for at in reverse max(@earliest - 1, @oldest())..end {
    before = follower

    // A stray tone isn't a note of the sound, so nothing is its soft end.
    follows_stray = trace.is_stray[(at + follower.soft_size()) % history_size]
    follower.add(@block(at), if follows_stray { none } else { @steady_before(at, -1, follower) })
    if follower.has_paused() { break }
    trace.first = min(trace.first, at + follower.gap)
    if follower.gap > 0 { continue }

    // This block is part of the sound, so any gap that it closes was a rest.
    for rest in at + 1..rest_end {
      trace.is_stray[rest % history_size] = not before.is_loud(@block(rest))
    }

    rest_end = at
  }

  trace
}

// Forgets the pitch of the tones in a sound's rests, so that they aren't drawn as part of its tune.
fn Finder.silence_strays(edit self, trace: Trace, end: Size) {
  claim @count == old @count and @earliest == old @earliest
  claim if (old self).is_hushed() { @is_hushed() }

  for at in trace.first..end {
    if trace.is_stray[at % history_size] {
      @history[at % history_size] = Block { ..@block(at), hertz: 0 }.packed()
    }
  }
}

// Fills a grid from these blocks, as `pitch.features` does from a recording. It's `simd` for the
// same reason as `close_sound`.
pub simd fn Finder.draw(self, span: Span, edit grid: [i16]) {
  require grid.size == feature_count, 0 < span.size() <= history_size
  claim never panics

  // Each block is cut into as many parts as there are slices, so that each slice has `size` parts.
  size = span.size()
  grid.fill(0)
  for slice in 0..slice_count {
    var tone_count = 0, total_hertz = 0
    for part in slice * size..(slice + 1) * size {
      block = @block(span.first + part / slice_count)
      tone_count += Int(block.is_tone())
      total_hertz += block.hertz
    }

    clarity = 100 * tone_count / size
    if clarity < min_clarity { continue }
    band = pitch.band_of(total_hertz / tone_count) else continue
    grid[slice * band_count + band] = i16(clarity)
  }
}
