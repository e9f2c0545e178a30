// Finds the whistles in a stream of blocks.
//
// It follows each sound forward until a pause. Then it follows it back from its end to the pause
// before, since only then is it known how loud the whistle was, and so what was too faint to count.

part doubts

import ./blocks { Block, Packed }
import ./pitch { band_count, feature_count, min_clarity, slice_count }

// These are all in blocks, of 8 ms each.
const pause_size = 45  // Longer than a rest of 0.3 s, and shorter than a pause of 0.4 s.
const min_size = 20    // A little under 0.2 s.
const max_size = 281   // Halfway between a whistle of 2 s and a song of 2.5 s.
const knock_size = 8   // The most that 50 ms can touch.
const note_size = 4    // Noise isn't a tone for this long.
const lead_size = 42   // The stream's first 0.3 s, and the 30 ms that a start may be off by.

// There's room for a whistle, its pauses, and a knock that holds up the end of the second.
const history_size = max_size + 2 * pause_size + knock_size

// Positions in samples fit an Int for this many blocks, which take 9 million years.
const max_count = 1 << 55

// Blocks that are counted from the stream's beginning.
pub data Span { first: Size, end: Size }

pub fn Span.size(self) -> Int { @end - @first }

// A whistle, and the most that it could really have been, with the faint tones around it.
pub data Found { whistle: Span, every_tone: Span }

pub spec fn Found.is_in(self, finder: Finder) -> Bool {
  @every_tone.first <= @whistle.first
    and @whistle.end <= @every_tone.end <= finder.count
    and min_size <= @whistle.size() <= max_size
    and @every_tone.size() <= history_size
}

pub type Finder {
  // A ring of the latest blocks.
  history: List<Packed>,
  pub readonly count: Size = 0,

  // Where the last pause ended. No whistle can start before it.
  pub readonly earliest: Size = 0,
  follower: Follower = Follower {},

  // A whistle that starts before this may be the rest of a tune that went on quietly.
  unfinished_until: Size = 0,

  // The last sound that could have been a whistle, whether or not it was obeyed.
  latest: Span = Span { first: 0, end: 0 },
} where history.size == history_size
  claim @earliest <= @count <= max_count

pub fn Finder.new() -> Finder {
  Finder { history: List.filled(history_size, Block {}.packed()) }
}

// Whether the follower's gap is in the sound since the last pause, and isn't yet a pause itself.
pub spec fn Finder.is_following(self) -> Bool {
  (if @follower.loudness == 0 { @follower.gap == 0 } else { @earliest + @follower.gap < @count })
    and not @follower.has_paused()
}

// Whether it remembers no tone that reached the least volume.
pub spec fn Finder.is_hushed(self) -> Bool {
  every kept in @history { kept.unpacked().is_quiet or not kept.unpacked().is_tone() }
}

pub fn Finder.restart(edit self) {
  claim identical(self, Finder.new())

  @history.fill(Block {}.packed())
  (@count, @earliest, @follower, @unfinished_until) = (0, 0, Follower {}, 0)
  @latest = Span { first: 0, end: 0 }
}

// Takes the next block. If that completes the pause after a whistle, it returns the whistle.
pub fn Finder.add(edit self, block: Block) -> Found? {
  proved require @is_following()
  claim @is_following() and @earliest >= old @earliest
  claim @count == min(old @count + 1, max_count)
  claim if (old self).is_hushed() and block.is_quiet { @is_hushed() and result is none }
  claim if result is some(found) {
    found.is_in(self)
      and max(old @earliest, lead_size) <= found.whistle.first
      and found.whistle.end <= @earliest
      and @count - found.whistle.end <= pause_size + knock_size
  }

  claim never panics
  claim terminates

  if @count == max_count { return none }
  @history[@count % history_size] = block.packed()
  @count += 1
  @follower.add(block, @steady_before(@count - 1, 1, @follower))
  if not @follower.has_paused() { return none }

  found = @whistle_until(@count - @follower.gap)
  (@earliest, @follower) = (@count, Follower {})
  found
}

// Returns the sound that ends here, if it's a whistle with a pause on both sides. Without `simd`,
// it's inlined, and its locals stay on the stack while the network runs.
simd fn Finder.whistle_until(edit self, end: Size) -> Found? {
  proved require 0 < end <= @count, @count - end <= pause_size + knock_size
  claim @count == old @count and @earliest == old @earliest
  claim if (old self).is_hushed() { @is_hushed() and result is none }
  claim if result is some(found) {
    found.is_in(self)
      and max(@earliest, lead_size) <= found.whistle.first
      and end <= found.whistle.end
  }

  claim never panics

  whistle = Span { first: @follow_back(end), end }
  if whistle.first < max(@earliest, lead_size) { return none }
  if not (min_size <= whistle.size() <= max_size) { return none }
  if @is_quiet(whistle) or @is_echo(whistle) { return none }

  @latest = whistle
  if @goes_on_quietly(whistle) { @unfinished_until = @count + pause_size }
  if whistle.first < @unfinished_until { return none }
  if @begins_faintly(whistle) or @goes_on_faintly(whistle) { return none }
  Found { whistle, every_tone: @with_faint_tones(whistle) }
}

// Whether at least half of its tones are under the least volume.
fn Finder.is_quiet(self, span: Span) -> Bool {
  claim if @is_hushed() { result }

  var loud_count = 0, quiet_count = 0
  for at in span.first..span.end {
    block = @block(at)
    if not block.is_tone() { continue }
    if block.is_quiet { quiet_count += 1 } else { loud_count += 1 }
  }

  quiet_count >= loud_count
}

fn Finder.oldest(self) -> Size { max(@count - history_size, 0) }

fn Finder.block(self, at: Size) -> Block { @history[at % history_size].unpacked() }

// Returns where the sound that ends here began, and silences any fainter tones in its rests. If it
// was already going as the last pause ended, that's before `earliest`.
fn Finder.follow_back(edit self, end: Size) -> Size {
  claim result <= end and @count == old @count and @earliest == old @earliest
  claim if (old self).is_hushed() { @is_hushed() }
  claim never panics

  var follower = Follower {}, first = end, soft_first = end
  for at in reverse max(@earliest - 1, @oldest())..end {
    before = follower
    follower.add(@block(at), @steady_before(at, -1, follower))
    if follower.has_paused() { break }
    soft_first = min(soft_first, at + follower.gap)
    if follower.gap > 0 { continue }

    for rest in at + 1..first {
      block = @block(rest)
      if not before.is_loud(block) {
        @history[rest % history_size] = Block { ..block, hertz: 0 }.packed()
      }
    }

    first = at
  }

  soft_first
}

// Returns the sound as it was a soft end's length before this tone, going in this direction, if it
// was a steady note then. That length is about a sixth of the sound so far, up to 0.1 s.
fn Finder.steady_before(self, at: Size, step: Int, follower: Follower) -> Block? {
  claim if follower.loudness == 0 { result is none }

  // The block in which another tone takes over is often no tone, so that one doesn't count.
  size = follower.age / 6 + if follower.last.is_tone() { 1 } else { 2 }
  if follower.gap >= size or not (@oldest() <= at - 2 * size * step < @count) { return none }

  (note, before) = (@block(at - size * step), @block(at - 2 * size * step))
  was_fading = 2 * Int(before.loudness) > 3 * Int(note.loudness)

  // The loudness can't have slid this far from a note, so that was a knock.
  is_knock = note.loudness >= 3 * Int(follower.loudness)
  if @block(at).is_tone() and note.is_tone() and not was_fading and not is_knock {
    note
  } else {
    none
  }
}

// It has to be by more than a steady tone wavers.
fn is_fainter(block: Block, other: Block) -> Bool {
  16 * Int(block.loudness) < 15 * Int(other.loudness)
}

// Fills a grid from these blocks, as `pitch.features` does from a recording. It's `simd` for the
// same reason as `whistle_until`.
pub simd fn Finder.draw(self, span: Span, edit grid: [i16]) {
  require grid.size == feature_count, 0 < span.size() <= history_size
  claim never panics

  // Each block is cut into as many parts as there are slices, so that each slice has `size` parts.
  size = span.size()
  grid.fill(0)
  for slice in 0..slice_count {
    var tone_count = 0, total_hertz = 0
    for part in slice * size..(slice + 1) * size {
      block = @block(span.first + part / slice_count)
      tone_count += Int(block.is_tone())
      total_hertz += block.hertz
    }

    clarity = 100 * tone_count / size
    if clarity < min_clarity { continue }
    band = pitch.band_of(total_hertz / tone_count) else continue
    grid[slice * band_count + band] = i16(clarity)
  }
}

// In blocks. Between these ages, the older a sound is, the more slowly it may fade.
const min_age = 20
const max_age = 72

// Follows one sound from its first note, either forward or back.
type Follower {
  // How loud its notes have just been. Noise never changes it, so a knock hides nothing.
  loudness: u16 = 0,

  // How many blocks have gone by since it began, and since the last that was part of it.
  age: Size = 0,
  gap: Size = 0,

  // How many blocks in a row have been loud enough, and how many of those were an even tone.
  loud_count: Size = 0,
  tone_count: Size = 0,

  // The block before, and which way it was going if it was a tone.
  last: Block = Block {},
  trend: Trend = :level,

  // How far that block's pitch moved, and whether it ran on from a note.
  pitch_step: u16 = 0,
  is_unbroken: Bool = false,

  // How loud its latest note was before any soft end, or 0 if it had sunk under the least volume.
  heeded_loudness: u16 = 0,
}

fn Follower.is_loud(self, block: Block) -> Bool {
  not is_much_fainter(block.loudness, @loudness) and not @is_silence(block)
}

// Whether it's at most two fifths as loud as the other. That leaves room for an echo of a quarter,
// which can cancel that much of a held note, and is then a third as loud as it.
fn is_much_fainter(loudness: Int, other: Int) -> Bool { 5 * loudness <= 2 * other }

// Next to a note that reached the least volume, what's under it is silence. But half of one command
// can be all of another, so a tune is still followed if it only gradually sinks under it, or if its
// pitch runs straight on.
fn Follower.is_silence(self, block: Block) -> Bool {
  block.is_quiet and 5 * Int(block.loudness) < 4 * Int(@heeded_loudness) and not @runs_on(block)
}

// Whether the pitch moves from the note's about as far as it just did. Another sound seldom does.
fn Follower.runs_on(self, block: Block) -> Bool {
  block.is_tone()
    and (@tone_count > 0 or @is_unbroken)
    and (Int(@step_to(block)) - @pitch_step).abs() <= block.hertz / 100 + @pitch_step / 4
}

fn Follower.step_to(self, block: Block) -> u16 {
  max(block.hertz, @last.hertz) - min(block.hertz, @last.hertz)
}

// `earlier` is the steady note that this block would be the soft end of, if any.
fn Follower.add(edit self, block: Block, earlier: Block?) {
  // A fade is never this quick, so the note is ending. What follows has to be loud enough for the
  // note as it was, and not just for the last of it.
  var is_ending = false
  if earlier is some(note) and is_much_fainter(block.loudness, note.loudness) {
    (@loudness, is_ending) = (max(@loudness, note.loudness), true)
  }

  is_loud = @is_loud(block)
  (@is_unbroken, @pitch_step) = (@runs_on(block), @step_to(block))
  @loud_count = if is_loud { min(@loud_count, knock_size) + 1 } else { 0 }

  // A knock that rings dies away too quickly to be a note.
  if not is_about(block.loudness, @last.loudness) { @tone_count = 0 }
  @tone_count = if is_loud and block.is_tone() { min(@tone_count + 1, note_size) } else { 0 }

  is_note = @tone_count == note_size
  @age = min(@age + 1, max_age)
  if is_note and block.loudness > @loudness {
    if block.loudness > 2 * Int(@loudness) { @age = 0 }
    @loudness = block.loudness
  } else if @tone_count > 0 and block.loudness < @loudness and not is_ending {
    // A short whistle fades quickly. If a long one's loudness could fall as fast, it would go on to
    // follow a room's echoes.
    @loudness =
      u16(max(Int(block.loudness), @loudness - (3 * Int(@loudness)).ceil_div(max(@age, min_age))))
  }

  @heed(block, earlier)

  // Loud noise that outlasts a knock is no pause, since it may hide part of the tune.
  @gap = if is_note or @loud_count > knock_size or @loudness == 0 { 0 } else { @gap + 1 }

  // A soft end is part of the sound for as long as the next block is fainter again.
  if @gap == 2 and @trend is :dying and is_fainter(block, @last) { @gap = 1 }
  (@last, @trend) = (block, trend_of(@last, block))
}

// A beep under the least volume may be nearly as loud as the note, so here a far smaller drop marks
// a soft end.
fn Follower.heed(edit self, block: Block, earlier: Block?) {
  before = if earlier is some(note) and not note.is_quiet { note.loudness } else { 0 }
  if 4 * Int(block.loudness) < 3 * Int(before) {
    @heeded_loudness = max(@heeded_loudness, before)
  } else if @tone_count == note_size {
    @heeded_loudness = if block.is_quiet { 0 } else { @loudness }
  }
}

type Trend = level | swelling | dying

fn trend_of(last: Block, block: Block) -> Trend {
  if not block.is_tone() { return :level }
  if is_fainter(block, last) {
    :dying
  } else if is_fainter(last, block) {
    :swelling
  } else {
    :level
  }
}

// It waits to learn whether a loud block or a swelling tone is the start of a note.
fn Follower.has_paused(self) -> Bool {
  @gap >= pause_size + if @loud_count > 0 or @trend is :swelling { knock_size } else { 0 }
}

// Whether neither is over half as loud again as the other.
fn is_about(a: Int, b: Int) -> Bool { 2 * max(a, b) <= 3 * min(a, b) }
