// The faint tones around a whistle may be an echo, a beep or a whine. But they may be more of its
// tune, and half of one command can be all of another.

part of finder

// Draws the whistle with more and more of the faint tones on each side, and then with all of them,
// until a grid passes the test. It grows as `pitch.Doubt` does for a recording.
pub fn Finder.any_wider_grid(
  self,
  found: Found,
  edit grid: [i16],
  passes: fn([i16]) -> Bool,
) -> Bool {
  require grid.size == feature_count
  proved require found.is_in(self)

  if found.every_tone == found.whistle { return false }
  for step in [-1, 1] {
    var span = found.whistle
    while span.grow(step, found.every_tone) {
      @draw(span, edit grid)
      if passes(grid) { return true }
    }
  }

  @draw(found.every_tone, edit grid)
  passes(grid)
}

// Makes it a sixth longer on one side. Returns false if there's no room.
fn Span.grow(edit self, step: Int, within: Span) -> Bool {
  extra = @size() / 6 + 1
  if step < 0 and @first > within.first {
    @first = max(@first - extra, within.first)
  } else if step > 0 and @end < within.end {
    @end = min(@end + extra, within.end)
  } else {
    return false
  }

  true
}

// Takes in the tones on each side, unless they're one held note, as a beep or a whine is.
fn Finder.with_faint_tones(self, whistle: Span) -> Span {
  claim min(whistle.first, @oldest()) <= result.first <= whistle.first
  claim whistle.end <= result.end <= max(whistle.end, @count)

  var first = whistle.first, end = whistle.end
  opening = @opening_loudness(whistle)
  for at in reverse max(@earliest - pause_size, @oldest())..whistle.first {
    if first - at > pause_size { break }

    // A tone in the last sound's pause is that sound's echo. It only matters if it's about as loud
    // as this whistle, which may then be the rest of the echo.
    block = @block(at)
    if block.is_tone() and (at >= @earliest or is_about(block.loudness, opening)) { first = at }
  }

  for at in whistle.end..@count {
    if @block(at).is_tone() { end = at + 1 }
  }

  Span {
    first: if @is_held(first, whistle.first - 1) { whistle.first } else { first },
    end: if @is_held(whistle.end + 1, end) { whistle.end } else { end },
  }
}

// Whether the tones in these blocks, if there are any, are all within a semitone.
fn Finder.is_held(self, first: Int, end: Int) -> Bool {
  var lowest = u16.max_value(), highest = u16(0)
  for at in first..end {
    block = @block(at)
    if block.is_tone() {
      (lowest, highest) = (min(lowest, block.hertz), max(highest, block.hertz))
    }
  }

  highest < lowest or is_within_semitone(lowest, highest)
}

// A whine's pitch jitters in noise, while a tune turns in under this percentage of its blocks.
const max_turn_percent = 20

// In blocks. A room's jumble of echoes is seldom smooth for this long.
const min_glide_size = 12

// Whether a fainter tune leads up to the whistle. One that was going as the last pause ended may be
// a late echo of the sound before, and one that's under the least volume is left to
// `any_wider_grid`.
fn Finder.begins_faintly(self, whistle: Span) -> Bool {
  limit = max(@earliest, @oldest())
  for end in max(whistle.first - pause_size, limit) + 1..=whistle.first {
    glide = @glide_until(end, limit) else continue
    if glide.first > @earliest and not @is_quiet(glide) { return true }
  }

  false
}

// Whether the pause ends in a glide that isn't the whistle's echo. The report is due before enough
// of a long tune's faint part has come for the network to know it. A glide that's under the least
// volume only counts if it takes up the whistle's tune.
fn Finder.goes_on_faintly(self, whistle: Span) -> Bool {
  glide = @glide_until(@count, whistle.end) else return false
  if @is_quiet(glide) and not @takes_up(whistle, glide.first) { return false }
  not @is_echo_of(glide, whistle)
}

// Returns the smooth glide that ends here, if there is one. It looks no further back than `limit`.
fn Finder.glide_until(self, end: Size, limit: Size) -> Span? {
  var first = end - 1
  while first > limit and glides_to(@block(first - 1), @block(first)) { first -= 1 }
  if end - first < min_glide_size or @is_held(first, end) { return none }

  var turn_count = 0
  for at in first + 1..end - 1 {
    (before, hertz, after) = (@block(at - 1).hertz, @block(at).hertz, @block(at + 1).hertz)
    if not (before < hertz < after or before > hertz > after) { turn_count += 1 }
  }

  if 100 * turn_count < max_turn_percent * (end - first) { Span { first, end } } else { none }
}

fn glides_to(from: Block, to: Block) -> Bool {
  from.is_tone()
    and is_about(from.loudness, to.loudness)
    and is_within_semitone(from.hertz, to.hertz)
}
