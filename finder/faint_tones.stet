// The fainter tones in a whistle's pauses may be more of its tune, and half of one command can be
// all of another. Some glides stop the whistle here, and the rest is left to the network, by
// `Found.any_wider`.

part of finder

// Takes in the tones on each side, unless they're one held note, as a beep or a whine is.
fn Finder.with_faint_tones(self, whistle: Span) -> Span {
  claim min(whistle.first, @oldest()) <= result.first <= whistle.first
  claim whistle.end <= result.end <= max(whistle.end, @count)

  var first = whistle.first, end = whistle.end
  opening = @opening_loudness(whistle)
  for at in reverse max(@earliest - pause_size, @oldest())..whistle.first {
    if first - at > pause_size { break }

    // A tone in the last sound's pause is that sound's echo. It only matters if it's about as loud
    // as this whistle, which may then be the rest of the echo.
    block = @block(at)
    if block.is_tone() and (at >= @earliest or is_about(block.loudness, opening)) { first = at }
  }

  for at in whistle.end..@count {
    if @block(at).is_tone() { end = at + 1 }
  }

  Span {
    first: if @is_held(first, whistle.first - 1) { whistle.first } else { first },
    end: if @is_held(whistle.end + 1, end) { whistle.end } else { end },
  }
}

// Whether the tones in these blocks, if there are any, are all within a semitone.
fn Finder.is_held(self, first: Int, end: Int) -> Bool {
  var lowest = u16.max_value(), highest = u16(0)
  for at in first..end {
    block = @block(at)
    if block.is_tone() {
      (lowest, highest) = (min(lowest, block.hertz), max(highest, block.hertz))
    }
  }

  highest < lowest or is_within_semitone(lowest, highest)
}

// A whine's pitch jitters in noise, while a tune turns in under this percentage of its blocks.
const max_turn_percent = 20

// In blocks. A room's jumble of echoes is seldom smooth for this long.
const min_glide_size = 12

// Whether a fainter tune leads up to the whistle. One that was going as the last pause ended may be
// a late echo of the sound before, and one that's under the least volume is left to
// `Found.any_wider`.
fn Finder.begins_faintly(self, whistle: Span) -> Bool {
  limit = max(@earliest, @oldest())
  for end in max(whistle.first - pause_size, limit) + 1..=whistle.first {
    glide = @glide_until(end, limit) else continue
    if glide.first > @earliest and not @is_quiet(glide) { return true }
  }

  false
}

// Whether the pause ends in a glide that isn't the whistle's echo. The report is due before enough
// of a long tune's faint part has come for the network to know it. A glide that's under the least
// volume only counts if it takes up the whistle's tune.
fn Finder.goes_on_faintly(self, whistle: Span) -> Bool {
  glide = @glide_until(@count, whistle.end) else return false
  if @is_quiet(glide) and not @takes_up(whistle, glide.first) { return false }
  not @is_echo_of(glide, whistle)
}

// Returns the smooth glide that ends here, if there is one. It looks no further back than `limit`.
fn Finder.glide_until(self, end: Size, limit: Size) -> Span? {
  var first = end - 1
  while first > limit and glides_to(@block(first - 1), @block(first)) { first -= 1 }
  if end - first < min_glide_size or @is_held(first, end) { return none }

  var turn_count = 0
  for at in first + 1..end - 1 {
    (before, hertz, after) = (@block(at - 1).hertz, @block(at).hertz, @block(at + 1).hertz)
    if not (before < hertz < after or before > hertz > after) { turn_count += 1 }
  }

  if 100 * turn_count < max_turn_percent * (end - first) { Span { first, end } } else { none }
}

fn glides_to(from: Block, to: Block) -> Bool {
  from.is_tone()
    and is_about(from.loudness, to.loudness)
    and is_within_semitone(from.hertz, to.hertz)
}
