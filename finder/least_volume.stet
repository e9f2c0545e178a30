// Sound that's under the least volume, which is called quiet, counts as silence. But half of one
// command can be all of another, so it still matters if it could be more of the whistle's tune.

part of finder

// Whether at least half of its tones are under the least volume.
fn Finder.is_quiet(self, span: Span) -> Bool {
  claim if @is_hushed() { result }

  var loud_count = 0, quiet_count = 0
  for at in span.first..span.end {
    block = @block(at)
    if not block.is_tone() { continue }
    if block.is_quiet { quiet_count += 1 } else { loud_count += 1 }
  }

  quiet_count >= loud_count
}

// Next to a note that reached the least volume, what's under it is silence. But half of one command
// can be all of another, so a tune is still followed if it only gradually sinks under it, or if its
// pitch runs straight on.
fn Follower.is_silence(self, block: Block) -> Bool {
  block.is_quiet and 5 * Int(block.loudness) < 4 * Int(@heeded_loudness) and not @runs_on(block)
}

// Whether the pitch moves from the note's about as far as it just did. Another sound seldom does.
fn Follower.runs_on(self, block: Block) -> Bool {
  block.is_tone()
    and (@tone_count > 0 or @is_unbroken)
    and (Int(@step_to(block)) - @pitch_step).abs() <= block.hertz / 100 + @pitch_step / 4
}

fn Follower.step_to(self, block: Block) -> u16 {
  max(block.hertz, @last.hertz) - min(block.hertz, @last.hertz)
}

// A beep under the least volume may be nearly as loud as the note, so here a far smaller drop marks
// a soft end.
fn Follower.heed(edit self, block: Block, earlier: Block?) {
  before = if earlier is some(note) and not note.is_quiet { note.loudness } else { 0 }
  if 4 * Int(block.loudness) < 3 * Int(before) {
    @heeded_loudness = max(@heeded_loudness, before)
  } else if @tone_count == note_size {
    @heeded_loudness = if block.is_quiet { 0 } else { @loudness }
  }
}

// Whether the tune is taken up after a rest by a tone that's under the least volume, but too loud
// to be an echo. The report may be due just as that begins.
fn Finder.goes_on_quietly(self, whistle: Span) -> Bool {
  for at in whistle.end + note_size..@count - note_size {
    // A tone's first block is only partly filled, so this looks at its second.
    if @block(at - 2).is_tone() or not @block(at - 1).is_tone() { continue }
    loudness = max(@block(at).loudness, @block(at + note_size).loudness)
    if @block(at).is_quiet and 3 * Int(loudness) > @follower.loudness and @takes_up(whistle, at) {
      return true
    }
  }

  false
}

// Whether the whistle and the tone that begins here may be the start of one command. Only a rise or
// a fall is the start of another.
fn Finder.takes_up(self, whistle: Span, first: Size) -> Bool {
  (opening, closing) = (@block(whistle.first + 1).hertz, @block(whistle.end - 2).hertz)
  if is_near(opening, closing) { return false }

  // A flap or a bow runs straight on.
  (start, rest) = (@block(first).hertz, first - whistle.end)
  if rest <= 2 {
    return is_within_semitone(min(start, closing), max(start, closing))
  }

  // A preen rests, and then rises again from where it began, by more than a beep wavers.
  4 * rest > whistle.size()
    and opening < closing
    and is_near(start, opening)
    and 101 * Int(start) < 100 * Int(@block(first + note_size).hertz)
}
