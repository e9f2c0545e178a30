// Sound that's under the least volume, which is called quiet, counts as silence. But half of one
// command can be all of another, so it still matters if it could be more of the whistle's tune.

part of finder

// Whether at least half of its tones are quiet.
fn Finder.is_quiet(self, span: Span) -> Bool {
  claim if @is_hushed() { result }

  var loud_count = 0, quiet_count = 0
  for at in span.first..span.end {
    block = @block(at)
    if not block.is_tone() { continue }
    if block.is_quiet { quiet_count += 1 } else { loud_count += 1 }
  }

  quiet_count >= loud_count
}

// What a follower keeps for the least volume's sake.
type Heed {
  // How loud the latest note was before any soft end, or 0 if it had sunk under the least volume.
  loudness: u16 = 0,
  course: Course = Course {},
}

// Next to a note that reached the least volume, a quiet block is silence. But a tune is still
// followed if it only gradually sinks under the least volume, or if its pitch runs straight on.
fn Heed.is_silence(self, block: Block) -> Bool {
  block.is_quiet and is_step_down(block.loudness, @loudness) and not @course.runs_on(block)
}

// Whether it's under four fifths as loud as the note. README.md promises that sound of four fifths
// of the least volume is silence, and that's under four fifths of any note that's loud enough.
fn is_step_down(loudness: Int, note: Int) -> Bool { 5 * loudness < 4 * note }

// The arguments are as in `Follower.add`. The last two have already taken in this block.
fn Heed.add(edit self, block: Block, earlier: Block?, streak: Streak, envelope: Envelope) {
  @course.add(block, streak)

  // A quiet beep may be nearly as loud as the note, so here a drop of a quarter is enough to mark a
  // soft end, where `ending_note` needs three fifths.
  before = if earlier is some(note) and not note.is_quiet { note.loudness } else { 0 }
  if 4 * Int(block.loudness) < 3 * Int(before) {
    @loudness = max(@loudness, before)
  } else if streak.is_note() {
    @loudness = if block.is_quiet { 0 } else { envelope.loudness }
  }
}

// The last block's pitch, how far it moved, and whether it was a loud tone or ran on from one.
type Course { hertz: Hertz = 0, step: u16 = 0, is_unbroken: Bool = false }

fn Course.add(edit self, block: Block, streak: Streak) {
  is_unbroken = streak.is_tone() or @runs_on(block)
  self = Course { hertz: block.hertz, step: @step_to(block), is_unbroken }
}

// Whether the pitch moves about as far as it just did, which another sound's seldom does. A
// measured pitch may be off by 1%, and a glide may change its pace by a quarter.
fn Course.runs_on(self, block: Block) -> Bool {
  block.is_tone()
    and @is_unbroken
    and (Int(@step_to(block)) - @step).abs() <= block.hertz / 100 + @step / 4
}

fn Course.step_to(self, block: Block) -> u16 { max(block.hertz, @hertz) - min(block.hertz, @hertz) }

// Whether the tune is taken up after a rest by a tone that's under the least volume, but too loud
// to be an echo. The report may be due just as that begins.
fn Finder.goes_on_quietly(self, whistle: Span) -> Bool {
  for at in whistle.end + note_size..@count - note_size {
    // A tone's first block is only partly filled, so this looks at its second.
    if @block(at - 2).is_tone() or not @block(at - 1).is_tone() { continue }
    loudness = max(@block(at).loudness, @block(at + note_size).loudness)

    // An echo of a quarter is at most a third as loud as the note that it partly cancels.
    outdoes_echo = 3 * Int(loudness) > @follower.envelope.loudness
    if @block(at).is_quiet and outdoes_echo and @takes_up(whistle, at) { return true }
  }

  false
}

// Whether the whistle and the tone that begins here may be the start of one command. Only a rise or
// a fall is the start of another.
fn Finder.takes_up(self, whistle: Span, first: Size) -> Bool {
  (opening, closing) = (@block(whistle.first + 1).hertz, @block(whistle.end - 2).hertz)
  if is_near(opening, closing) { return false }

  // A flap or a bow runs straight on.
  (start, rest) = (@block(first).hertz, first - whistle.end)
  if rest <= 2 { return is_within_semitone(start, closing) }

  // A preen rests for two fifths as long as its first rise, so this asks for over a quarter. Then
  // it rises again from where it began, by more than the 1% that a beep wavers.
  4 * rest > whistle.size()
    and opening < closing
    and is_near(start, opening)
    and 101 * Int(start) < 100 * Int(@block(first + note_size).hertz)
}
