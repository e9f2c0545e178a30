// Follows one sound, block by block, through its fades, its rests and any knocks, until a pause.

part of finder

// In blocks. Between these ages, the older a sound is, the more slowly it may fade.
const min_age = 20
const max_age = 72

// Follows one sound from its first note, either forward or back.
type Follower {
  // How loud its notes have just been. Noise never changes it, so a knock hides nothing.
  loudness: u16 = 0,

  // How many blocks have gone by since it began, and since the last that was part of it.
  age: Size = 0,
  gap: Size = 0,

  // How many blocks in a row have been loud enough, and how many of those were an even tone.
  loud_count: Size = 0,
  tone_count: Size = 0,

  // The block before, and which way it was going if it was a tone.
  last: Block = Block {},
  trend: Trend = :level,

  // How far that block's pitch moved, and whether it ran on from a note.
  pitch_step: u16 = 0,
  is_unbroken: Bool = false,

  // How loud its latest note was before any soft end, or 0 if it had sunk under the least volume.
  heeded_loudness: u16 = 0,
}

fn Follower.is_loud(self, block: Block) -> Bool {
  not is_much_fainter(block.loudness, @loudness) and not @is_silence(block)
}

// `earlier` is the steady note that this block would be the soft end of, if any.
fn Follower.add(edit self, block: Block, earlier: Block?) {
  // A fade is never this quick, so the note is ending. What follows has to be loud enough for the
  // note as it was, and not just for the last of it.
  var is_ending = false
  if earlier is some(note) and is_much_fainter(block.loudness, note.loudness) {
    (@loudness, is_ending) = (max(@loudness, note.loudness), true)
  }

  is_loud = @is_loud(block)
  (@is_unbroken, @pitch_step) = (@runs_on(block), @step_to(block))
  @loud_count = if is_loud { min(@loud_count, knock_size) + 1 } else { 0 }

  // A knock that rings dies away too quickly to be a note.
  if not is_about(block.loudness, @last.loudness) { @tone_count = 0 }
  @tone_count = if is_loud and block.is_tone() { min(@tone_count + 1, note_size) } else { 0 }

  is_note = @tone_count == note_size
  @age = min(@age + 1, max_age)
  if is_note and block.loudness > @loudness {
    if block.loudness > 2 * Int(@loudness) { @age = 0 }
    @loudness = block.loudness
  } else if @tone_count > 0 and block.loudness < @loudness and not is_ending {
    // A short whistle fades quickly. If a long one's loudness could fall as fast, it would go on to
    // follow a room's echoes.
    @loudness =
      u16(max(Int(block.loudness), @loudness - (3 * Int(@loudness)).ceil_div(max(@age, min_age))))
  }

  @heed(block, earlier)

  // Loud noise that outlasts a knock is no pause, since it may hide part of the tune.
  @gap = if is_note or @loud_count > knock_size or @loudness == 0 { 0 } else { @gap + 1 }

  // A soft end is part of the sound for as long as the next block is fainter again.
  if @gap == 2 and @trend is :dying and is_fainter(block, @last) { @gap = 1 }
  (@last, @trend) = (block, trend_of(@last, block))
}

// It waits to learn whether a loud block or a swelling tone is the start of a note.
fn Follower.has_paused(self) -> Bool {
  @gap >= pause_size + if @loud_count > 0 or @trend is :swelling { knock_size } else { 0 }
}
