// A whistle's start or end may take up to 0.1 s. That's far quicker than a fade, and it mustn't be
// followed as one, or any faint beep or echo would then be loud enough to count.

part of finder

// Returns the sound as it was a soft end's length before this tone, going in this direction, if it
// was a steady note then.
fn Finder.steady_before(self, at: Size, step: Int, follower: Follower) -> Block? {
  claim if follower.envelope.loudness == 0 { result is none }

  size = follower.soft_size()
  if follower.gap >= size or not (@oldest() <= at - 2 * size * step < @count) { return none }

  (note, before) = (@block(at - size * step), @block(at - 2 * size * step))

  // If it had been over half as loud again just before, it was already fading.
  was_fading = 2 * Int(before.loudness) > 3 * Int(note.loudness)

  // The envelope can't have slid to a third of a note so soon, so that was a knock.
  is_knock = note.loudness >= 3 * Int(follower.envelope.loudness)
  if @block(at).is_tone() and note.is_tone() and not was_fading and not is_knock {
    note
  } else {
    none
  }
}

// Returns how many blocks a soft end may take. That's about a sixth of the sound so far, and so
// about 0.1 s at `max_age`.
fn Follower.soft_size(self) -> Size {
  // The block in which another tone takes over is often no tone, so that one doesn't count.
  Int(@envelope.age) / 6 + if @last.is_tone() { 1 } else { 2 }
}

// Returns the earlier note, if this block has dropped so far from it that it's ending. A fade is
// never that quick.
fn ending_note(block: Block, earlier: Block?) -> Block? {
  note = try earlier
  if is_much_fainter(block.loudness, note.loudness) { note } else { none }
}

// Whether the gap's only block so far turns out to be part of the sound. A dying tone is, for as
// long as the next block is fainter again.
fn Follower.was_soft_end(self, block: Block) -> Bool {
  @gap == 1 and @trend is :dying and is_fainter(block, @last)
}

type Trend = level | swelling | dying

fn trend_of(last: Block, block: Block) -> Trend {
  if not block.is_tone() { return :level }
  if is_fainter(block, last) {
    :dying
  } else if is_fainter(last, block) {
    :swelling
  } else {
    :level
  }
}
