// A whistle's start or end may take up to 0.1 s. That's far quicker than a fade, and it mustn't be
// followed as one, or any faint beep or echo would then be loud enough to count.

part of finder

// Returns the sound as it was a soft end's length before this tone, going in this direction, if it
// was a steady note then. That length is about a sixth of the sound so far, up to 0.1 s.
fn Finder.steady_before(self, at: Size, step: Int, follower: Follower) -> Block? {
  claim if follower.loudness == 0 { result is none }

  // The block in which another tone takes over is often no tone, so that one doesn't count.
  size = follower.age / 6 + if follower.last.is_tone() { 1 } else { 2 }
  if follower.gap >= size or not (@oldest() <= at - 2 * size * step < @count) { return none }

  (note, before) = (@block(at - size * step), @block(at - 2 * size * step))
  was_fading = 2 * Int(before.loudness) > 3 * Int(note.loudness)

  // The loudness can't have slid this far from a note, so that was a knock.
  is_knock = note.loudness >= 3 * Int(follower.loudness)
  if @block(at).is_tone() and note.is_tone() and not was_fading and not is_knock {
    note
  } else {
    none
  }
}

type Trend = level | swelling | dying

fn trend_of(last: Block, block: Block) -> Trend {
  if not block.is_tone() { return :level }
  if is_fainter(block, last) {
    :dying
  } else if is_fainter(last, block) {
    :swelling
  } else {
    :level
  }
}
