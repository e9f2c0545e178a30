// Follows one sound, block by block, through its fades, its rests and any knocks, until a pause.

part of finder

// It starts from the sound's first note, and may go either forward or back.
type Follower {
  streak: Streak = Streak {},
  envelope: Envelope = Envelope {},
  heed: Heed = Heed {},

  // How many blocks have gone by since the last that was part of the sound.
  gap: Size = 0,

  // The block before, and which way it was going if it was a tone.
  last: Block = Block {},
  trend: Trend = :level,
}

// Whether the block is loud enough to be part of the sound.
fn Follower.is_loud(self, block: Block) -> Bool {
  not is_much_fainter(block.loudness, @envelope.loudness) and not @heed.is_silence(block)
}

// `earlier` is the steady note that this block would be the soft end of, if any.
fn Follower.add(edit self, block: Block, earlier: Block?) {
  // This comes first, since this very block has to be loud enough for the note as it was, and not
  // just for the last of it.
  ending = ending_note(block, earlier)
  if ending is some(note) { @envelope.loudness = max(@envelope.loudness, note.loudness) }

  // A block is measured against the sound before it, so nothing else may take it in until then.
  is_loud = @is_loud(block)

  // Each step goes by what those above it have just made of this block.
  @streak.add(block, @last, is_loud)
  @envelope.add(block, @streak, is_held: ending is not none)
  @heed.add(block, earlier, @streak, @envelope)
  @gap = @gap_with(block)
  (@last, @trend) = (block, trend_of(@last, block))
}

fn Follower.gap_with(self, block: Block) -> Size {
  // There's no gap until there has been a note. And loud noise that outlasts a knock is no pause,
  // since it may hide part of the tune.
  if @envelope.loudness == 0 or @streak.is_note() or @streak.outlasts_knock() { return 0 }
  if @was_soft_end(block) { 1 } else { @gap + 1 }
}

// It waits to learn whether a loud block or a swelling tone is the start of a note.
fn Follower.has_paused(self) -> Bool {
  @gap >= pause_size + if @streak.loud_count > 0 or @trend is :swelling { knock_size } else { 0 }
}

// Tells a note from a knock. It counts the blocks in a row that have been loud enough, and those of
// them that were an even tone, each only as far as it matters.
type Streak { loud_count: u8 = 0, tone_count: u8 = 0 }

fn Streak.add(edit self, block: Block, last: Block, is_loud: Bool) {
  @loud_count = if is_loud { min(@loud_count, knock_size) + 1 } else { 0 }

  // A knock that rings dies away too quickly to be a note.
  even_count = if is_about(block.loudness, last.loudness) { @tone_count } else { 0 }
  @tone_count = if is_loud and block.is_tone() { min(even_count, note_size - 1) + 1 } else { 0 }
}

fn Streak.is_tone(self) -> Bool { @tone_count > 0 }

fn Streak.is_note(self) -> Bool { @tone_count == note_size }

fn Streak.outlasts_knock(self) -> Bool { @loud_count > knock_size }

// Follows a sound as it swells and fades.
type Envelope {
  // How loud its notes have just been, or 0 before the first. Noise never changes it, so a knock
  // hides nothing.
  loudness: u16 = 0,

  // How many blocks have gone by since the sound began, up to `max_age`.
  age: u8 = 0,
}

// In blocks. Between these ages, the older a sound is, the more slowly it may fade.
const min_age = 20
const max_age = 72

// A note that's over this many times as loud as the sound so far begins a new one.
const new_sound_factor = 2

// It doesn't fade while `is_held`.
fn Envelope.add(edit self, block: Block, streak: Streak, is_held: Bool) {
  @age = min(@age, max_age - 1) + 1
  if streak.is_note() and block.loudness > @loudness {
    if block.loudness > new_sound_factor * Int(@loudness) { @age = 0 }
    @loudness = block.loudness
  } else if streak.is_tone() and block.loudness < @loudness and not is_held {
    @loudness = u16(max(Int(block.loudness), @loudness - @max_fade()))
  }
}

// How far it may fall in one block. At this pace, it can fall to about a twentieth in as long as
// the sound has lasted. So a short whistle may fade quickly, while a long one doesn't go on to
// follow a room's echoes.
fn Envelope.max_fade(self) -> Int { (3 * Int(@loudness)).ceil_div(max(Int(@age), min_age)) }
