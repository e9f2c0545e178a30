// Works out what in a recording is only background, so that a whistle can fade far under its own
// loudest part and still be told from noise or a whine.

part of pitch

// Sound is no part of the whistle if it's this many times fainter than the whistle just was.
const max_drop = 3

// A loudness that sound has to be over to count.
type Background = Level where it <= 32_768 / max_drop

// A recording's samples, and what holds for the whole of it.
type Recording {
  samples: [i16],
  loudest: Loudness,

  // It's just above any faint noise or whine that goes on throughout, or 0 if there's none.
  whine: Background,
}

inline fn Recording.new(samples: [i16]) -> Recording {
  claim never panics

  var loudest: Loudness = 0
  for block in 0..samples.size / block_size {
    prefetch_block(samples, block + prefetch_distance)
    loudest = max(loudest, loudness(samples, block))
  }

  steady = steady_background(samples)
  Recording {
    samples,
    loudest,
    whine: if steady < loudest / max_drop { Background(steady) } else { 0 },
  }
}

inline fn Recording.block_count(self) -> Size { @samples.size / block_size }

inline fn Recording.loudness(self, block: Size) -> Loudness { loudness(@samples, block) }

// Anything under a third of the loudest block is background, unless some of it is a clear tone.
inline fn Recording.plain_background(self) -> Background { Background(@loudest / max_drop) }

// A recording that's as loud at its end as at its start has noise or a whine throughout, unless the
// whistle swells from one end and fades to the other. Returns a loudness that's an eighth above
// that background, or 0 if there's none.
inline fn steady_background(samples: [i16]) -> Int {
  if samples.size < block_size { return 0 }
  last = samples.size / block_size - 1
  start = loudness(samples, 0)
  end = loudness(samples, last)
  if rises(min(start, end), max(start, end)) { return 0 }

  is_whistle =
    swells(start, loudness(samples, last / 8)) and swells(end, loudness(samples, last - last / 8))
  louder = max(start, end)
  if is_whistle { 0 } else { louder + louder / 8 }
}

// Whether it's by over a quarter, which is more than a background wavers.
fn rises(from: Loudness, to: Loudness) -> Bool { 5 * from < 4 * to }

// Whether it rises, but doesn't jump.
fn swells(from: Loudness, to: Loudness) -> Bool { rises(from, to) and to < max_drop * from }

// The blocks from the first that's louder than the background to the last.
type Stretch { span: Span, background: Background }

inline fn Recording.stretch_in(self, take span: Span, background: Background) -> Stretch {
  while span.first < span.end and @loudness(span.first) <= background { span.first += 1 }
  while span.first < span.end and @loudness(span.end - 1) <= background { span.end -= 1 }
  Stretch { span, background }
}

// In blocks. A note lasts far longer, so there's no need to listen to each block for one.
const tone_spacing = 8

// Returns the stretch that takes in every clear tone, however faint, unless it's the whine.
inline fn Recording.every_tone(self) -> Stretch {
  claim is_in(result.span, @samples)
  claim if @samples.all(sample => sample == 0) { result.span.size() == 0 }
  claim never panics

  var background = @plain_background()
  for block in 0..@block_count() by tone_spacing {
    background = @lowered(background, block, above: @whine)
  }

  // A quick fade can sink under the background between two of those blocks.
  loop {
    decreases background

    stretch = @stretch_in(Span { first: 0, end: @block_count() }, background)
    if stretch.span.size() < 2 { return stretch }
    background = @lowered_at_end(background, stretch.span.first, -1)
    background = @lowered_at_end(background, stretch.span.end - 1, 1)
    if background == stretch.background { return stretch }
  }
}

// If this block is a faint but clear tone, the noise must be well below it. So this lowers the
// background to half of its loudness, so long as that's over `above`.
inline fn Recording.lowered(self, background: Background, block: Size, above: Level) -> Background {
  level = Level(@loudness(block) / 2)
  if above < level < background and @is_tone(block, level) { level } else { background }
}

// Listens to the block that's just inside this end, since the end itself may be only partly filled.
// It has to be three times as loud as the whine, or more of the tune may be hidden under that.
inline fn Recording.lowered_at_end(
  self,
  background: Background,
  end: Size,
  step: Int,
) -> Background {
  @lowered(background, end - step, above: Level(max_drop * Int(@whine) / 2))
}

inline fn Recording.is_tone(self, block: Size, level: Level) -> Bool {
  samples = @samples[block * block_size..][..block_size]
  cycles.is_clear_tone(samples, level, shortest_cycle, longest_cycle)
}
