// Tells the whistle from the faint tones around it, by walking out from its loudest block. Its
// loudness changes gradually, even across a rest, while there's a sudden drop from it to an echo, a
// beep or a whine.

part of pitch

// The stretch that's taken for the whistle.
type Whistle { stretch: Stretch, has_soft_start: Bool = false, has_soft_end: Bool = false }

// Without `simd`, it's inlined, and its locals stay on the stack while the grid is drawn.
simd fn Recording.whistle_in(self, every_tone: Stretch) -> Whistle {
  proved require is_in(every_tone.span, @samples)
  claim is_in(result.stretch.span, @samples)
  claim never panics

  within = every_tone.span
  walk = Walk { recording: self, within, peak: @peak_in(within), soft_size: @soft_size_in(within) }
  before = walk.side(-1, @plain_background())
  after = walk.side(1, before.background)
  whistle = Whistle {
    stretch: @stretch_in(Span { first: before.span.first, end: after.span.end }, after.background),
    has_soft_start: before.is_soft,
    has_soft_end: after.is_soft,
  }

  if walk.only_cuts_soft_ends(whistle) { Whistle { stretch: every_tone } } else { whistle }
}

// Returns the first block that's as loud as any.
inline fn Recording.peak_in(self, span: Span) -> Size {
  var peak = span.first
  while peak < span.end and @loudness(peak) < @loudest { peak += 1 }
  peak
}

// In blocks. A whistle's start or end may take 0.1 s.
const max_soft_size = 13

type SoftSize = Int where 0 <= it <= max_soft_size

// Returns how many blocks a soft end may take: 0.1 s, or a quarter as many as are loud if that's
// fewer.
inline fn Recording.soft_size_in(self, span: Span) -> SoftSize {
  proved require is_in(span, @samples)
  claim never panics

  var loud_count = 0
  for block in span.first..span.end {
    if @loudness(block) > @plain_background() { loud_count += 1 }
  }

  min(loud_count / 4, max_soft_size)
}

// It starts from `peak`, and stays `within` the span of every tone.
type Walk { recording: Recording, within: Span, peak: Size, soft_size: SoftSize }

// The whistle from its peak to one end, and the background once its faint notes have lowered it.
type Side { span: Span, background: Background, is_soft: Bool }

// Goes back to the whistle's start if `step` is -1, and on to its end if it's 1.
fn Walk.side(self, step: Int, take background: Background) -> Side {
  require step is -1 | 1, @within.first <= @peak <= @within.end
  proved require is_in(@within, @recording.samples)
  claim result.span.first <= @peak <= result.span.end <= @within.end
  claim never panics

  // The envelope is how loud the whistle just was. It's held for `ending` more blocks.
  var envelope: Loudness = 0, ending: Size = 0, is_soft = false
  var span = Span { first: @peak, end: @peak }, block: Int = @peak, last_heard: Int = @peak
  while @within.first <= block < @within.end {
    decreases if step > 0 { @within.end - block } else { block + 1 }
    invariant span.first <= @peak <= span.end <= @within.end
      and (@peak < @within.end or block == @peak)
    invariant if step > 0 { @peak <= last_heard <= block } else { block <= last_heard <= @peak }

    if (block - last_heard).abs() > @longest_rest() { envelope = @recording.loudest }
    level = @recording.loudness(block)
    if level > envelope / max_drop {
      is_ending = @ends_after(block, step)
      if ending == 0 {
        envelope -= @max_fade(envelope)
        if is_ending or block % tone_spacing == 0 {
          background = @recording.lowered(background, block, above: @recording.whine)
        }
      }

      // The envelope is held while a note ends, or it would slide down to whatever comes next. That
      // end is soft once it's under half.
      if is_ending { ending = @soft_size + 1 }
      envelope = max(envelope, level)
      is_soft = ending > 0 and 2 * level < envelope
      last_heard = block
      span = Span { first: min(span.first, block), end: max(span.end, block + 1) }
    }

    ending = max(ending - 1, 0)
    block += step
  }

  if not is_soft and last_heard != @peak {
    background = @recording.lowered_at_end(background, last_heard, step)
  }

  Side { span, background, is_soft }
}

// A tune's rests take at most a fifth of the sound. After a longer gap, only loud sound counts.
inline fn Walk.longest_rest(self) -> Int { @within.size() / 5 }

// How far the envelope may fall in one block. This lets it fall to a thirtieth in half of the
// sound's length. Much faster, and it would follow a room's echoes as they die away.
inline fn Walk.max_fade(self, envelope: Loudness) -> Loudness {
  min(7 * envelope / @within.size(), envelope)
}

// Whether a note that was steady up to this block gives way to a much fainter tone within a soft
// end's length. A fade is slower than that, and a sudden rest has no such tone but the whine.
fn Walk.ends_after(self, block: Size, step: Int) -> Bool {
  proved require block < @recording.block_count(), step is -1 | 1
  claim never panics

  (before, after) = (block - step * @soft_size, block + step * @soft_size)
  if not (0 <= after < @recording.block_count()) { return false }

  level = @recording.loudness(block)
  if max_drop * @recording.loudness(after) >= level { return false }

  // If it was over half as loud again just before, it was already fading.
  if 0 <= before < @recording.block_count() and 2 * @recording.loudness(before) > 3 * level {
    return false
  }

  for at in min(block, after)..=max(block, after) {
    faint = @recording.loudness(at)
    if @recording.whine < faint
        and max_drop * faint < level
        and @recording.is_tone(at, Level(faint / 2)) {
      return true
    }
  }

  false
}

// Whether all that it leaves out is at most the last half of a soft end. Then there's nothing to
// doubt.
inline fn Walk.only_cuts_soft_ends(self, whistle: Whistle) -> Bool {
  span = whistle.stretch.span
  left_out = max(span.first - @within.first, @within.end - span.end)
  (whistle.has_soft_start or whistle.has_soft_end) and 2 * left_out <= @soft_size
}
