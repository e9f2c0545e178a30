// Where a whistle is, in a recording or a stream.
//
// The faint tones around it may be an echo, a beep or a whine. But they may be more of its tune,
// and half of one command can be all of another. So they're left out of it, but not forgotten.

// Blocks that are counted from the beginning of the sound.
pub data Span { first: Size, end: Size }

pub fn Span.size(self) -> Int { @end - @first }

// What was taken for the whistle, and the most that it could really have been.
pub data Found { whistle: Span, every_tone: Span }

// Tries the whistle with more and more of the faint tones on each side, and then with all of them,
// until a span passes the test. The nearer ones may be tune, even if the rest are an echo or a
// beep.
pub inline fn Found.any_wider(self, passes: fn(Span) -> Bool) -> Bool {
  for step in [-1, 1] {
    var span = @whistle
    while span.grow(step, @every_tone) {
      if passes(span) { return true }
    }
  }

  passes(@every_tone)
}

// Makes it a sixth longer on one side, which is about as far off as a template can be and still
// match. Returns false if there's no room.
fn Span.grow(edit self, step: Int, within: Span) -> Bool {
  extra = @size() / 6 + 1
  if step < 0 and @first > within.first {
    @first = max(@first - extra, within.first)
  } else if step > 0 and @end < within.end {
    @end = min(@end + extra, within.end)
  } else {
    return false
  }

  true
}
