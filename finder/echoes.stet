// An echo that begins before its whistle's pause is over isn't a whistle of its own. It's known by
// repeating the whistle's pitch.

part of finder

// An echo repeats the whistle's pitch in at least this percentage of its blocks. A smooth glide has
// nothing to garble it, so it has to match more closely than a whole sound does.
const min_glide_match = 80
const min_sound_match = 50

// Whether a glide in the whistle's pause repeats some part of it.
fn Finder.is_echo_of(self, glide: Span, whistle: Span) -> Bool {
  for delay in glide.end - whistle.end..=glide.first - whistle.first + 1 {
    if @repeats(glide, delay, min_glide_match) { return true }
  }

  false
}

// Whether this is the rest of a much fainter echo of the latest whistle, which began before that
// one's pause was over. Such an echo can seem to begin later, if it rests as the pause ends or is
// garbled by another.
fn Finder.is_late_echo(self, whistle: Span) -> Bool {
  // Soft ends blur both of these.
  shortest_delay = max(whistle.end - @latest.end - knock_size, 1)
  longest_delay = max(@latest.size(), whistle.size()) + pause_size + 2
  if whistle.end - @latest.end >= longest_delay or not @was_sounding(whistle) { return false }

  for delay in shortest_delay..=longest_delay {
    // The start of the latest whistle may no longer be remembered.
    echo = Span { first: max(whistle.first, @oldest() + delay), end: whistle.end }
    if echo.size() < min_glide_size { continue }
    source = Span { first: echo.first - delay, end: echo.end - delay }
    if not is_much_fainter(@total_loudness(echo), @total_loudness(source)) { continue }
    if @repeats(echo, delay, min_sound_match) { return true }
  }

  false
}

// Whether a tone that's too loud for a whine led up to it, but for a rest of the latest whistle's.
fn Finder.was_sounding(self, whistle: Span) -> Bool {
  // No command rests for as much as a quarter of its length.
  first = whistle.first - @latest.size() / 4 - note_size
  opening = @opening_loudness(whistle)
  for at in max(first, @latest.end + note_size)..whistle.first {
    if @block(at).is_tone() and not is_much_fainter(@block(at).loudness, opening) { return true }
  }

  false
}

fn Finder.total_loudness(self, span: Span) -> Int {
  var total = 0
  for at in span.first..span.end { total += @block(at).loudness }
  total
}

// Whether this percentage of the blocks have the pitch that was heard this long before. A real
// delay isn't a whole number of blocks, so a pitch may lie between those of two, or 1% beyond.
fn Finder.repeats(self, span: Span, delay: Size, percent: Int) -> Bool {
  var match_count = 0
  for at in span.first..span.end {
    (a, b) = (Int(@block(at - delay).hertz), Int(@block(at - delay + 1).hertz))
    if 99 * min(a, b) <= 100 * Int(@block(at).hertz) <= 101 * max(a, b) { match_count += 1 }
  }

  100 * match_count >= percent * span.size()
}
