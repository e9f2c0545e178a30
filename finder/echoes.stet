// An echo that begins before its whistle's pause is over isn't a whistle of its own. It's known by
// repeating the whistle's pitch.

part of finder

// Whether this is the rest of a much fainter echo of the latest whistle, which began before that
// one's pause was over. Such an echo can seem to begin later, if it rests as the pause ends or is
// garbled by another.
fn Finder.is_echo(self, whistle: Span) -> Bool {
  // Soft ends blur both of these.
  shortest_delay = max(whistle.end - @latest.end - knock_size, 1)
  longest_delay = max(@latest.size(), whistle.size()) + pause_size + 2
  if whistle.end - @latest.end >= longest_delay or not @was_sounding(whistle) { return false }

  for delay in shortest_delay..=longest_delay {
    // The start of the latest whistle may no longer be remembered.
    echo = Span { first: max(whistle.first, @oldest() + delay), end: whistle.end }
    if echo.size() < min_glide_size { continue }
    source = Span { first: echo.first - delay, end: echo.end - delay }
    if not is_much_fainter(@total_loudness(echo), @total_loudness(source)) { continue }
    if 2 * @echo_count(echo, delay) >= echo.size() { return true }
  }

  false
}

// Whether a tone that's too loud for a whine led up to it, but for a rest of the latest whistle's.
fn Finder.was_sounding(self, whistle: Span) -> Bool {
  first = whistle.first - @latest.size() / 4 - note_size
  opening = @block(whistle.first + note_size).loudness
  for at in max(first, @latest.end + note_size)..whistle.first {
    if @block(at).is_tone() and not is_much_fainter(@block(at).loudness, opening) { return true }
  }

  false
}

fn Finder.total_loudness(self, span: Span) -> Int {
  var total = 0
  for at in span.first..span.end { total += @block(at).loudness }
  total
}

// Counts the blocks that have the pitch that was heard this long before. A real delay isn't a whole
// number of blocks, so a pitch may lie between those of two, or 1% beyond.
fn Finder.echo_count(self, span: Span, delay: Size) -> Int {
  var match_count = 0
  for at in span.first..span.end {
    (a, b) = (Int(@block(at - delay).hertz), Int(@block(at - delay + 1).hertz))
    if 99 * min(a, b) <= 100 * Int(@block(at).hertz) <= 101 * max(a, b) { match_count += 1 }
  }

  match_count
}
