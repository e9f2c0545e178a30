fn tone(size: Size, loudness: u16 = 4000, hertz: u16 = 1400) -> List<Block> {
  List.filled(size, Block { loudness, hertz })
}

fn noise(size: Size, loudness: u16) -> List<Block> { List.filled(size, Block { loudness }) }

fn silence(size: Size) -> List<Block> { noise(size, 0) }

// Plays the blocks from block 100, with a pause after them.
fn found(sound: [Block]) -> List<(Int, Int)> {
  var finder = Finder.new(), spans = List<(Int, Int)>()
  for block in silence(100) + sound + silence(50) {
    if finder.add(block) is some(Found { whistle, .. }) { spans.push((whistle.first, whistle.end)) }
  }

  spans
}

test "a rest is inside a whistle, and a pause separates two of any volumes" {
  expect found(tone(30) + silence(39) + tone(30)) == [(100, 199)]
  (first, second) = each((u16(20_000), u16(190)), (u16(190), u16(20_000)))
  expect found(tone(30, first) + silence(48) + tone(30, second)) == [(100, 130), (178, 208)]
}

test "a chirp or a song is no whistle" {
  expect found(tone(250)) == [(100, 350)]
  expect found(tone(each(12, 312, 1000))) == []
}

test "a knock is no part of a whistle, but a longer noise is" {
  knock = silence(11) + noise(8, 30_000) + silence(11)
  expect found(knock + tone(30) + knock + knock + tone(30)) == [(130, 160), (220, 250)]
  expect found(tone(30) + silence(11) + noise(9, 30_000)) == [(100, 150)]
}

test "a knock that passes for a tone for a moment doesn't hide the whistle after it" {
  whine = tone(each(0, 80), 500, 900)
  expect found(whine + tone(1, 30_000) + tone(15, 500, 900) + tone(30))
    == [(116 + whine.size, 146 + whine.size)]
}

test "a fainter tone on either side is no part of a whistle, however long it is" {
  expect found(tone(500, 1000) + tone(30) + tone(each(20, 100, 500), 1000)) == [(600, 630)]
}

test "a fainter tone in a rest isn't drawn" {
  var finder = Finder.new(), grid = [i16(7); feature_count]
  for block in silence(50) + tone(14) + tone(4, 1000) + tone(14, hertz: 700) + silence(50) {
    if finder.add(block) is some(Found { whistle, .. }) { finder.draw(whistle, edit grid) }
  }

  for at, cell in grid {
    (slice, band) = (at / band_count, at % band_count)
    expect cell == if (slice < 7 and band == 12) or (slice >= 9 and band == 0) { 100 } else { 0 }
  }
}

test "positions stay right for years, and it stops listening before they could overflow" {
  start = each(1 << 25, 1 << 40, max_count - 200)
  var finder = Finder { ..Finder.new(), count: start }, spans = List<Span>()
  for block in silence(100) + tone(30) + silence(100) + tone(30) + silence(50) {
    if finder.add(block) is some(Found { whistle, .. }) { spans.push(whistle) }
  }

  expect spans[0] == Span { first: start + 100, end: start + 130 }
  expect spans.size == if start == max_count - 200 { 1 } else { 2 }
}
