import random
import ./demo/waves { clipped, samples_of, shaped }
import ./plain

fn tone(hertz: F64, size: Size, amplitude: F64 = 9000.0) -> List<i16> {
  samples_of(clipped(waves.tone(hertz, amplitude, size)))
}

fn silence(size: Size) -> List<i16> { List.filled(size, 0) }

// Returns the band that was heard in each slice, or -1 if none was.
fn bands_heard(recording: [i16]) -> List<Int> {
  var grid = [i16(7); feature_count]
  _ = features(recording, edit grid)
  expect grid[..] == plain.features(recording)
  List.filled_by(slice_count, slice => {
    cells = grid[slice * band_count..][..band_count]
    expect cells.count(cell => cell != 0) <= 1 and cells.all(cell => cell is 0 | 50..=100)
    cells.find_where(cell => cell > 0) else -1
  })
}

test "each semitone has its own band, from a whisper to a clipped shriek" {
  amplitude = each(40.0, 9000.0, 90_000.0)
  for band in 0..24 {
    hertz = 700.0 * F64(2).pow(F64(band) / 12.0)
    expect bands_heard(tone(hertz, 4096, amplitude)) == List.filled(16, band)
  }
}

test "the silence around a tune is left out, and a rest inside it is kept" {
  tune = tone(1400.0, 7 * 512) + silence(2 * 512) + tone(700.0, 7 * 512)
  expect bands_heard(silence(each(0, 3000)) + tune + silence(each(0, 9000)))
    == List.filled(7, 12) + [-1, -1] + List.filled(7, 0)
}

test "a click doesn't hide a fainter whistle" {
  var recording = silence(2048) + tone(1400.0, 4096, 2000.0)
  recording[100] = 32_767
  expect bands_heard(recording) == List.filled(16, 12)
}

test "silence, a stuck microphone and tones that are out of range show nothing" {
  nothing = List.filled(16, -1)
  expect bands_heard(silence(each(0, 1, 4096))) == nothing
  expect bands_heard(List.filled(4096, i16(-32_768))) == nothing
  expect bands_heard(tone(each(50.0, 660.0, 2800.0, 5000.0), 8192)) == nothing
}

test "any recording gives a proper grid" (seed: u32, size: u16, bits: u8) {
  var rng = random.new(seed)
  _ = bands_heard(List.filled_by(size % 4096, _ => i16.wrap(rng.next()) >> (bits % 16)))
}

test "any sound gives the plain version's grid" (seed: u32) {
  var rng = random.new(seed)
  _ = bands_heard(plain.any_sound(edit rng, rng.below(1 << rng.below(14))))
}

test "a faint tone is left out even beside the loudest shriek" {
  expect bands_heard(tone(1400.0, 4096, 900_000.0) + tone(700.0, 2048, 5000.0))
    == List.filled(16, 12)
}

test "a sound of just a few blocks may end in a fainter tone" {
  _ = bands_heard(tone(1400.0, each(1..6) * 128) + tone(700.0, 256, 4000.0))
}

test "a fainter note is kept, unless it's suddenly under a third as loud" {
  loud = silence(1024) + tone(1400.0, 2048, 30_000.0)
  expect bands_heard(loud + tone(700.0, 2048, 10_500.0) + silence(1024))
    == List.filled(8, 12) + List.filled(8, 0)
  expect bands_heard(loud + tone(700.0, 2048, 9500.0) + silence(1024)) == List.filled(16, 12)
}

// A note whose amplitude falls evenly in decibels, from 30,000 to about 900.
fn fading_note() -> List<i16> {
  samples_of(shaped(waves.tone(1400.0, 30_000.0, 3584), played => (-5.12 * played).exp2()))
}

test "a far fainter note is kept if the whistle fades to it, unless there's a long gap" {
  faint = tone(700.0, 3584, 900.0)
  expect bands_heard(fading_note() + silence(1024) + faint)
    == List.filled(7, 12) + [-1, -1] + List.filled(7, 0)
  expect bands_heard(fading_note() + silence(2048) + faint) == List.filled(16, 12)
}

test "a faint whine on both sides of a whistle is left out" {
  whine = tone(700.0, 2048, 1000.0)
  expect bands_heard(whine + tone(1400.0, 4096) + whine) == List.filled(16, 12)
}

test "a doubt is tried with more and more of each side, and then with both" {
  faint_before = tone(700.0, 3 * 128, 900.0)
  faint_after = tone(1980.0, 7 * 128, 1800.0)
  recording = faint_before + tone(1400.0, 22 * 128) + faint_after
  var grid = [i16(0); feature_count], ends = List<(Int, Int)>()
  source = features(recording, edit grid) else panic("it has a whistle")
  expect source.has_doubt
  has_passed = source.found.any_wider(span => {
    draw(recording, span, source.faint_level, edit grid)
    first = grid.find_where(cell => cell > 0) else panic("it has a tone")
    last = grid.find_last_where(cell => cell > 0) else panic("it has a tone")
    ends.push((first % band_count, last % band_count))
    false
  })

  expect not has_passed
  expect ends == [(0, 12), (12, 18), (12, 18), (0, 18)]
}
