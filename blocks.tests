import random
import ./demo/waves { clipped, samples_of, sine }

fn block_of(sound: fn(Int) -> F64, least_volume: Volume = 0) -> Block {
  measure(samples_of(clipped(List.filled_by(window_size, at => sound(at)))), least_volume)
}

test "a tone's pitch is right to a tenth of a semitone, from a whisper to a clipped shriek" {
  amplitude = each(40.0, 6000.0, 90_000.0)
  for hertz in 700..=2650 by 50 {
    block = block_of(at => sine(F64(hertz), amplitude, at))
    expect 170 * (Int(block.hertz) - hertz).abs() < hertz
  }
}

test "a tone is as loud in any key, to within a tenth" {
  for hertz in 700..=2650 by 50 {
    expect 3440 < block_of(at => sine(F64(hertz), 6000.0, at)).loudness < 4200
  }
}

test "an offset and hum are all but silent" {
  offset = each(-8000.0, 8000.0)
  expect block_of(_ => offset) == Block {}

  hertz = each(50.0, 60.0)
  for start in 0..320 by 20 {
    block = block_of(at => offset + sine(hertz, 16_000.0, start + at))
    expect block.loudness < 10 and not block.is_tone()
  }
}

test "noise is seldom a tone" {
  var rng = random.new(1), tone_count = 0
  for _ in 0..500 {
    if block_of(_ => F64(rng.between(-30_000, 30_000))).is_tone() { tone_count += 1 }
  }

  expect tone_count <= 5
}

test "a whine or a harmonic doesn't hide a tone's pitch" {
  (other, amplitude) = each((2650.0, 1500.0), (1400.0, 3000.0), (2100.0, 2000.0))
  for start in 0..23 {
    block = block_of(at => sine(700.0, 6000.0, at) + sine(other, amplitude, start + at))
    expect 680 < block.hertz < 720
  }
}

test "a block that's half silent isn't a tone" {
  for hertz in 700..=2650 by 50 {
    expect not block_of(at => if at < window_size / 2 { sine(F64(hertz), 6000.0, at) } else { 0.0 })
      .is_tone()
  }
}

test "a tone of six fifths of the least volume is untouched, and one of four fifths is quiet" {
  set_time_limit(120s)
  least = each(3, 5, 10, 300, 27_000)
  for hertz in 700..=2650 by 25 {
    loud = block_of(at => sine(F64(hertz), 1.2 * F64(least), at + hertz), least)
    expect loud == block_of(at => sine(F64(hertz), 1.2 * F64(least), at + hertz))
    expect block_of(at => sine(F64(hertz), 0.8 * F64(least), at + hertz), least).is_quiet
  }
}
