// Whistles that take a moment to start and to stop.
import random
import whistle { Command, feature_count, features }
import ../demo/made_up
import ../demo/waves { Sound, samples_of, scaled, shaped, tone }
import ../plain
import ./sounds {
  answer_to, beep, expect_obeyed, expect_reports, heeded, mixed, pause, placed, reports_however_cut,
  reports_of, silence, softly, tune, with_ends,
}

fn faint_beep(hertz: F64, start: Duration, time: Duration) -> Sound {
  placed(beep(hertz, 1500.0, time), start, 2500ms)
}

test "a faint beep doesn't make a rise with soft ends into flap" {
  set_time_limit(120s)
  (ends, hertz, time) = each((100ms, 1200.0, 200ms), (50ms, 1000.0, 100ms))
  expect_obeyed(mixed(softly(tune(:come), ends), faint_beep(hertz, 1600ms, time)), :come, ends)
}

test "a faint beep doesn't make a held note with soft ends into come" {
  set_time_limit(120s)
  sound = mixed(softly(tone(1500.0, 6000.0, 8000), 100ms), faint_beep(1800.0, 1550ms, 200ms))
  expect reports_however_cut(sound) == []
  expect answer_to(sound) is none
}

test "a whistle's soft start and end are part of it" {
  soft = shaped(tune(:flap, 1s), time => min(10.0 * min(time, 1.0 - time), 1.0).powi(2))
  expect_reports(reports_of(pause() + soft + pause()), [(:flap, 8000, 24_000)])
}

test "a whistle with soft ends gives the plain version's grid, alone or with fainter tones" (
  seed: u32,
) {
  set_time_limit(120s)
  var rng = random.new(seed), grid = [i16(0); feature_count]
  (ends, faintest) = (made_up.between(edit rng, 0.01, 0.2), F64(0.2).powi(rng.below(2)))
  soft = shaped(tune(Command.all[rng.below(Command.all.size)]), time => {
    faintest.pow(time) * min(min(time, 1.0 - time) / ends, 1.0)
  })

  var sound = silence(50ms) + soft + silence(300ms)
  other = if rng.chance(0.5) { scaled(soft, 0.25) } else { tone(1200.0, 1500.0, sound.size) }

  start = rng.below(sound.size) * rng.below(2)
  heard_part = other.first_items(sound.size - start)
  if rng.chance(0.8) { waves.add(edit sound[start..], heard_part) }

  recording = samples_of(sound)
  features(recording, edit grid)
  expect grid[..] == plain.features(recording)
}

test "sound under the least volume doesn't spoil a whistle with soft ends" {
  set_time_limit(120s)
  command = each(Command.all)
  other = match each(0..3) {
    0 => placed(tone(1000.0, 1200.0, 2400), 1600ms, 3s)
    1 => placed(tone(1400.0, 1200.0, 3200), 1700ms, 3s)
    else => placed(tune(:stay, amplitude: 600.0, span: 5.0, low: 1950.0), 1700ms, 3s)
  }

  whistled = placed(with_ends(tune(command, amplitude: 2400.0), 100ms), 1s, 3s)
  expect_reports(heeded(mixed(whistled, other)), [(command, 16_000, 24_000)], 100ms)
}
