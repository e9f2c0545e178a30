// Whistles whose volume changes: gradually, which the parrot follows, or suddenly.
import random
import whistle { Command, Listener, feature_count, features }
import ../demo/made_up { Distraction, Volumes }
import ../demo/waves { Sound, shaped }
import ../plain
import ./sounds { answer_to, beep, expect_reports, notes_of, pause, reports_of, silence, tune }

// It falls evenly in decibels to this fraction of its volume.
fn fading(command: Command, time: Duration, faintest: F64) -> Sound {
  pause() + shaped(tune(command, time), played => faintest.pow(played)) + pause()
}

test "a short whistle that fades to an eighth is obeyed in a recording" {
  set_time_limit(120s)
  command = each(Command.all)
  expect answer_to(fading(command, each(200ms, 270ms), 0.125)) == command
}

test "a short whistle that fades to a quarter over its second half is obeyed in a recording" {
  command = each(Command.all)
  sound = shaped(tune(command, 200ms), played => F64(0.25).pow(max(2.0 * played - 1.0, 0.0)))
  expect answer_to(pause() + sound + pause()) == command
}

test "a longer whistle may fade to an eighth in a stream, and to a twenty-fifth in a recording" {
  set_time_limit(120s)
  command = each(Command.all)
  time = each(500ms, 1s, 2s)
  sound = fading(command, time, 0.125)
  expect_reports(reports_of(sound), [(command, 8000, sound.size - 8000)])
  expect answer_to(sound) == command
  expect answer_to(fading(command, time, 0.04)) == command
}

test "a whistle that fades to an eighth is obeyed" {
  command = each(Command.all)
  fading = shaped(tune(command), time => F64(0.125).pow(time))
  expect answer_to(silence(500ms) + fading + silence(500ms)) == command
}

test "a whistle that swells and fades is obeyed, even with no silence around it" {
  command = each(Command.all)
  expect answer_to(shaped(tune(command), time => F64(0.2).pow((2.0 * time - 1.0).abs()))) == command
}

test "any gradual whistle is obeyed, with or without silence on each side" (seed: u32) {
  set_time_limit(120s)
  var rng = random.new(seed)
  command = Command.all[rng.below(Command.all.size)]

  // There are few levels, so that the two ends are often alike.
  levels = List.filled_by(3, _ => F64(0.22).powi(rng.below(3)))
  volumes = Volumes { start: levels[0], middle: levels[1], end: levels[2] }
  margins = List.filled_by(2, _ => silence(if rng.chance(0.8) { 0s } else { 50ms }))
  expect answer_to(margins[0] + shaped(tune(command), time => volumes.at(time)) + margins[1])
    == command
}

// Plays the notes with a volume that goes evenly in decibels from `start` to
// `end`.
fn heard_fading(notes: [Int?], start: F64, end: F64) -> Command? {
  answer_to(shaped(notes_of(notes), played => start * (end / start).pow(played)))
}

test "half of a fading flap or bow isn't taken for a rise or a fall" {
  (start, end) = each((1.0, 0.125), (0.125, 1.0))
  expect heard_fading([0, 2, 4, 6, 8, 6, 4, 2, 0], start, end) == :flap
  expect heard_fading([8, 6, 4, 2, 0, 2, 4, 6, 8], start, end) == :bow
}

test "a faint beep long before a fading flap doesn't make it pass for a rise" {
  fading = shaped(tune(:flap), time => F64(0.04).pow(time))
  faint = beep(2000.0, 60.0, 100ms)
  answer = answer_to(faint + silence(2500ms) + fading + silence(100ms))
  expect answer is none or answer == :flap
}

// The volumes of a whistle that fades, swells, does both, or dips.
fn changing_volumes(faintest: F64, noise: F64) -> List<Volumes> {
  [
    Volumes { middle: faintest.sqrt(), end: faintest, noise },
    Volumes { start: faintest, middle: faintest.sqrt(), noise },
    Volumes { start: faintest, end: faintest, noise },
    Volumes { middle: faintest, noise },
  ]
}

// Plays five made-up whistles of each command and one of each other sound, none of which may get
// the wrong answer. Returns how many of the whistles were ignored.
fn count_missed(volumes: Volumes) -> Int {
  var listener = Listener.new(), rng = random.new(1), missed = 0
  for kind in Distraction.all {
    recording = made_up.distraction(edit rng, kind, volumes)
    expect listener.hear(recording) is none

    var grid = [i16(0); feature_count]
    features(recording, edit grid)
    expect grid[..] == plain.features(recording)
  }

  for command in Command.all {
    for _ in 0..5 {
      answer = listener.hear(made_up.command(edit rng, command, volumes))
      if answer is none { missed += 1 } else { expect answer == command }
    }
  }

  missed
}

test "a whistle is obeyed however its volume changes, while it stays clear of the noise" {
  set_time_limit(120s)
  faintest = 1.0 / each(3.0, 8.0, 25.0)
  for volumes in changing_volumes(faintest, 0.3 * faintest) { expect count_missed(volumes) == 0 }
}

test "a whistle that fades into the noise is missed, rather than taken for another" {
  set_time_limit(120s)
  for volumes in changing_volumes(0.125, 0.3) { expect 0 < count_missed(volumes) < 30 }
}

test "a whistle that fades to an eighth, or swells from it, is obeyed in a stream" {
  set_time_limit(120s)
  command = each(Command.all)
  faint_end = each(0.0, 1.0)
  steady = tune(command, each(200ms, 2s), 300.0)
  fading = shaped(steady, time => F64(0.125).pow(1.0 - (time - faint_end).abs()))
  expect_reports(reports_of(pause() + fading + pause()), [(command, 8000, 8000 + steady.size)])
}

test "a whistle that's mostly above the least volume is followed as it fades under it" {
  set_time_limit(120s)
  command = each(Command.flap, Command.bow, Command.come)
  faint_end = each(0.0, 1.0)
  fading = shaped(tune(command, 1s, 8000.0), time => F64(0.125).pow(1.0 - (time - faint_end).abs()))
  expect_reports(reports_of(pause() + fading + pause(), 2000), [(command, 8000, 24_000)])
}

test "a recording with a suddenly fainter half is never taken for another command" {
  set_time_limit(120s)
  command = each(Command.all)
  (first, second) = each((1.0, 0.25), (0.25, 1.0), (1.0, 0.02), (0.02, 1.0))
  turn = if command is :preen { 0.36 } else { 0.5 }
  sound = shaped(tune(command), time => if time < turn { first } else { second })
  answer = answer_to(sound)
  expect answer is none or answer == command
}

test "a faint beep doesn't make the louder half of a flap or a bow pass for a command" {
  command = each(Command.flap, Command.bow)
  sound = shaped(tune(command), time => if time < 0.5 { 1.0 } else { 0.2 })
  faint = beep(2000.0, 60.0, 100ms)
  expect answer_to(faint + silence(300ms) + sound + silence(100ms)) is none
}

test "a stream's whistle with a suddenly fainter half is never taken for another command" {
  set_time_limit(120s)
  command = each(Command.flap, Command.bow, Command.preen)
  (first, second) = each((1.0, 0.25), (0.25, 1.0), (1.0, 0.02), (0.02, 1.0))
  turn = if command is :preen { 0.36 } else { 0.5 }
  sound =
    shaped(tune(command, each(300ms, 500ms, 1s)), time => if time < turn { first } else { second })
  expect reports_of(pause() + sound + pause()).all(report => report.command == command)
}
