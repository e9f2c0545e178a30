// Knocks, hum, noise, beeps and whines beside a whistle.
import random
import whistle { Command, Listener, feature_count, features }
import ../demo/scenes { Scene }
import ../demo/waves { samples_in, tone }
import ../plain
import ./sounds {
  answer_to, beep, echo_of, every_command, expect_reports, mixed, noise, pause, placed,
  reports_however_cut, reports_of, silence, tune,
}

test "a whistle is obeyed in spite of a faint beep before it" {
  command = each(Command.all)
  before = silence(100ms) + beep(2000.0, 600.0, 100ms) + silence(300ms)
  expect answer_to(before + tune(command) + silence(500ms)) == command
}

test "a whistle from the first sample is obeyed in spite of a faint whine" {
  command = each(Command.all)
  sound = tune(command) + silence(each(150ms, 500ms))
  expect answer_to(mixed(sound, tone(1400.0, 750.0, sound.size))) == command
}

test "a made-up whistle is obeyed among fainter tones, and gives the plain version's grid" {
  set_time_limit(120s)
  scene = each(Scene.all)
  var listener = Listener.new(), rng = random.new(1), grid = [i16(0); feature_count]
  for command in Command.all {
    recording = scenes.record(edit rng, command, scene)
    expect listener.hear(recording) == command

    features(recording, edit grid)
    expect grid[..] == plain.features(recording)
  }
}

type Nuisance = offset | hum | whine | hiss | echo | knocks

test "the room loses no command, and adds none" {
  set_time_limit(120s)
  sound = every_command()
  added = match each(Nuisance.all) {
    :offset => List.filled(sound.size, 8000.0)
    :hum => tone(50.0, 6000.0, sound.size)
    :whine => tone(1400.0, 600.0, sound.size)
    :hiss => noise(1000, sound.size)
    :echo => echo_of(sound, 0.2, 100ms)
    :knocks => {
      loud = noise(30_000, sound.size)
      List.filled_by(sound.size, at => if 3840 <= at % 16_000 < 4160 { loud[at] } else { 0.0 })
    }
  }

  expect reports_however_cut(mixed(sound, added)).map(report => report.command) == Command.all
}

test "a knock anywhere in the closing pause doesn't make the report late" {
  set_time_limit(120s)
  gap = each(100ms, 330ms, 350ms, 360ms, 450ms)
  knock = noise(32_000, samples_in(0.05))
  sound = pause()
    + knock
    + silence(100ms)
    + tune(:flap, amplitude: 300.0)
    + silence(gap)
    + knock
    + silence(450ms - gap)
  expect_reports(reports_of(sound), [(:flap, 10_400, 18_400)])
}

test "a loud knock loses a recording's command, but not a stream's" {
  set_time_limit(120s)
  command = each(Command.all)
  knock = List.filled_by(320, at => if at % 16 < 8 { 30_000.0 } else { -30_000.0 })
  sound = mixed(placed(tune(command), 1s, 2s), placed(knock, 500ms, 2s))
  expect answer_to(sound) is none
  expect_reports(reports_of(sound), [(command, 16_000, 24_000)])
}
