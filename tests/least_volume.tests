// Streams that only heed what reaches their least volume.
import whistle { Command, Stream, Volume }
import ../demo/waves { Sound, samples_of, shaped, tone }
import ./sounds {
  expect_reports, heeded, mixed, noise, pause, play, reports_however_cut, reports_of, silence, tune,
}

fn with_faint_stay() -> Sound {
  pause() + tune(:come) + pause() + tune(:stay, amplitude: 600.0) + pause() + tune(:bow) + pause()
}

test "a whistle under the least volume isn't reported" {
  set_time_limit(120s)
  reports = heeded(with_faint_stay())
  expect_reports(reports, [(:come, 8000, 16_000), (:bow, 40_000, 48_000)])

  var wide = Stream.new(:wide, 2000)
  expect play(edit wide, samples_of(with_faint_stay())) == reports
}

test "the default least volume is 0, which shuts nothing out" {
  set_time_limit(120s)
  reports = reports_however_cut(with_faint_stay())
  expect_reports(reports, [(:come, 8000, 16_000), (:stay, 24_000, 32_000), (:bow, 40_000, 48_000)])
  expect heeded(with_faint_stay(), 0) == reports
}

test "six fifths of the least volume is obeyed in any key, and four fifths isn't" {
  set_time_limit(120s)
  low = each(700.0, 1000.0, 1570.0)
  amplitude = each(2400.0, 1600.0)
  sound =
    pause() + Command.all.flat_map(command => tune(command, 500ms, amplitude, low: low) + pause())
  reports = heeded(sound)
  if amplitude == 1600.0 {
    expect reports == []
    return
  }

  expect reports == reports_of(sound)
  expect_reports(
    reports,
    Command.all.map(
      command => (command, 8000 + 16_000 * Int(command), 16_000 * (Int(command) + 1))
    ),
  )
}

type Added = nothing | offset | hum | knocks

test "an offset, hum or a knock doesn't make a whistle count as louder" {
  set_time_limit(120s)
  sound = pause() + tune(:flap, amplitude: each(600.0, 1600.0)) + pause()
  added = match each(Added.all) {
    :nothing => List.filled(sound.size, 0.0)
    :offset => List.filled(sound.size, 8000.0)
    :hum => tone(50.0, 6000.0, sound.size)
    :knocks => {
      loud = noise(30_000, sound.size)
      List.filled_by(sound.size, at => if 3840 <= at % 16_000 < 4160 { loud[at] } else { 0.0 })
    }
  }

  expect heeded(mixed(sound, added)) == []
}

test "a much louder whistle doesn't hide the next one that's loud enough" {
  set_time_limit(120s)
  sound = pause()
    + tune(:come, amplitude: 30_000.0)
    + silence(400ms)
    + tune(:stay, amplitude: 2400.0)
    + pause()
  expect_reports(heeded(sound), [(:come, 8000, 16_000), (:stay, 22_400, 30_400)])
  expect_reports(heeded(sound, 20_000), [(:come, 8000, 16_000)])
}

test "a restart keeps the least volume" {
  set_time_limit(120s)
  var stream = Stream.new(least_volume: 2000)
  expect play(edit stream, samples_of(pause() + tune(:flap)[..4000])) == []
  stream.restart()
  expect_reports(reports_however_cut(with_faint_stay(), stream), [
    (:come, 8000, 16_000),
    (:bow, 40_000, 48_000),
  ])
}

test "each stream has its own least volume" {
  set_time_limit(120s)
  var streams = [2000, 0, 20_000].map(least => Stream.new(least_volume: least)), counts = [0; 3]
  for piece in samples_of(with_faint_stay()).chunks(256) {
    for at, edit stream in streams { counts[at] += play(edit stream, piece).size }
  }

  expect counts == [2, 3, 0]
}

// test/importer.sh checks that `Stream.new` refuses the others too.
test "a least volume is from 0 to 32,767" {
  set_time_limit(120s)
  expect heeded(with_faint_stay(), 32_767) == []
  expect Volume.of(each(-1, 32_768)) is none
}

test "a whistle that's half under the least volume is never taken for another command" {
  set_time_limit(120s)
  command = each(Command.flap, Command.bow, Command.preen)
  (first, second) = each((2400.0, 1600.0), (1600.0, 2400.0), (6000.0, 600.0), (600.0, 6000.0))
  turn = if command is :preen { 0.36 } else { 0.5 }
  sound =
    shaped(tune(command, each(500ms, 1s), 1.0), time => if time < turn { first } else { second })
  expect reports_of(pause() + sound + pause(), 2000).all(report => report.command == command)
}

test "a long preen that sinks under the least volume in its rest isn't come with an echo" {
  sound = shaped(tune(:preen, 2s, 1.0), time => if time < 0.36 { 2400.0 } else { 1600.0 })
  expect reports_of(pause() + sound + pause(), 2000) == []
}

test "a loud beep doesn't make a whistle count as louder" {
  set_time_limit(120s)
  (whistled, beep) = (tune(:come, 1s, 1600.0), tone(each(1000.0, 1680.0), 2300.0, 1600))
  expect reports_of(pause() + each(beep + whistled, whistled + beep) + pause(), 2000) == []
}

type Neighbor = whistling | beep | hiss

test "sound under the least volume is no part of a whistle, and doesn't spoil its pauses" {
  set_time_limit(120s)
  (loud, quiet) = each((6000.0, 600.0), (2400.0, 1600.0))
  other = match each(Neighbor.all) {
    :whistling => tune(:preen, amplitude: quiet)
    :beep => tone(1400.0, quiet, 8000)
    :hiss => noise(1600, 8000)
  }

  sound = pause()
    + other
    + silence(100ms)
    + tune(:bow, amplitude: loud)
    + silence(100ms)
    + other
    + pause()
  expect_reports(reports_of(sound, 2000), [(:bow, 17_600, 25_600)])
}

// It's higher than the commands. In their key, a fall before `come` could be half of a `bow`.
test "whistling from the next room loses no command" {
  set_time_limit(120s)
  command = each(Command.all)
  song = List.filled(3, tune(:stay, 600ms, 600.0, span: 5.0, low: 1950.0)).join(silence(50ms))
  sound = mixed(pause() + tune(command) + pause(), song)
  expect_reports(reports_of(sound, 2000), [(command, 8000, 16_000)])
}

test "a shrill whistle that never rises above four fifths isn't reported" {
  square = tune(:flap, low: 700.0).map(sample => if sample < 0.0 { -1600.0 } else { 1600.0 })
  expect_reports(reports_of(pause() + square + pause()), [(:flap, 8000, 16_000)])
  expect reports_of(pause() + square + pause(), 2000) == []
}

test "a cuckoo's call around the least volume is chime or is ignored" {
  set_time_limit(120s)
  (high, low) = each((2400.0, 1600.0), (1600.0, 2400.0), (2150.0, 2050.0), (2050.0, 2150.0))
  call = shaped(tune(:chime, 500ms, 1.0, each(3.0, 5.0, 13.0)), time => if time < 0.5 {
    high
  } else {
    low
  })

  expect reports_of(pause() + call + pause(), 2000).all(report => report.command is :chime)
}

type Sinking = in_a_line | after_its_rest | before_its_rest

test "a least volume doesn't turn a preen that sinks under it into another command" {
  set_time_limit(120s)
  (whistled, least) = match each(Sinking.all) {
    :in_a_line =>
      (shaped(tune(:preen, 1500ms, 1.0), time => max(8000.0 - 14_000.0 * time, 1000.0)), 1400)
    :after_its_rest =>
      (shaped(tune(:preen, 1s, 1.0), time => if time < 0.47 { 3000.0 } else { 1500.0 }), 2000)
    :before_its_rest =>
      (shaped(tune(:preen, 2s, 1.0), time => if time < 0.2 { 2400.0 } else { 1600.0 }), 2000)
  }

  sound = pause() + whistled + pause()
  expect_reports(reports_of(sound), [(:preen, 8000, 8000 + whistled.size)])
  expect heeded(sound, least).map(report => report.command) is [] | [:preen]
}

test "a song's phrases under the least volume are silence, so its loud one is obeyed" {
  set_time_limit(120s)
  phrase = silence(100ms) + tune(:flap, amplitude: 1200.0)
  sound = pause() + tune(:come) + List.filled(5, phrase).join([]) + pause()
  expect reports_of(sound) == []
  expect_reports(heeded(sound), [(:come, 8000, 16_000)])
}
