// A stream's pauses and reports, however it's cut into pieces or restarted.
import random
import whistle { Command, Report, Stream }
import ../demo/waves { Sound, samples_in, samples_of }
import ./sounds {
  answer_to, every_command, expect_reports, noise, pause, play, reports_however_cut, reports_of,
  silence, tune,
}

test "each command is reported once, in order and in time" {
  set_time_limit(120s)
  sound = every_command()
  expect sound.size == 104_000
  reports = reports_however_cut(sound)
  expect_reports(
    reports,
    Command.all.map(
      command => (command, 8000 + 16_000 * Int(command), 16_000 * (Int(command) + 1))
    ),
  )

  expect reports_of(sound[..24_000]) == reports[..1]
  var wide = Stream.new(:wide)
  expect play(edit wide, samples_of(sound)) == reports
}

test "each whistle is judged at its own volume, after a pause of just 0.4 s" {
  set_time_limit(120s)
  sound = pause()
    + tune(:come, amplitude: 30_000.0)
    + silence(400ms)
    + tune(:stay, amplitude: 300.0)
    + silence(400ms)
    + tune(:stay)
    + pause()
  expect_reports(reports_however_cut(sound), [
    (:come, 8000, 16_000),
    (:stay, 22_400, 30_400),
    (:stay, 36_800, 44_800),
  ])
}

test "the longest and the shortest whistles are obeyed" {
  set_time_limit(120s)
  sound = pause() + tune(:chime, 2s) + pause() + tune(:bow, 200ms) + pause()
  expect_reports(reports_however_cut(sound), [(:chime, 8000, 40_000), (:bow, 48_000, 51_200)])
}

test "a whistle of 3 s is obeyed in a recording, but is too long for a stream" {
  set_time_limit(120s)
  command = each(Command.all)
  sound = pause() + tune(command, 3s) + pause()
  expect answer_to(sound) == command

  // The other two have a rest, which at this length is about as long as a pause.
  if command is not :chime | :preen { expect reports_of(sound) == [] }
}

// README.md gives this as a limit.
test "a preen of 3 s rests for a whole pause, so a stream reports its two halves" {
  expect reports_of(pause() + tune(:preen, 3s) + pause()).map(report => report.command)
    == [Command.come, :flap]
}

test "no part of a song is obeyed" {
  set_time_limit(120s)
  song = List.filled(6, tune(:flap)).join(silence(200ms))
  sound = pause() + song + pause() + tune(:bow) + pause()
  expect_reports(reports_however_cut(sound), [(:bow, 80_000, 88_000)])
}

test "a whistle needs a pause on both sides" {
  set_time_limit(120s)
  sound = tune(:preen)[2800..] + pause() + tune(:stay) + pause() + tune(:flap)[..4000]
  expect_reports(reports_however_cut(sound), [(:stay, 13_200, 21_200)])
}

test "a whistle that starts in the first 0.3 s is ignored" {
  command = each(Command.all)
  expect reports_of(List.filled(4799, 0.0) + tune(command) + pause()) == []
  expect_reports(reports_of(silence(350ms) + tune(command) + pause()), [(command, 5600, 13_600)])
}

test "a restart drops half a whistle, and counts from zero again" {
  set_time_limit(120s)
  var stream = Stream.new()
  expect play(edit stream, samples_of(pause() + tune(:flap)[..4000])) == []
  stream.restart()

  sound = tune(:flap)[4000..] + pause() + tune(:bow) + pause()
  reports = reports_however_cut(sound, stream)
  expect_reports(reports, [(:bow, 12_000, 20_000)])
  expect reports == reports_of(sound)
}

test "a song's loudest phrase isn't obeyed" {
  set_time_limit(120s)
  loudest = each(Command.come, Command.flap, Command.preen)
  phrases = [Command.come, :stay, :flap, :bow, :preen].map(
    command => tune(command, amplitude: if command == loudest { 20_000.0 } else { 2000.0 })
  )
  expect reports_of(pause() + phrases.join(silence(200ms)) + pause()) == []
}

test "any stream gives the same reports, in order, however it's cut and after any restart" (
  seed: u32,
) {
  set_time_limit(120s)
  var rng = random.new(seed), sound = Sound()
  for _ in 0..2 {
    sound += silence(Duration.from_ms(rng.between(250, 500)))
    time = Duration.from_ms(rng.between(100, 300))
    sound += if rng.chance(0.8) {
      tune(Command.all[rng.below(6)], time)
    } else {
      noise(32_000, samples_in(time.float_seconds()))
    }
  }

  samples = samples_of(sound + silence(400ms))
  var stream = Stream.new()
  whole = play(edit stream, samples)
  expect every at in 1..whole.size { whole[at - 1].end <= whole[at].start }

  _ = play(edit stream, samples[..rng.below(samples.size)])
  stream.restart()
  var reports = List<Report>(), given = 0
  while given < samples.size {
    size = min(rng.below(600), samples.size - given)
    reports += play(edit stream, samples[given..][..size])
    given += size
  }

  expect reports == whole
}
