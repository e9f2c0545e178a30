import whistle { Command }
import ../demo/waves { Sound, shaped }
import ./sounds { answer_to, expect_reports, pause, reports_of, tune }

// It falls evenly in decibels to this fraction of its volume.
fn fading(command: Command, time: Duration, faintest: F64) -> Sound {
  pause() + shaped(tune(command, time), played => faintest.pow(played)) + pause()
}

test "a short whistle that fades to an eighth is obeyed in a recording" {
  set_time_limit(120s)
  command = each(Command.all)
  expect answer_to(fading(command, each(200ms, 270ms), 0.125)) == command
}

test "a short whistle that fades to a quarter over its second half is obeyed in a recording" {
  command = each(Command.all)
  sound = shaped(tune(command, 200ms), played => F64(0.25).pow(max(2.0 * played - 1.0, 0.0)))
  expect answer_to(pause() + sound + pause()) == command
}

test "a longer whistle may fade to an eighth in a stream, and to a twenty-fifth in a recording" {
  set_time_limit(120s)
  command = each(Command.all)
  time = each(500ms, 1s, 2s)
  sound = fading(command, time, 0.125)
  expect_reports(reports_of(sound), [(command, 8000, sound.size - 8000)])
  expect answer_to(sound) == command
  expect answer_to(fading(command, time, 0.04)) == command
}
