// A much fainter echo neither loses a command nor is obeyed as one.
import whistle { Command }
import ./sounds {
  answer_to, echo_of, expect_obeyed, expect_reports, heeded, mixed, pause, reports_however_cut,
  reports_of, silence, softly, tune,
}

test "a recorded whistle is obeyed in spite of an echo" {
  command = each(Command.all)
  (volume, delay) = each((0.1, 150ms), (0.2, 100ms))
  direct = silence(500ms) + tune(command) + silence(500ms)
  expect answer_to(mixed(direct, echo_of(direct, volume, delay))) == command
}

test "a whistle with soft ends is obeyed in spite of an echo" {
  set_time_limit(120s)
  (command, ends, delay) =
    each((Command.flap, 100ms, 150ms), (Command.bow, 100ms, 150ms), (Command.flap, 50ms, 300ms))
  dry = softly(tune(command), ends)
  expect_obeyed(mixed(dry, echo_of(dry, 0.25, delay)), command, ends)
}

test "an echo that outlasts the pause isn't obeyed" {
  set_time_limit(120s)
  command = each(Command.all)
  sound = pause() + tune(command) + silence(1200ms)
  echo = echo_of(sound, 0.25, each(500ms, 680ms))
  expect_reports(reports_of(mixed(sound, echo)), [(command, 8000, 16_000)])
}

test "the end of a second faint echo isn't obeyed" {
  set_time_limit(120s)
  (near, faint, far) = each((250ms, 0.05, 700ms), (340ms, 0.04, 680ms))
  dry = pause() + tune(:preen) + silence(2s)
  sound = mixed(mixed(dry, echo_of(dry, 0.2, near)), echo_of(dry, faint, far))
  expect_reports(reports_however_cut(sound), [(:preen, 8000, 16_000)])
}

test "a far fainter flap after a preen and a pause is obeyed, with or without an echo" {
  set_time_limit(120s)
  dry = pause() + tune(:preen) + silence(400ms) + tune(:flap, amplitude: 300.0) + pause()
  expect_reports(reports_however_cut(mixed(dry, echo_of(dry, each(0.0, 0.2), 250ms))), [
    (:preen, 8000, 16_000),
    (:flap, 22_400, 30_400),
  ])
}

test "a late echo under the least volume isn't obeyed" {
  set_time_limit(120s)
  dry = pause() + tune(:come) + silence(1500ms)
  sound = mixed(dry, echo_of(dry, 0.1, 1s))
  expect_reports(heeded(sound), [(:come, 8000, 16_000)])
  expect_reports(reports_however_cut(sound), [(:come, 8000, 16_000), (:come, 24_000, 32_000)])
}
