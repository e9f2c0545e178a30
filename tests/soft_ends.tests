import whistle { Command }
import ../demo/waves { Sound, tone }
import ./sounds {
  answer_to, beep, echo_of, expect_reports, mixed, placed, reports_however_cut, tune, with_ends,
}

// It's from 1 s to 1.5 s.
fn softly(whistled: [F64], ends: Duration) -> Sound {
  placed(with_ends(whistled, ends), 1s, 2500ms)
}

fn faint_beep(hertz: F64, start: Duration, time: Duration) -> Sound {
  placed(beep(hertz, 1500.0, time), start, 2500ms)
}

fn expect_obeyed(sound: [F64], command: Command, ends: Duration) {
  expect_reports(reports_however_cut(sound), [(command, 16_000, 24_000)], ends)
  expect answer_to(sound) == command
}

test "a faint beep doesn't make a rise with soft ends into flap" {
  set_time_limit(120s)
  (ends, hertz, time) = each((100ms, 1200.0, 200ms), (50ms, 1000.0, 100ms))
  expect_obeyed(mixed(softly(tune(:come), ends), faint_beep(hertz, 1600ms, time)), :come, ends)
}

test "a faint beep doesn't make a held note with soft ends into come" {
  set_time_limit(120s)
  sound = mixed(softly(tone(1500.0, 6000.0, 8000), 100ms), faint_beep(1800.0, 1550ms, 200ms))
  expect reports_however_cut(sound) == []
  expect answer_to(sound) is none
}

test "a whistle with soft ends is obeyed in spite of an echo" {
  set_time_limit(120s)
  (command, ends, delay) =
    each((Command.flap, 100ms, 150ms), (Command.bow, 100ms, 150ms), (Command.flap, 50ms, 300ms))
  dry = softly(tune(command), ends)
  expect_obeyed(mixed(dry, echo_of(dry, 0.25, delay)), command, ends)
}
