// Which tunes are commands, and which are ignored.
import random
import whistle { Command, Listener }
import ../demo/clean
import ../demo/made_up
import ../demo/waves { Sound, samples_of, scaled, sweep, tone }
import ./sounds {
  answer_to, expect_reports, notes_of, pause, reports_however_cut, reports_of, silence, tune,
}

fn heard(notes: [Int?]) -> Command? {
  recording = samples_of(notes_of(notes))
  var listener = Listener.new(), wide_listener = Listener.new(:wide)
  command = listener.hear(recording)
  expect wide_listener.hear(recording) == command
  command
}

test heard {
  [0, 1, 2, 3, 4, 5, 6, 7, 8]    => :come
  [8, 7, 6, 5, 4, 3, 2, 1, 0]    => :stay
  [0, 2, 4, 6, 8, 6, 4, 2, 0]    => :flap
  [8, 6, 4, 2, 0, 2, 4, 6, 8]    => :bow
  [9, 9, 9, none, 0, 0, 0]       => :chime
  [2, 5, 8, none, 3, 8, 7, 4, 1] => :preen

  [none]                         => none
  [5]                            => none
  [0, 12, 0, 12, 0, 12]          => none
}

test "one held note is never a command, in any key" {
  for semitones in -7..=18 { expect heard([semitones]) is none }
}

// Half a second of one note. It's sharp by a number of semitones, which is a function of the
// fraction that has been played.
fn held_note(hertz: F64, sharpness: fn(F64) -> F64) -> Sound {
  scaled(sweep(hertz, 8000, played => sharpness(played)), 6000.0)
}

test "a held note that strays by half a semitone and comes back isn't a flap or a bow" {
  (hertz, drift) = each((1420.0, 0.5), (1460.0, -0.5))
  expect answer_to(held_note(hertz, time => drift * (1.0 - (2.0 * time - 1.0).abs()))) is none
}

test "a note that stays within 1.8 semitones is ignored, whatever its shape" (seed: u32) {
  set_time_limit(120s)
  var rng = random.new(seed)
  shape = Command.all[rng.below(Command.all.size)]
  hertz = made_up.between(edit rng, 700.0, 2400.0)
  drift = made_up.between(edit rng, 0.0, 1.8)
  note = held_note(hertz, time => drift * (made_up.height_of(shape, time) else 0.5))
  expect answer_to(note) is none
}

test "a note that stays within 1.8 semitones is ignored in a stream, whatever its shape" {
  set_time_limit(120s)
  expect reports_of(pause() + tune(each(Command.all), span: each(0.5, 1.8)) + pause()) == []
}

fn answer_in_silence(sound: [F64]) -> Command? {
  answer_to(silence(500ms) + sound + silence(500ms))
}

// Half a second that falls by some semitones to this pitch, and rests between two percentages of
// its length.
fn answer_to_cuckoo(hertz: F64, fall: F64, rest_start: Size, rest_end: Size) -> Command? {
  var sound = held_note(hertz, time => if 100.0 * time < F64(rest_start) { fall } else { 0.0 })
  sound[80 * rest_start..80 * rest_end].fill(0.0)
  answer_in_silence(sound)
}

test "a cuckoo's call with a small fall or a short first note isn't taken for stay" {
  (hertz, fall, rest_start, rest_end) =
    each((1000.0, 3.0, 42, 55), (1000.0, 4.0, 35, 45), (1200.0, 5.0, 30, 45))
  expect answer_to_cuckoo(hertz, fall, rest_start, rest_end) is none | some(:chime)
}

test "any clean cuckoo's call is chime or is ignored" (seed: u32) {
  set_time_limit(120s)
  var listener = Listener.new(), rng = random.new(seed)
  expect listener.hear(clean.cuckoo(edit rng)) is none | some(:chime)
}

test "a fall of 5 to 13 semitones is chime in two notes, and stay in a glide" {
  fall = each(5.0, 9.0, 13.0)
  expect answer_to_cuckoo(1000.0, fall, 42, 55) == :chime
  expect answer_in_silence(held_note(1000.0, time => fall * (1.0 - time))) == :stay
}

test "a held note is ignored, and a small cuckoo's call is chime or is ignored" {
  set_time_limit(120s)
  sound = pause() + tone(1200.0, 6000.0, 8000) + pause() + tune(:chime, span: 3.0) + pause()
  reports = reports_however_cut(sound)
  expect_reports(reports, if reports.is_empty() { [] } else { [(:chime, 24_000, 32_000)] })
}

test "a whistle that's mostly below or above the range is ignored" {
  set_time_limit(120s)
  sound = pause() + tune(each(Command.all), low: each(400.0, 2200.0)) + pause()
  expect answer_to(sound) is none
  expect reports_of(sound) == []
}
