// Plain sounds to make recordings and streams of, and ways to play them to the parrot.
import random
import whistle { Command, Listener, Report, Stream, Volume }
import ../demo/waves { Sound, rounded, samples_in, samples_of, scaled, sweep }

fn size_of(time: Duration) -> Size { samples_in(time.float_seconds()) }

pub fn silence(time: Duration) -> Sound { List.filled(size_of(time), 0.0) }

pub fn pause() -> Sound { silence(500ms) }

// It spans some semitones up from `low`, which is in hertz.
pub fn tune(
  command: Command,
  time: Duration = 500ms,
  amplitude: F64 = 6000.0,
  span: F64 = 9.0,
  low: F64 = 1000.0,
) -> Sound {
  scaled(waves.whistled(command, low, size_of(time), span), amplitude)
}

pub fn beep(hertz: F64, amplitude: F64, time: Duration) -> Sound {
  waves.tone(hertz, amplitude, size_of(time))
}

pub fn noise(amplitude: Int, size: Size) -> Sound {
  var rng = random.new(1)
  List.filled_by(size, _ => F64(rng.between(-amplitude, amplitude)))
}

// It's as long as the first sound.
pub fn mixed(take sound: Sound, other: [F64]) -> Sound {
  heard = other[..sound.size]
  waves.add(edit sound, heard)
  sound
}

// Its volume rises evenly from zero over this time, and falls evenly to zero over as long.
pub fn with_ends(sound: [F64], time: Duration) -> Sound {
  waves.ramped(sound, F64(size_of(time)), F64(size_of(time)))
}

// Returns a sound of this length, which is silent but for the part that begins at `start`.
pub fn placed(part: [F64], start: Duration, length: Duration) -> Sound {
  silence(start) + part + List.filled(size_of(length - start) - part.size, 0.0)
}

pub fn echo_of(sound: [F64], volume: F64, delay: Duration) -> Sound {
  silence(delay) + scaled(sound, volume)
}

pub fn answer_to(sound: [F64]) -> Command? {
  var listener = Listener.new()
  listener.hear(samples_of(sound))
}

pub fn play(edit stream: Stream, samples: [i16]) -> List<Report> {
  var reports = List<Report>()
  stream.listen(samples, report => reports.push(report))
  reports
}

pub fn reports_of(sound: [F64], least_volume: Volume = 0) -> List<Report> {
  var stream = Stream.new(least_volume: least_volume)
  play(edit stream, samples_of(sound))
}

// Plays it as one piece, and expects the same reports from smaller ones with empty ones between.
pub fn reports_however_cut(sound: [F64], stream: Stream = Stream.new()) -> List<Report> {
  samples = samples_of(sound)
  var uncut = copy stream
  whole = play(edit uncut, samples)
  for size in [1, 127, 256] {
    var cut = copy stream, reports = List<Report>()
    for piece in samples.chunks(size) { reports += play(edit cut, piece) + play(edit cut, []) }
    expect reports == whole
  }

  whole
}

// Takes each command with its start and end, which may be off by `slack`.
pub fn expect_reports(reports: [Report], expected: [(Command, Int, Int)], slack: Duration = 30ms) {
  expect reports.map(report => report.command) == expected.map(report => report.0)
  for at, (_, start, end) in expected {
    expect max((reports[at].start - start).abs(), (reports[at].end - end).abs()) <= size_of(slack)
  }
}

// Plays each note for the same time. A note is in semitones above 1,000 Hz, and none is a rest.
pub fn notes_of(notes: [Int?]) -> Sound {
  wave =
    sweep(1000.0, 6400, played => { F64(try notes[rounded((played * F64(notes.size)).floor())]) })

  scaled(wave, 9000.0)
}

pub fn heeded(sound: [F64], least_volume: Volume = 2000) -> List<Report> {
  reports_however_cut(sound, Stream.new(least_volume: least_volume))
}

// Puts a whistle of 0.5 s, with soft ends, from 1 s to 1.5 s of a sound of 2.5 s.
pub fn softly(whistled: [F64], ends: Duration) -> Sound {
  placed(with_ends(whistled, ends), 1s, 2500ms)
}

// Expects both ways to obey a whistle that was placed by `softly`.
pub fn expect_obeyed(sound: [F64], command: Command, ends: Duration) {
  expect_reports(reports_however_cut(sound), [(command, 16_000, 24_000)], ends)
  expect answer_to(sound) == command
}

pub fn every_command() -> Sound {
  pause() + Command.all.flat_map(command => tune(command) + pause())
}
