// Plain sounds to make streams of, and ways to play them to the parrot.
import math { tau }
import random
import whistle { Command, Listener, Report, Stream, Volume }
import ../demo/made_up

pub type Sound = List<F64>

pub fn samples_in(time: Duration) -> Size { 16 * time.ms() }

pub fn silence(time: Duration) -> Sound { List.filled(samples_in(time), 0.0) }

pub fn pause() -> Sound { silence(500ms) }

// It spans some semitones up from `low`, which is in hertz.
pub fn tune(
  command: Command,
  time: Duration = 500ms,
  amplitude: F64 = 6000.0,
  span: F64 = 9.0,
  low: F64 = 1000.0,
) -> Sound {
  size = samples_in(time)
  var phase = 0.0
  List.filled_by(size, at => {
    height = made_up.height_of(command, F64(at) / F64(size)) else return 0.0
    phase += tau * low * (span * height / 12.0).exp2() / 16_000.0
    amplitude * phase.sin()
  })
}

pub fn tone(hertz: F64, amplitude: F64, size: Size) -> Sound {
  List.filled_by(size, at => amplitude * (tau * hertz * F64(at) / 16_000.0).sin())
}

pub fn noise(amplitude: Int, size: Size) -> Sound {
  var rng = random.new(1)
  List.filled_by(size, _ => F64(rng.between(-amplitude, amplitude)))
}

// It's as long as the first sound.
pub fn mixed(sound: [F64], other: [F64]) -> Sound {
  List.filled_by(sound.size, at => sound[at] + other[at])
}

// Its volume is a function of the fraction that has been played.
pub fn shaped(sound: [F64], volume: fn(F64) -> F64) -> Sound {
  List.filled_by(sound.size, at => sound[at] * volume(F64(at) / F64(sound.size)))
}

// Its volume rises evenly from zero over this time, and falls evenly to zero over as long.
pub fn with_ends(sound: [F64], time: Duration) -> Sound {
  part = F64(samples_in(time)) / F64(sound.size)
  shaped(sound, played => min(min(played, 1.0 - played) / part, 1.0))
}

// Returns a sound of this length, which is silent but for the part that begins at `start`.
pub fn placed(part: [F64], start: Duration, length: Duration) -> Sound {
  silence(start) + part + List.filled(samples_in(length - start) - part.size, 0.0)
}

pub fn echo_of(sound: [F64], volume: F64, delay: Duration) -> Sound {
  silence(delay) + sound.map(sample => volume * sample)
}

pub fn samples_of(sound: [F64]) -> List<i16> {
  sound.map(sample => i16(sample.round().to_int() else panic("it's finite")))
}

pub fn answer_to(sound: [F64]) -> Command? {
  var listener = Listener.new()
  listener.hear(samples_of(sound))
}

pub fn play(edit stream: Stream, samples: [i16]) -> List<Report> {
  var reports = List<Report>()
  stream.listen(samples, report => reports.push(report))
  reports
}

pub fn reports_of(sound: [F64], least_volume: Volume = 0) -> List<Report> {
  var stream = Stream.new(least_volume: least_volume)
  play(edit stream, samples_of(sound))
}

// Plays it as one piece, and expects the same reports from smaller ones with empty ones between.
pub fn reports_however_cut(sound: [F64], stream: Stream = Stream.new()) -> List<Report> {
  samples = samples_of(sound)
  var uncut = copy stream
  whole = play(edit uncut, samples)
  for size in [1, 127, 256] {
    var cut = copy stream, reports = List<Report>()
    for piece in samples.chunks(size) { reports += play(edit cut, piece) + play(edit cut, []) }
    expect reports == whole
  }

  whole
}

// Takes each command with its start and end, which may be off by `slack`.
pub fn expect_reports(reports: [Report], expected: [(Command, Int, Int)], slack: Duration = 30ms) {
  expect reports.map(report => report.command) == expected.map(report => report.0)
  for at, (_, start, end) in expected {
    expect max((reports[at].start - start).abs(), (reports[at].end - end).abs())
      <= samples_in(slack)
  }
}
