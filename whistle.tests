import math { tau }

// Plays each note for the same time. A note is in semitones above 1,000 Hz, and none is a rest.
fn play(notes: [Int?]) -> List<i16> {
  var recording = List<i16>(), phase = 0.0
  for note in notes {
    step = note.map(semitones => tau * 1000.0 * F64(2).pow(F64(semitones) / 12.0) / 16_000.0)
    for _ in 0..6400 / notes.size {
      phase = if step is some(radians) { phase + radians } else { 0.0 }
      recording.push(i16((9000.0 * phase.sin()).to_int_clamped(-9000, 9000)))
    }
  }

  recording
}

fn heard(notes: [Int?]) -> Command? {
  recording = play(notes)
  var listener = Listener.new(), narrow_listener = Listener.new(:narrow)
  command = listener.hear(recording)
  expect narrow_listener.hear(recording) == command
  command
}

test heard {
  [0, 1, 2, 3, 4, 5, 6, 7, 8]    => :come
  [8, 7, 6, 5, 4, 3, 2, 1, 0]    => :stay
  [0, 2, 4, 6, 8, 6, 4, 2, 0]    => :flap
  [8, 6, 4, 2, 0, 2, 4, 6, 8]    => :bow
  [9, 9, 9, none, 0, 0, 0]       => :chime
  [2, 5, 8, none, 3, 8, 7, 4, 1] => :preen

  [none]                         => none
  [5]                            => none
  [0, 12, 0, 12, 0, 12]          => none
}

test "one held note is never a command, in any key" {
  for semitones in -7..=18 { expect heard([semitones]) is none }
}

test winner {
  [0, 5, 2] => 1
  [3, 3, 4] => 2
  [4, 1, 4] => none
  [0, 0, 0] => none
}

test "every tune has a note or a rest for each slice" {
  for command in Command.all {
    expect command.tune.size == slice_count
    expect command.tune.bytes.all(mark => mark is '0'..='9' | 'a'..='f' | '.')
  }
}

test "the image holds 105,300 weights in 21,682 bytes" {
  expect parrot.load(rom).unpack() == template_layers()
  expect template_layers().sum(layer => layer.neurons.sum(neuron => neuron.weights.size)) == 105_300
  expect rom.size == 21_682
}
