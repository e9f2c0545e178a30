// The plain waves that the tests' sounds are made of, and ways to shape and mix them.
import math { tau }
import ../whistle { Command, sample_rate }
import ./made_up

pub type Sound = List<F64>

pub fn rounded(number: F64) -> Int { number.round().to_int() else panic("it's finite") }

pub fn samples_in(seconds: F64) -> Size { Size(rounded(seconds * F64(sample_rate))) }

// It panics if the sound is too loud for a sample, so that no test clips by accident.
pub fn samples_of(sound: [F64]) -> List<i16> { sound.map(sample => i16(rounded(sample))) }

pub fn clipped(sound: [F64]) -> Sound { sound.map(sample => sample.clamp(-32_768.0, 32_767.0)) }

pub fn sine(hertz: F64, amplitude: F64, at: Int) -> F64 {
  amplitude * (tau * hertz / F64(sample_rate) * F64(at)).sin()
}

pub fn tone(hertz: F64, amplitude: F64, size: Size) -> Sound {
  List.filled_by(size, at => sine(hertz, amplitude, at))
}

// A sine wave of amplitude 1. Its pitch is a function of the fraction that has been played, and is
// in semitones above `hertz`, or none in a rest.
pub fn sweep(hertz: F64, size: Size, pitch: fn(F64) -> F64?) -> Sound {
  var phase = 0.0
  List.filled_by(size, at => {
    semitones = pitch(F64(at) / F64(size)) else return 0.0
    phase += tau * hertz * (semitones / 12.0).exp2() / F64(sample_rate)
    phase.sin()
  })
}

// A command, at amplitude 1. Its lowest note is `key` semitones above `hertz`, and its highest is
// `span` semitones above that.
pub fn whistled(command: Command, hertz: F64, size: Size, span: F64, key: F64 = 0.0) -> Sound {
  sweep(hertz, size, played => key + span * (try made_up.height_of(command, played)))
}

pub fn scaled(sound: [F64], volume: F64) -> Sound { sound.map(sample => volume * sample) }

// Its volume is a function of the fraction that has been played.
pub fn shaped(sound: [F64], volume: fn(F64) -> F64) -> Sound {
  List.filled_by(sound.size, at => sound[at] * volume(F64(at) / F64(sound.size)))
}

// Its volume rises evenly from zero over `rise` samples, and falls evenly to zero over `fall`.
pub fn ramped(sound: [F64], rise: F64, fall: F64) -> Sound {
  List.filled_by(sound.size, at => {
    sound[at] * min(min(F64(at) / rise, F64(sound.size - at) / fall), 1.0)
  })
}

// Adds the other sound to the start of this one, which has to be at least as long.
pub fn add(edit sound: [F64], other: [F64], volume: F64 = 1.0) {
  for at, sample in other { sound[at] += volume * sample }
}

pub fn add_tone(edit sound: [F64], hertz: F64, amplitude: F64) {
  for at, edit sample in sound { sample += sine(hertz, amplitude, at) }
}
