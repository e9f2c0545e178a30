// Made-up recordings, in place of a microphone. The tunes are described here afresh, and not taken
// from the network's templates, and each recording has its own key, span, pace, wobble and noise.
import math { tau }
import random
import ../whistle { Command, sample_rate }

// A straight slide in pitch. Its times are fractions of the whistle's length, and its heights are
// fractions of the whistle's span. There's silence wherever a tune has no glide.
type Glide { start: F64, end: F64, from: F64, to: F64 }

fn glide(start: F64, end: F64, from: F64, to: F64) -> Glide { Glide { start, end, from, to } }

fn glides(command: Command) -> List<Glide> {
  match command {
    :come => [glide(0.0, 1.0, 0.0, 1.0)]
    :stay => [glide(0.0, 1.0, 1.0, 0.0)]
    :flap => [glide(0.0, 0.5, 0.0, 1.0), glide(0.5, 1.0, 1.0, 0.0)]
    :bow => [glide(0.0, 0.5, 1.0, 0.0), glide(0.5, 1.0, 0.0, 1.0)]
    :chime => [glide(0.0, 0.42, 1.0, 1.0), glide(0.55, 1.0, 0.0, 0.0)]
    :preen => [glide(0.0, 0.3, 0.0, 1.0), glide(0.42, 0.65, 0.1, 1.0), glide(0.65, 1.0, 1.0, 0.0)]
  }
}

// Returns a command's height at this time, or none in a rest.
pub fn height_of(command: Command, time: F64) -> F64? { height_at(glides(command), time) }

// A whistle's volume at its start, its middle and its end, and the most that the noise around it
// may have. They're fractions of its full volume, and it goes between them evenly in decibels.
pub data Volumes { start: F64 = 1.0, middle: F64 = 1.0, end: F64 = 1.0, noise: F64 = 0.3 }

pub fn Volumes.at(self, time: F64) -> F64 {
  edge = if time < 0.5 { @start } else { @end }
  @middle * (edge / @middle).pow((2.0 * time - 1.0).abs())
}

pub fn command(edit rng: random.Rng, command: Command, volumes: Volumes = Volumes {}) -> List<i16> {
  record(edit rng, glides(command), volumes)
}

// Sounds that the parrot should ignore.
pub type Distraction = hiss | one_note | trill

pub fn distraction(
  edit rng: random.Rng,
  kind: Distraction,
  volumes: Volumes = Volumes {},
) -> List<i16> {
  tune: List<Glide> = match kind {
    :hiss => []
    :one_note => [glide(0.0, 1.0, 0.5, 0.5)]
    :trill =>
      List.filled_by(8, at => glide(F64(at) / 8.0, F64(at + 1) / 8.0, F64(at % 2), F64(at % 2)))
  }

  record(edit rng, tune, volumes)
}

// The pitch is worked out once for this many samples.
const step_size = 32

// One cycle, indexed by the top 8 bits of a phase.
const sine =
  List.filled_by(256, at => ((tau * F64(at) / 256.0).sin() * 1024.0).to_int_clamped(-1024, 1024))

pub fn between(edit rng: random.Rng, low: F64, high: F64) -> F64 {
  low + (high - low) * rng.float()
}

fn scaled(volume: Int, factor: F64) -> Int {
  (F64(volume) * factor).to_int() else panic("it's finite")
}

fn record(edit rng: random.Rng, tune: [Glide], volumes: Volumes) -> List<i16> {
  // Pitches are in semitones above 700 Hz.
  span = between(edit rng, 5.0, 13.0)
  key = between(edit rng, 0.0, 23.0 - span)
  wobble = between(edit rng, 0.0, 0.5)
  wobble_cycles = between(edit rng, 2.0, 5.0)
  hurry = between(edit rng, -0.2, 0.2)

  // It lasts 0.4 to 0.8 s, with up to 0.1 s of background on each side.
  lead = rng.below(50)
  length = rng.between(200, 400)
  step_count = lead + length + rng.below(50)

  volume = rng.between(1000, 20_000)
  noise_volume = scaled(volume * rng.below(30) / 100, volumes.noise / 0.3)

  var recording = List.filled(step_count * step_size, i16(0)), phase = u32(0)
  for step in 0..step_count {
    elapsed = F64(step - lead) / F64(length)
    time = elapsed + hurry * elapsed * (1.0 - elapsed)

    var phase_step = u32(0), tone_volume = 0
    if height_at(tune, time) is some(height) {
      semitones = key + span * height + wobble * (tau * wobble_cycles * time).sin()
      cycles_per_sample = 700.0 * (semitones / 12.0).exp2() / F64(sample_rate)
      phase_step = u32((cycles_per_sample * F64(1 << 32)).to_int() else panic("it's finite"))
      tone_volume = scaled(volume, volumes.at(elapsed))
    }

    // Each random number makes the noise for eight samples.
    for at in step * step_size..(step + 1) * step_size by 8 {
      noise = rng.next().le_bytes()
      for k in 0..8 {
        phase +%= phase_step
        tone = (tone_volume * sine[phase >> 24]) >> 10
        recording[at + k] = i16(tone + ((noise_volume * (Int(noise[k]) - 128)) >> 7))
      }
    }
  }

  recording
}

fn height_at(tune: [Glide], time: F64) -> F64? {
  slide = try tune.first_where(slide => slide.start <= time < slide.end)
  slide.from + (slide.to - slide.from) * (time - slide.start) / (slide.end - slide.start)
}
