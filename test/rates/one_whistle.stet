// Made-up sounds of one clear whistle, of any length and key, and the tones that go beside it.
import random
import whistle { Command, Report, sample_rate }
import ./rooms { any_command, often_extreme }
import ./trials { Mistakes, Take, Trial }
import ../../demo/made_up { between }
import ../../demo/waves { Sound, add, ramped, samples_in, shaped }

// It has 2,000 takes, and `record` is given a command for each.
pub fn trial(
  name: Str,
  take record: fn(edit random.Rng, Command) -> Take,
  allowed: Mistakes,
) -> Trial {
  Trial(name, 2000, record_any(_, record), allowed)
}

fn record_any(edit rng: random.Rng, record: fn(edit random.Rng, Command) -> Take) -> Take {
  command = any_command(edit rng)
  record(edit rng, command)
}

// In seconds.
pub fn any_length(edit rng: random.Rng) -> F64 {
  0.2 * F64(10).pow(often_extreme(edit rng, 0.0, 1.0))
}

pub fn soft_tune(edit rng: random.Rng, command: Command, amplitude: F64) -> Sound {
  seconds = any_length(edit rng)
  steady = tune(edit rng, command, seconds, _ => amplitude)
  softened(edit rng, steady)
}

// Each end takes up to 0.1 s, and up to a fifth of the sound. Half of them take all of that.
pub fn softened(edit rng: random.Rng, sound: [F64]) -> Sound {
  longest = F64(min(samples_in(0.1), sound.size / 5))
  ends = List.filled_by(2, _ => min(between(edit rng, 1.0, 2.0 * longest), longest))
  ramped(sound, ends[0], ends[1])
}

// Its amplitude is a function of the fraction that has been played.
pub fn tune(
  edit rng: random.Rng,
  command: Command,
  seconds: F64,
  amplitude: fn(F64) -> F64,
) -> Sound {
  span = often_extreme(edit rng, 5.0, 13.0)
  key = between(edit rng, 0.0, 23.0 - span)
  shaped(waves.whistled(command, 700.0, samples_in(seconds), span, key), amplitude)
}

// In samples. It leaves room for a pause beyond anything that's added.
const margin = 5 * sample_rate / 4

// Puts the sound between two pauses. It may start anywhere in a block.
pub fn alone(edit rng: random.Rng, command: Command, whistled: [F64]) -> Take {
  start = margin + rng.below(1024)
  Take {
    sound: List.filled(start, 0.0) + whistled + List.filled(margin, 0.0),
    whistles: [Report { command, start, end: start + whistled.size }],
  }
}

// Puts the other sound before or after the whistle, with a gap in seconds that may be negative.
pub fn beside(
  edit rng: random.Rng,
  command: Command,
  whistled: [F64],
  other: [F64],
  gap: F64,
) -> Take {
  var played = alone(edit rng, command, whistled)
  Report { start, end, .. } = played.whistles[0]
  apart = samples_in(gap.abs()) * if gap < 0.0 { -1 } else { 1 }
  at = if rng.chance(0.5) { end + apart } else { start - apart - other.size }
  add(edit played.sound[at..], other)
  played
}
