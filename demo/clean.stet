// Made-up tunes with a silent rest, and with no wobble or noise.
import random
import ../whistle { sample_rate }
import ./made_up { between }
import ./waves { samples_of, sweep }

// Two held notes, high and then low, with a rest of at least a tenth of the whistle. Most fall only
// a little, as a real cuckoo does, and some go beyond the parrot's range.
pub fn cuckoo(edit rng: random.Rng) -> List<i16> {
  var low = between(edit rng, -2.0, 23.0)
  var high = between(edit rng, low, if rng.chance(0.8) { low + 6.0 } else { 36.0 })

  // A note that's halfway between two bands is heard now in one, and now in the other.
  if rng.chance(0.3) { (low, high) = (low.floor() + 0.5, high.floor() + 0.5) }

  rest = any_rest(edit rng, 0.1 + 0.4 * rng.float().powi(4))
  record(edit rng, rest, time => if time < rest.start { high } else { low })
}

// An even fall of 5 to 13 semitones, with a break of up to 15% of the whistle.
pub fn broken_glide(edit rng: random.Rng) -> List<i16> {
  span = between(edit rng, 5.0, 13.0)
  high = between(edit rng, span, 23.0)
  length = between(edit rng, 0.0, 0.15)
  rest = any_rest(edit rng, length)
  record(edit rng, rest, time => high - span * time)
}

// Its times are fractions of the whistle's length.
type Rest { start: F64, end: F64 }

// It leaves at least a quarter of the whistle on each side.
fn any_rest(edit rng: random.Rng, length: F64) -> Rest {
  start = between(edit rng, 0.25, 0.75 - length)
  Rest { start, end: start + length }
}

// It lasts 0.2 to 0.8 s, with up to 0.1 s of silence on each side. The pitch is in semitones above
// 700 Hz, and is a function of the fraction that has been played.
fn record(edit rng: random.Rng, rest: Rest, pitch: fn(F64) -> F64) -> List<i16> {
  size = rng.between(sample_rate / 5, 4 * sample_rate / 5)
  lead = rng.below(sample_rate / 10)
  volume = between(edit rng, 1000.0, 20_000.0)

  wave = sweep(700.0, size, time => if rest.start <= time < rest.end { none } else { pitch(time) })
  var sound = List.filled(lead + size + rng.below(sample_rate / 10), 0.0)
  waves.add(edit sound[lead..], wave, volume)
  samples_of(sound.map(sample => sample.trunc()))
}
