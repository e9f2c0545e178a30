// Boils each 8 ms of a stream down to its loudness and its pitch, which take 4 bytes instead
// of 256.
import ./pitch { block_size, longest_cycle, sample_rate, shortest_cycle }

// An amplitude, which is how high a wave rises. A block's loudness is instead its mean magnitude,
// which for a sine is 2 / pi of that.
pub type Volume = Int where 0 <= it <= 32_767

// Its pitch is 0 unless it's a clear tone. It's quiet if it's under the least volume.
pub data Block { loudness: u16 = 0, hertz: Hertz = 0, is_quiet: Bool = false }

pub type Hertz = u16 where it < 1 << 15

pub fn Block.is_tone(self) -> Bool { @hertz > 0 }

// A block in 4 bytes. At 6, a stream's blocks wouldn't fit its 4 KB.
pub type Packed { loudness: u16, hertz_and_quiet: u16 }

pub fn Block.packed(self) -> Packed {
  claim result.unpacked() == self

  Packed { loudness: @loudness, hertz_and_quiet: 2 * @hertz + u16(@is_quiet) }
}

pub fn Packed.unpacked(self) -> Block {
  Block { loudness: @loudness, hertz: @hertz_and_quiet / 2, is_quiet: @hertz_and_quiet % 2 == 1 }
}

type Tap = i16 where -1024 <= it <= 1024

// A band-pass filter, in 2,048ths, that was fitted by least squares. It passes 700 to 2,650 Hz to
// within 5%. It stops an offset entirely, all but a thousandth of 50 or 60 Hz hum, and most of any
// noise over 3,600 Hz. It has no feedback, so it doesn't ring after a knock.
const taps: [Tap; overlap + 1] = [
  30, 16, 5, 9, 19, 18, 5, -2, 2, -1, -22, -39, -29, -16, -45, -103, -115, -51, -7, -93, -248, -245,
  60, 497, 710, 497, 60,
  -245, -248, -93, -7, -51, -115, -103, -45, -16, -29, -39, -22, -1, 2, -2, 5, 18, 19, 9, 5, 16, 30,
]

// The filter also reads this many samples from before a block.
pub const overlap = 48
pub const window_size = overlap + block_size

type Wave = [i16; block_size]

// Measures the block at the end of this window of the stream.
pub simd fn measure(window: [i16], least_volume: Volume = 0) -> Block {
  require window.size == window_size
  claim if stays_under(window, least_volume) { result.is_quiet }
  claim if least_volume == 0 { not result.is_quiet }

  // Overtones can make a wave louder than a sine that rises as high.
  rises_enough = window.any(sample => Int(sample.abs()) >= least_volume)
  wave = band_pass(window)
  loudness = pitch.loudness(wave, 0)
  Block {
    loudness: u16(loudness),
    hertz: pitch_of(wave, loudness / 2) else 0,
    is_quiet: not (rises_enough and reaches(wave, least_volume)),
  }
}

pub spec fn stays_under(samples: [i16], volume: Volume) -> Bool {
  every sample in samples { -volume < sample < volume }
}

// In samples. It holds a cycle of the lowest tone.
const part_size = 32

// Whether any part of the wave is as loud as a sine of this amplitude. The whole block's mean would
// cut off a whistle's first and last blocks, which it only partly fills.
inline fn reaches(wave: Wave, volume: Volume) -> Bool {
  for start in 0..block_size by part_size {
    // The filter rounds toward zero, which takes a half from each sample.
    var total = u32(part_size / 2)
    for k in 0..part_size { total += wave[start + k].abs() }

    // A sine's mean magnitude is 2 / pi of its amplitude. This asks for 5% more, since an echo can
    // add to a whistle.
    if 3 * Int(total) >= 2 * part_size * volume { return true }
  }

  false
}

inline fn band_pass(window: [i16]) -> Wave {
  var sums = [i32(0); block_size]
  for at, tap in taps {
    samples = window[at..][..block_size]
    for k in 0..block_size { sums[k] += i32(tap) * i32(samples[k]) }
  }

  // A shriek that was clipped comes out louder than it went in, so it's clipped again.
  var wave = [i16(0); block_size]
  for k in 0..block_size { wave[k] = i16((sums[k] / 2048).clamp(-32_768, 32_767)) }
  wave
}

// Cycles are timed to this fraction of a sample, since a block has too few for errors to even out.
const ticks_per_sample = 16

// In samples. A tone's whole cycles take up this much of a block.
const min_tone_size = 80

// In samples. Filtered noise is somewhat like itself over any shorter time.
const min_lag = 12

// Returns the pitch in hertz, if the wave is a clear tone. A cycle starts when the wave rises
// through zero, on its way from under `-margin` to over `margin`.
fn pitch_of(wave: Wave, margin: Int) -> Hertz? {
  var count = -1, first_start = 0, last_start = 0, rise = 0, was_low = false
  for at in 1..block_size {
    (before, sample) = (Int(wave[at - 1]), Int(wave[at]))
    was_low |= before < -margin
    if before < 0 <= sample {
      rise = ticks_per_sample * at - ticks_per_sample * sample / (sample - before)
    }

    if not (was_low and sample > margin) { continue }

    count += 1
    if count == 0 { first_start = rise }
    last_start = rise
    was_low = false
  }

  // If a block that's half silent were a tone, a cuckoo's short rest could vanish from the grid.
  ticks = last_start - first_start
  if count < 1 or ticks < min_tone_size * ticks_per_sample { return none }

  period = ticks / count
  if not (shortest_cycle <= period / ticks_per_sample <= longest_cycle) { return none }

  lag = ((min_lag * ticks_per_sample).round_up(period) + ticks_per_sample / 2) / ticks_per_sample
  if repeats(wave, lag) { u16(sample_rate * ticks_per_sample * count / ticks) } else { none }
}

// Whether the wave's correlation with itself, this many samples later, is over a half.
fn repeats(wave: Wave, lag: Size) -> Bool {
  var product = 0, energy = 0
  for at in lag..block_size {
    (earlier, later) = (Int(wave[at - lag]), Int(wave[at]))
    product += earlier * later
    energy += earlier * earlier + later * later
  }

  4 * product > energy
}
