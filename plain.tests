// The slow and obvious arithmetic that the package has to match, and inputs to try it on. Nothing
// here calls the package.
import math
import random
import ./image { Neuron, PlainLayer }
import ./trits { Trit }

pub fn dot(weights: [Trit], inputs: [Int]) -> Int {
  var sum = 0
  for at, weight in weights { sum += Int(weight) * inputs[at] }
  sum
}

pub fn run(layers: [PlainLayer], inputs: [i16]) -> List<Int> {
  var values = inputs.map(input => Int(input))
  for position, layer in layers {
    fed = if position == 0 { values } else { values.map(value => min(max(value, 0), 32_767)) }
    values = layer.neurons.map(
      neuron => dot(neuron.weights, fed).floor_div(2.pow(layer.shift)) + neuron.bias
    )
  }

  values
}

fn cycle_starts(samples: [i16], background: Int) -> List<Int> {
  var starts = List<Int>(), was_low = false
  for at, sample in samples {
    if sample < -background { was_low = true }
    if was_low and sample > background {
      starts.push(at)
      was_low = false
    }
  }

  starts
}

// Returns how many of the samples' cycles are steady, and how long those last.
pub fn steady_cycles(samples: [i16], background: Int) -> (Int, Int) {
  starts = cycle_starts(samples, background)
  var count = 0, time = 0
  for at in 2..starts.size {
    length = starts[at] - starts[at - 1]
    if (length - (starts[at - 1] - starts[at - 2])).abs() <= 2 {
      count += 1
      time += length
    }
  }

  (count, time)
}

pub fn is_clear_tone(samples: [i16], background: Int) -> Bool {
  starts = cycle_starts(samples, background)
  lengths = List.filled_by(max(starts.size - 1, 0), at => starts[at + 1] - starts[at])
  (steady_count, _) = steady_cycles(samples, background)
  starts.size > 0
    and 2 * lengths.sum() >= samples.size
    and lengths.all(length => 5 <= length <= 25)
    and steady_count == max(lengths.size - 1, 0)
}

fn numbers(first: Int, end: Int) -> List<Int> { List.filled_by(end - first, at => first + at) }

fn starts_with_swell(loudness: [Int]) -> Bool {
  1.25 * F64(loudness[0]) < F64(loudness[(loudness.size - 1) / 8]) < 3.0 * F64(loudness[0])
}

// A recording, the loudness of each of its blocks, and a loudness that's just above any whine.
type Sound { samples: [i16], loudness: List<Int>, whine: Int }

fn Sound.new(samples: [i16]) -> Sound? {
  loudness = List.filled_by(samples.size / 128, block => {
    samples[block * 128..][..128].sum(sample => Int(sample).abs()) / 128
  })

  loudest = try loudness.max()
  ends = [loudness[0], loudness[loudness.size - 1]].sorted()
  is_all_whistle = starts_with_swell(loudness) and starts_with_swell(loudness.reversed())
  has_whine = 4 * ends[1] <= 5 * ends[0] and ends[1] * 9 / 8 < loudest / 3 and not is_all_whistle
  Sound { samples, loudness, whine: if has_whine { ends[1] * 9 / 8 } else { 0 } }
}

fn Sound.is_tone(self, block: Int) -> Bool {
  is_clear_tone(@samples[block * 128..][..128], @loudness[block] / 2)
}

// Lowers the background to half of any tone in these blocks. One at an end has to be further above
// the whine.
fn Sound.lowered(self, background: Int, blocks: [Int], at_ends: [Int]) -> Int {
  tones = blocks.filter(block => @loudness[block] / 2 > @whine and @is_tone(block))
    + at_ends.filter(block => @loudness[block] / 2 > 3 * @whine / 2 and @is_tone(block))
  min(background, tones.map(block => @loudness[block] / 2).min() else background)
}

// Its first and last blocks are above its background.
data Stretch { first: Int, last: Int, background: Int }

fn Sound.stretch_in(self, first: Int, last: Int, background: Int) -> Stretch? {
  loud = numbers(first, last + 1).filter(block => @loudness[block] > background)
  Stretch { first: try loud.min(), last: try loud.max(), background }
}

// Listens to every eighth block, and then next to each end for as long as that finds more.
fn Sound.every_tone(self, loud_background: Int) -> Stretch? {
  eighths = numbers(0, @loudness.size).filter(block => block % 8 == 0)
  var background = @lowered(loud_background, eighths, [])
  loop {
    found = try @stretch_in(0, @loudness.size - 1, background)
    if found.first == found.last { return found }
    background = @lowered(background, [], [found.first + 1, found.last - 1])
    if background == found.background { return found }
  }
}

// Whether it's steady up to this block, and has a much fainter tone within this many after it.
fn Sound.ends_after(self, block: Int, step: Int, size: Size) -> Bool {
  level = @loudness[block]
  (@loudness.get(block - step * size) else 0) <= 3 * level / 2
    and 3 * (@loudness.get(block + step * size) else level) < level
    and numbers(0, size + 1).any(away => {
      at = block + step * away
      @whine < @loudness[at] and 3 * @loudness[at] < level and @is_tone(at)
    })
}

// How far the whistle goes on one side, and the blocks that were listened to on the way.
data Side { end: Int, is_soft: Bool, listened: List<Int>, at_end: List<Int> }

// Goes from the loudest block to one end of every tone. It follows the blocks that are over a third
// of the whistle's volume, which can only fall slowly, is held through a soft end, and is forgotten
// after a long rest.
fn Sound.side(self, peak: Int, step: Int, within: Stretch, soft_size: Size) -> Side {
  size = within.last + 1 - within.first
  var end = peak, volume = 0, held_until = -1, is_soft = false, listened = List<Int>()
  for away in 0..=if step < 0 { peak - within.first } else { within.last - peak } {
    block = peak + away * step
    if (block - end).abs() * 5 > size { volume = @loudness[peak] }
    if 3 * @loudness[block] <= volume { continue }

    is_ending = @ends_after(block, step, soft_size)
    if away > held_until {
      volume = ((size - 7) * volume).ceil_div(size)
      if is_ending or block % 8 == 0 { listened.push(block) }
    }

    if is_ending { held_until = away + soft_size }
    (end, volume) = (block, max(volume, @loudness[block]))
    is_soft = away <= held_until and 2 * @loudness[block] < volume
  }

  Side { end, is_soft, listened, at_end: if end == peak or is_soft { [] } else { [end - step] } }
}

// Whether it's barely above the background for its first or its last twelfth.
fn Sound.is_faint(self, stretch: Stretch, at_start: Bool) -> Bool {
  size = (stretch.last + 1 - stretch.first) / 12 + 1
  first = if at_start { stretch.first } else { stretch.last + 1 - size }
  @loudness[first..][..size].all(level => 2 * level < 3 * stretch.background)
}

fn Sound.unless_faint(self, stretch: Stretch) -> Stretch? {
  if @is_faint(stretch, true) or @is_faint(stretch, false) { none } else { stretch }
}

// Returns what's drawn, with the level that its cycles have to pass as its background.
fn Sound.whistle(self) -> Stretch? {
  loudest = try @loudness.max()
  every_tone = try @every_tone(loudest / 3)
  if every_tone.background == loudest / 3 { return @unless_faint(every_tone) }

  peak = try @loudness.find(loudest)
  soft_size = min(@loudness.count(level => level > loudest / 3) / 4, 13)
  (before, after) = (@side(peak, -1, every_tone, soft_size), @side(peak, 1, every_tone, soft_size))
  background = @lowered(loudest / 3, before.listened + after.listened, before.at_end + after.at_end)
  whistle = try @stretch_in(before.end, after.end, background)

  left_out = [whistle.first - every_tone.first, every_tone.last - whistle.last]
  if (before.is_soft or after.is_soft) and left_out.all(size => size <= soft_size / 2) {
    return @unless_faint(every_tone)
  }

  if not before.is_soft and @is_faint(whistle, true) { return none }
  if not after.is_soft and @is_faint(whistle, false) { return none }
  if background <= every_tone.background { return whistle }
  Stretch { ..whistle, background: 5 * background / 4 }
}

pub fn features(recording: [i16]) -> List<i16> {
  var grid = List.filled(16 * 24, i16(0))
  Stretch { first, last, background } = Sound.new(recording)?.whistle() else return grid
  size = (last + 1 - first) * 128 / 16
  for slice in 0..16 {
    (count, time) = steady_cycles(recording[first * 128 + slice * size..][..size], background)
    clarity = 100 * time / size
    if clarity < 50 { continue }
    for band in 0..24 {
      if lowest_hertz(band) <= F64(16_000 * count / time) < lowest_hertz(band + 1) {
        grid[slice * 24 + band] = i16(clarity)
      }
    }
  }

  grid
}

fn lowest_hertz(band: Int) -> F64 { (700.0 * F64(2).pow((F64(band) - 0.5) / 12.0)).round() }

// Joins stretches of square waves, noise and silence, each of any length, pitch and volume.
pub fn any_sound(edit rng: random.Rng, size: Size) -> List<i16> {
  var sound = List<i16>()
  top_volume = 1 << rng.below(17)
  while sound.size < size {
    volume = if rng.chance(0.5) { top_volume } else { rng.below(top_volume) }
    period = 2.0 + rng.float() * if rng.chance(0.8) { 24.0 } else { 200.0 }
    noise_chance = if rng.chance(0.5) { 0.0 } else { rng.float().powi(3) }
    for at in 0..min(1 + rng.below(size), size - sound.size) {
      wave = if (math.tau * F64(at) / period).sin() > 0.0 { volume } else { -volume }
      sample = if rng.chance(noise_chance) { rng.below(2 * volume + 1) - volume } else { wave }
      sound.push(i16(sample.clamp(-32_768, 32_767)))
    }
  }

  sound
}

pub fn any_weights(edit rng: random.Rng, count: Size) -> List<Trit> {
  List.filled_by(count, _ => Trit(rng.below(3) - 1))
}

// Zeros are common enough that some whole groups are zero, and some have just one other input.
pub fn any_inputs(edit rng: random.Rng, count: Size) -> List<i16> {
  zero_chance = rng.float()
  List.filled_by(count, _ => {
    if rng.chance(zero_chance) { return i16(0) }
    match rng.below(5) {
      0 => i16(-32_768)
      1 => i16(32_767)
      2 => i16(rng.below(21) - 10)
      else => i16.wrap(rng.next())
    }
  })
}

// Returns a network of one to three layers.
pub fn any_layers(edit rng: random.Rng, max_width: Size = 12) -> List<PlainLayer> {
  widths = List.filled_by(2 + rng.below(3), _ => 1 + rng.below(max_width))
  List.filled_by(widths.size - 1, position => {
    biases = any_inputs(edit rng, widths[position + 1])
    neurons = biases.map(bias => Neuron { weights: any_weights(edit rng, widths[position]), bias })
    PlainLayer { neurons, shift: if rng.chance(0.2) { rng.below(32) } else { rng.below(3) } }
  })
}
