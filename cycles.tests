import random
import ./plain

fn expect_plain_cycles(samples: [i16], background: Level) {
  steady = find_steady(samples, background)
  size = samples.size / slice_count
  for slice in 0..slice_count {
    expect (steady.counts[slice], steady.times[slice])
      == plain.steady_cycles(samples[slice * size..][..size], background)
  }
}

// The sizes go several times around the ring.
test "any sound has the plain version's cycles" (seed: u32) {
  var rng = random.new(seed)
  samples = plain.any_sound(edit rng, slice_count * rng.below(600))

  // A sample that's exactly at the background is neither low nor high.
  level = rng.choice(samples).map(sample => min(Int(sample).abs(), 32_767)) else 0
  expect_plain_cycles(samples, Level(if rng.chance(0.3) { level } else { level / 3 }))
}

test "the shortest cycles are all found, in slices of every size" {
  for size in 0..=2 * word_size + 1 {
    expect_plain_cycles(List.filled_by(slice_count * size, at => i16(at % 2 * 2 - 1)), 0)
  }
}

test "a low sample is remembered through whole words that are low or quiet" {
  filler = each(i16(-9), i16(0))
  cycle = [i16(-9)] + List.filled(3 * word_size, filler) + [i16(9)]
  expect_plain_cycles(List.filled_by(slice_count * 500, at => cycle[at % cycle.size]), 5)
}

test "the longest cycles are timed, on both sides of the limit of the lanes" {
  set_time_limit(120s)
  size = each(max_lane_time, max_lane_time + 1)
  var samples = List.filled(slice_count * size, i16(0))
  for start in [1, size / 2, size - 1, 2 * size - 1] {
    (samples[start - 1], samples[start]) = (-1, 1)
  }

  steady = find_steady(samples, 0)
  expect steady.counts[0] == 1 and steady.times[0] == size - 1 - size / 2
  expect steady.counts[1..].all(count => count == 0)
}

test "a clear tone is what the plain version says" (seed: u32) {
  var rng = random.new(seed)
  for _ in 0..20 {
    samples = plain.any_sound(edit rng, rng.below(129))
    level = Level(rng.choice(samples).map(sample => Int(sample).abs() / 2) else 0)
    expect is_clear_tone(samples, level, 5, 25) == plain.is_clear_tone(samples, level)
  }
}

// Takes the length of each cycle, in a block of 60 samples.
fn is_tone_of(lengths: List<Size>) -> Bool {
  var samples: List<i16> = [-9, 9]
  for length in lengths { samples.append(List.filled(length - 1, i16(-9)) + [i16(9)]) }
  samples.grow_to(60, 0)
  is_clear_tone(samples, 5, 5, 25)
}

test is_tone_of {
  []                    => false
  [10, 10, 10]          => true
  [10, 10, 9]           => false
  [10, 12, 10]          => true
  [10, 13, 12]          => false
  [5, 5, 5, 5, 5, 5]    => true
  [5, 5, 5, 5, 5, 5, 4] => false
  [25, 25]              => true
  [25, 26]              => false
}
