// Times the cycles of a wave, in 16 slices at once.
//
// A cycle starts when the wave rises above the background, having been as far below zero. So noise
// around a zero crossing doesn't count as extra cycles.
import hint
import masks
import cpu/simd512

pub const slice_count = 16

// A cycle is steady if its length is within this many samples of the one before.
const max_jitter = 2

pub type Level = i16 where it >= 0

// For each slice, how many cycles were steady, and how many samples those took.
pub data Steady {
  counts: [Int; slice_count] = [0; slice_count],
  times: [Int; slice_count] = [0; slice_count],
}

// A word has a bit for each of this many samples, with the earliest in its lowest bit.
const word_size = 32

// The longest slice whose times fit the lanes below. It's from a recording of 17 minutes.
const max_lane_time = 1 << 20

// Cuts the samples into equal slices, and times each one's cycles.
pub fn find_steady(samples: [i16], background: Level) -> Steady {
  require samples.size % slice_count == 0

  size = samples.size / slice_count
  if word_size <= size <= max_lane_time {
    side_by_side(samples, size, background)
  } else {
    one_by_one(samples, size, background)
  }
}

// Goes a sample at a time, so it works on slices of any size.
fn one_by_one(samples: [i16], size: Size, background: Level) -> Steady {
  hint.no_inline()
  var steady = Steady {}
  for slice in 0..slice_count {
    var cycle_start: Int? = none, last_length: Int? = none, was_low = false
    for at, sample in samples[slice * size..][..size] {
      if sample < -background { was_low = true }
      if not (was_low and sample > background) { continue }

      if cycle_start is some(start) {
        length = at - start
        if last_length is some(last) and (length - last).abs() <= max_jitter {
          steady.counts[slice] += 1
          steady.times[slice] += length
        }

        last_length = length
      }

      cycle_start = at
      was_low = false
    }
  }

  steady
}

// A word for each slice.
type Words = [u32; slice_count]

// Words are stored one at a time and loaded as a vector, which stalls if they were only just
// stored. So this many of each slice's are made before any is used.
const batch_size = 8

// Each slice has a lane, and they all go a word at a time.
simd fn side_by_side(samples: [i16], size: Size, background: Level) -> Steady {
  require word_size <= size <= max_lane_time, samples.size == slice_count * size

  simd512.enable()
  var timer = Timer {}
  var lows: [Words; batch_size] = [[0; slice_count]; batch_size]
  var highs: [Words; batch_size] = [[0; slice_count]; batch_size]
  for batch_start in 0..size by batch_size * word_size {
    word_count = min(batch_size, (size - batch_start).ceil_div(word_size))
    for word in 0..word_count {
      // A last word that's short is read from further back, so that it stays inside its slice.
      at = min(batch_start + word * word_size, size - word_size)
      for slice in 0..slice_count {
        part = samples[slice * size + at..][..word_size]
        lows[word][slice] = masks.bitmask_x32(k => part[k] < -background)
        highs[word][slice] = masks.bitmask_x32(k => part[k] > background)
      }
    }

    for word in 0..word_count {
      at = batch_start + word * word_size
      overlap = max(0, at + word_size - size)
      timer.add(at, without_first(lows[word], overlap), without_first(highs[word], overlap))
    }
  }

  var steady = Steady {}
  for k in 0..slice_count { steady.counts[k] = timer.counts[k] }
  for k in 0..slice_count { steady.times[k] = timer.times[k] }
  steady
}

inline fn without_first(words: Words, count: Int) -> Words {
  require 0 <= count < word_size

  var rest: Words = [0; slice_count]
  for k in 0..slice_count { rest[k] = words[k] >> count }
  rest
}

// A slice's first cycle is taken to start this long before the slice. So it's far longer than any
// real one, and neither it nor the next is steady.
const long_ago = 2 * max_lane_time

// These are in samples.
type Start = i32 where -long_ago <= it <= max_lane_time + word_size
type Length = i32 where -2 * long_ago <= it <= 2 * long_ago

// What `one_by_one` keeps in its variables, for each slice.
type Timer {
  was_low: Words = [0; slice_count],
  last_start: [Start; slice_count] = [-long_ago; slice_count],
  last_length: [Length; slice_count] = [0; slice_count],
  counts: [i32; slice_count] = [0; slice_count],
  times: [i32; slice_count] = [0; slice_count],
}

// Takes the next word of each slice, as masks of the samples that are low and that are high.
inline fn Timer.add(edit self, at: Size, lows: Words, highs: Words) {
  require at <= max_lane_time

  // In this sum, a low sample starts a carry, which runs on until a high one stops it. That leaves
  // the high one's bit set.
  var starts: Words = [0; slice_count]
  for k in 0..slice_count {
    low = lows[k] | @was_low[k]
    starts[k] = (low +% ~highs[k]) & highs[k]
    @was_low[k] = if low > highs[k] { 1 } else { 0 }
  }

  // Each pass takes one start from every lane that has any left. A start needs a low sample and a
  // high one, so at most half of the bits are set.
  var count = [i32(0); slice_count], time = [i32(0); slice_count]
  for pass in 0..word_size / 2 {
    invariant every k in 0..slice_count { -pass * 2 * long_ago <= time[k] <= pass * 2 * long_ago }

    var steady_length: [Length; slice_count] = [0; slice_count]
    for k in 0..slice_count {
      has_start = starts[k] != 0
      start = Start(i32(at) + i32(starts[k].trailing_zeros()))
      length: Length = start - @last_start[k]
      is_steady = has_start & ((length - @last_length[k]).abs() <= max_jitter)
      count[k] += if is_steady { 1 } else { 0 }
      steady_length[k] = if is_steady { length } else { 0 }
      @last_length[k] = if has_start { length } else { @last_length[k] }
      @last_start[k] = if has_start { start } else { @last_start[k] }
      starts[k] &= starts[k] -% 1
    }

    for k in 0..slice_count { time[k] += steady_length[k] }
    if masks.bitmask_x16(k => starts[k] != 0) == 0 { break }
  }

  for k in 0..slice_count { @counts[k] += count[k] }
  for k in 0..slice_count { @times[k] += time[k] }
}
