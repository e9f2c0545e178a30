// Times the cycles of a wave, in 16 slices at once.
//
// A cycle starts when the wave rises above the background, having been as far below zero. So noise
// around a zero crossing doesn't count as extra cycles.
import masks
import cpu/simd512

pub const slice_count = 16

// A cycle is steady if its length is within this many samples of the one before.
const max_jitter = 2

pub type Level = i16 where it >= 0

// For each slice, how many cycles were steady, and how many samples those took.
pub data Steady {
  counts: [Int; slice_count] = [0; slice_count],
  times: [Int; slice_count] = [0; slice_count],
}

// Whether each cycle took a sample at least, and no slice's took more than `size` in all.
pub spec fn Steady.fits_in(self, size: Int) -> Bool {
  every slice in 0..slice_count { 0 <= @counts[slice] <= @times[slice] <= size }
}

// A word has a bit for each of this many samples, with the earliest in its lowest bit.
const word_size = 32

// The longest slice whose times fit the lanes below. It's from a recording of 17 minutes.
const max_lane_time = 1 << 20

// Cuts the samples into equal slices, and times each one's cycles.
pub fn find_steady(samples: [i16], background: Level) -> Steady {
  require samples.size % slice_count == 0
  claim result.fits_in(samples.size / slice_count + word_size)
  claim never panics

  size = samples.size / slice_count
  if word_size <= size <= max_lane_time { return side_by_side(samples, size, background) }

  var steady = Steady {}
  for slice in 0..slice_count {
    (count, time) = one_by_one(samples[slice * size..][..size], background)
    (steady.counts[slice], steady.times[slice]) = (count, time)
  }

  steady
}

// Goes a sample at a time, so it works on a slice of any size. Returns its count and its time.
fn one_by_one(samples: [i16], background: Level) -> (Int, Int) {
  claim 0 <= result.0 <= result.1 <= samples.size
  claim never panics

  var count = 0, time = 0
  var cycle_start: Int? = none, last_length: Int? = none, was_low = false
  for at, sample in samples {
    invariant 0 <= count <= time
      and if cycle_start is some(start) { time <= start < at } else { time == 0 }

    if sample < -background { was_low = true }
    if not (was_low and sample > background) { continue }

    if cycle_start is some(start) {
      length = at - start
      if last_length is some(last) and (length - last).abs() <= max_jitter {
        count += 1
        time += length
      }

      last_length = length
    }

    cycle_start = at
    was_low = false
  }

  (count, time)
}

// Whether the samples are one clear tone: their cycles fill at least half of them, and every one is
// steady and has from `shortest` to `longest` samples. Noise is turned down within a few cycles.
pub fn is_clear_tone(samples: [i16], background: Level, shortest: Size, longest: Size) -> Bool {
  var first_start: Size? = none, last_start: Size = 0, last_length: Int? = none, was_low = false
  for at, sample in samples {
    was_low |= sample < -background
    if not (was_low & (sample > background)) { continue }

    if first_start is none {
      first_start = at
    } else {
      length = at - last_start
      if not (shortest <= length <= longest) { return false }
      if last_length is some(last) and (length - last).abs() > max_jitter { return false }
      last_length = length
    }

    last_start = at
    was_low = false
  }

  first_start is some(start) and 2 * (last_start - start) >= samples.size
}

// A word for each slice.
type Words = [u32; slice_count]

// The words that mark the low and the high samples are stored a slice at a time. Loading them as a
// vector stalls if they were only just stored, so they wait in a ring for this many steps.
const marks_delay = 2
const ring_size = 4

// Each slice has a lane, and they all go a word at a time. Each step marks one word, finds the
// starts in an earlier one and times those of the one before that. The three jobs don't wait for
// each other, so the processor overlaps them.
simd fn side_by_side(samples: [i16], size: Size, background: Level) -> Steady {
  require word_size <= size <= max_lane_time, samples.size == slice_count * size
  claim result.fits_in(size + word_size)
  claim never panics

  simd512.enable()
  var lows: [Words; ring_size] = [[0; slice_count]; ring_size], highs = copy lows
  var next_starts = Starts {}, timer = Timer {}
  word_count = size.ceil_div(word_size)
  for step in 0..=word_count + marks_delay {
    // The timer goes through the words in order, so its totals can't overflow.
    invariant timer.is_before(max(step - marks_delay - 1, 0) * word_size)

    if step < word_count {
      // A last word that's short is read from further back, so that it stays inside its slice.
      at = min(step * word_size, size - word_size)
      for slice in 0..slice_count {
        part = samples[slice * size + at..][..word_size]
        lows[step % ring_size][slice] = masks.bitmask_x32(k => part[k] < -background)
        highs[step % ring_size][slice] = masks.bitmask_x32(k => part[k] > background)
      }
    }

    starts = next_starts
    word = step - marks_delay
    if 0 <= word < word_count {
      overlap = max(0, (word + 1) * word_size - size)
      next_starts.advance(lows[word % ring_size], highs[word % ring_size], overlap)
    }

    if word > 0 { timer.add(starts, (word - 1) * word_size) }
  }

  var steady = Steady {}
  for k in 0..slice_count { steady.counts[k] = timer.counts[k] }
  for k in 0..slice_count { steady.times[k] = timer.times[k] }
  steady
}

type StartCount = Int where 0 <= it <= word_size

// The samples of one word at which cycles start.
type Starts {
  bits: Words = [0; slice_count],

  // The most that any slice has.
  most: StartCount = 0,

  // It's 1 if the wave has been low since it was last high, at the end of the word.
  was_low: Words = [0; slice_count],
}

// Moves on to the next word, leaving out as many of its first samples as the last word had too.
inline fn Starts.advance(edit self, lows: Words, highs: Words, overlap: Int) {
  require 0 <= overlap < word_size

  // In this sum, a low sample starts a carry, which runs on until a high one stops it. That leaves
  // the high one's bit set.
  for k in 0..slice_count {
    low = (lows[k] >> overlap) | @was_low[k]
    high = highs[k] >> overlap
    @bits[k] = (low +% ~high) & high
    @was_low[k] = if low > high { 1 } else { 0 }
  }

  var most = u32(0)
  for k in 0..slice_count { most = max(most, u32(@bits[k].count_ones())) }
  @most = StartCount(most)
}

// A slice's first cycle is taken to start this long before the slice. So it's far longer than any
// real one, and neither it nor the next is steady.
const long_ago = 2 * max_lane_time
const max_length = 2 * long_ago

// These are in samples.
type Start = i32 where -long_ago <= it <= max_lane_time + word_size
type Length = i32 where -max_length <= it <= max_length

// Each slice's last cycle, and its steady ones so far.
type Timer {
  last_start: [Start; slice_count] = [-long_ago; slice_count],
  last_length: [Length; slice_count] = [0; slice_count],
  counts: [i32; slice_count] = [0; slice_count],
  times: [i32; slice_count] = [0; slice_count],
}

// Whether every cycle so far started before this sample.
spec fn Timer.is_before(self, at: Int) -> Bool {
  every k in 0..slice_count {
    is_lane_before(@last_start[k], @last_length[k], @counts[k], @times[k], at)
  }
}

// The steady cycles don't overlap, so they can't take longer than the time up to the last start.
spec fn is_lane_before(last_start: Int, last_length: Int, count: Int, time: Int, at: Int) -> Bool {
  0 <= count <= time
    and if last_start < 0 {
      last_start == -long_ago and last_length == 0 and time == 0
    } else {
      time <= last_start < at
    }
}

// Times the cycles that start in the word at `at`. Each pass takes one from every slice that has
// any left.
inline fn Timer.add(edit self, starts: Starts, at: Size) {
  require at <= max_lane_time
  proved require @is_before(at)
  claim @is_before(at + word_size)
  claim never panics

  var left = copy starts.bits, count = [i32(0); slice_count], time = [i32(0); slice_count]
  for pass in 0..starts.most {
    // This shows that the sum can't overflow, so it needs no guard.
    invariant every k in 0..slice_count { -pass * max_length <= time[k] <= pass * max_length }
    invariant @counts == old @counts and @times == old @times
    invariant every k in 0..slice_count { 0 <= count[k] <= pass }
    invariant every k in 0..slice_count {
      is_lane_before(
        @last_start[k],
        @last_length[k],
        @counts[k] + count[k],
        @times[k] + time[k],
        at + left[k].trailing_zeros(),
      )
    }

    var steady_length: [Length; slice_count] = [0; slice_count]
    for k in 0..slice_count {
      has_start = left[k] != 0
      start = Start(i32(at) + i32(left[k].trailing_zeros()))
      length: Length = start - @last_start[k]
      is_steady = has_start & ((length - @last_length[k]).abs() <= max_jitter)
      count[k] += if is_steady { 1 } else { 0 }
      steady_length[k] = if is_steady { length } else { 0 }
      @last_length[k] = if has_start { length } else { @last_length[k] }
      @last_start[k] = if has_start { start } else { @last_start[k] }
      left[k] &= left[k] -% 1
    }

    for k in 0..slice_count { time[k] += steady_length[k] }
  }

  for k in 0..slice_count { @counts[k] += count[k] }
  for k in 0..slice_count { @times[k] += time[k] }
}
