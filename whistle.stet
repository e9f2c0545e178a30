// The parrot's own network, which recognizes six whistled commands in any key.
//
// It's made from templates, with no training. Each hidden neuron listens for one command, in one
// key and with one span from its lowest note to its highest. Each output adds up one command's
// neurons.

pub module

part stream

import ./blocks { overlap, stays_under, window_size }
import ./extents { Found, Span }
import ./finder { Finder }
import ./parrot { Neuron, PlainLayer, Runner, Trit, Vectors }
import ./pitch { block_size }
import ./runner { value_in }

pub const sample_rate = pitch.sample_rate

// A grid of features has a cell for each band of pitch in the first slice of time, and so on.
pub const slice_count = pitch.slice_count
pub const band_count = pitch.band_count
pub const feature_count = pitch.feature_count

// Fills a grid of `feature_count` cells with a recording's tune, for use with a network of your
// own.
pub fn features(recording: [i16], edit grid: [i16]) {
  require grid.size == feature_count
  claim never panics
  claim terminates
  claim if recording.all(sample => sample == 0) { grid.all(cell => cell == 0) }

  _ = pitch.features(recording, edit grid)
}

// A tune has a character for each slice of time. A hex digit is a height, from the tune's lowest
// note (0) to its highest (f), and a dot is a rest.
pub table Command | tune: Str {
  come            | "0123456789abcdef"  // A rise.
  stay            | "fedcba9876543210"  // A fall.
  flap            | "13579bdffdb97531"  // Up, and then down.
  bow             | "eca8642002468ace"  // Down, and then up.
  chime           | "fffffff..0000000"  // A cuckoo's call.
  preen           | "258be..37bfc9741"  // A wolf whistle.
}

const top_height = 15

// In semitones. A whistle whose span is between two of these is close enough to one of them.
const spans = [6, 9, 12]

// A neuron stays silent unless a whistle gets this percentage of a perfect match. Much lower,
// and one held note would pass for a wolf whistle, whose quick glides make its template broad.
const min_match = 70

// The network's image. It's worked out as the program is built, and lies in its read-only data.
pub const rom: List<u8> = parrot.pack(template_layers()) catch _ { panic("the templates fit") }

fn template_layers() -> List<PlainLayer> {
  var templates = List<Neuron>(), owners = List<Command>()
  for command in Command.all {
    for span in spans {
      for lowest_band in 0..band_count - span {
        templates.push(template(command.tune, lowest_band, span))
        owners.push(command)
      }
    }
  }

  totals =
    Command.all.map(command => Neuron { weights: owners.map(owner => Trit(Int(owner == command))) })

  [PlainLayer { neurons: templates }, PlainLayer { neurons: totals }]
}

// Any tone in a rest counts against the template, so those slices keep their weights of -1.
fn template(tune: Str, lowest_band: Int, span: Int) -> Neuron {
  var weights: List<Trit> = List.filled(feature_count, -1), note_count = 0
  for slice in 0..slice_count {
    (low, high) = heights_passed(tune, slice) else continue
    note_count += 1
    low_band = lowest_band + (low * span + top_height / 2) / top_height
    high_band = lowest_band + (high * span + top_height / 2) / top_height
    for band in 0..band_count {
      weights[slice * band_count + band] = weight_for(max(low_band - band, band - high_band))
    }
  }

  // A clear tone puts 100 in its cell, so a perfect match is 100 for each note.
  Neuron { weights, bias: i16(-min_match * note_count) }
}

// How a tone counts, by the number of bands between it and the tune.
fn weight_for(distance: Int) -> Trit {
  if distance <= 1 { 1 } else if distance == 2 { 0 } else { -1 }
}

// Returns the lowest and highest heights that a tune glides through in a slice, or none in a rest.
fn heights_passed(tune: Str, slice: Int) -> (Int, Int)? {
  middle = try height_at(tune, slice)
  start = (middle + (height_at(tune, slice - 1) else middle)) / 2
  end = (middle + (height_at(tune, slice + 1) else middle)) / 2
  (min(middle, min(start, end)), max(middle, max(start, end)))
}

fn height_at(tune: Str, slice: Int) -> Int? { Int(try (try tune.get(slice)).to_digit(16)) }

// Recognizes commands. It holds the network's working memory, so make one and keep it.
pub type Listener { runner: Runner }
  where runner.network.input_count == feature_count, runner.network.output_count == Command.all.size

// `:wide` is quicker on a processor with AVX-512, and takes more stack, as for `Runner.new`.
pub fn Listener.new(vectors: Vectors = :narrow) -> Listener {
  network = parrot.load(rom) catch _ { panic("the image was just packed") }
  Listener { runner: Runner.new(network, vectors) }
}

// Returns the command in a recording of one whistle, or none if it isn't clearly one of them. The
// samples are at `sample_rate`, and centered on zero.
pub fn Listener.hear(edit self, recording: [i16]) -> Command? {
  claim never allocates
  claim never panics
  claim terminates
  claim if recording.all(sample => sample == 0) { result is none }

  // The parrot only obeys a tune, and only with the command that the network scores highest.
  claim if result is some(command) {
    has_tune(grid_of(recording)) and (old self).scores_highest(grid_of(recording), Int(command))
  }

  var grid = [i16(0); feature_count]
  source = try pitch.features(recording, edit grid)
  @command_in(edit grid, source.found, source.has_doubt, (span, edit wider) => {
    pitch.draw(recording, span, source.faint_level, edit wider)
  })
}

// Returns the command in a whistle's grid, from a recording or a stream. If the grid leaves out
// faint tones, `has_doubt` is true, and `draw` fills it again from wider spans, with those in.
inline fn Listener.command_in(
  edit self,
  edit grid: [i16],
  found: Found,
  has_doubt: Bool,
  draw: fn(Span, edit [i16]),
) -> Command? {
  var scores = [i32(0); Command.all.size]
  best = try @judge(grid, edit scores)
  best_score = scores[best]
  is_unclear = has_doubt and found.any_wider(span => {
    draw(span, edit grid)
    @runner.run(grid, edit scores)
    has_rival(scores, best, best_score)
  })

  if is_unclear { none } else { Command.all[best] }
}

// Scores the grid, and returns the position of the command that it clearly shows, if any.
inline fn Listener.judge(edit self, grid: [i16], edit scores: [i32]) -> Size? {
  @runner.run(grid, edit scores)
  best = try winner(scores)
  if is_one_note(grid) { return none }

  // Two notes that are close together lie near enough to a glide to match its template.
  if Command.all[best] is not :chime and is_cuckoo_call(grid) { return none }
  best
}

// This is only for the claim of `hear`, which can't make a call that edits its argument.
fn grid_of(recording: [i16]) -> [i16; feature_count] {
  var grid = [i16(0); feature_count]
  _ = pitch.features(recording, edit grid)
  grid
}

// Whether the grid has tones that are at least three semitones apart.
spec fn has_tune(grid: [i16]) -> Bool {
  any low in 0..band_count {
    has_band(grid, low) and any high in low + 3..band_count { has_band(grid, high) }
  }
}

spec fn has_band(grid: [i16], band: Int) -> Bool {
  any at, cell in grid { at % band_count == band and cell > 0 }
}

spec fn Listener.scores_highest(self, grid: [i16], output: Int) -> Bool {
  layers = @runner.network.contents()
  last = layers.size - 1
  0 <= output < layers[last].neurons.size
    and value_in(layers, grid, last, output) > 0
    and every other in 0..layers[last].neurons.size {
      other == output or value_in(layers, grid, last, other) < value_in(layers, grid, last, output)
    }
}

// In bands. A template forgives a band or two of error, so a held note that strays this far can
// match one.
const max_drift = 2

// Without `simd`, it adds nearly 400 bytes to the stack of `hear`.
simd fn is_one_note(grid: [i16]) -> Bool {
  require grid.size == feature_count
  claim result or has_tune(grid)

  var clearest = [i16(0); band_count]
  for slice in 0..slice_count {
    invariant every k in 0..band_count {
      clearest[k] == 0 or (clearest[k] > 0 and has_band(grid, k))
    }

    for band in 0..band_count {
      clearest[band] = max(clearest[band], grid[slice * band_count + band])
    }
  }

  lowest = clearest.find_where(cell => cell > 0) else return true
  clearest[min(lowest + max_drift + 1, band_count)..].all(cell => cell == 0)
}

// Whether the grid is just a held note, a rest, and a lower held note.
simd fn is_cuckoo_call(grid: [i16]) -> Bool {
  require grid.size == feature_count

  for slice in 1..slice_count - 1 {
    at = slice * band_count
    if grid[at..][..band_count].any(cell => cell > 0) { continue }
    high = held_band(grid[..at]) else continue
    low = held_band(grid[at..]) else continue
    if high > low { return true }
  }

  false
}

// Returns the lowest band that has a tone in these slices, if they're one held note. That may be
// in two bands, since its pitch may lie between them.
fn held_band(slices: [i16]) -> Int? {
  var lowest = band_count, highest = -1
  for at, cell in slices {
    if cell > 0 {
      (lowest, highest) = (min(lowest, at % band_count), max(highest, at % band_count))
    }
  }

  if highest - lowest is 0 | 1 { lowest } else { none }
}

// Whether another command has over half of the best one's score. An echo or a whine can add up
// to another tune by chance, but seldom matches it that well.
fn has_rival(scores: [i32], best: Size, best_score: Int) -> Bool {
  for at, score in scores {
    if at != best and 2 * Int(score) > best_score { return true }
  }

  false
}

// Returns the position of the score that's above zero and above all the others, if there is one.
fn winner(scores: [i32]) -> Size? {
  claim if result is some(at) { at < scores.size }
  claim every at in 0..scores.size {
    (result == at)
      == (scores[at] > 0
        and every other in 0..scores.size { other == at or scores[other] < scores[at] })
  }

  top = try scores.max()
  if top <= 0 or scores.count(score => score == top) > 1 { return none }
  scores.find(top)
}
