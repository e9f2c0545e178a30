// Listens to a microphone's samples as they come.

part of whistle

// A whistled command. Its start and end are counted in samples from the stream's beginning.
pub data Report { command: Command, start: Int, end: Int }

// All that's kept between the pieces of a stream.
pub type Stream {
  listener: Listener,
  finder: Finder,

  // The block that's being filled, after the end of the one before.
  window: List<i16>,
  filled: Size = overlap,
} where window.size == window_size, filled < window_size

// Allocates all the memory that it will ever need. `vectors` is as for `Listener.new`.
pub fn Stream.new(vectors: Vectors = :narrow) -> Stream {
  Stream {
    listener: Listener.new(vectors),
    finder: Finder.new(),
    window: List.filled(window_size, 0),
  }
}

// Drops any unreported whistle, and begins a new stream in the same memory.
pub fn Stream.restart(edit self) {
  claim never allocates

  @finder.restart()
  @window.fill(0)
  @filled = overlap
}

// Takes the stream's next samples, at `sample_rate`, and calls `obey` for each command whose
// closing pause they complete.
pub fn Stream.listen(edit self, piece: [i16], obey: fn(Report)) {
  for sample in piece {
    if @add(sample) is some(report) { obey(report) }
  }
}

inline fn Stream.add(edit self, sample: i16) -> Report? {
  claim never allocates

  @window[@filled] = sample
  if @filled + 1 == window_size { return @end_block() }
  @filled += 1
  none
}

fn Stream.end_block(edit self) -> Report? {
  block = blocks.measure(@window)
  @window.copy_items(block_size, 0, overlap)
  @filled = overlap

  found = try @finder.add(block)
  Report {
    command: try @listener.command_in(found, @finder),
    start: found.whistle.first * block_size,
    end: found.whistle.end * block_size,
  }
}

// It has the same rules as `Listener.hear`.
fn Listener.command_in(edit self, found: Found, source: Finder) -> Command? {
  var grid = [i16(0); feature_count], scores = [i32(0); Command.all.size]
  source.draw(found.whistle, edit grid)
  best = try @judge(grid, edit scores)
  best_score = scores[best]
  is_unclear = source.any_wider_grid(found, edit grid, wider => {
    @runner.run(wider, edit scores)
    has_rival(scores, best, best_score)
  })

  if is_unclear { none } else { Command.all[best] }
}
