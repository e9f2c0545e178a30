// Listens to a microphone's samples as they come.

part of whistle

// A whistled command. Its start and end are counted in samples from the stream's beginning.
pub data Report { command: Command, start: Int, end: Int }

// An amplitude, from 0 to 32,767.
pub type Volume = blocks.Volume

// All that's kept between the pieces of a stream.
pub type Stream {
  listener: Listener,
  finder: Finder,
  least_volume: Volume,

  // The block that's being filled, after the end of the one before.
  window: List<i16>,
  filled: Size = overlap,

  // Every report since the stream began. It takes no memory.
  reports: ProofOnly<List<Report>> = proof_only([]),
} where window.size == window_size, filled < window_size
  claim @finder.is_following()
  claim every report in @reports { report.start < report.end <= @finder.earliest * block_size }

  // Reported whistles come in order, and never overlap.
  claim every at in 1..@reports.size { @reports[at - 1].end <= @reports[at].start }

// Allocates all the memory that it will ever need. `vectors` is as for `Listener.new`. Sound that's
// quieter than `least_volume` counts as silence.
pub fn Stream.new(vectors: Vectors = :narrow, least_volume: Volume = 0) -> Stream {
  claim result.least_volume == least_volume and (least_volume == 0 or result.is_hushed())

  empty_stream(Listener.new(vectors), least_volume)
}

fn empty_stream(take listener: Listener, least_volume: Volume) -> Stream {
  Stream { listener, finder: Finder.new(), least_volume, window: List.filled(window_size, 0) }
}

// Drops any unreported whistle, and begins a new stream in the same memory, with the same least
// volume.
pub fn Stream.restart(edit self) {
  claim identical(self, empty_stream(old @listener, old @least_volume))
  claim @least_volume == 0 or @is_hushed()
  claim never allocates
  claim never panics

  @reports = proof_only([])
  @finder.restart()
  @window.fill(0)
  @filled = overlap
}

// Takes the stream's next samples, at `sample_rate`, and calls `obey` for each command whose
// closing pause they complete.
pub fn Stream.listen(edit self, piece: [i16], obey: fn(Report)) {
  claim identical(self, (old self).after(piece))
  claim @least_volume == old @least_volume

  // From its start or a restart, it reports nothing until a sample reaches the least volume.
  claim if (old self).is_hushed() and stays_under(piece, @least_volume) {
    @is_hushed() and @reports == old @reports
  }

  for sample in piece {
    if @add(sample) is some(report) { obey(report) }
  }
}

// The stream, with all of its reports, once it has been given these samples.
spec fn Stream.after(self, samples: [i16]) -> Stream {
  last = samples.last() else return self
  @after(samples[..samples.size - 1]).with_sample(last)
}

// This is only for `after`, which can't make a call that edits its argument.
fn Stream.with_sample(take self, sample: i16) -> Stream {
  _ = @add(sample)
  self
}

// It makes no difference where a stream is cut into pieces.
internal proof fn cuts_are_ignored(stream: Stream, samples: [i16], cut: Size) {
  require cut <= samples.size
  claim identical(stream.after(samples[..cut]).after(samples[cut..]), stream.after(samples))

  if cut < samples.size { cuts_are_ignored(stream, samples[..samples.size - 1], cut) }
}

// Whether nothing that it remembers reached the least volume.
spec fn Stream.is_hushed(self) -> Bool {
  @finder.is_hushed() and stays_under(@window, @least_volume)
}

inline fn Stream.add(edit self, sample: i16) -> Report? {
  claim @least_volume == old @least_volume
  claim if (old self).is_hushed() and -@least_volume < sample < @least_volume {
    @is_hushed() and result is none
  }

  claim @reports == if result is some(report) { old @reports + [report] } else { old @reports }

  // No report starts in the first 0.3 s, or is of over 2.5 s.
  claim if result is some(report) { report.start >= 4800 and report.end - report.start <= 40_000 }
  claim never allocates
  claim never panics
  claim terminates

  @window[@filled] = sample
  if @filled + 1 == window_size { return @end_block() }
  @filled += 1
  none
}

fn Stream.end_block(edit self) -> Report? {
  block = blocks.measure(@window, @least_volume)
  @window.copy_items(block_size, 0, overlap)
  @filled = overlap

  found = try @finder.add(block)
  report = Report {
    command: try @listener.command_of(found, @finder),
    start: found.whistle.first * block_size,
    end: found.whistle.end * block_size,
  }

  @reports = proof_only(@reports + [report])
  report
}

fn Listener.command_of(edit self, found: Found, source: Finder) -> Command? {
  proved require source.holds(found)
  claim never panics

  var grid = [i16(0); feature_count]
  source.draw(found.whistle, edit grid)
  has_doubt = found.every_tone != found.whistle
  @command_in(edit grid, found, has_doubt, (span, edit wider) => source.draw(span, edit wider))
}
