// Plays the parrot many made-up sounds, and compares its answers with the whistles that were in
// them.
import parallel
import random
import whistle { Command, Listener, Report, Stream, Volume, sample_rate }
import ../../demo/waves { Sound, samples_of }

// A sound, the whistles in it that should be obeyed, and the stream's least volume.
pub data Take {
  sound: Sound,
  whistles: List<Report>,
  least_volume: Volume = 0,

  // The amplitudes of its faintest and loudest tunes, if a trial goes by those.
  faintest: F64 = 0.0,
  loudest: F64 = 0.0,
}

pub data Mistakes {
  // Whistles that `hear` ignored, and those that a stream didn't report.
  unheard: Int = 0,
  missed: Int = 0,

  // Commands that nobody whistled.
  wrong: Int = 0,

  // Reports that are off by over 30 ms, and those that take over 0.5 s.
  misplaced: Int = 0,
  late: Int = 0,
}

// For a kind of mistake that a trial doesn't limit.
pub const unlimited = Int.max_value()

// The limits of a trial that doesn't ask where a report is, or when it comes.
pub fn untimed(unheard: Int = 0, missed: Int = 0, wrong: Int = 0) -> Mistakes {
  Mistakes { unheard, missed, wrong, misplaced: unlimited, late: unlimited }
}

pub fn Mistakes.are_within(self, allowed: Mistakes) -> Bool {
  @unheard <= allowed.unheard
    and @missed <= allowed.missed
    and @wrong <= allowed.wrong
    and @misplaced <= allowed.misplaced
    and @late <= allowed.late
}

pub data Trial {
  name: Text,
  take_count: Size,
  record: fn(edit random.Rng) -> Take,
  allowed: Mistakes,
  is_also_recorded: Bool = false,
}

pub fn Trial.new(
  name: Str,
  take_count: Size,
  take record: fn(edit random.Rng) -> Take,
  allowed: Mistakes,
) -> Trial {
  Trial { name, take_count, record, allowed }
}

// Has each take played as a recording too, and not just as a stream.
pub fn Trial.both_ways(self) -> Trial { Trial { ..self, is_also_recorded: true } }

pub data Outcome { name: Text, take_count: Size, made: Mistakes, allowed: Mistakes }

pub fn run(trials: [Trial]) -> List<Outcome> { parallel.map(trials, trial => trial.outcome()) }

fn Trial.outcome(self) -> Outcome {
  var listener = Listener.new(), stream = Stream.new(), rng = random.new(1), made = Mistakes {}
  for _ in 0..@take_count {
    played = @record(edit rng)
    if @is_also_recorded {
      made.add_recording(played.whistles.first()?.command, listener.hear(samples_of(played.sound)))
    }

    // The takes that have no least volume share a stream, so that they try its restart too.
    heard = if played.least_volume == 0 {
      stream.restart()
      play(edit stream, played.sound)
    } else {
      heard_with(played.least_volume, played.sound)
    }

    made.add_stream(played.whistles, heard)
  }

  Outcome { name: @name, take_count: @take_count, made, allowed: @allowed }
}

// A report, and the sample that it came at.
pub data Heard { report: Report, at: Int }

pub fn heard_with(least_volume: Volume, sound: [F64]) -> List<Heard> {
  var stream = Stream.new(least_volume: least_volume)
  play(edit stream, sound)
}

fn play(edit stream: Stream, sound: [F64]) -> List<Heard> {
  var heard = List<Heard>()
  for at, sample in samples_of(sound) {
    stream.listen([sample], report => heard.push(Heard { report, at }))
  }

  heard
}

pub fn Mistakes.add_recording(edit self, whistled: Command?, answer: Command?) {
  if answer == whistled { return }
  if answer is none { @unheard += 1 } else { @wrong += 1 }
}

fn Mistakes.add_stream(edit self, whistles: [Report], heard: [Heard]) {
  var waiting = copy whistles
  for one in heard {
    Heard { report, at } = one
    found = waiting.find_where(whistle => is_same_whistle(whistle, report)) else {
      @wrong += 1
      continue
    }

    whistle = waiting.remove(found)
    error = max((report.start - whistle.start).abs(), (report.end - whistle.end).abs())
    if error > 30 * sample_rate / 1000 { @misplaced += 1 }
    if at >= whistle.end + sample_rate / 2 { @late += 1 }
  }

  @missed += waiting.size
}

fn is_same_whistle(a: Report, b: Report) -> Bool {
  a.command == b.command and a.start < b.end and b.start < a.end
}
