// Plays a stream, and compares its reports with the whistles that were in it.
import whistle { Report, Stream, sample_rate }
import ../../demo/waves { samples_of }

// A report is misplaced if it's off by over 30 ms, and late if it takes over 0.5 s.
pub data Mistakes { missed: Int = 0, wrong: Int = 0, misplaced: Int = 0, late: Int = 0 }

// A report, and the sample that it came at.
pub data Heard { report: Report, at: Int }

pub fn play(edit stream: Stream, sound: [F64]) -> List<Heard> {
  var heard = List<Heard>()
  for at, sample in samples_of(sound) {
    stream.listen([sample], report => heard.push(Heard { report, at }))
  }

  heard
}

pub fn Mistakes.add(edit self, whistles: [Report], heard: [Heard]) {
  var waiting = copy whistles
  for one in heard {
    Heard { report, at } = one
    found = waiting.find_where(whistle => is_same_whistle(whistle, report)) else {
      @wrong += 1
      continue
    }

    whistle = waiting.remove(found)
    error = max((report.start - whistle.start).abs(), (report.end - whistle.end).abs())
    if error > 30 * sample_rate / 1000 { @misplaced += 1 }
    if at >= whistle.end + sample_rate / 2 { @late += 1 }
  }

  @missed += waiting.size
}

fn is_same_whistle(a: Report, b: Report) -> Bool {
  a.command == b.command and a.start < b.end and b.start < a.end
}
