// Plays many streams in each room, and fails unless the parrot nearly always obeys, and in time.
import parallel
import random
import whistle { Report, Stream, sample_rate }
import ./rooms { Room, Take }

const whistle_count = 2000

// A report is misplaced if it's off by over 30 ms, and late if it takes over 0.5 s.
data Mistakes { missed: Int = 0, wrong: Int = 0, misplaced: Int = 0, late: Int = 0 }

// A report, and the sample that it came at.
data Heard { report: Report, at: Int }

// Of every report in every room, from the version that had no least volume.
const old_digest: u64 = 0xc9bf_5cf5_04e3_a1e5

fn main() -> u8 {
  var code = u8(0), digest = u64(0)
  for at, (mistakes, room_digest) in parallel.map(Room.all, room => count_mistakes(room)) {
    room = Room.all[at]
    Console.print("{room.name}: of {whistle_count}, {mistakes}")
    if not mistakes.are_allowed_in(room) { code = 1 }
    digest ^= room_digest
  }

  Console.print("The reports' digest is {digest.hex(16)}, and should be {old_digest.hex(16)}.")
  if digest == old_digest { code } else { 1 }
}

// It also returns a digest of the reports.
fn count_mistakes(room: Room) -> (Mistakes, u64) {
  var stream = Stream.new(), rng = random.new(1), mistakes = Mistakes {}, digest = u64(0)
  for _ in 0..whistle_count / 2 {
    stream.restart()
    played = rooms.record(edit rng, room)
    heard = play(edit stream, played.sound)
    mistakes.add(played.whistles, heard)
    for one in heard {
      for number in [Int(one.report.command), one.report.start, one.report.end, one.at] {
        digest = digest *% 33 +% u64(number)
      }
    }
  }

  (mistakes, digest)
}

fn play(edit stream: Stream, sound: [F64]) -> List<Heard> {
  var heard = List<Heard>()
  for at, sample in sound {
    stream.listen([i16(sample.round().to_int() else panic("it's finite"))], report => {
      heard.push(Heard { report, at })
    })
  }

  heard
}

fn Mistakes.are_allowed_in(self, room: Room) -> Bool {
  1000 * @missed <= room.max_missed * whistle_count
    and 1000 * @wrong <= room.max_wrong * whistle_count
    and 1000 * @misplaced <= room.max_misplaced * whistle_count
    and 1000 * @late <= room.max_late * whistle_count
}

fn Mistakes.add(edit self, whistles: [Report], heard: [Heard]) {
  var waiting = copy whistles
  for one in heard {
    Heard { report, at } = one
    found = waiting.find_where(whistle => is_same_whistle(whistle, report)) else {
      @wrong += 1
      continue
    }

    whistle = waiting.remove(found)
    error = max((report.start - whistle.start).abs(), (report.end - whistle.end).abs())
    if error > 30 * sample_rate / 1000 { @misplaced += 1 }
    if at >= whistle.end + sample_rate / 2 { @late += 1 }
  }

  @missed += waiting.size
}

fn is_same_whistle(a: Report, b: Report) -> Bool {
  a.command == b.command and a.start < b.end and b.start < a.end
}
