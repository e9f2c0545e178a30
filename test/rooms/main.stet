// Plays many streams in each room, and fails unless the parrot nearly always obeys, and in time.
import parallel
import random
import whistle { Report, Stream, sample_rate }
import ./rooms { Room, Take }

const whistle_count = 2000

// A report is misplaced if it's off by over 30 ms, and late if it takes over 0.5 s.
data Mistakes { missed: Int = 0, wrong: Int = 0, misplaced: Int = 0, late: Int = 0 }

fn main() -> u8 {
  var code = u8(0)
  for at, mistakes in parallel.map(Room.all, room => count_mistakes(room)) {
    room = Room.all[at]
    Console.print("{room.name}: of {whistle_count}, {mistakes}")
    if not mistakes.are_allowed_in(room) { code = 1 }
  }

  code
}

fn count_mistakes(room: Room) -> Mistakes {
  var stream = Stream.new(), rng = random.new(1), mistakes = Mistakes {}
  for _ in 0..whistle_count / 2 {
    stream.restart()
    mistakes.add(edit stream, rooms.record(edit rng, room))
  }

  mistakes
}

fn Mistakes.are_allowed_in(self, room: Room) -> Bool {
  1000 * @missed <= room.max_missed * whistle_count
    and 1000 * @wrong <= room.max_wrong * whistle_count
    and 1000 * @misplaced <= room.max_misplaced * whistle_count
    and 1000 * @late <= room.max_late * whistle_count
}

fn Mistakes.add(edit self, edit stream: Stream, played: Take) {
  var waiting = copy played.whistles
  for at, sample in played.sound {
    stream.listen([i16(sample.round().to_int() else panic("it's finite"))], report => {
      found = waiting.find_where(whistle => is_same_whistle(whistle, report)) else {
        @wrong += 1
        return
      }

      whistle = waiting.remove(found)
      error = max((report.start - whistle.start).abs(), (report.end - whistle.end).abs())
      if error > 30 * sample_rate / 1000 { @misplaced += 1 }
      if at >= whistle.end + sample_rate / 2 { @late += 1 }
    })
  }

  @missed += waiting.size
}

fn is_same_whistle(a: Report, b: Report) -> Bool {
  a.command == b.command and a.start < b.end and b.start < a.end
}
