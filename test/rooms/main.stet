// Plays many streams in each room, and fails unless the parrot nearly always obeys, and in time.
import parallel
import random
import whistle { Stream }
import ./judge { Mistakes, play }
import ./rooms { Room }

const whistle_count = 2000

fn main() -> u8 {
  var code = u8(0)
  for at, mistakes in parallel.map(Room.all, room => count_mistakes(room)) {
    room = Room.all[at]
    Console.print("{room.name}: of {whistle_count}, {mistakes}")
    if not are_allowed(mistakes, room) { code = 1 }
  }

  code
}

fn count_mistakes(room: Room) -> Mistakes {
  var stream = Stream.new(), rng = random.new(1), mistakes = Mistakes {}
  for _ in 0..whistle_count / 2 {
    stream.restart()
    played = rooms.record(edit rng, room)
    mistakes.add(played.whistles, play(edit stream, played.sound))
  }

  mistakes
}

fn are_allowed(made: Mistakes, room: Room) -> Bool {
  1000 * made.missed <= room.max_missed * whistle_count
    and 1000 * made.wrong <= room.max_wrong * whistle_count
    and 1000 * made.misplaced <= room.max_misplaced * whistle_count
    and 1000 * made.late <= room.max_late * whistle_count
}
