// Plays many streams in each room, and fails unless the parrot nearly always obeys, and in time.
import parallel
import random
import whistle { Stream }
import ./judge { Mistakes, play }
import ./rooms { Room, Take }

const whistle_count = 2000

// Of every report in every room, from the version that had no least volume.
const old_digest: u64 = 0xc9bf_5cf5_04e3_a1e5

fn main() -> u8 {
  var code = u8(0), digest = u64(0)
  for at, (mistakes, room_digest) in parallel.map(Room.all, room => count_mistakes(room)) {
    room = Room.all[at]
    Console.print("{room.name}: of {whistle_count}, {mistakes}")
    if not are_allowed(mistakes, room) { code = 1 }
    digest ^= room_digest
  }

  Console.print("The reports' digest is {digest.hex(16)}, and should be {old_digest.hex(16)}.")
  if digest == old_digest { code } else { 1 }
}

// It also returns a digest of the reports.
fn count_mistakes(room: Room) -> (Mistakes, u64) {
  var stream = Stream.new(), rng = random.new(1), mistakes = Mistakes {}, digest = u64(0)
  for _ in 0..whistle_count / 2 {
    stream.restart()
    played = rooms.record(edit rng, room)
    heard = play(edit stream, played.sound)
    mistakes.add(played.whistles, heard)
    for one in heard {
      for number in [Int(one.report.command), one.report.start, one.report.end, one.at] {
        digest = digest *% 33 +% u64(number)
      }
    }
  }

  (mistakes, digest)
}

fn are_allowed(made: Mistakes, room: Room) -> Bool {
  1000 * made.missed <= room.max_missed * whistle_count
    and 1000 * made.wrong <= room.max_wrong * whistle_count
    and 1000 * made.misplaced <= room.max_misplaced * whistle_count
    and 1000 * made.late <= room.max_late * whistle_count
}
