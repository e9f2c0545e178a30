// Plays many streams near their least volume, and fails unless the parrot heeds what it should.
import parallel
import random
import whistle { Stream, Volume }
import ./judge { Heard }
import ./rooms { Room }

const take_count = 500

fn main() -> u8 {
  changed_count = count_changes()
  Console.print("clean, at six fifths: {changed_count} streams changed")
  var code = u8(changed_count > 0)

  for at, count in parallel.map(steady_rooms, room => count_quiet_reports(room)) {
    Console.print("{steady_rooms[at].name}, at four fifths: {count} reports")
    if count > 0 { code = 1 }
  }

  code
}

fn heard_with(least_volume: Volume, sound: [F64]) -> List<Heard> {
  var stream = Stream.new(least_volume: least_volume)
  judge.play(edit stream, sound)
}

fn volume_of(amplitude: F64) -> Volume { amplitude.to_int() else panic("it's finite") }

// At six fifths of the least volume, each report should be the same, and come at the same sample.
fn count_changes() -> Int {
  var rng = random.new(1), changed_count = 0
  for _ in 0..4 * take_count {
    played = rooms.record(edit rng, :clean)
    least = volume_of((played.faintest / 1.2).floor())
    if heard_with(least, played.sound) != heard_with(0, played.sound) { changed_count += 1 }
  }

  changed_count
}

// In these, the whistle itself is never louder than it was whistled.
const steady_rooms: List<Room> = [:clean, :knocks, :thuds, :hum, :noise, :whine, :beep, :fade]

// At four fifths of the least volume, nothing should be reported.
fn count_quiet_reports(room: Room) -> Int {
  var rng = random.new(1), count = 0
  for _ in 0..take_count {
    played = rooms.record(edit rng, room)
    count += heard_with(volume_of((played.loudest / 0.8).ceil()), played.sound).size
  }

  count
}
