// Plays many streams near their least volume, and fails unless the parrot heeds what it should.
import parallel
import random
import whistle { Stream, Volume }
import ./judge { Heard, Mistakes }
import ./rooms { Room }
import ../../demo/made_up { between }

const take_count = 500

// The least volume is from `low` to `high` times the fainter whistle's amplitude. Of the 1,000
// whistles, these are the most that may be missed or wrong.
table Trial            | room: Room | low: F64 | high: F64 | max_missed: Int | max_wrong: Int {
  in_noise             | :noise     | 0.83     | 0.83      | 0               | 0
  with_soft_ends       | :soft_ends | 0.83     | 0.83      | 0               | 0
  well_above_echo      | :echo      | 0.3      | 0.6       | 3               | 0
  well_above_late_echo | :late_echo | 0.3      | 0.6       | 5               | 0

  // Someone else whistles under the least volume, in the pauses or all the time.
  between_whistling    | :clean     | 0.83     | 0.83      | 50              | 0
  over_whistling       | :clean     | 0.25     | 0.6       | 60              | 0

  // Some of the tune is above the least volume, and some is under it. A whole note that's under it,
  // as when an echo cancels one of a chime's, is silence and loses the command.
  with_echo            | :echo      | 0.83     | 0.83      | 15              | 0
  borderline           | :clean     | 0.85     | 1.15      | 500             | 0
  borderline_with_echo | :echo      | 0.85     | 1.15      | 500             | 0
  borderline_song      | :song      | 0.85     | 1.15      | 0               | 0
  shallow_fade         | :fade      | 0.125    | 0.3       | 30              | 0
  fade                 | :fade      | 0.3      | 1.0       | 1000            | 1
  drop                 | :drop      | 0.25     | 0.8       | 1000            | 10
}

fn main() -> u8 {
  changed_count = count_changes()
  Console.print("clean, at six fifths: {changed_count} streams changed")
  var code = u8(changed_count > 0)

  for at, count in parallel.map(steady_rooms, room => count_quiet_reports(room)) {
    Console.print("{steady_rooms[at].name}, at four fifths: {count} reports")
    if count > 0 { code = 1 }
  }

  for at, mistakes in parallel.map(Trial.all, trial => count_mistakes(trial)) {
    trial = Trial.all[at]
    Console.print("{trial.name}: of {2 * take_count}, {mistakes}")
    if mistakes.missed > trial.max_missed or mistakes.wrong > trial.max_wrong { code = 1 }
  }

  code
}

fn heard_with(least_volume: Volume, sound: [F64]) -> List<Heard> {
  var stream = Stream.new(least_volume: least_volume)
  judge.play(edit stream, sound)
}

fn volume_of(amplitude: F64) -> Volume { amplitude.to_int() else panic("it's finite") }

// At six fifths of the least volume, each report should be the same, and come at the same sample.
fn count_changes() -> Int {
  var rng = random.new(1), changed_count = 0
  for _ in 0..4 * take_count {
    played = rooms.record(edit rng, :clean)
    least = volume_of((played.faintest / 1.2).floor())
    if heard_with(least, played.sound) != heard_with(0, played.sound) { changed_count += 1 }
  }

  changed_count
}

// In these, the whistle itself is never louder than it was whistled.
const steady_rooms: List<Room> = [:clean, :knocks, :thuds, :hum, :noise, :whine, :beep, :fade]

// At four fifths of the least volume, nothing should be reported.
fn count_quiet_reports(room: Room) -> Int {
  var rng = random.new(1), count = 0
  for _ in 0..take_count {
    played = rooms.record(edit rng, room)
    count += heard_with(volume_of((played.loudest / 0.8).ceil()), played.sound).size
  }

  count
}

fn count_mistakes(trial: Trial) -> Mistakes {
  var rng = random.new(1), mistakes = Mistakes {}
  for _ in 0..take_count {
    var played = rooms.record(edit rng, trial.room)
    least = volume_of((played.faintest * between(edit rng, trial.low, trial.high)).floor())
    if trial is :over_whistling {
      rooms.add_whistling(edit rng, edit played.sound, played.faintest / 5.0)
    }

    if trial is :between_whistling {
      for (start, end) in played.pauses() {
        rooms.add_whistling(edit rng, edit played.sound[start..end], 0.8 * F64(least))
      }
    }

    mistakes.add(played.whistles, heard_with(least, played.sound))
  }

  mistakes
}
