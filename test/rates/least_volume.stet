// A whistle of six fifths of the least volume is obeyed, and sound of four fifths is silence.
import random
import ./rooms { Room, volume_of }
import ./trials { Mistakes, Outcome, Take, Trial, heard_with, untimed }

const take_count = rooms.heeded_take_count

// In these, the whistle itself is never louder than it was whistled.
const steady_rooms: List<Room> = [:clean, :knocks, :thuds, :hum, :noise, :whine, :beep, :fade]

pub fn outcomes() -> List<Outcome> {
  too_quiet = steady_rooms.map(room => {
    Trial("{room.name}, at four fifths", take_count, at_four_fifths(_, room), Mistakes {})
  })

  [count_changes()] + trials.run(
    too_quiet + [
      rooms.heeded(:noise, 0.83, 0.83, untimed()),
      rooms.heeded(:clean, 0.85, 1.15, untimed(missed: 500)),
      rooms.heeded(:song, 0.85, 1.15, untimed()),
      Trial("whistling in the pauses", take_count, between_whistling, untimed(missed: 50)),
      Trial("whistling all the time", take_count, over_whistling, untimed(missed: 60)),
    ]
  )
}

// At six fifths of the least volume, each report should be the same, and come at the same sample.
fn count_changes() -> Outcome {
  var rng = random.new(1), made = Mistakes {}
  for _ in 0..4 * take_count {
    played = rooms.record(edit rng, :clean)
    least = volume_of((played.faintest / 1.2).floor())
    if heard_with(least, played.sound) != heard_with(0, played.sound) { made.wrong += 1 }
  }

  Outcome { name: "clean, at six fifths", take_count: 4 * take_count, made, allowed: Mistakes {} }
}

// Nothing should be reported.
fn at_four_fifths(edit rng: random.Rng, room: Room) -> Take {
  played = rooms.record(edit rng, room)
  Take { ..played, whistles: [], least_volume: volume_of((played.loudest / 0.8).ceil()) }
}

// In these two, someone else whistles under the least volume.
fn between_whistling(edit rng: random.Rng) -> Take {
  var played = rooms.record_heeded(edit rng, :clean, 0.83, 0.83)
  amplitude = 0.8 * F64(played.least_volume)
  for (start, end) in rooms.pauses(played.whistles, played.sound.size) {
    rooms.add_whistling(edit rng, edit played.sound[start..end], amplitude)
  }

  played
}

fn over_whistling(edit rng: random.Rng) -> Take {
  var played = rooms.record_heeded(edit rng, :clean, 0.25, 0.6)
  rooms.add_whistling(edit rng, edit played.sound, played.faintest / 5.0)
  played
}
