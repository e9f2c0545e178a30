// A whistle that takes a moment to start and to stop is obeyed in spite of fainter tones.
import ./rooms
import ./trials { Mistakes, Outcome, untimed }

pub fn outcomes() -> List<Outcome> {
  trials.run([
    rooms.trial(:soft_ends, Mistakes {}),
    rooms.trial(:soft_ends_and_whine, Mistakes { missed: 10, misplaced: 200 }),
    rooms.heeded(:soft_ends, 0.83, 0.83, untimed()),
  ])
}
