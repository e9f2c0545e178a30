// Echoes of up to a quarter of the whistle's volume seldom lose a command, and aren't obeyed.
import ./rooms
import ./trials { Mistakes, Outcome, untimed }

pub fn outcomes() -> List<Outcome> {
  trials.run([
    rooms.trial(:echo, Mistakes { missed: 6 }),
    rooms.trial(:late_echo, Mistakes { missed: 10 }),
    rooms.trial(:soft_ends_and_echo, Mistakes { missed: 20, wrong: 2, misplaced: 200 }),

    // A whole note that's under the least volume, as when an echo cancels one of a chime's, is
    // silence and loses the command.
    rooms.heeded(:echo, 0.3, 0.6, untimed(missed: 3)),
    rooms.heeded(:late_echo, 0.3, 0.6, untimed(missed: 5)),
    rooms.heeded(:echo, 0.83, 0.83, untimed(missed: 15)),
    rooms.heeded(:echo, 0.85, 1.15, untimed(missed: 500)),
  ])
}
