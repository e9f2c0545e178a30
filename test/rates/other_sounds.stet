// Knocks, hum, noise, a whine or a beep, each at its limit, hardly ever lose a command.
import ./rooms
import ./trials { Mistakes, Outcome }

pub fn outcomes() -> List<Outcome> {
  trials.run([
    rooms.trial(:knocks, Mistakes {}),
    rooms.trial(:thuds, Mistakes {}),
    rooms.trial(:hum, Mistakes {}),
    rooms.trial(:noise, Mistakes {}),
    rooms.trial(:whine, Mistakes {}),
    rooms.trial(:beep, Mistakes {}),
    rooms.trial(:whine_and_noise, Mistakes { missed: 20 }),
    rooms.trial(:all_at_once, Mistakes { missed: 60, wrong: 2, misplaced: 20, late: 2 }),
  ])
}
