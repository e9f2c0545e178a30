// A whistle that gradually fades or swells is obeyed. One that gets too faint to follow is seldom
// taken for another command.
import ./rooms
import ./trials { Mistakes, Outcome, unlimited, untimed }

const beyond_following = Mistakes { missed: unlimited, wrong: 20, misplaced: unlimited }

pub fn outcomes() -> List<Outcome> {
  trials.run([
    rooms.trial(:fade, Mistakes {}),
    rooms.trial(:deep_fade, beyond_following),
    rooms.trial(:fade_into_noise, beyond_following),
    rooms.trial(:drop, beyond_following),

    // Some of the tune is above the least volume, and some is under it.
    rooms.heeded(:fade, 0.125, 0.3, untimed(missed: 30)),
    rooms.heeded(:fade, 0.3, 1.0, untimed(missed: unlimited, wrong: 1)),
    rooms.heeded(:drop, 0.25, 0.8, untimed(missed: unlimited, wrong: 10)),
  ])
}
