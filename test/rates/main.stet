// Runs the trials of each subject, and prints how many mistakes the parrot made in them.
import parallel
import ./echoes
import ./fades
import ./faint_tones_and_rests
import ./least_volume
import ./other_sounds
import ./soft_ends
import ./trials { Outcome }
import ./tunes

type Subject =
  | faint_tones_and_rests
  | tunes
  | other_sounds
  | echoes
  | fades
  | soft_ends
  | least_volume

fn Subject.outcomes(self) -> List<Outcome> {
  match self {
    :faint_tones_and_rests => faint_tones_and_rests.outcomes()
    :tunes => tunes.outcomes()
    :other_sounds => other_sounds.outcomes()
    :echoes => echoes.outcomes()
    :fades => fades.outcomes()
    :soft_ends => soft_ends.outcomes()
    :least_volume => least_volume.outcomes()
  }
}

fn main() -> u8 {
  names = Env.args().map(argument => "{argument}")
  subjects = Subject.all.filter(subject => names.is_empty() or names.has(subject.name))
  if subjects.size < names.size {
    Log.line("usage: rates [SUBJECT]..., where the subjects are those in test/rates/main.stet")
    return 2
  }

  var code = u8(0)
  for at, outcomes in parallel.map(subjects, subject => subject.outcomes()) {
    for Outcome { name, take_count, made, allowed } in outcomes {
      Console.print("{subjects[at].name}, {name}: in {take_count} takes, {made}")
      if not made.are_within(allowed) {
        Console.print("  That's too many. The most that's allowed is {allowed}")
        code = 1
      }
    }
  }

  code
}
