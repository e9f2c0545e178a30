// Echoes of up to a quarter of the whistle's volume seldom lose a command, and aren't obeyed.
import random
import whistle { Command }
import ./one_whistle { alone, any_length, soft_tune, softened, tune }
import ./rooms { often_extreme }
import ./trials { Mistakes, Outcome, Take, untimed }
import ../../demo/made_up { between }
import ../../demo/waves { add, samples_in }

pub fn outcomes() -> List<Outcome> {
  trials.run([
    rooms.trial(:echo, Mistakes { missed: 6 }),
    rooms.trial(:late_echo, Mistakes { missed: 10 }),
    rooms.trial(:soft_ends_and_echo, Mistakes { missed: 20, wrong: 2, misplaced: 200 }),
    one_whistle.trial("after soft ends", with_echo, untimed(unheard: 80, missed: 15)).both_ways(),
    one_whistle.trial("two or three", with_echoes, untimed(missed: 40)),
    one_whistle.trial("two or three of a preen", preen_with_echoes, untimed(missed: 40)),

    // A whole note that's under the least volume, as when an echo cancels one of a chime's, is
    // silence and loses the command.
    rooms.heeded(:echo, 0.3, 0.6, untimed(missed: 3)),
    rooms.heeded(:late_echo, 0.3, 0.6, untimed(missed: 5)),
    rooms.heeded(:echo, 0.83, 0.83, untimed(missed: 15)),
    rooms.heeded(:echo, 0.85, 1.15, untimed(missed: 500)),
  ])
}

fn with_echo(edit rng: random.Rng, command: Command) -> Take {
  whistled = soft_tune(edit rng, command, 6000.0)
  var played = alone(edit rng, command, whistled)
  start = played.whistles[0].start + samples_in(between(edit rng, 0.005, 0.3))
  add(edit played.sound[start..], whistled, 0.25)
  played
}

fn preen_with_echoes(edit rng: random.Rng, _command: Command) -> Take {
  with_echoes(edit rng, :preen)
}

// The echoes begin at any time up to 0.3 s after the whistle's end, and together they're at most a
// quarter as loud as it. Half of the whistles have soft ends.
fn with_echoes(edit rng: random.Rng, command: Command) -> Take {
  seconds = any_length(edit rng)
  var whistled = tune(edit rng, command, seconds, _ => 6000.0)
  if rng.chance(0.5) { whistled = softened(edit rng, whistled) }

  var played = alone(edit rng, command, whistled)
  played.sound.grow_by(whistled.size, 0.0)
  delays = [
    between(edit rng, 0.02, 0.3),
    seconds + often_extreme(edit rng, 0.0, 0.3),
    between(edit rng, 0.02, seconds + 0.3),
  ]

  shares = List.filled_by(2 + rng.below(2), _ => F64(0.2).pow(rng.float()))
  for at, share in shares {
    start = played.whistles[0].start + samples_in(delays[at])
    add(edit played.sound[start..], whistled, 0.25 * share / shares.sum())
  }

  played
}
