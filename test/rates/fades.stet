// A whistle that gradually fades or swells is obeyed. One that gets too faint to follow is seldom
// taken for another command.
import random
import whistle { Command }
import ./one_whistle { alone, tune }
import ./rooms { often_extreme }
import ./trials { Mistakes, Outcome, Take, heard_with, unlimited, untimed }
import ../../demo/made_up { between }

const beyond_following = Mistakes { missed: unlimited, wrong: 20, misplaced: unlimited }

pub fn outcomes() -> List<Outcome> {
  trials.run([
    rooms.trial(:fade, Mistakes {}),
    one_whistle.trial("short", short_fade, untimed(unheard: 10, missed: 10)).both_ways(),
    rooms.trial(:deep_fade, beyond_following),
    rooms.trial(:fade_into_noise, beyond_following),
    rooms.trial(:drop, beyond_following),

    // Some of the tune is above the least volume, and some is under it.
    rooms.heeded(:fade, 0.125, 0.3, untimed(missed: 30)),
    rooms.heeded(:fade, 0.3, 1.0, untimed(missed: unlimited, wrong: 1)),
    rooms.heeded(:drop, 0.25, 0.8, untimed(missed: unlimited, wrong: 10)),

    // About half of these are mostly under it.
    one_whistle.trial("sinking", sinking(_, _, 0.2), untimed(missed: 1100)),
    one_whistle.trial("sinking preen", sinking_preen, untimed(missed: 1100)),
  ])
}

// It fades or swells by up to eight times, over at least half of its length.
fn short_fade(edit rng: random.Rng, command: Command) -> Take {
  (depth, part) = (often_extreme(edit rng, 2.0, 8.0), often_extreme(edit rng, 0.5, 1.0))
  (faint_end, seconds) = (F64(rng.below(2)), often_extreme(edit rng, 0.2, 0.35))
  fading = tune(edit rng, command, seconds, time => {
    6000.0 * depth.pow(min((time - faint_end).abs() / part, 1.0) - 1.0)
  })

  alone(edit rng, command, fading)
}

fn sinking_preen(edit rng: random.Rng, _command: Command) -> Take {
  sinking(edit rng, :preen, shortest: 0.8)
}

// It steps or sinks under the least volume, at either end or in the middle. It's drawn again until
// it's one that's obeyed with no least volume.
fn sinking(edit rng: random.Rng, command: Command, shortest: F64) -> Take {
  loop {
    seconds = often_extreme(edit rng, shortest, 2.0)
    (loud, quiet) = (2100.0 * F64(4).pow(rng.float().powi(2)), between(edit rng, 800.0, 1990.0))
    from = between(edit rng, -0.5, 0.8)
    to = between(edit rng, max(from, 0.2), 1.5)
    slope = if rng.chance(0.5) { 0.0001 } else { between(edit rng, 0.01, 0.5) }
    (outside, inside) = if rng.chance(0.7) { (loud, quiet) } else { (quiet, loud) }
    whistled = tune(edit rng, command, seconds, time => {
      outside + (inside - outside) * (min(time - from, to - time) / slope).clamp(0.0, 1.0)
    })

    played = alone(edit rng, command, whistled)
    if heard_with(0, played.sound).map(heard => heard.report.command) == [command] {
      return Take { ..played, least_volume: 2000 }
    }
  }
}
