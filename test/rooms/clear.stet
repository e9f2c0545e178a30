// Plays clear whistles of any length and key, and fails unless the parrot nearly always obeys.
import math { tau }
import parallel
import random
import whistle { Command, Listener, Stream, sample_rate }
import ./judge
import ./rooms { any_command, often_extreme, samples_in }
import ../../demo/made_up { between }

const take_count = 2000

// The most takes that may be missed as recordings and as streams, and that may be wrong in all.
table Trial  | max_unheard: Int | max_unreported: Int | max_wrong: Int {
  short_fade | 10               | 10                  | 0
}

data Mistakes { unheard: Int = 0, unreported: Int = 0, wrong: Int = 0 }

// A sound, and the one command that's in it.
data Take { sound: List<F64>, command: Command? }

fn main() -> u8 {
  var code = u8(0)
  for at, made in parallel.map(Trial.all, trial => count_mistakes(trial)) {
    trial = Trial.all[at]
    Console.print("{trial.name}: of {take_count}, {made}")
    if made.unheard > trial.max_unheard or made.unreported > trial.max_unreported { code = 1 }
    if made.wrong > trial.max_wrong { code = 1 }
  }

  code
}

fn count_mistakes(trial: Trial) -> Mistakes {
  var listener = Listener.new(), rng = random.new(1), made = Mistakes {}
  for _ in 0..take_count {
    played = record(edit rng, trial)
    answer = listener.hear(
      played.sound.map(sample => i16(sample.round().to_int() else panic("it's finite")))
    )
    if answer != played.command {
      if answer is none { made.unheard += 1 } else { made.wrong += 1 }
    }

    reported = commands_in(played.sound)
    if reported.is_empty() {
      if played.command is not none { made.unreported += 1 }
    } else if reported.size > 1 or reported[0] != played.command {
      made.wrong += 1
    }
  }

  made
}

fn commands_in(sound: [F64]) -> List<Command> {
  var stream = Stream.new()
  judge.play(edit stream, sound).map(heard => heard.report.command)
}

fn record(edit rng: random.Rng, trial: Trial) -> Take {
  command = any_command(edit rng)
  match trial {
    :short_fade => {
      // It fades or swells by up to eight times, over at least half of its length.
      (depth, part) = (often_extreme(edit rng, 2.0, 8.0), often_extreme(edit rng, 0.5, 1.0))
      (faint_end, seconds) = (F64(rng.below(2)), often_extreme(edit rng, 0.2, 0.35))
      fading = tune(edit rng, command, seconds, time => {
        6000.0 * depth.pow(min((time - faint_end).abs() / part, 1.0) - 1.0)
      })

      Take { sound: between_pauses(edit rng, fading), command }
    }
  }
}

// Its amplitude is a function of the fraction that has been played.
fn tune(
  edit rng: random.Rng,
  command: Command,
  seconds: F64,
  amplitude: fn(F64) -> F64,
) -> List<F64> {
  span = often_extreme(edit rng, 5.0, 13.0)
  key = between(edit rng, 0.0, 23.0 - span)
  size = samples_in(seconds)
  var phase = 0.0
  List.filled_by(size, at => {
    time = F64(at) / F64(size)
    height = made_up.height_of(command, time) else return 0.0
    phase += tau * 700.0 * ((key + span * height) / 12.0).exp2() / F64(sample_rate)
    amplitude(time) * phase.sin()
  })
}

// In samples. It leaves room for a pause beyond anything that's added.
const margin = 5 * sample_rate / 4

// The sound ends `margin` before the end, and may start anywhere in a block.
fn between_pauses(edit rng: random.Rng, sound: [F64]) -> List<F64> {
  List.filled(margin + rng.below(1024), 0.0) + sound + List.filled(margin, 0.0)
}
