// Plays clear whistles of any length and key, and fails unless the parrot nearly always obeys.
import parallel
import random
import whistle { Command, Listener, Volume, sample_rate }
import ./trials
import ./rooms { any_command, often_extreme }
import ../../demo/made_up { between }
import ../../demo/waves { Sound, add, ramped, samples_in, samples_of, shaped, tone }

const take_count = 2000

// The most takes that may be missed as recordings and as streams, and that may be wrong in all.
table Trial              | max_unheard: Int | max_unreported: Int | max_wrong: Int {
  short_fade             | 10               | 10                  | 0

  // These have soft ends, and any beep or echo is a quarter as loud.
  beep                   | 10               | 2                   | 0
  overlapping_beep       | 100              | 4                   | 0
  echo                   | 80               | 15                  | 0
  held_note_and_beep     | 0                | 0                   | 0
  song                   | 0                | 0                   | 0

  // Each has two or three echoes, which begin at any time up to 0.3 s after the whistle's end.
  echoes                 | 0                | 40                  | 0
  echoes_of_preen        | 0                | 40                  | 0

  // These have soft ends and six fifths of the least volume, and other sound has up to four fifths.
  quiet_beep             | 0                | 4                   | 0
  overlapping_quiet_beep | 0                | 60                  | 2
  quiet_whistling        | 0                | 30                  | 0

  // These are clean, and part of each is under the least volume. About half are mostly under it.
  sinking                | 0                | 1100                | 0
  sinking_preen          | 0                | 1100                | 0
}

data Mistakes { unheard: Int = 0, unreported: Int = 0, wrong: Int = 0 }

// A sound, and the one command that's in it.
data Take { sound: Sound, command: Command?, least_volume: Volume = 0 }

fn main() -> u8 {
  var code = u8(0)
  for at, made in parallel.map(Trial.all, trial => count_mistakes(trial)) {
    trial = Trial.all[at]
    Console.print("{trial.name}: of {take_count}, {made}")
    if made.unheard > trial.max_unheard or made.unreported > trial.max_unreported { code = 1 }
    if made.wrong > trial.max_wrong { code = 1 }
  }

  code
}

fn count_mistakes(trial: Trial) -> Mistakes {
  var listener = Listener.new(), rng = random.new(1), made = Mistakes {}
  for _ in 0..take_count {
    played = record(edit rng, trial)
    if trial is not :song | :echoes | :echoes_of_preen and played.least_volume == 0 {
      answer = listener.hear(samples_of(played.sound))
      if answer != played.command {
        if answer is none { made.unheard += 1 } else { made.wrong += 1 }
      }
    }

    reported = commands_in(played.sound, played.least_volume)
    if reported.is_empty() {
      if played.command is not none { made.unreported += 1 }
    } else if reported.size > 1 or reported[0] != played.command {
      made.wrong += 1
    }
  }

  made
}

fn commands_in(sound: [F64], least_volume: Volume) -> List<Command> {
  trials.heard_with(least_volume, sound).map(heard => heard.report.command)
}

fn record(edit rng: random.Rng, trial: Trial) -> Take {
  command = any_command(edit rng)
  match trial {
    :short_fade => {
      // It fades or swells by up to eight times, over at least half of its length.
      (depth, part) = (often_extreme(edit rng, 2.0, 8.0), often_extreme(edit rng, 0.5, 1.0))
      (faint_end, seconds) = (F64(rng.below(2)), often_extreme(edit rng, 0.2, 0.35))
      fading = tune(edit rng, command, seconds, time => {
        6000.0 * depth.pow(min((time - faint_end).abs() / part, 1.0) - 1.0)
      })

      Take { sound: between_pauses(edit rng, fading), command }
    }

    :beep | :overlapping_beep => {
      (whistled, other) = (soft_tune(edit rng, command, 6000.0), beep(edit rng, 1500.0))
      gap = any_gap(edit rng, trial is :overlapping_beep)
      Take { sound: beside(edit rng, whistled, other, gap), command }
    }

    :echo => {
      whistled = soft_tune(edit rng, command, 6000.0)
      var sound = between_pauses(edit rng, whistled)
      start = sound.size - margin - whistled.size + samples_in(between(edit rng, 0.005, 0.3))
      add(edit sound[start..], whistled, 0.25)
      Take { sound, command }
    }

    :echoes => with_echoes(edit rng, command)
    :echoes_of_preen => with_echoes(edit rng, :preen)

    :held_note_and_beep => {
      seconds = any_length(edit rng)
      steady = held_note(edit rng, seconds, 6000.0)
      note = softened(edit rng, steady)
      (other, gap) = (beep(edit rng, 1500.0), between(edit rng, -0.1, 0.35))
      Take { sound: beside(edit rng, note, other, gap), command: none }
    }

    :song => {
      var song = soft_tune(edit rng, command, 6000.0)
      while song.size <= samples_in(2.6) {
        song.grow_by(samples_in(often_extreme(edit rng, 0.0, 0.3)), 0.0)
        phrase = any_command(edit rng)
        song += soft_tune(edit rng, phrase, 6000.0)
      }

      Take { sound: between_pauses(edit rng, song), command: none }
    }

    :quiet_beep | :overlapping_quiet_beep | :quiet_whistling => {
      (whistled, amplitude) =
        (soft_tune(edit rng, command, 2400.0), often_extreme(edit rng, 600.0, 1600.0))
      other = if trial is :quiet_whistling {
        quiet_tune(edit rng, amplitude)
      } else {
        beep(edit rng, amplitude)
      }

      gap = any_gap(edit rng, trial is :overlapping_quiet_beep)
      Take { sound: beside(edit rng, whistled, other, gap), command, least_volume: 2000 }
    }

    :sinking => sinking(edit rng, command, shortest: 0.2)
    :sinking_preen => sinking(edit rng, :preen, shortest: 0.8)
  }
}

// Together, the echoes are at most a quarter as loud as the whistle. Half of the whistles have soft
// ends.
fn with_echoes(edit rng: random.Rng, command: Command) -> Take {
  seconds = any_length(edit rng)
  var whistled = tune(edit rng, command, seconds, _ => 6000.0)
  if rng.chance(0.5) { whistled = softened(edit rng, whistled) }

  var sound = between_pauses(edit rng, whistled)
  start = sound.size - margin - whistled.size
  sound.grow_by(whistled.size, 0.0)
  delays = [
    between(edit rng, 0.02, 0.3),
    seconds + often_extreme(edit rng, 0.0, 0.3),
    between(edit rng, 0.02, seconds + 0.3),
  ]

  shares = List.filled_by(2 + rng.below(2), _ => F64(0.2).pow(rng.float()))
  for at, share in shares {
    add(edit sound[start + samples_in(delays[at])..], whistled, 0.25 * share / shares.sum())
  }

  Take { sound, command }
}

// It steps or sinks under the least volume, at either end or in the middle. It's drawn again until
// it's one that's obeyed with no least volume.
fn sinking(edit rng: random.Rng, command: Command, shortest: F64) -> Take {
  loop {
    seconds = often_extreme(edit rng, shortest, 2.0)
    (loud, quiet) = (2100.0 * F64(4).pow(rng.float().powi(2)), between(edit rng, 800.0, 1990.0))
    from = between(edit rng, -0.5, 0.8)
    to = between(edit rng, max(from, 0.2), 1.5)
    slope = if rng.chance(0.5) { 0.0001 } else { between(edit rng, 0.01, 0.5) }
    (outside, inside) = if rng.chance(0.7) { (loud, quiet) } else { (quiet, loud) }
    whistled = tune(edit rng, command, seconds, time => {
      outside + (inside - outside) * (min(time - from, to - time) / slope).clamp(0.0, 1.0)
    })

    sound = between_pauses(edit rng, whistled)
    if commands_in(sound, 0) == [command] { return Take { sound, command, least_volume: 2000 } }
  }
}

// In seconds.
fn any_length(edit rng: random.Rng) -> F64 { 0.2 * F64(10).pow(often_extreme(edit rng, 0.0, 1.0)) }

fn soft_tune(edit rng: random.Rng, command: Command, amplitude: F64) -> Sound {
  seconds = any_length(edit rng)
  steady = tune(edit rng, command, seconds, _ => amplitude)
  softened(edit rng, steady)
}

// Each end takes up to 0.1 s, and up to a fifth of the sound. Half of them take all of that.
fn softened(edit rng: random.Rng, sound: [F64]) -> Sound {
  longest = F64(min(samples_in(0.1), sound.size / 5))
  ends = List.filled_by(2, _ => min(between(edit rng, 1.0, 2.0 * longest), longest))
  ramped(sound, ends[0], ends[1])
}

fn held_note(edit rng: random.Rng, seconds: F64, amplitude: F64) -> Sound {
  tone(between(edit rng, 700.0, 2650.0), amplitude, samples_in(seconds))
}

fn beep(edit rng: random.Rng, amplitude: F64) -> Sound {
  seconds = between(edit rng, 0.05, 0.3)
  held_note(edit rng, seconds, amplitude)
}

// Its amplitude is a function of the fraction that has been played.
fn tune(edit rng: random.Rng, command: Command, seconds: F64, amplitude: fn(F64) -> F64) -> Sound {
  span = often_extreme(edit rng, 5.0, 13.0)
  key = between(edit rng, 0.0, 23.0 - span)
  shaped(waves.whistled(command, 700.0, samples_in(seconds), span, key), amplitude)
}

// In samples. It leaves room for a pause beyond anything that's added.
const margin = 5 * sample_rate / 4

// The sound ends `margin` before the end, and may start anywhere in a block.
fn between_pauses(edit rng: random.Rng, sound: [F64]) -> Sound {
  List.filled(margin + rng.below(1024), 0.0) + sound + List.filled(margin, 0.0)
}

fn quiet_tune(edit rng: random.Rng, amplitude: F64) -> Sound {
  (command, seconds) = (any_command(edit rng), between(edit rng, 0.2, 0.6))
  tune(edit rng, command, seconds, _ => amplitude)
}

// In seconds.
fn any_gap(edit rng: random.Rng, overlaps: Bool) -> F64 {
  if overlaps { between(edit rng, -0.1, 0.0) } else { often_extreme(edit rng, 0.0, 0.35) }
}

// Puts the other sound before or after the whistle, with a gap in seconds that may be negative.
fn beside(edit rng: random.Rng, whistled: [F64], other: [F64], gap: F64) -> Sound {
  var sound = between_pauses(edit rng, whistled)
  (end, apart) = (sound.size - margin, samples_in(gap.abs()) * if gap < 0.0 { -1 } else { 1 })
  start = if rng.chance(0.5) { end + apart } else { end - whistled.size - apart - other.size }
  add(edit sound[start..], other)
  sound
}
