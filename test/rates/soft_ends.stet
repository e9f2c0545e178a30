// A whistle that takes a moment to start and to stop is obeyed in spite of fainter tones.
import random
import whistle { Command }
import ./one_whistle { any_length, beside, soft_tune, softened, tune }
import ./rooms { any_command, often_extreme }
import ./trials { Mistakes, Outcome, Take, untimed }
import ../../demo/made_up { between }
import ../../demo/waves { Sound, samples_in, tone }

pub fn outcomes() -> List<Outcome> {
  trials.run([
    rooms.trial(:soft_ends, Mistakes {}),
    rooms.trial(:soft_ends_and_whine, Mistakes { missed: 10, misplaced: 200 }),

    // The beep is a quarter as loud.
    one_whistle.trial("beep", with_beep(_, _, :apart), untimed(unheard: 10, missed: 2)).both_ways(),
    one_whistle.trial(
      "overlapping beep",
      with_beep(_, _, :overlapping),
      untimed(unheard: 100, missed: 4),
    ).both_ways(),
    one_whistle.trial("held note and beep", held_note_and_beep, untimed()).both_ways(),

    // The whistle has six fifths of the least volume, and other sound has up to four fifths.
    rooms.heeded(:soft_ends, 0.83, 0.83, untimed()),
    one_whistle.trial("quiet beep", with_quiet(_, _, beep, :apart), untimed(missed: 4)),
    one_whistle.trial(
      "overlapping quiet beep",
      with_quiet(_, _, beep, :overlapping),
      untimed(missed: 60, wrong: 2),
    ),
    one_whistle.trial("quiet whistling", with_quiet(_, _, quiet_tune, :apart), untimed(missed: 30)),
  ])
}

fn with_beep(edit rng: random.Rng, command: Command, place: Place) -> Take {
  (whistled, other) = (soft_tune(edit rng, command, 6000.0), beep(edit rng, 1500.0))
  gap = any_gap(edit rng, place)
  beside(edit rng, command, whistled, other, gap)
}

fn held_note_and_beep(edit rng: random.Rng, command: Command) -> Take {
  seconds = any_length(edit rng)
  steady = held_note(edit rng, seconds, 6000.0)
  note = softened(edit rng, steady)
  (other, gap) = (beep(edit rng, 1500.0), between(edit rng, -0.1, 0.35))
  Take { ..beside(edit rng, command, note, other, gap), whistles: [] }
}

// `other_of` makes the quiet sound, from its amplitude.
fn with_quiet(
  edit rng: random.Rng,
  command: Command,
  other_of: fn(edit random.Rng, F64) -> Sound,
  place: Place,
) -> Take {
  whistled = soft_tune(edit rng, command, 2400.0)
  amplitude = often_extreme(edit rng, 600.0, 1600.0)
  other = other_of(edit rng, amplitude)
  gap = any_gap(edit rng, place)
  Take { ..beside(edit rng, command, whistled, other, gap), least_volume: 2000 }
}

type Place = apart | overlapping

// In seconds.
fn any_gap(edit rng: random.Rng, place: Place) -> F64 {
  match place {
    :apart => often_extreme(edit rng, 0.0, 0.35)
    :overlapping => between(edit rng, -0.1, 0.0)
  }
}

fn held_note(edit rng: random.Rng, seconds: F64, amplitude: F64) -> Sound {
  tone(between(edit rng, 700.0, 2650.0), amplitude, samples_in(seconds))
}

fn beep(edit rng: random.Rng, amplitude: F64) -> Sound {
  seconds = between(edit rng, 0.05, 0.3)
  held_note(edit rng, seconds, amplitude)
}

fn quiet_tune(edit rng: random.Rng, amplitude: F64) -> Sound {
  (command, seconds) = (any_command(edit rng), between(edit rng, 0.2, 0.6))
  tune(edit rng, command, seconds, _ => amplitude)
}
