// Made-up streams of two whistles, of any length, key and volume, with something in their way.
import math { pi }
import random
import whistle { Command, Report, Volume, sample_rate }
import ../../demo/made_up { between }
import ../../demo/waves { Sound, add_tone, rounded, samples_in, shaped, whistled }
import ./trials { Mistakes, Take, Trial }

pub type Room =
  | clean
  | song
  | knocks
  | thuds
  | hum
  | noise
  | whine
  | beep
  | whine_and_noise
  | all_at_once
  | echo
  | late_echo
  | soft_ends
  | soft_ends_and_whine
  | soft_ends_and_echo
  | fade
  | deep_fade
  | fade_into_noise
  | drop

// It has 2,000 whistles.
pub fn trial(room: Room, allowed: Mistakes) -> Trial {
  Trial(room.name, 1000, record(_, room), allowed)
}

pub const heeded_take_count = 500

// It has 1,000 whistles. The least volume is from `low` to `high` times the fainter one's
// amplitude.
pub fn heeded(room: Room, low: F64, high: F64, allowed: Mistakes) -> Trial {
  name = "{room.name}, with a least volume of {low} to {high}"
  Trial(name, heeded_take_count, record_heeded(_, room, low, high), allowed)
}

pub fn record_heeded(edit rng: random.Rng, room: Room, low: F64, high: F64) -> Take {
  played = record(edit rng, room)
  Take {
    ..played,
    least_volume: volume_of((played.faintest * between(edit rng, low, high)).floor()),
  }
}

pub fn volume_of(amplitude: F64) -> Volume { rounded(amplitude) }

// Returns the start and end of each, in a sound of this size.
pub fn pauses(whistles: [Report], size: Size) -> List<(Int, Int)> {
  starts = [0] + whistles.map(whistle => whistle.end)
  ends = whistles.map(whistle => whistle.start) + [size]
  List.filled_by(starts.size, at => (starts[at], ends[at]))
}

pub fn record(edit rng: random.Rng, room: Room) -> Take {
  // A sound that lasts the whole stream is as loud as the fainter whistle allows. Nothing clips.
  loudest = if room is :hum | :whine_and_noise | :all_at_once { 12_000.0 } else { 26_000.0 }
  amplitudes = List.filled_by(2, _ => 300.0 * (loudest / 300.0).pow(rng.float()))
  faintest = min(amplitudes[0], amplitudes[1])

  var sound = silence(edit rng, 0.4, 1.0), whistles = List<Report>()
  for amplitude in amplitudes {
    command = any_command(edit rng)
    start = sound.size
    sound += tune(edit rng, command, amplitude, room)
    while room is :song and sound.size - start <= 5 * sample_rate / 2 {
      sound += silence(edit rng, 0.0, 0.3)
      phrase = any_command(edit rng)
      sound += tune(edit rng, phrase, amplitude, room)
    }

    if room is not :song { whistles.push(Report { command, start, end: sound.size }) }
    sound += silence(edit rng, 0.4, 0.6)
    if room is :late_echo { sound += silence(edit rng, 1.0, 1.0) }
  }

  sound += silence(edit rng, 0.6, 0.6)
  match room {
    :knocks | :thuds => {
      for (start, end) in pauses(whistles, sound.size) {
        add_knock(edit rng, edit sound[start..end], room is :thuds)
      }
    }

    :hum => {
      add_tone(
        edit sound,
        if rng.chance(0.5) { 50.0 } else { 60.0 },
        max(amplitudes[0], amplitudes[1]),
      )
      offset = often_extreme(edit rng, -8000.0, 8000.0)
      for edit sample in sound { sample += offset }
    }

    :noise | :fade_into_noise => add_noise(edit rng, edit sound, faintest / 4.0)
    :whine | :soft_ends_and_whine => add_tone(edit sound, any_hertz(edit rng), faintest / 5.0)
    :beep => {
      size = samples_in(between(edit rng, 0.02, 1.0))
      start = rng.below(sound.size - size)
      add_tone(edit sound[start..][..size], any_hertz(edit rng), faintest / 4.0)
    }

    :echo | :soft_ends_and_echo => {
      add_echo(edit sound, samples_in(between(edit rng, 0.005, 0.3)))
    }

    // It begins before there has been a pause, or it would be a whistle of its own.
    :late_echo => {
      shortest = min(whistles[0].end - whistles[0].start, whistles[1].end - whistles[1].start)
      add_echo(edit sound, samples_in(0.3) + rng.below(min(shortest, samples_in(0.7))))
    }

    :whine_and_noise | :all_at_once => {
      if room is :all_at_once {
        add_echo(edit sound, samples_in(between(edit rng, 0.005, 0.3)))
      }

      add_tone(edit sound, any_hertz(edit rng), faintest / 5.0)
      add_noise(edit rng, edit sound, faintest / 4.0)
    }

    :clean | :fade | :soft_ends | :deep_fade | :drop | :song => {}
  }

  Take { sound, whistles, faintest, loudest: max(amplitudes[0], amplitudes[1]) }
}

fn tune(edit rng: random.Rng, command: Command, amplitude: F64, room: Room) -> Sound {
  size = samples_in(0.2 * F64(10).pow(often_extreme(edit rng, 0.0, 1.0)))
  span = often_extreme(edit rng, 5.0, 13.0)
  key = often_extreme(edit rng, 0.0, 23.0 - span)
  shape = Shape.all[rng.below(Shape.all.size)]
  turn = between(edit rng, 0.25, 0.75)
  is_start_faint = rng.chance(0.5)
  ramp = min(between(edit rng, 0.005, 0.1) * F64(sample_rate) / F64(size), 0.15)

  shaped(whistled(command, 700.0, size, span, key), time => {
    volume = match room {
      :fade => F64(1.0 / 8.0).pow(shape.depth(time))
      :deep_fade | :fade_into_noise => F64(1.0 / 50.0).pow(shape.depth(time))
      :soft_ends | :soft_ends_and_whine | :soft_ends_and_echo =>
        0.5 - 0.5 * (pi * min(min(time, 1.0 - time) / ramp, 1.0)).cos()
      :drop if (time < turn) == is_start_faint => 0.2
      else => 1.0
    }

    amplitude * volume
  })
}

type Shape = fades | swells | swells_and_fades | dips

// From 0 where the whistle is loudest, to 1 where it's faintest.
fn Shape.depth(self, time: F64) -> F64 {
  match self {
    :fades => time
    :swells => 1.0 - time
    :swells_and_fades => (2.0 * time - 1.0).abs()
    :dips => 1.0 - (2.0 * time - 1.0).abs()
  }
}

// It's at least 0.1 s from each end of the pause. A thud is mostly low frequencies.
fn add_knock(edit rng: random.Rng, edit pause: [F64], is_thud: Bool) {
  time = often_extreme(edit rng, 0.001, 0.05)
  latest = F64(pause.size) / F64(sample_rate) - 0.1 - time
  start = samples_in(often_extreme(edit rng, 0.1, latest))
  amplitude = F64(32_000).pow(often_extreme(edit rng, 0.5, 1.0))
  var last = 0.0
  for edit sample in pause[start..][..samples_in(time)] {
    next = between(edit rng, -amplitude, amplitude)
    last = if is_thud { last + (next - last) / 8.0 } else { next }
    sample += last
  }
}

// Someone whistles one tune after another, with short rests.
pub fn add_whistling(edit rng: random.Rng, edit sound: [F64], amplitude: F64) {
  var other = Sound()
  while other.size < sound.size {
    other += silence(edit rng, 0.0, 0.3)
    command = any_command(edit rng)
    other += tune(edit rng, command, amplitude, :clean)
  }

  other.truncate(sound.size)
  waves.add(edit sound, other)
}

fn add_noise(edit rng: random.Rng, edit sound: [F64], amplitude: F64) {
  for edit sample in sound { sample += between(edit rng, -amplitude, amplitude) }
}

fn add_echo(edit sound: [F64], delay: Size) {
  dry = copy sound[..sound.size - delay]
  waves.add(edit sound[delay..], dry, 0.25)
}

pub fn any_command(edit rng: random.Rng) -> Command { Command.all[rng.below(Command.all.size)] }

fn any_hertz(edit rng: random.Rng) -> F64 { between(edit rng, 500.0, 3500.0) }

// A tenth of the numbers are the lowest, and a tenth are the highest.
pub fn often_extreme(edit rng: random.Rng, low: F64, high: F64) -> F64 {
  low + (high - low) * between(edit rng, -0.125, 1.125).clamp(0.0, 1.0)
}

fn silence(edit rng: random.Rng, shortest: F64, longest: F64) -> Sound {
  List.filled(samples_in(often_extreme(edit rng, shortest, longest)), 0.0)
}
