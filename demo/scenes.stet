// Made-up whistles among fainter tones, or with a faint part of their own. Each scene has its own
// pitches, volumes and times.
import random
import ../whistle { Command }
import ./made_up { Volumes, between }
import ./waves { Sound, add, rounded, samples_in, samples_of }

pub type Scene = live_room | dry_room | echo | beep | whine

// In seconds. It leaves room for any echo or beep.
const padding = 0.7

// With a `drop`, part of the whistle is suddenly that many times fainter, and so is any beep or
// whine, so that it doesn't hide that part.
pub fn record(
  edit rng: random.Rng,
  command: Command,
  scene: Scene,
  drop: F64? = none,
) -> List<i16> {
  var tune = without_silence(made_up.command(edit rng, command, Volumes { noise: 0.0 }))
  var volume = tune.max() else panic("a whistle isn't silent")
  if drop is some(factor) {
    (from, to) = any_part(edit rng, tune.size)
    for edit sample in tune[from..to] { sample /= factor }
    volume /= factor
  }

  // Half of the recordings start as the whistle does.
  start = if rng.chance(0.5) { 0 } else { samples_in(padding) }
  end = start + tune.size
  var sound = List.filled(end + samples_in(padding), 0.0)
  add(edit sound[start..], tune)

  match scene {
    :live_room => add_room(edit rng, edit sound[start..], tune, decibels: -10.0, decay_time: 0.5)
    :dry_room => add_room(edit rng, edit sound[start..], tune, decibels: -15.0, decay_time: 0.3)
    :echo => {
      delay = any_size(edit rng, 0.02, 0.3)
      add(edit sound[start + delay..], tune, between(edit rng, 0.03, 0.2))
    }

    :beep => {
      size = any_size(edit rng, 0.05, 0.3)
      gap = any_size(edit rng, 0.0, 0.4)
      at = if start > 0 { start - gap - size } else { end + gap }
      add_faint_tone(edit rng, edit sound[at..][..size], volume)
    }

    :whine => {
      sound.truncate(end + any_size(edit rng, 0.0, padding))
      add_faint_tone(edit rng, edit sound, volume)
    }
  }

  // It's halved so that the echoes don't make it clip.
  samples_of(sound.map(sample => (sample / 2.0).trunc()))
}

// Part of the whistle is suddenly from 4 to 50 times fainter than the rest.
pub fn record_with_drop(edit rng: random.Rng, command: Command) -> List<i16> {
  var recording = made_up.command(edit rng, command, Volumes { noise: 0.0 })
  (start, end) = any_part(edit rng, recording.size)
  drop = i16(rng.between(4, 50))
  for edit sample in recording[start..end] { sample /= drop }
  recording
}

// Returns the bounds of the first or the last quarter to three quarters of this many samples.
fn any_part(edit rng: random.Rng, size: Size) -> (Int, Int) {
  turn = rng.between(size / 4, 3 * size / 4)
  if rng.chance(0.5) { (0, turn) } else { (turn, size) }
}

// Returns a number of samples. The limits are in seconds.
fn any_size(edit rng: random.Rng, shortest: F64, longest: F64) -> Size {
  rounded(between(edit rng, F64(samples_in(shortest)), F64(samples_in(longest))).floor())
}

fn without_silence(recording: [i16]) -> Sound {
  first = recording.find_where(sample => sample != 0) else panic("a whistle isn't silent")
  last = recording.find_last_where(sample => sample != 0) else panic("a whistle isn't silent")
  recording[first..last + 1].map(sample => F64(sample))
}

const echo_count = 60

// The echoes together are this loud, and die away by 60 dB in this many seconds.
fn add_room(edit rng: random.Rng, edit sound: [F64], tune: [F64], decibels: F64, decay_time: F64) {
  (nearest, farthest) = (F64(samples_in(0.003)), F64(samples_in(decay_time)))
  delays = List.filled_by(echo_count, _ => between(edit rng, nearest, farthest))
  gains = delays.map(delay => between(edit rng, -1.0, 1.0) * F64(10).pow(-3.0 * delay / farthest))
  scale = F64(10).pow(decibels / 20.0) / gains.sum(gain => gain * gain).sqrt()
  for at, delay in delays {
    add(edit sound[rounded(delay.floor())..], tune, scale * gains[at])
  }
}

// It's in the whistles' range, and has up to an eighth of their volume.
fn add_faint_tone(edit rng: random.Rng, edit sound: [F64], volume: F64) {
  hertz = between(edit rng, 700.0, 2650.0)
  waves.add_tone(edit sound, hertz, volume * between(edit rng, 0.03, 0.125))
}
