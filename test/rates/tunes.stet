// A clean whistle is always obeyed, and no part of a song is.
import random
import whistle { Command }
import ./one_whistle { alone, soft_tune }
import ./rooms { any_command, often_extreme }
import ./trials { Mistakes, Outcome, Take }
import ../../demo/waves { samples_in }

pub fn outcomes() -> List<Outcome> {
  trials.run([
    rooms.trial(:clean, Mistakes {}),
    rooms.trial(:song, Mistakes {}),
    one_whistle.trial("song with soft ends", soft_song, Mistakes {}),
  ])
}

fn soft_song(edit rng: random.Rng, command: Command) -> Take {
  var song = soft_tune(edit rng, command, 6000.0)
  while song.size <= samples_in(2.6) {
    song.grow_by(samples_in(often_extreme(edit rng, 0.0, 0.3)), 0.0)
    phrase = any_command(edit rng)
    song += soft_tune(edit rng, phrase, 6000.0)
  }

  Take { ..alone(edit rng, command, song), whistles: [] }
}
