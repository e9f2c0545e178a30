// The demo's wavering whistles are obeyed among fainter tones, and their own faint parts seldom
// make them another command. A cuckoo's rest is told from a break in a fall.
import parallel
import random
import whistle { Command, Listener }
import ./trials { Mistakes, Outcome, unlimited }
import ../../demo/clean
import ../../demo/microphone { Microphone }
import ../../demo/scenes { Scene }

const take_count = 6000
const max_missed = take_count * 2 / 100
const max_wrong = take_count * 2 / 1000

// These whistles are beyond what the parrot follows, so it may miss any of them.
const max_wrong_with_drop = take_count * 5 / 1000

// An echo of the louder part can hide some of the fainter one.
const max_wrong_with_drop_in_scene = take_count * 3 / 100

// A long break can leave too little of a glide to match its template.
const max_missed_with_break = take_count * 8 / 1000

type Way = recorded | streamed

pub fn outcomes() -> List<Outcome> { parallel.map(Way.all, way => way.outcomes()).join([]) }

// These trials draw their sounds one after another from one generator, so they aren't `Trial`s.
fn Way.outcomes(self) -> List<Outcome> {
  var rng = random.new(1), found = List<Outcome>()
  for scene in Scene.all {
    found.push(@outcome(scene.name, max_missed, max_wrong, command => {
      scenes.record(edit rng, command, scene)
    }))
  }

  found.push(@outcome("sudden drop", unlimited, max_wrong_with_drop, command => {
    scenes.record_with_drop(edit rng, command)
  }))

  for scene in Scene.all {
    name = "{scene.name}, with a drop to a fifth"
    found.push(@outcome(name, unlimited, max_wrong_with_drop_in_scene, command => {
      scenes.record(edit rng, command, scene, drop: 5.0)
    }))
  }

  found.push(@outcome("clean cuckoo", unlimited, 0, _ => clean.cuckoo(edit rng), only: :chime))
  found.push(
    @outcome(
      "broken glide",
      max_missed_with_break,
      0,
      _ => clean.broken_glide(edit rng),
      only: :stay,
    )
  )

  found
}

fn Way.outcome(
  self,
  name: Str,
  missed: Int,
  wrong: Int,
  record: fn(Command) -> List<i16>,
  only: Command? = none,
) -> Outcome {
  var listener = Listener.new(), microphone = Microphone.new(), made = Mistakes {}
  for played in 0..take_count {
    command = only else Command.all[played % Command.all.size]
    recording = record(command)
    match self {
      :recorded => made.add_recording(command, listener.hear(recording))
      :streamed => {
        answers = microphone.play(recording)
        if answers.is_empty() { made.missed += 1 } else if answers != [command] { made.wrong += 1 }
      }
    }
  }

  allowed = Mistakes { unheard: missed, missed, wrong }
  Outcome { name: "{name}, {@name}", take_count, made, allowed }
}
