// Plays many whistles in each scene, and fails unless the parrot nearly always obeys.
import random
import whistle { Command, Listener }
import ../../demo/clean
import ../../demo/microphone { Microphone }
import ../../demo/scenes { Scene }

const whistle_count = 6000
const max_missed = whistle_count * 2 / 100
const max_wrong = whistle_count * 2 / 1000

// These whistles are beyond what the parrot follows, so it may miss any of them.
const max_wrong_with_drop = whistle_count * 5 / 1000

// An echo of the louder part can hide some of the fainter one.
const max_wrong_with_drop_in_scene = whistle_count * 3 / 100

// A long break can leave too little of a glide to match its template.
const max_missed_with_break = whistle_count * 8 / 1000

type Way = recorded | streamed

fn main() -> u8 {
  match Env.args() {
    ["recorded"] => play_scenes(:recorded)
    ["streamed"] => play_scenes(:streamed)
    else => {
      Log.line("usage: scenes (recorded | streamed)")
      2
    }
  }
}

// Returns 1 if there were too many mistakes.
fn play_scenes(way: Way) -> u8 {
  var rng = random.new(1), code = u8(0)
  for scene in Scene.all {
    (missed, wrong) =
      count_mistakes(way, scene.name, command => scenes.record(edit rng, command, scene))
    if missed > max_missed or wrong > max_wrong { code = 1 }
  }

  (_, wrong) =
    count_mistakes(way, "sudden drop", command => scenes.record_with_drop(edit rng, command))
  if wrong > max_wrong_with_drop { code = 1 }

  for scene in Scene.all {
    (_, wrong_in_scene) = count_mistakes(
      way,
      "{scene.name}, with a drop to a fifth",
      command => scenes.record(edit rng, command, scene, drop: 5.0),
    )
    if wrong_in_scene > max_wrong_with_drop_in_scene { code = 1 }
  }

  (_, wrong_cuckoos) =
    count_mistakes(way, "clean cuckoo", _ => clean.cuckoo(edit rng), only: :chime)
  if wrong_cuckoos > 0 { code = 1 }

  (missed_glides, wrong_glides) =
    count_mistakes(way, "broken glide", _ => clean.broken_glide(edit rng), only: :stay)
  if missed_glides > max_missed_with_break or wrong_glides > 0 { code = 1 }

  code
}

// Returns how many whistles were missed, and how many were taken for another command.
fn count_mistakes(
  way: Way,
  name: Str,
  record: fn(Command) -> List<i16>,
  only: Command? = none,
) -> (Int, Int) {
  var listener = Listener.new(), microphone = Microphone.new(), missed = 0, wrong = 0
  for played in 0..whistle_count {
    command = only else Command.all[played % Command.all.size]
    recording = record(command)
    answers: List<Command> = match way {
      :recorded => if listener.hear(recording) is some(answer) { [answer] } else { [] }
      :streamed => microphone.play(recording)
    }

    if answers.is_empty() { missed += 1 } else if answers != [command] { wrong += 1 }
  }

  Console.print(
    "{name}, {way.name}: of {whistle_count}, {missed} were missed and {wrong} were wrong"
  )
  (missed, wrong)
}
