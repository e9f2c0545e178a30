// Plays many whistles in each scene, and fails unless the parrot nearly always obeys.
import random
import whistle { Command, Listener }
import ../../demo/scenes { Scene }

const whistle_count = 6000
const max_missed = whistle_count * 2 / 100
const max_wrong = whistle_count * 2 / 1000

fn main() -> u8 {
  var listener = Listener.new(), rng = random.new(1), code = u8(0)
  for scene in Scene.all {
    var missed = 0, wrong = 0
    for played in 0..whistle_count {
      command = Command.all[played % Command.all.size]
      answer = listener.hear(scenes.record(edit rng, command, scene))
      if answer is none { missed += 1 } else if answer != command { wrong += 1 }
    }

    Console.print("{scene.name}: of {whistle_count}, {missed} were missed and {wrong} were wrong")
    if missed > max_missed or wrong > max_wrong { code = 1 }
  }

  code
}
