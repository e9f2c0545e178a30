// The calls whose stack is measured, as a C library. Each includes setting up its working memory.
import parrot { Runner, Vectors }
import whistle { Listener }

// The parrot's first layer is wide and its second is narrow, so this takes every way of
// multiplying.
export fn run(inputs: [i16], edit outputs: [i32], is_narrow: Bool) {
  network = parrot.load(whistle.rom) catch _ { panic("the image was just packed") }
  var runner = Runner.new(network, vectors(is_narrow))
  runner.run(inputs, edit outputs)
}

export fn hear(recording: [i16], is_narrow: Bool) -> Bool {
  var listener = Listener.new(vectors(is_narrow))
  listener.hear(recording) is not none
}

fn vectors(is_narrow: Bool) -> Vectors {
  if is_narrow { :narrow } else { :wide }
}
