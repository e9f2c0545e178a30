// A run by a caller who never asks for `:wide`. It's a library to itself, so that the compiler's
// bound on its stack leaves out the wide way. With a second export, the bound would include it.
import parrot { Runner }
import whistle

export fn run(inputs: [i16], edit outputs: [i32]) {
  network = parrot.load(whistle.rom) catch _ { panic("the image was just packed") }
  var runner = Runner.new(network)
  runner.run(inputs, edit outputs)
}
