// The calls whose stack is measured, as a C library. Each includes setting up its working memory.
// Unless it's told to ask for `:wide`, it doesn't choose a way.
import parrot { Network, Runner }
import whistle { Listener, Stream }

fn parrots_network() -> Network {
  parrot.load(whistle.rom) catch _ { panic("the image was just packed") }
}

export fn multiply(inputs: [i16], edit sums: [i32], is_wide: Bool) {
  layer = parrots_network().layers().first() else panic("a network has a layer")
  if is_wide {
    layer.weights.multiply(inputs, edit sums, :wide)
  } else {
    layer.weights.multiply(inputs, edit sums)
  }
}

// The parrot's first layer has many outputs and its second has few, so this takes every way of
// multiplying.
export fn run(inputs: [i16], edit outputs: [i32], is_wide: Bool) {
  network = parrots_network()
  var runner = if is_wide { Runner.new(network, :wide) } else { Runner.new(network) }
  runner.run(inputs, edit outputs)
}

export fn hear(recording: [i16], is_wide: Bool) -> Bool {
  var listener = if is_wide { Listener.new(:wide) } else { Listener.new() }
  listener.hear(recording) is not none
}

// Returns how many commands were reported.
export fn listen(piece: [i16], is_wide: Bool, least_volume: u16) -> Int {
  var stream = if is_wide {
    Stream.new(:wide, least_volume)
  } else {
    Stream.new(least_volume: least_volume)
  }

  var count = 0
  stream.listen(piece, _ => { count += 1 })
  count
}

// Plays the piece and restarts, again and again. The streams are in a list so that their own fields
// are on the heap too, where measure.c counts them.
export fn listen_on_heap(piece: [i16], stream_count: u8, times: Int) -> Int {
  var streams = List.filled_by(stream_count, _ => Stream.new(least_volume: 2000)), count = 0
  for edit stream in streams {
    for _ in 0..times {
      stream.listen(piece, _ => { count += 1 })
      stream.restart()
    }
  }

  count
}
