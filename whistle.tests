import random
import ./demo/made_up

test "the parrot's network gives the same six scores by default as it does the wide way" {
  var rng = random.new(1), grid = [i16(0); feature_count]
  features(made_up.command(edit rng, each(Command.all)), edit grid)

  network = parrot.load(rom)
  var runner = Runner.new(network), wide_runner = Runner.new(network, :wide)
  var scores = [i32(0); 6], wide_scores = [i32(0); 6]
  runner.run(grid, edit scores)
  wide_runner.run(grid, edit wide_scores)
  expect scores == wide_scores and scores.any(score => score > 0)
}

test winner {
  [0, 5, 2] => 1
  [3, 3, 4] => 2
  [4, 1, 4] => none
  [0, 0, 0] => none
}

// Takes the band of each slice as a hex digit, or a dot for a rest.
fn looks_like_cuckoo(bands: Str) -> Bool {
  var grid = [i16(0); feature_count]
  for slice in 0..slice_count {
    if height_at(bands, slice) is some(band) { grid[slice * band_count + band] = 100 }
  }

  is_cuckoo_call(grid)
}

test looks_like_cuckoo {
  "7777777..4444444" => true
  "7878.34343434343" => true
  ".777777..00.0.0." => true

  "7777777744444444" => false
  "4444444..7777777" => false
  "7777777..7777777" => false
  "9988877..4444444" => false
  "7777777..4433322" => false
  "7777777........." => false
  "................" => false
}

test has_rival {
  [90, 45, 0], 0, 90 => false
  [0, 46, 0], 0, 90  => true
  [0, 500, 0], 1, 90 => false
}

test "every tune has a note or a rest for each slice" {
  for command in Command.all {
    expect command.tune.size == slice_count
    expect command.tune.bytes.all(mark => mark is '0'..='9' | 'a'..='f' | '.')
  }
}

test "the image holds 105,300 weights in 21,682 bytes" {
  expect parrot.load(rom).unpack() == template_layers()
  expect template_layers().sum(layer => layer.neurons.sum(neuron => neuron.weights.size)) == 105_300
  expect rom.size == 21_682
}
