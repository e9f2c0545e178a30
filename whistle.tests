import random
import ./demo/clean
import ./demo/made_up
import ./demo/scenes { Scene }
import ./demo/waves { Sound, samples_of, scaled, sweep, tone }
import ./plain
import ./tests/sounds { answer_to, beep, mixed, notes_of, silence, tune }

fn heard(notes: [Int?]) -> Command? {
  recording = samples_of(notes_of(notes))
  var listener = Listener.new(), wide_listener = Listener.new(:wide)
  command = listener.hear(recording)
  expect wide_listener.hear(recording) == command
  command
}

test heard {
  [0, 1, 2, 3, 4, 5, 6, 7, 8]    => :come
  [8, 7, 6, 5, 4, 3, 2, 1, 0]    => :stay
  [0, 2, 4, 6, 8, 6, 4, 2, 0]    => :flap
  [8, 6, 4, 2, 0, 2, 4, 6, 8]    => :bow
  [9, 9, 9, none, 0, 0, 0]       => :chime
  [2, 5, 8, none, 3, 8, 7, 4, 1] => :preen

  [none]                         => none
  [5]                            => none
  [0, 12, 0, 12, 0, 12]          => none
}

test "one held note is never a command, in any key" {
  for semitones in -7..=18 { expect heard([semitones]) is none }
}

// Half a second of one note. It's sharp by a number of semitones, which is a function of the
// fraction that has been played.
fn held_note(hertz: F64, sharpness: fn(F64) -> F64) -> Sound {
  scaled(sweep(hertz, 8000, played => sharpness(played)), 6000.0)
}

test "a held note that strays by half a semitone and comes back isn't a flap or a bow" {
  (hertz, drift) = each((1420.0, 0.5), (1460.0, -0.5))
  expect answer_to(held_note(hertz, time => drift * (1.0 - (2.0 * time - 1.0).abs()))) is none
}

test "a note that stays within 1.8 semitones is ignored, whatever its shape" (seed: u32) {
  set_time_limit(120s)
  var rng = random.new(seed)
  shape = Command.all[rng.below(Command.all.size)]
  hertz = made_up.between(edit rng, 700.0, 2400.0)
  drift = made_up.between(edit rng, 0.0, 1.8)
  note = held_note(hertz, time => drift * (made_up.height_of(shape, time) else 0.5))
  expect answer_to(note) is none
}

fn answer_in_silence(sound: [F64]) -> Command? {
  answer_to(silence(500ms) + sound + silence(500ms))
}

// Half a second that falls by some semitones to this pitch, and rests between two percentages of
// its length.
fn answer_to_cuckoo(hertz: F64, fall: F64, rest_start: Size, rest_end: Size) -> Command? {
  var sound = held_note(hertz, time => if 100.0 * time < F64(rest_start) { fall } else { 0.0 })
  sound[80 * rest_start..80 * rest_end].fill(0.0)
  answer_in_silence(sound)
}

test "a cuckoo's call with a small fall or a short first note isn't taken for stay" {
  (hertz, fall, rest_start, rest_end) =
    each((1000.0, 3.0, 42, 55), (1000.0, 4.0, 35, 45), (1200.0, 5.0, 30, 45))
  expect answer_to_cuckoo(hertz, fall, rest_start, rest_end) is none | some(:chime)
}

test "any clean cuckoo's call is chime or is ignored" (seed: u32) {
  set_time_limit(120s)
  var listener = Listener.new(), rng = random.new(seed)
  expect listener.hear(clean.cuckoo(edit rng)) is none | some(:chime)
}

test "a fall of 5 to 13 semitones is chime in two notes, and stay in a glide" {
  fall = each(5.0, 9.0, 13.0)
  expect answer_to_cuckoo(1000.0, fall, 42, 55) == :chime
  expect answer_in_silence(held_note(1000.0, time => fall * (1.0 - time))) == :stay
}

test "a whistle is obeyed in spite of a faint beep before it" {
  command = each(Command.all)
  before = silence(100ms) + beep(2000.0, 600.0, 100ms) + silence(300ms)
  expect answer_to(before + tune(command) + silence(500ms)) == command
}

test "a whistle from the first sample is obeyed in spite of a faint whine" {
  command = each(Command.all)
  sound = tune(command) + silence(each(150ms, 500ms))
  expect answer_to(mixed(sound, tone(1400.0, 750.0, sound.size))) == command
}

// test/scenes.sh plays many more.
test "a made-up whistle is obeyed among fainter tones, and gives the plain version's grid" {
  set_time_limit(120s)
  scene = each(Scene.all)
  var listener = Listener.new(), rng = random.new(1), grid = [i16(0); feature_count]
  for command in Command.all {
    recording = scenes.record(edit rng, command, scene)
    expect listener.hear(recording) == command

    features(recording, edit grid)
    expect grid[..] == plain.features(recording)
  }
}

test "the parrot's network gives the same six scores by default as it does the wide way" {
  var rng = random.new(1), grid = [i16(0); feature_count]
  features(made_up.command(edit rng, each(Command.all)), edit grid)

  network = parrot.load(rom)
  var runner = Runner.new(network), wide_runner = Runner.new(network, :wide)
  var scores = [i32(0); 6], wide_scores = [i32(0); 6]
  runner.run(grid, edit scores)
  wide_runner.run(grid, edit wide_scores)
  expect scores == wide_scores and scores.any(score => score > 0)
}

test winner {
  [0, 5, 2] => 1
  [3, 3, 4] => 2
  [4, 1, 4] => none
  [0, 0, 0] => none
}

// Takes the band of each slice as a hex digit, or a dot for a rest.
fn looks_like_cuckoo(bands: Str) -> Bool {
  var grid = [i16(0); feature_count]
  for slice in 0..slice_count {
    if height_at(bands, slice) is some(band) { grid[slice * band_count + band] = 100 }
  }

  is_cuckoo_call(grid)
}

test looks_like_cuckoo {
  "7777777..4444444" => true
  "7878.34343434343" => true
  ".777777..00.0.0." => true

  "7777777744444444" => false
  "4444444..7777777" => false
  "7777777..7777777" => false
  "9988877..4444444" => false
  "7777777..4433322" => false
  "7777777........." => false
  "................" => false
}

test has_rival {
  [90, 45, 0], 0, 90 => false
  [0, 46, 0], 0, 90  => true
  [0, 500, 0], 1, 90 => false
}

test "every tune has a note or a rest for each slice" {
  for command in Command.all {
    expect command.tune.size == slice_count
    expect command.tune.bytes.all(mark => mark is '0'..='9' | 'a'..='f' | '.')
  }
}

test "the image holds 105,300 weights in 21,682 bytes" {
  expect parrot.load(rom).unpack() == template_layers()
  expect template_layers().sum(layer => layer.neurons.sum(neuron => neuron.weights.size)) == 105_300
  expect rom.size == 21_682
}
