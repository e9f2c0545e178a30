import random
import ./demo/clean
import ./demo/made_up { Distraction, Volumes }
import ./demo/scenes { Scene }
import ./demo/waves { Sound, samples_of, scaled, shaped, sweep, tone }
import ./plain
import ./tests/sounds { answer_to, beep, echo_of, mixed, silence, tune }

// Plays each note for the same time. A note is in semitones above 1,000 Hz, and none is a rest.
fn play(notes: [Int?]) -> Sound {
  wave = sweep(1000.0, 6400, played => {
    F64(try notes[waves.rounded((played * F64(notes.size)).floor())])
  })

  scaled(wave, 9000.0)
}

fn heard(notes: [Int?]) -> Command? {
  recording = samples_of(play(notes))
  var listener = Listener.new(), wide_listener = Listener.new(:wide)
  command = listener.hear(recording)
  expect wide_listener.hear(recording) == command
  command
}

test heard {
  [0, 1, 2, 3, 4, 5, 6, 7, 8]    => :come
  [8, 7, 6, 5, 4, 3, 2, 1, 0]    => :stay
  [0, 2, 4, 6, 8, 6, 4, 2, 0]    => :flap
  [8, 6, 4, 2, 0, 2, 4, 6, 8]    => :bow
  [9, 9, 9, none, 0, 0, 0]       => :chime
  [2, 5, 8, none, 3, 8, 7, 4, 1] => :preen

  [none]                         => none
  [5]                            => none
  [0, 12, 0, 12, 0, 12]          => none
}

test "one held note is never a command, in any key" {
  for semitones in -7..=18 { expect heard([semitones]) is none }
}

// Plays each note as `play` does, but with a volume that goes evenly in decibels from `start` to
// `end`.
fn heard_fading(notes: [Int?], start: F64, end: F64) -> Command? {
  answer_to(shaped(play(notes), played => start * (end / start).pow(played)))
}

test "half of a fading flap or bow isn't taken for a rise or a fall" {
  (start, end) = each((1.0, 0.125), (0.125, 1.0))
  expect heard_fading([0, 2, 4, 6, 8, 6, 4, 2, 0], start, end) == :flap
  expect heard_fading([8, 6, 4, 2, 0, 2, 4, 6, 8], start, end) == :bow
}

// Half a second of one note. It's sharp by a number of semitones, which is a function of the
// fraction that has been played.
fn held_note(hertz: F64, sharpness: fn(F64) -> F64) -> Sound {
  scaled(sweep(hertz, 8000, played => sharpness(played)), 6000.0)
}

test "a held note that strays by half a semitone and comes back isn't a flap or a bow" {
  (hertz, drift) = each((1420.0, 0.5), (1460.0, -0.5))
  expect answer_to(held_note(hertz, time => drift * (1.0 - (2.0 * time - 1.0).abs()))) is none
}

test "a note that stays within 1.8 semitones is ignored, whatever its shape" (seed: u32) {
  set_time_limit(120s)
  var rng = random.new(seed)
  shape = Command.all[rng.below(Command.all.size)]
  hertz = made_up.between(edit rng, 700.0, 2400.0)
  drift = made_up.between(edit rng, 0.0, 1.8)
  note = held_note(hertz, time => drift * (made_up.height_of(shape, time) else 0.5))
  expect answer_to(note) is none
}

fn answer_in_silence(sound: [F64]) -> Command? {
  answer_to(silence(500ms) + sound + silence(500ms))
}

// Half a second that falls by some semitones to this pitch, and rests between two percentages of
// its length.
fn answer_to_cuckoo(hertz: F64, fall: F64, rest_start: Size, rest_end: Size) -> Command? {
  var sound = held_note(hertz, time => if 100.0 * time < F64(rest_start) { fall } else { 0.0 })
  sound[80 * rest_start..80 * rest_end].fill(0.0)
  answer_in_silence(sound)
}

test "a cuckoo's call with a small fall or a short first note isn't taken for stay" {
  (hertz, fall, rest_start, rest_end) =
    each((1000.0, 3.0, 42, 55), (1000.0, 4.0, 35, 45), (1200.0, 5.0, 30, 45))
  expect answer_to_cuckoo(hertz, fall, rest_start, rest_end) is none | some(:chime)
}

test "any clean cuckoo's call is chime or is ignored" (seed: u32) {
  set_time_limit(120s)
  var listener = Listener.new(), rng = random.new(seed)
  expect listener.hear(clean.cuckoo(edit rng)) is none | some(:chime)
}

test "a fall of 5 to 13 semitones is chime in two notes, and stay in a glide" {
  fall = each(5.0, 9.0, 13.0)
  expect answer_to_cuckoo(1000.0, fall, 42, 55) == :chime
  expect answer_in_silence(held_note(1000.0, time => fall * (1.0 - time))) == :stay
}

test "a whistle is obeyed in spite of an echo" {
  command = each(Command.all)
  (volume, delay) = each((0.1, 150ms), (0.2, 100ms))
  direct = silence(500ms) + tune(command) + silence(500ms)
  expect answer_to(mixed(direct, echo_of(direct, volume, delay))) == command
}

test "a whistle is obeyed in spite of a faint beep before it" {
  command = each(Command.all)
  before = silence(100ms) + beep(2000.0, 600.0, 100ms) + silence(300ms)
  expect answer_to(before + tune(command) + silence(500ms)) == command
}

test "a whistle from the first sample is obeyed in spite of a faint whine" {
  command = each(Command.all)
  sound = tune(command) + silence(each(150ms, 500ms))
  expect answer_to(mixed(sound, tone(1400.0, 750.0, sound.size))) == command
}

test "a whistle that fades to an eighth is obeyed" {
  command = each(Command.all)
  fading = shaped(tune(command), time => F64(0.125).pow(time))
  expect answer_to(silence(500ms) + fading + silence(500ms)) == command
}

test "a whistle that swells and fades is obeyed, even with no silence around it" {
  command = each(Command.all)
  expect answer_to(shaped(tune(command), time => F64(0.2).pow((2.0 * time - 1.0).abs()))) == command
}

test "any gradual whistle is obeyed, with or without silence on each side" (seed: u32) {
  set_time_limit(120s)
  var rng = random.new(seed)
  command = Command.all[rng.below(Command.all.size)]

  // There are few levels, so that the two ends are often alike.
  levels = List.filled_by(3, _ => F64(0.22).powi(rng.below(3)))
  volumes = Volumes { start: levels[0], middle: levels[1], end: levels[2] }
  margins = List.filled_by(2, _ => silence(if rng.chance(0.8) { 0s } else { 50ms }))
  expect answer_to(margins[0] + shaped(tune(command), time => volumes.at(time)) + margins[1])
    == command
}

test "a whistle with a suddenly fainter half is never taken for another command" {
  set_time_limit(120s)
  command = each(Command.all)
  (first, second) = each((1.0, 0.25), (0.25, 1.0), (1.0, 0.02), (0.02, 1.0))
  turn = if command is :preen { 0.36 } else { 0.5 }
  sound = shaped(tune(command), time => if time < turn { first } else { second })
  answer = answer_to(sound)
  expect answer is none or answer == command
}

test "a faint beep doesn't make the louder half of a flap or a bow pass for a command" {
  command = each(Command.flap, Command.bow)
  sound = shaped(tune(command), time => if time < 0.5 { 1.0 } else { 0.2 })
  faint = beep(2000.0, 60.0, 100ms)
  expect answer_to(faint + silence(300ms) + sound + silence(100ms)) is none
}

test "a faint beep long before a fading flap doesn't make it pass for a rise" {
  fading = shaped(tune(:flap), time => F64(0.04).pow(time))
  faint = beep(2000.0, 60.0, 100ms)
  answer = answer_to(faint + silence(2500ms) + fading + silence(100ms))
  expect answer is none or answer == :flap
}

// test/scenes.sh plays many more.
test "a made-up whistle is obeyed among fainter tones, and gives the plain version's grid" {
  set_time_limit(120s)
  scene = each(Scene.all)
  var listener = Listener.new(), rng = random.new(1), grid = [i16(0); feature_count]
  for command in Command.all {
    recording = scenes.record(edit rng, command, scene)
    expect listener.hear(recording) == command

    features(recording, edit grid)
    expect grid[..] == plain.features(recording)
  }
}

test "a whistle with soft ends gives the plain version's grid, alone or with fainter tones" (
  seed: u32,
) {
  set_time_limit(120s)
  var rng = random.new(seed), grid = [i16(0); feature_count]
  (ends, faintest) = (made_up.between(edit rng, 0.01, 0.2), F64(0.2).powi(rng.below(2)))
  soft = shaped(tune(Command.all[rng.below(Command.all.size)]), time => {
    faintest.pow(time) * min(min(time, 1.0 - time) / ends, 1.0)
  })

  var sound = silence(50ms) + soft + silence(300ms)
  other = if rng.chance(0.5) { scaled(soft, 0.25) } else { tone(1200.0, 1500.0, sound.size) }

  start = rng.below(sound.size) * rng.below(2)
  heard_part = other.first_items(sound.size - start)
  if rng.chance(0.8) { waves.add(edit sound[start..], heard_part) }

  recording = samples_of(sound)
  features(recording, edit grid)
  expect grid[..] == plain.features(recording)
}

// The volumes of a whistle that fades, swells, does both, or dips.
fn changing_volumes(quietest: F64, noise: F64) -> List<Volumes> {
  [
    Volumes { middle: quietest.sqrt(), end: quietest, noise },
    Volumes { start: quietest, middle: quietest.sqrt(), noise },
    Volumes { start: quietest, end: quietest, noise },
    Volumes { middle: quietest, noise },
  ]
}

// Plays five made-up whistles of each command and one of each other sound, none of which may get
// the wrong answer. Returns how many of the whistles were ignored.
fn count_missed(volumes: Volumes) -> Int {
  var listener = Listener.new(), rng = random.new(1), missed = 0
  for kind in Distraction.all {
    recording = made_up.distraction(edit rng, kind, volumes)
    expect listener.hear(recording) is none

    var grid = [i16(0); feature_count]
    features(recording, edit grid)
    expect grid[..] == plain.features(recording)
  }

  for command in Command.all {
    for _ in 0..5 {
      answer = listener.hear(made_up.command(edit rng, command, volumes))
      if answer is none { missed += 1 } else { expect answer == command }
    }
  }

  missed
}

test "a whistle is obeyed however its volume changes, while it stays clear of the noise" {
  set_time_limit(120s)
  quietest = 1.0 / each(3.0, 8.0, 25.0)
  for volumes in changing_volumes(quietest, 0.3 * quietest) { expect count_missed(volumes) == 0 }
}

test "a whistle that fades into the noise is missed, rather than taken for another" {
  set_time_limit(120s)
  for volumes in changing_volumes(0.125, 0.3) { expect 0 < count_missed(volumes) < 30 }
}

test "the parrot's network gives the same six scores by default as it does the wide way" {
  var rng = random.new(1), grid = [i16(0); feature_count]
  features(made_up.command(edit rng, each(Command.all)), edit grid)

  network = parrot.load(rom)
  var runner = Runner.new(network), wide_runner = Runner.new(network, :wide)
  var scores = [i32(0); 6], wide_scores = [i32(0); 6]
  runner.run(grid, edit scores)
  wide_runner.run(grid, edit wide_scores)
  expect scores == wide_scores and scores.any(score => score > 0)
}

test winner {
  [0, 5, 2] => 1
  [3, 3, 4] => 2
  [4, 1, 4] => none
  [0, 0, 0] => none
}

// Takes the band of each slice as a hex digit, or a dot for a rest.
fn looks_like_cuckoo(bands: Str) -> Bool {
  var grid = [i16(0); feature_count]
  for slice in 0..slice_count {
    if height_at(bands, slice) is some(band) { grid[slice * band_count + band] = 100 }
  }

  is_cuckoo_call(grid)
}

test looks_like_cuckoo {
  "7777777..4444444" => true
  "7878.34343434343" => true
  ".777777..00.0.0." => true

  "7777777744444444" => false
  "4444444..7777777" => false
  "7777777..7777777" => false
  "9988877..4444444" => false
  "7777777..4433322" => false
  "7777777........." => false
  "................" => false
}

test has_rival {
  [90, 45, 0], 0, 90 => false
  [0, 46, 0], 0, 90  => true
  [0, 500, 0], 1, 90 => false
}

test "every tune has a note or a rest for each slice" {
  for command in Command.all {
    expect command.tune.size == slice_count
    expect command.tune.bytes.all(mark => mark is '0'..='9' | 'a'..='f' | '.')
  }
}

test "the image holds 105,300 weights in 21,682 bytes" {
  expect parrot.load(rom).unpack() == template_layers()
  expect template_layers().sum(layer => layer.neurons.sum(neuron => neuron.weights.size)) == 105_300
  expect rom.size == 21_682
}
