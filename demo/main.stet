// Draws a made-up whistle for each command as the parrot hears it. Then plays it many more, with
// some other sounds among them, and counts what it makes of each, as a recording and in a stream.
import random
import ../whistle { Command, Listener, band_count, feature_count, slice_count }
import ./made_up { Distraction }
import ./microphone { Microphone }

const default_sound_count = 45_000

fn main() -> u8 {
  sound_count = read_sound_count() else {
    Log.line("usage: demo [NUMBER_OF_SOUNDS]")
    return 2
  }

  var listener = Listener.new(), rng = random.new(1)
  draw_examples(edit listener, edit rng)
  count_answers(edit listener, edit rng, sound_count)
  0
}

fn read_sound_count() -> Size? {
  match Env.args() {
    [] => default_sound_count
    [count] => Size.of(try count.to_int())
    else => none
  }
}

// Each picture has time from left to right, and two bands of pitch in each line.
fn draw_examples(edit listener: Listener, edit rng: random.Rng) {
  var lines: List<Text> = List.filled(band_count / 2, ""), captions = ""
  for command in Command.all {
    recording = made_up.command(edit rng, command)
    var grid = [i16(0); feature_count]
    whistle.features(recording, edit grid)
    for row, edit line in lines {
      lower_band = band_count - 2 * (row + 1)
      line.add("│")
      for slice in 0..slice_count {
        cell = slice * band_count + lower_band
        line.add(if grid[cell + 1] > 0 { "▀" } else if grid[cell] > 0 { "▄" } else { " " })
      }
    }

    captions.add("  {listener.hear(recording)?.name else "ignored"}".pad_end(slice_count + 1))
  }

  for line in lines { Console.print("{line}│") }
  Console.print("{captions.trim_end()}\n")
}

const sounds = Command.all.map(command => command.name) + Distraction.all.map(kind => kind.name)
const answers = Command.all.map(command => command.name) + ["ignored"]
const ignored = Command.all.size

fn count_answers(edit listener: Listener, edit rng: random.Rng, sound_count: Size) {
  var heard = List.filled(sounds.size, List.filled(answers.size, 0)), streamed = copy heard
  var microphone = Microphone.new(), time_hearing = 0s, time_streaming = 0s
  for played in 0..sound_count {
    row = played % sounds.size
    recording = if row < Command.all.size {
      made_up.command(edit rng, Command.all[row])
    } else {
      made_up.distraction(edit rng, Distraction.all[row - Command.all.size])
    }

    start = Clock.monotonic()
    answer = listener.hear(recording)
    middle = Clock.monotonic()
    commands = microphone.play(recording)
    time_hearing += middle - start
    time_streaming += Clock.monotonic() - middle

    heard[row][answer.map(command => Int(command)) else ignored] += 1
    for command in commands { streamed[row][Int(command)] += 1 }
    if commands.is_empty() { streamed[row][ignored] += 1 }
  }

  print_counts("played", heard)
  Console.print(
    "\nHeard {sound_count.with_noun("sound", "sounds")} in {time_hearing.ms()} ms, from an image of {whistle.rom.size} bytes.\n"
  )

  print_counts("streamed", streamed)
  minutes = microphone.sample_count / (60 * whistle.sample_rate)
  Console.print(
    "\nListened to a stream of {minutes.with_noun("minute", "minutes")} in {time_streaming.ms()} ms."
  )
}

// Prints a row for each kind of sound, and a column for each answer.
fn print_counts(title: Str, counts: [List<Int>]) {
  Console.print(title.pad_end(8) + answers.map(name => name.pad_start(9)).join(""))
  for row, name in sounds {
    Console.print(name.pad_end(8) + counts[row].map(count => "{count}".pad_start(9)).join(""))
  }
}
