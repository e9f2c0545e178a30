import system { FakeEnv, FakeLog, FakeStdout }
import ../plain

fn run_demo(argument: Str) -> (u8, Text) {
  var stdout = FakeStdout.new()
  code = with Console = edit stdout, Log = FakeLog.new(), Env = FakeEnv { arguments: [argument] } {
    main()
  }

  (code, stdout.out.utf8_lossy())
}

test "the parrot obeys each command, and ignores the other sounds" {
  set_time_limit(120s)
  (code, output) = run_demo("18")
  expect code == 0
  title = each("played  ", "streamed")
  expect output.contains("""
    {title}     come     stay     flap      bow    chime    preen  ignored
    come            2        0        0        0        0        0        0
    stay            0        2        0        0        0        0        0
    flap            0        0        2        0        0        0        0
    bow             0        0        0        2        0        0        0
    chime           0        0        0        0        2        0        0
    preen           0        0        0        0        0        2        0
    hiss            0        0        0        0        0        0        2
    one_note        0        0        0        0        0        0        2
    trill           0        0        0        0        0        0        2
    """)
}

test "a count that makes no sense is refused" { expect run_demo(each("-1", "many")) == (2, "") }

test "made-up recordings give the plain version's grid" {
  var rng = random.new(each(0..4))
  commands = Command.all.map(command => made_up.command(edit rng, command))
  for recording in commands + Distraction.all.map(kind => made_up.distraction(edit rng, kind)) {
    var grid = [i16(0); feature_count]
    whistle.features(recording, edit grid)
    expect grid[..] == plain.features(recording)
  }
}
