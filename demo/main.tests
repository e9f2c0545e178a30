import system { FakeEnv, FakeLog, FakeStdout }

fn run_demo(argument: Str) -> (u8, Text) {
  var stdout = FakeStdout.new()
  code = with Console = edit stdout, Log = FakeLog.new(), Env = FakeEnv { arguments: [argument] } {
    main()
  }

  (code, stdout.out.utf8_lossy())
}

test "the parrot obeys each command, and ignores the other sounds" {
  (code, output) = run_demo("18")
  expect code == 0
  expect output.contains("""
    played       come     stay     flap      bow    chime    preen  ignored
    come            2        0        0        0        0        0        0
    stay            0        2        0        0        0        0        0
    flap            0        0        2        0        0        0        0
    bow             0        0        0        2        0        0        0
    chime           0        0        0        0        2        0        0
    preen           0        0        0        0        0        2        0
    hiss            0        0        0        0        0        0        2
    one_note        0        0        0        0        0        0        2
    trill           0        0        0        0        0        0        2
    """)
}

test "a count that makes no sense is refused" { expect run_demo(each("-1", "many")) == (2, "") }
