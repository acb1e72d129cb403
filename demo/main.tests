import system { FakeEnv, FakeLog, FakeStdout }

fn output(arguments: [Text]) -> Text {
  var stdout = FakeStdout.new()
  code = with Console = edit stdout,
      Log = FakeLog.new(),
      Env = FakeEnv { arguments, trusts_arguments: true } {
    main()
  }

  expect code == 0
  stdout.out.utf8_lossy()
}

fn first_frame() -> Text {
  "Time 0: [#] = 378\n{drawing(Grid.parse(States.new(".#"), picture))}"
}

test "the picture comes back, but not after a cell is changed" {
  text = output([])
  expect text.count("Time 0") == 3 and text.count(first_frame()) == 2
  expect text.contains("Time 120: [#] = 378") and text.contains("Every cell is back: true")
  expect text.ends_with("../#. and #./.. both become ../#.\n")
}

test "the animation ends on the picture, and never gains or loses a particle" {
  text = output(["--play"])
  expect text.count("[#] = 378\n") == 241 and text.ends_with("{first_frame()}\n")
}
