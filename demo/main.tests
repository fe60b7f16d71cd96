import system { FakeEnv, FakeLog, FakeStdout }

test "the cave is dark once its shaft is roofed and its lamp is broken" {
  var stdout = FakeStdout.new(), env = FakeEnv.new()
  env.arguments = ["--plain"]
  code = with Console = edit stdout, Env = edit env, Log = FakeLog.new() { main() }
  expect code == 0

  printed = stdout.out.utf8_lossy()
  lamp_lines = printed.lines().filter(line => line.contains("boc"))
  expect lamp_lines == [
    "## d e f e d c b c d e*f eRd c b a 9 8 7 6 7~8~8 7 8 9 a boc b##",
    "## 5 6 7 8 9 a b c d e*f eRd c b a 9 8 7 6 7~8~8 7 8 9 a boc b##",
    "## . . . . . . . . . . . .R. . 1 2 3 4 5 6 7~8~8 7 8 9 a boc b##",
  ]
}
