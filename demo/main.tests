import codec
import sha256
import system { FakeEnv, FakeLog, FakeStdout }

fn printed_with(arguments: [Str]) -> Text {
  var stdout = FakeStdout.new(), env = FakeEnv.new()
  for argument in arguments { env.arguments.push(argument) }
  code = with Console = edit stdout, Env = edit env, Log = FakeLog.new() { main() }
  expect code == 0
  stdout.out.utf8_lossy()
}

test "the cave is dark once its shaft is roofed and its lamp is broken" {
  printed = printed_with(["--plain"])
  lamp_lines = printed.lines().filter(line => line.contains("boc"))
  expect lamp_lines == [
    "## d e f e d c b c d e*f eRd c b a 9 8 7 6 7~8~8 7 8 9 a boc b##",
    "## 5 6 7 8 9 a b c d e*f eRd c b a 9 8 7 6 7~8~8 7 8 9 a boc b##",
    "## . . . . . . . . . . . .R. . 1 2 3 4 5 6 7~8~8 7 8 9 a boc b##",
  ]
}

test "with --plain, the demo prints three titles and their pictures" {
  expect printed_with(["--plain"]).lines() == [
    "A shaft, a lamp *, red glass R, a pond ~ and a blue crystal o (1 frame, 2 chunks redrawn)",
    " f f f f f f f f f f f f f f f f f f f f f f f f f f f f f f f f",
    "###### f############################## f f f f f f f############",
    "###### f##############################~e~e~e~e~e~e~e############",
    "###### f################################~c~c~c~c~c##############",
    "## d e f e d c b b c d e d##################~a~a################",
    "## d e f e d c b c d e*f eRd c b a 9 8 7 6 7~8~8 7 8 9 a boc b##",
    "## d e f e d c b b c d e dRc b a 9 8 7 6 5 6 7 7 6 7 8 9 a b a##",
    "################################################################",
    "",
    "The shaft is roofed over (1 frame, 2 chunks redrawn)",
    " f f f f f f f f f f f f f f f f f f f f f f f f f f f f f f f f",
    "###################################### f f f f f f f############",
    "###### 4##############################~e~e~e~e~e~e~e############",
    "###### 5################################~c~c~c~c~c##############",
    "## 4 5 6 7 8 9 a b c d e d##################~a~a################",
    "## 5 6 7 8 9 a b c d e*f eRd c b a 9 8 7 6 7~8~8 7 8 9 a boc b##",
    "## 4 5 6 7 8 9 a b c d e dRc b a 9 8 7 6 5 6 7 7 6 7 8 9 a b a##",
    "################################################################",
    "",
    "The lamp is broken (1 frame, 2 chunks redrawn)",
    " f f f f f f f f f f f f f f f f f f f f f f f f f f f f f f f f",
    "###################################### f f f f f f f############",
    "###### .##############################~e~e~e~e~e~e~e############",
    "###### .################################~c~c~c~c~c##############",
    "## . . . . . . . . . . . .##################~a~a################",
    "## . . . . . . . . . . . .R. . 1 2 3 4 5 6 7~8~8 7 8 9 a boc b##",
    "## . . . . . . . . . . . .R. . . 1 2 3 4 5 6 7 7 6 7 8 9 a b a##",
    "################################################################",
    "",
  ]
}

// It's 26 KB of the terminal's codes, so this compares a hash.
test "without --plain, the demo prints the same pictures in color" {
  expect codec.hex(sha256.sha256(printed_with([])))
    == "fdc28c067fb2ec2cfb6bddcab566e25c03d137a6786052f5a3da59c3dab5c28c"
}
