import system { FakeEnv, FakeLog, FakeStdout }

// Returns the exit code and what was printed.
fn run(command_line: Text) -> (u8, Text) {
  var stdout = FakeStdout.new()
  env = FakeEnv { arguments: command_line.words().map(word => "{word}") }
  code = with Console = edit stdout, Env = env, Log = FakeLog.new() { main() }
  (code, stdout.out.utf8_lossy())
}

test "it prints the board, the moves and the counts" {
  (code, printed) = run("1 2 3 4 5 6 0 7 9 10 11 8 13 14 15 12")
  expect code == 0
  expect printed == """
     1  2  3  4
     5  6  .  7
     9 10 11  8
    13 14 15 12

    solved in 3 moves RDD
    moves tried                3
    copies avoided             3
    copies made                0
    sweeps                     0

    """
}

test "a board that can't be solved exits with 1" {
  expect run("1 2 3 4 5 6 7 8 9 10 11 12 13 15 14 0").0 == 1
}

test "arguments that aren't a board exit with 2" {
  expect run(each("1 2 3", "x", "1 1 3 4 5 6 7 8 9 10 11 12 13 14 15 0")) == (2, "")
}
