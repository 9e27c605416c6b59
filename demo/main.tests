import system { FakeEnv, FakeLog, FakeStdout }

// Returns the exit code, what was printed, and the lines that went to standard error.
fn run_with_log(command_line: Text) -> (u8, Text, List<Text>) {
  var stdout = FakeStdout.new(), log = FakeLog.new()
  env = FakeEnv { arguments: command_line.words().map(word => "{word}") }
  code = with Console = edit stdout, Env = env, Log = edit log { main() }
  (code, stdout.out.utf8_lossy(), log.lines)
}

fn run(command_line: Text) -> (u8, Text) {
  (code, printed, _) = run_with_log(command_line)
  (code, printed)
}

test "it prints the board, the moves and the counts" {
  (code, printed) = run("1 2 3 4 5 6 0 7 9 10 11 8 13 14 15 12")
  expect code == 0
  expect printed == """
     1  2  3  4
     5  6  .  7
     9 10 11  8
    13 14 15 12

    solved in 3 moves RDD
    moves tried                3
    copies avoided             3
    copies made                0
    sweeps                     0

    """
}

test "a board that can't be solved exits with 1" {
  expect run("1 2 3 4 5 6 7 8 9 10 11 12 13 15 14 0").0 == 1
}

test "arguments that aren't a board exit with 2" {
  expect run(each("1 2 3", "x", "1 1 3 4 5 6 7 8 9 10 11 12 13 14 15 0")) == (2, "")
}

test "it takes a shape before the tiles, with the rows first" {
  (code, printed) = run("2x3 1 2 0 4 5 3")
  expect code == 0
  expect printed == """
    1 2 .
    4 5 3

    solved in 1 move D
    moves tried                1
    copies avoided             1
    copies made                0
    sweeps                     0

    """

  expect run("3x2 1 2 0 4 5 3") == (1, "1 2\n. 4\n5 3\n\n")
}

test "it solves the hardest 3x3 and 2x3 boards" {
  (command_line, length) = each(("3x3 8 6 7 2 5 4 3 0 1", 31), ("2x3 4 5 0 1 2 3", 21))
  (code, printed) = run(command_line)
  expect code == 0 and printed.contains("\nsolved in {length} moves ")
}

test "naming 4x4 changes nothing that it prints" {
  tiles = "1 2 3 4 5 6 0 7 9 10 11 8 13 14 15 12"
  expect run("4x4 {tiles}") == run(tiles)
}

test "a bad shape exits with 2" {
  shape = each("1x4", "4x1", "17x2", "x", "2x", "x2", "2x2x2", "2X2", "-2x-2", "+2x2", "258x2")
  expect run("{shape} 1 2 3 0") == (2, "")
  expect run("2x18446744073709551618 1 2 3 0") == (2, "")
}

test "tiles that are missing, or aren't a board of the shape, exit with 2" {
  command_line =
    each("3x3", "4x4", "3x3 1 2 3 0", "2x2 1 2 3 a", "1 2 3 4 5 6 7 8 0", "1 2 3 0 2x2")
  expect run(command_line) == (2, "")
}

test "a board that's already solved takes no moves" {
  (command_line, board) = each(
    ("2x2 1 2 3 0", "1 2\n3 ."),
    ("1 2 3 4 5 6 7 8 9 10 11 12 13 14 15 0", " 1  2  3  4\n 5  6  7  8\n 9 10 11 12\n13 14 15  ."),
  )

  (code, printed) = run(command_line)
  expect code == 0
  expect printed == """
    {board}

    solved in 0 moves
    moves tried                0
    copies avoided             0
    copies made                0
    sweeps                     0

    """
}

test "it prints a board that can't be solved, and says so" {
  expect run_with_log("2x2 2 1 3 0")
    == (1, "2 1\n3 .\n\n", ["error: no moves lead from this board to the solved one"])
}

test "it says in one line what's wrong with its arguments" {
  (command_line, advice) = each(
    ("3x3 1 2 3 0", "give the numbers 0 to 8 once each, row by row, with 0 for the blank"),
    ("1 2 3", "give the numbers 0 to 15 once each, row by row, with 0 for the blank"),
    ("1x4 1 2 3 0", "give a shape like 3x4, with 2 to 16 rows and then 2 to 16 columns"),
  )

  expect run_with_log(command_line) == (2, "", [advice])
}
