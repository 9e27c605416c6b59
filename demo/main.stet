// Solves a fifteen puzzle, and says how many copies the heap avoided.
import puzzleheap { Board }
import ./solver

// The fourth of Korf's hundred test boards (1985), turned around to suit our solved board.
const sample: List<Int> = [10, 7, 12, 13, 3, 15, 14, 8, 0, 2, 5, 1, 9, 6, 4, 11]

fn read_board() -> Board? {
  arguments = Env.args()
  if arguments.is_empty() { return Board.of(sample) }

  var tiles = List<Int>()
  for argument in arguments { tiles.push(try argument.to_int()) }
  Board.of(tiles)
}

fn main() -> u8 {
  start = read_board() else {
    Log.line("give the numbers 0 to 15 once each, row by row, with 0 for the blank")
    return 2
  }

  Console.print("{start}\n")
  solution = solver.solve(start)
  letters = solution.moves.map(direction => direction.name[..1].upper_ascii()).join("")
  Console.print("solved in {solution.moves.size.with_noun("move", "moves")} {letters}".trim_end())
  print_count("moves tried", solution.moves_in_place + solution.moves_copied)
  print_count("copies avoided", solution.moves_in_place)
  print_count("copies made", solution.moves_copied)
  print_count("sweeps", solution.sweep_count)
  0
}

fn print_count(label: Str, count: Int) {
  Console.print("{label.pad_end(14)} {count.with_commas().pad_start(13)}")
}
