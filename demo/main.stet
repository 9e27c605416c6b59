// Solves a sliding-tile puzzle, and says how many copies the heap avoided.
import puzzleheap { Board, Shape, ShapedBoard }
import ./solver { Solution }

// The fourth of Korf's hundred test boards (1985), turned around to suit our solved board.
const sample: List<Int> = [10, 7, 12, 13, 3, 15, 14, 8, 0, 2, 5, 1, 9, 6, 4, 11]

fn main() -> u8 {
  arguments = Env.args().map(argument => "{argument}")
  if arguments.first() is some(first) and first.has('x') {
    solve_any_shape(first, arguments[1..])
  } else {
    solve_four_by_four(arguments)
  }
}

fn solve_four_by_four(words: [Text]) -> u8 {
  tiles = if words.is_empty() { sample } else { read_tiles(words) else return ask_for_tiles(16) }
  start = Board.of(tiles) else return ask_for_tiles(16)
  Console.print("{start}\n")
  print_solution(solver.solve(start))
  0
}

fn solve_any_shape(shape_word: Str, words: [Text]) -> u8 {
  shape = read_shape(shape_word) else {
    Log.line("give a shape like 3x4, with 2 to 16 rows and then 2 to 16 columns")
    return 2
  }

  tiles = read_tiles(words) else return ask_for_tiles(shape.cell_count())
  start = ShapedBoard.of(shape, tiles) else return ask_for_tiles(shape.cell_count())
  Console.print("{start}\n")
  print_solution(solver.solve_shaped(start))
  0
}

fn read_shape(word: Str) -> Shape? {
  (rows, columns) = word.cut('x')
  Shape.of(try rows.parse_digits(10), try columns?.parse_digits(10))
}

fn read_tiles(words: [Text]) -> List<Int>? {
  var tiles = List<Int>()
  for word in words { tiles.push(try word.to_int()) }
  tiles
}

// Returns the exit code.
fn ask_for_tiles(count: Int) -> u8 {
  Log.line("give the numbers 0 to {count - 1} once each, row by row, with 0 for the blank")
  2
}

fn print_solution(solution: Solution) {
  letters = solution.moves.map(direction => direction.name[..1].upper_ascii()).join("")
  Console.print("solved in {solution.moves.size.with_noun("move", "moves")} {letters}".trim_end())
  print_count("moves tried", solution.moves_in_place + solution.moves_copied)
  print_count("copies avoided", solution.moves_in_place)
  print_count("copies made", solution.moves_copied)
  print_count("sweeps", solution.sweep_count)
}

fn print_count(label: Str, count: Int) {
  Console.print("{label.pad_end(14)} {count.with_commas().pad_start(13)}")
}
