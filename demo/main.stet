// Solves a sliding-tile puzzle, and says how many copies the heap avoided.
import puzzleheap { Board, Shape, ShapedBoard }
import ./solver { Solution }

// The fourth of Korf's hundred test boards (1985), turned around to suit our solved board.
const sample: List<Int> = [10, 7, 12, 13, 3, 15, 14, 8, 0, 2, 5, 1, 9, 6, 4, 11]

fn main() -> u8 {
  var words = Env.args().map(argument => "{argument}")
  is_sample = words.is_empty()
  names_shape = not is_sample and words[0].has('x')
  shape = if names_shape {
    read_shape(words.remove(0)) else return ask_for_shape()
  } else {
    Shape.four_by_four()
  }

  tiles = if is_sample { sample } else { read_tiles(words) else return ask_for_tiles(shape) }
  start = ShapedBoard.of(shape, tiles) else return ask_for_tiles(shape)
  Console.print("{start}\n")

  // A board whose shape isn't named goes in the heap that's just for 4x4.
  solution = if not names_shape and Board.of(tiles) is some(packed) {
    solver.solve(packed)
  } else {
    solver.solve_shaped(start)
  }

  print_solution(solution)
  0
}

fn read_shape(word: Str) -> Shape? {
  (rows, columns) = word.cut('x')
  Shape.of(try rows.parse_digits(10), try columns?.parse_digits(10))
}

fn read_tiles(words: [Text]) -> List<Int>? {
  var tiles = List<Int>()
  for word in words { tiles.push(try word.to_int()) }
  tiles
}

// These two return the exit code.
fn ask_for_shape() -> u8 {
  Log.line("give a shape like 3x4, with 2 to 16 rows and then 2 to 16 columns")
  2
}

fn ask_for_tiles(shape: Shape) -> u8 {
  last = shape.cell_count() - 1
  Log.line("give the numbers 0 to {last} once each, row by row, with 0 for the blank")
  2
}

fn print_solution(solution: Solution) {
  letters = solution.moves.map(direction => direction.name[..1].upper_ascii()).join("")
  Console.print("solved in {solution.moves.size.with_noun("move", "moves")} {letters}".trim_end())
  print_count("moves tried", solution.moves_in_place + solution.moves_copied)
  print_count("copies avoided", solution.moves_in_place)
  print_count("copies made", solution.moves_copied)
  print_count("sweeps", solution.sweep_count)
}

fn print_count(label: Str, count: Int) {
  Console.print("{label.pad_end(14)} {count.with_commas().pad_start(13)}")
}
