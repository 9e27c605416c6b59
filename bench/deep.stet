// A deep search: nearly 100 million moves, with a few dozen live links in a heap of 1,024 boards.
import puzzleheap { Board }
import ../demo/solver

// Three of Korf's boards, whose shortest solutions have 55, 56 and 56 moves.
const starts: List<List<Int>> = [
  [10, 5, 1, 0, 15, 9, 13, 14, 2, 8, 4, 7, 6, 12, 11, 3],
  [0, 8, 14, 15, 1, 10, 11, 5, 4, 7, 13, 6, 3, 2, 9, 12],
  [10, 7, 12, 13, 3, 15, 14, 8, 0, 2, 5, 1, 9, 6, 4, 11],
]

fn main() {
  for tiles in starts {
    solution = solver.solve(Board.of(tiles) else panic("the tiles are 0 to 15"))
    Console.print(
      "{solution.moves.size} long, {solution.moves_in_place} in place, "
        + "{solution.moves_copied} copied, {solution.sweep_count} sweeps"
    )
  }
}
