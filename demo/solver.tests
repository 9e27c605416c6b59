import random
import ../puzzle/plain

const solved: List<Int> = [1, 2, 3, 4, 5, 6, 7, 8, 9, 10, 11, 12, 13, 14, 15, 0]

fn played(start: [Int], moves: [Direction]) -> List<Int>? {
  var tiles = copy start
  for direction in moves { tiles = try plain.moved(tiles, direction) }
  tiles
}

// Walks away from the solved board at random, without undoing the last move.
fn scrambled(seed: u64, move_count: Int) -> List<Int> {
  var tiles = copy solved, before = copy solved, rng = random.new(seed), made = 0
  while made < move_count {
    next = plain.moved(tiles, Direction.all[rng.below(4)]) else continue
    if next == before { continue }
    before = replace(edit tiles, next)
    made += 1
  }

  tiles
}

test "every board within nine moves gets as short a solution as a breadth-first search finds" {
  var seen = Set.of([solved]), level: List<List<Int>> = [solved]
  for length in 0..=9 {
    var next_level = List<List<Int>>()
    for tiles in level {
      solution = solve(plain.board_of(tiles), 16)
      expect solution.moves.size == length and played(tiles, solution.moves) == solved
      for direction in Direction.all {
        next = plain.moved(tiles, direction) else continue
        if not seen.has(next) {
          seen.add(next)
          next_level.push(next)
        }
      }
    }

    level = next_level
  }
}

test "a heap with one slot more than the solution has moves gives the same answer" (seed: u64) {
  tiles = scrambled(seed, 26)
  roomy = solve(plain.board_of(tiles))
  expect roomy.moves.size <= 26 and played(tiles, roomy.moves) == solved

  tight = solve(plain.board_of(tiles), roomy.moves.size + 1)
  expect tight == Solution { ..roomy, sweep_count: tight.sweep_count }
}

test "forced moves copy nothing" {
  tiles = played(solved, [:up, :up, :left]) else panic("the moves are legal")
  expect solve(plain.board_of(tiles), 1) == Solution {
    moves: [:right, :down, :down],
    moves_in_place: 3,
    moves_copied: 0,
    sweep_count: 0,
  }
}

test "a heap that's too small is reported" {
  expect solve(plain.board_of(scrambled(1, 26)), each(0, 1, 2)) fails :full
}

test "a board with two tiles exchanged is refused" (seed: u64) {
  var tiles = scrambled(seed, 100)
  expect is_solvable(plain.board_of(tiles))

  at = if tiles[..2].has(0) { 2 } else { 0 }
  tiles.swap(at, at + 1)
  expect solve(plain.board_of(tiles)) fails Unsolvable {}
}
