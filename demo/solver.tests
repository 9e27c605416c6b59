import random
import unix { FakeStderr, Stderr }
import ../puzzle/plain

fn played(start: [Int], moves: [Direction], shape: Shape = Shape.four_by_four()) -> List<Int>? {
  var tiles = copy start
  for direction in moves { tiles = try plain.moved(tiles, direction, shape) }
  tiles
}

// Walks away from the solved board at random, without undoing the last move.
fn scrambled(seed: u64, move_count: Int, shape: Shape = Shape.four_by_four()) -> List<Int> {
  var tiles = plain.solved(shape), before = plain.solved(shape), rng = random.new(seed), made = 0
  while made < move_count {
    next = plain.moved(tiles, Direction.all[rng.below(4)], shape) else continue
    if next == before { continue }
    before = replace(edit tiles, next)
    made += 1
  }

  tiles
}

// Exchanges two tiles, neither of which is the blank.
fn with_two_exchanged(take tiles: List<Int>) -> List<Int> {
  at = if tiles[..2].has(0) { 2 } else { 0 }
  tiles.swap(at, at + 1)
  tiles
}

// The length of a shortest solution of each board that has one within the limit, by a breadth-first
// search.
fn lengths_within(limit: Int, shape: Shape) -> Map<List<Int>, Int> {
  var lengths = Map.of_pairs([(plain.solved(shape), 0)]), level = lengths.keys()
  for length in 1..=limit {
    var next_level = List<List<Int>>()
    for tiles in level {
      for direction in Direction.all {
        next = plain.moved(tiles, direction, shape) else continue
        if not lengths.has(next) {
          lengths[next] = length
          next_level.push(next)
        }
      }
    }

    level = next_level
  }

  lengths
}

test "every board within nine moves gets as short a solution as a breadth-first search finds" {
  for tiles, length in lengths_within(9, Shape.four_by_four()) {
    solution = solve(plain.board_of(tiles), 16)
    expect solution.moves.size == length and played(tiles, solution.moves) == plain.solved()
  }
}

fn expect_solution(shape: Shape, tiles: [Int], length: Int) {
  solution = solve_shaped(plain.shaped_board_of(shape, tiles))
  expect solution.moves.size == length
  expect played(tiles, solution.moves, shape) == plain.solved(shape)
}

test "a board of another shape gets as short a solution as a breadth-first search finds" {
  shape = plain.shape_of(each(2, 3, 5, 16), each(2, 3, 4, 16))
  for tiles, length in lengths_within(if shape.cell_count() < 16 { 11 } else { 6 }, shape) {
    expect_solution(shape, tiles, length)
  }
}

fn every_order(count: Int) -> List<List<Int>> {
  if count == 0 { return [[]] }
  every_order(count - 1)
    .flat_map(rest => List.filled_by(count, at => rest[..at] + [count - 1] + rest[at..]))
}

test "every board of up to six cells is either solved in the fewest moves, or rightly refused" {
  (rows, columns) = each((2, 2), (2, 3), (3, 2))
  shape = plain.shape_of(rows, columns)
  lengths = lengths_within(100, shape)
  for tiles in every_order(shape.cell_count()) {
    if lengths.get(tiles) is some(length) {
      expect_solution(shape, tiles, length)
    } else {
      expect solve_shaped(plain.shaped_board_of(shape, tiles)) fails Unsolvable {}
    }
  }
}

test "at each shape, a scrambled board can be solved, but not with two tiles exchanged" {
  shape = plain.shape_of(each(2..=16), each(2..=16))
  for move_count in [100, 201, 302, 403] {
    tiles = scrambled(u64(shape.cell_count()), move_count, shape)
    expect is_solvable(shape, tiles)
    expect not is_solvable(shape, with_two_exchanged(tiles))
  }
}

// The blank goes round a square, from its bottom right corner.
fn laps(count: Size, side: Size) -> List<Direction> {
  sides: [Direction; 4] = [:up, :left, :down, :right]
  List.filled_by(count * 4 * side, move => sides[move / side % 4])
}

// Each of these moves takes a tile one step further from home, so no solution has fewer.
test "a 16x16 solution can have over a thousand moves" {
  shape = plain.shape_of(16, 16)
  moves = laps(15, 15) + [Direction.up, :left] + laps(5, 13)
  tiles = played(plain.solved(shape), moves, shape) else panic("the moves are legal")
  expect_solution(shape, tiles, 1162)
}

test "both kinds of heap give the same solution and counts at 4x4" (seed: u64) {
  board = plain.board_of(scrambled(seed, 26))
  expect solve_shaped(ShapedBoard.from_board(board)) == solve(board)
}

test "a heap with one slot more than the solution has moves gives the same answer" (seed: u64) {
  tiles = scrambled(seed, 26)
  roomy = solve(plain.board_of(tiles))
  expect roomy.moves.size <= 26 and played(tiles, roomy.moves) == plain.solved()

  tight = solve(plain.board_of(tiles), roomy.moves.size + 1)
  expect tight == Solution { ..roomy, sweep_count: tight.sweep_count }
}

test "forced moves copy nothing" {
  tiles = played(plain.solved(), [:up, :up, :left]) else panic("the moves are legal")
  expect solve(plain.board_of(tiles), 1) == Solution {
    moves: [:right, :down, :down],
    moves_in_place: 3,
    moves_copied: 0,
    sweep_count: 0,
  }
}

test "a heap that's too small is reported" {
  (board, capacity) = (plain.board_of(scrambled(1, 26)), each(0, 1, 2))
  expect solve(board, capacity) fails :full
  expect solve_shaped(ShapedBoard.from_board(board), capacity) fails :full
}

test "a board with two tiles exchanged is refused" (seed: u64) {
  tiles = scrambled(seed, 100)
  expect is_solvable(Shape.four_by_four(), tiles)
  expect solve(plain.board_of(with_two_exchanged(tiles))) fails Unsolvable {}
}

// The sum of each tile's steps from its home.
fn plain_distance(tiles: [Int], columns: Int) -> Int {
  var total = 0
  for cell, tile in tiles {
    if tile == 0 { continue }
    total += ((tile - 1) / columns - cell / columns).abs()
    total += ((tile - 1) % columns - cell % columns).abs()
  }

  total
}

// How many moves it takes to rule out a solution of this length. They can be tried in any order.
fn moves_to_rule_out(length: Int, shape: Shape, tiles: [Int], before: [Int]) -> Int {
  var count = 0
  for direction in Direction.all {
    next = plain.moved(tiles, direction, shape) else continue
    if next == before or 1 + plain_distance(next, shape.columns()) > length { continue }
    count += 1 + moves_to_rule_out(length - 1, shape, next, tiles)
  }

  count
}

// What the search that found this solution should have written.
fn plain_reports(shape: Shape, tiles: [Int], solution: Solution, interval: Int) -> Text {
  var length = plain_distance(tiles, shape.columns()), reports = ""
  var last_of_length = moves_to_rule_out(length, shape, tiles, [])
  for tried in interval..=solution.moves_in_place + solution.moves_copied by interval {
    while tried > last_of_length and length < solution.moves.size {
      length += 2
      last_of_length += moves_to_rule_out(length, shape, tiles, [])
    }

    reports.add("still searching: {tried.with_commas()} moves tried, ")
    reports.add("and no solution is shorter than {length.with_noun("move")}\n")
  }

  reports
}

test "a search reports each multiple of its interval, and the length it's looking for" (seed: u64) {
  (rows, columns) = each((2, 3), (3, 3), (4, 4), (5, 2), (2, 16))
  shape = plain.shape_of(rows, columns)
  var rng = random.new(seed)
  tiles = scrambled(seed, rng.below(31), shape)
  interval = 1 + rng.below(8)
  var stderr = FakeStderr.new()
  solution = with Stderr = edit stderr {
    solve_shaped(plain.shaped_board_of(shape, tiles), report_interval: interval)
  }

  expect stderr.bytes.utf8_lossy() == plain_reports(shape, tiles, solution, interval)
}

test "so does a search of a board with no shape, and its answer is the same" (seed: u64) {
  tiles = scrambled(seed, 20)
  interval = each(1, 7)
  var stderr = FakeStderr.new()
  solution = with Stderr = edit stderr { solve(plain.board_of(tiles), 32, interval) }
  expect stderr.bytes.utf8_lossy() == plain_reports(Shape.four_by_four(), tiles, solution, interval)
  expect solution == solve(plain.board_of(tiles), 32)
}

test "a search goes on if it can't write its reports" {
  board = plain.board_of(scrambled(1, 20))
  expect (with Stderr = FakeStderr { fails: true } { solve(board, report_interval: 1) })
    == solve(board)
}
