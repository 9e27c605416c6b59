import ../test/refusals { panics }
import ./plain

expect Board.of(plain.solved()) == Board.solved()

test "a board prints as four rows" {
  board = Board.solved().moved(:up) else panic("the blank is in the bottom row")
  expect "{board}" == " 1  2  3  4\n 5  6  7  8\n 9 10 11  .\n13 14 15 12"
}

test "asking for a cell that a board doesn't have panics" {
  cell: Int = each(-1, 16, 256, Int.max_value())
  expect panics(() => _ = Board.solved().tile(cell))
}

test "a board needs sixteen tiles" {
  expect Board.of(plain.solved()[..each(0..16)]) is none
  expect Board.of(plain.solved() + [0]) is none
}

test "a tile that's repeated or out of range is refused" {
  var tiles = plain.solved()
  tiles[each(1..16)] = each(1, -1, 16, Int.min_value(), Int.max_value())
  expect Board.of(tiles) is none
}

test "a board agrees with a list of tiles, wherever the blank is" (seed: u64) {
  var tiles = plain.shuffled(seed)
  for blank in 0..16 {
    tiles.swap(blank, tiles.find(0) else panic("every board has a blank"))
    board = plain.board_of(tiles)
    expect plain.tiles_of(board) == tiles and board.blank() == blank
    for direction in Direction.all {
      after = board.moved(direction)
      expect after.map(moved => plain.tiles_of(moved)) == plain.moved(tiles, direction)
      if after is some(moved) { expect moved.moved(direction.opposite()) == board }
    }
  }
}

test "a step leads where the plain move takes the blank" {
  (cell, direction) = (each(0..16), each(Direction.all))
  var tiles = plain.solved()
  tiles.swap(cell, 15)
  expect direction.step_from(cell) == plain.moved(tiles, direction).map(after => blank_of(after))
}

fn blank_of(tiles: [Int]) -> Cell { tiles.find(0) else panic("every board has a blank") }

test "a board equals the one made from its tiles, whichever moves led to it" (
  seed: u64,
  moves: List<Direction>,
) {
  var tiles = plain.shuffled(seed), board = plain.board_of(tiles)
  for direction in moves {
    tiles = plain.moved(tiles, direction) else continue
    board = board.moved(direction) else panic("the plain move was legal")
    expect board == plain.board_of(tiles)
  }
}
