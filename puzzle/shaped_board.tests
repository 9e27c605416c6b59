import ../puzzleheap { Side }
import ./plain { shape_of, shaped_board_of, shaped_tiles_of, solved_board }

test "each shape's solved board has its tiles in order, and the blank last" {
  shape = shape_of(each(2..=16), each(2..=16))
  expect ShapedBoard.of(shape, plain.solved(shape)) == ShapedBoard.solved(shape)
}

test "2x3 and 3x2 boards with the same tiles aren't equal, and move differently" {
  (wide, tall) = (solved_board(2, 3), solved_board(3, 2))
  expect shaped_tiles_of(wide) == [1, 2, 3, 4, 5, 0] and shaped_tiles_of(tall) == [1, 2, 3, 4, 5, 0]
  expect wide != tall and Set.of([wide, tall, solved_board(2, 3)]).size == 2

  wide_up = wide.moved(:up) else panic("the move is legal")
  expect shaped_tiles_of(wide_up) == [1, 2, 0, 4, 5, 3] and wide_up.moved(:up) is none

  tall_up = tall.moved(:up)?.moved(:up) else panic("the moves are legal")
  expect shaped_tiles_of(tall_up) == [1, 0, 3, 2, 5, 4] and tall_up.moved(:right) is none
}

test "a list that doesn't have each tile once is refused" {
  lists: List<List<Int>> = [[], [1, 2, 3], [1, 2, 0], [1, 2, 3, 4], [1, 1, 2, 0], [1, 2, 3, 0, 4]]
  expect ShapedBoard.of(shape_of(2, 2), each(lists)) is none
}

test "a tile that's out of range is refused, even if its lowest byte is the missing tile" {
  shape = shape_of(16, 16)
  var tiles = plain.solved(shape)
  tiles[each(0, 254, 255)] = each(-1, 256, 257, Int.min_value(), Int.max_value())
  expect ShapedBoard.of(shape, tiles) is none
}

test "a board prints a row to a line, with cells as wide as its largest tile" {
  expect "{shaped_board_of(shape_of(2, 2), [2, 1, 3, 0])}" == "2 1\n3 ."
  expect "{solved_board(2, 5)}" == "1 2 3 4 5\n6 7 8 9 ."
  expect "{solved_board(10, 10)}".ends_with("\n91 92 93 94 95 96 97 98 99  .")

  text = "{solved_board(11, 10)}"
  lines = text.lines()
  expect lines.size == 11 and lines[10] == "101 102 103 104 105 106 107 108 109   ."
  expect lines[0] == "  1   2   3   4   5   6   7   8   9  10"
}

test "a board agrees with a list of tiles, whichever moves led to it" (
  rows: Side,
  columns: Side,
  seed: u64,
  moves: List<Direction>,
) {
  shape = shape_of(rows, columns)
  var tiles = plain.shuffled(seed, shape), board = shaped_board_of(shape, tiles)
  for direction in moves {
    after = board.moved(direction)
    expect after.map(moved => shaped_tiles_of(moved)) == plain.moved(tiles, direction, shape)
    board = after else continue
    tiles = shaped_tiles_of(board)
    expect board == shaped_board_of(shape, tiles) and tiles.find(0) == board.blank()
  }
}

test "a 4x4 board is the same in either type" (seed: u64, direction: Direction) {
  tiles = plain.shuffled(seed)
  packed = plain.board_of(tiles)
  shaped = ShapedBoard.from_board(packed)
  expect packed.shape() == shape_of(4, 4) and shaped == shaped_board_of(shape_of(4, 4), tiles)
  expect "{shaped}" == "{packed}"
  expect shaped.moved(direction) == packed.moved(direction).map(ShapedBoard.from_board)
}
