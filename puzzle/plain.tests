// The plain version of a board, which the tests compare the real one with. It's a list of tiles,
// row by row, and every move copies it.
import random
import ../puzzleheap { Direction }
import ./board { Board }
import ./shape { Shape }
import ./shaped_board { ShapedBoard }

const four_by_four = Shape.four_by_four()

pub fn shape_of(rows: Int, columns: Int) -> Shape {
  Shape.of(rows, columns) else panic("the sides are 2 to 16")
}

pub fn solved(shape: Shape = four_by_four) -> List<Int> {
  List.filled_by(shape.cell_count(), cell => (cell + 1) % shape.cell_count())
}

expect solved() == [1, 2, 3, 4, 5, 6, 7, 8, 9, 10, 11, 12, 13, 14, 15, 0]

pub fn shuffled(seed: u64, shape: Shape = four_by_four) -> List<Int> {
  var tiles = List.filled_by(shape.cell_count(), cell => cell), rng = random.new(seed)
  rng.shuffle(edit tiles)
  tiles
}

pub fn neighbor(cell: Int, direction: Direction, shape: Shape) -> Int? {
  var row = cell / shape.columns(), column = cell % shape.columns()
  match direction {
    :up => row -= 1
    :down => row += 1
    :left => column -= 1
    :right => column += 1
  }

  if not (0 <= row < shape.rows() and 0 <= column < shape.columns()) { return none }
  row * shape.columns() + column
}

pub fn moved(tiles: [Int], direction: Direction, shape: Shape = four_by_four) -> List<Int>? {
  blank = tiles.find(0) else panic("every board has a blank")
  target = try neighbor(blank, direction, shape)
  var after = copy tiles
  after.swap(blank, target)
  after
}

pub fn tiles_of(board: Board) -> List<Int> { List.filled_by(16, cell => Int(board.tile(cell))) }

pub fn board_of(tiles: [Int]) -> Board { Board.of(tiles) else panic("the tiles are 0 to 15") }

pub fn shaped_tiles_of(board: ShapedBoard) -> List<Int> {
  List.filled_by(board.shape().cell_count(), cell => Int(board.tile(cell)))
}

pub fn shaped_board_of(shape: Shape, tiles: [Int]) -> ShapedBoard {
  ShapedBoard.of(shape, tiles) else panic("the tiles are those of the shape")
}

// This is the package's own solved board. shaped_board.tests compares it with `solved`.
pub fn solved_board(rows: Int, columns: Int) -> ShapedBoard {
  ShapedBoard.solved(shape_of(rows, columns))
}
