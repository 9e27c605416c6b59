// A board of any shape, as a value that owns a byte for each cell.

part byte_storage

import ../heap/storage { Storage }
import ../puzzleheap { Capacity, Direction, ShapedCell, ShapedTile }
import ./board { Board }
import ./shape { Shape }

// The tiles are row by row, with 0 for the blank.
pub type ShapedBoard { layout: Shape, tiles: List<u8>, blank_cell: u8 }
  claim @tiles.size == @layout.cell_count() and is_board(@tiles, @blank_cell)

ShapedBoard is Equal

// The tiles are in order, with the blank last.
pub fn ShapedBoard.solved(shape: Shape) -> ShapedBoard {
  claim result.shape() == shape and result.blank() == shape.cell_count() - 1
  claim every cell in 0..shape.cell_count() - 1 { result.tile(cell) == cell + 1 }

  last = shape.cell_count() - 1
  tiles = List.filled_by(last + 1, cell => if cell == last { u8(0) } else { u8(cell + 1) })
  ShapedBoard { layout: shape, tiles, blank_cell: u8(last) }
}

// Makes a board from its tiles, row by row. For N cells, it returns none unless they're 0 to N-1,
// once each.
pub fn ShapedBoard.of(shape: Shape, tiles: [Int]) -> ShapedBoard? {
  claim (result is not none)
    == (tiles.size == shape.cell_count() and every at, tile in tiles {
      0 <= tile < tiles.size and every earlier in 0..at { tiles[earlier] != tile }
    })

  claim if result is some(board) {
    board.shape() == shape and every cell, tile in tiles { board.tile(cell) == tile }
  }

  if tiles.size != shape.cell_count() { return none }

  var is_placed = [false; 256]
  for tile in tiles {
    if not (0 <= tile < tiles.size) or is_placed[tile] { return none }
    is_placed[tile] = true
  }

  blank = tiles.find(0) else panic("N different tiles below N have to include the blank")
  ShapedBoard { layout: shape, tiles: tiles.map(u8), blank_cell: u8(blank) }
}

// The 4x4 board that has the same tiles.
pub fn ShapedBoard.from_board(board: Board) -> ShapedBoard {
  claim result.shape() == board.shape()
  claim every cell in 0..16 { result.tile(cell) == board.tile(cell) }

  tiles = List.filled_by(16, cell => u8(board.tile(cell)))
  ShapedBoard { layout: board.shape(), tiles, blank_cell: u8(board.blank()) }
}

pub fn ShapedBoard.shape(self) -> Shape { @layout }

pub fn ShapedBoard.tile(self, cell: Int) -> ShapedTile {
  require 0 <= cell < @shape().cell_count(), "the board has no such cell"

  @tiles[cell]
}

// Returns the cell that has no tile.
pub fn ShapedBoard.blank(self) -> ShapedCell {
  claim result < @shape().cell_count()
  claim every cell in 0..@shape().cell_count() { (@tile(cell) == 0) == (cell == result) }

  @blank_cell
}

// Returns the board after a move, or none if the blank would go over the edge.
pub fn ShapedBoard.moved(self, direction: Direction) -> ShapedBoard? {
  spec blank = @blank()

  claim (result is none) == (@shape().neighbor(blank, direction) is none)

  // The blank and its neighbor change places, and every other tile stays where it is.
  claim if result is some(after) and @shape().neighbor(blank, direction) is some(next) {
    after.shape() == @shape() and after.blank() == next and every cell in 0..@shape().cell_count() {
      after.tile(cell)
        == @tile(if cell == blank { next } else if cell == next { blank } else { cell })
    }
  }

  with_blank_in(self, try @layout.neighbor(@blank_cell, direction))
}

// Exchanges the blank with the tile in this cell.
fn with_blank_in(board: ShapedBoard, cell: ShapedCell) -> ShapedBoard {
  require cell < board.shape().cell_count()

  var tiles = copy board.tiles
  tiles.swap(board.blank_cell, cell)
  ShapedBoard { layout: board.layout, tiles, blank_cell: u8(cell) }
}

// A board prints a row to a line, with a dot for the blank.
ShapedBoard is Shown {
  fn text(self) -> Text {
    width = "{@tiles.size - 1}".size
    var text = ""
    for cell, tile in @tiles {
      if cell > 0 {
        text.push(if cell % @layout.columns() == 0 { '\n' } else { ' ' })
      }

      text.add(if tile == 0 { ".".pad_start(width) } else { "{tile}".pad_start(width) })
    }

    text
  }
}

// There are N different tiles below N, so each is there once, and the blank is in this cell.
spec fn is_board(tiles: [u8], blank: Int) -> Bool {
  0 <= blank < tiles.size and tiles[blank] == 0 and every at, tile in tiles {
    tile < tiles.size and every earlier in 0..at { tiles[earlier] != tile }
  }
}
