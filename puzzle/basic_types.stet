// Directions, sides, cells and tiles. They're a part of the pub module, and not aliases there,
// because an importer can't export a private module's type to some languages, such as Python.

part of puzzleheap

// The way that the blank goes in a move. The tile that was there slides the other way.
pub table Direction | row_step: Int | column_step: Int {
  up                | -1            | 0
  down              | 1             | 0
  left              | 0             | -1
  right             | 0             | 1
}

// This is in the order above. It's an array because an index is quicker than a function table, and
// small enough that a caller's loop over Direction.all unrolls.
const opposites: [Direction; 4] = [:down, :up, :right, :left]

pub fn Direction.opposite(self) -> Direction {
  claim result.row_step == -@row_step and result.column_step == -@column_step

  opposites[Int(self)]
}

// How many rows or columns a board can have.
pub type Side = Int where 2 <= it <= 16

// A cell and a tile of a board of any shape. Cells are numbered row by row, from the top left, and
// tile 0 is the blank.
pub type ShapedCell = Int where 0 <= it < 256
pub type ShapedTile = Int where 0 <= it < 256

// The same, of a 4x4 Board.
pub type Cell = Int where 0 <= it < 16
pub type Tile = Int where 0 <= it < 16

// Returns the next cell of a 4x4 Board in this direction, or none at its edge. For any other shape,
// use Shape.neighbor.
pub fn Direction.step_from(self, cell: Cell) -> Cell? {
  claim (result is not none) == (0 <= cell / 4 + @row_step < 4 and 0 <= cell % 4 + @column_step < 4)
  claim if result is some(next) { next == cell + 4 * @row_step + @column_step }

  board.neighbor(cell, self)
}
