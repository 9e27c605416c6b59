// Cells, tiles and directions. They're a part of the pub module, and not aliases there, because an
// importer can't export a private module's type to some languages, such as Python.

part of puzzleheap

// These two are of a 4x4 Board.
internal const side = 4
internal const cell_count = side * side

// Cells are numbered row by row, from the top left.
pub type Cell = Int where 0 <= it < cell_count

// Tile 0 is the blank.
pub type Tile = Int where 0 <= it < cell_count

// How many rows or columns a board can have.
pub type Side = Int where 2 <= it <= 16

// Cell and Tile stop at 15. These have room for the largest shape.
pub type ShapedCell = Int where 0 <= it < 256
pub type ShapedTile = Int where 0 <= it < 256

// The way that the blank goes in a move. The tile that was there slides the other way.
pub table Direction | row_step: Int | column_step: Int {
  up                | -1            | 0
  down              | 1             | 0
  left              | 0             | -1
  right             | 0             | 1
}

// These have an item for each direction, in the order above. They're arrays because an index is
// quicker than a function table, and small enough that a caller's loop over Direction.all unrolls.
const opposites: [Direction; 4] = [:down, :up, :right, :left]
internal const cell_steps: [CellStep; 4] = [-side, side, -1, 1]
const edge_cells: [u64; 4] = [0x000f, 0xf000, 0x1111, 0x8888]  // There's a bit for each cell.

// The difference between two cells' numbers.
internal type CellStep = Int where -cell_count < it < cell_count

pub fn Direction.opposite(self) -> Direction {
  claim result.row_step == -@row_step and result.column_step == -@column_step

  opposites[Int(self)]
}

// Returns the next cell in this direction, or none at the edge of the board.
pub fn Direction.step_from(self, cell: Cell) -> Cell? {
  claim (result is not none)
    == (0 <= cell / side + @row_step < side and 0 <= cell % side + @column_step < side)
  claim if result is some(next) { next == cell + side * @row_step + @column_step }

  if @leaves_board_from(cell) { none } else { cell + cell_steps[Int(self)] }
}

internal fn Direction.leaves_board_from(self, cell: Cell) -> Bool {
  ((edge_cells[Int(self)] >> cell) & 1) != 0
}
