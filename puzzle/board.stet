// A board of the fifteen puzzle, as a plain value.

const side = 4
const cell_count = side * side

// Cells are numbered row by row, from the top left.
pub type Cell = Int where 0 <= it < cell_count

// Tile 0 is the blank.
pub type Tile = Int where 0 <= it < cell_count

// The way that the blank goes in a move. The tile that was there slides the other way.
pub table Direction | row_step: Int | column_step: Int {
  up                | -1            | 0
  down              | 1             | 0
  left              | 0             | -1
  right             | 0             | 1
}

// These have an item for each direction, in the order above. They're arrays because an index is
// quicker than a function table, and small enough that a caller's loop over Direction.all unrolls.
const opposites: [Direction; 4] = [:down, :up, :right, :left]
const cell_steps: [CellStep; 4] = [-side, side, -1, 1]
const edge_cells: [u64; 4] = [0x000f, 0xf000, 0x1111, 0x8888]  // There's a bit for each cell.

// The difference between two cells' numbers.
type CellStep = Int where -cell_count < it < cell_count

pub fn Direction.opposite(self) -> Direction {
  tested claim result.row_step == -@row_step and result.column_step == -@column_step

  opposites[Int(self)]
}

// Returns the next cell in this direction, or none at the edge of the board.
pub fn Direction.step_from(self, cell: Cell) -> Cell? {
  tested claim (result is not none)
    == (0 <= cell / side + @row_step < side and 0 <= cell % side + @column_step < side)
  tested claim if result is some(next) { next == cell + side * @row_step + @column_step }

  if @leaves_board_from(cell) { none } else { cell + cell_steps[Int(self)] }
}

fn Direction.leaves_board_from(self, cell: Cell) -> Bool {
  ((edge_cells[Int(self)] >> cell) & 1) != 0
}

// The lowest four bits say which cell is blank. Each four after them hold the tile in the next
// cell, going round from the last cell to the first. So nothing has to search for the blank.
pub type Board { bits: u64 }
  claim every place in 1..cell_count { ((@bits >> (4 * place)) & 15) != 0 }

Board is Equal

// The tiles are in order, with the blank last.
pub fn Board.solved() -> Board { Board { bits: 0xfedc_ba98_7654_321f } }

// Makes a board from its tiles, row by row. Returns none unless they're 0 to 15, once each.
pub fn Board.of(tiles: [Int]) -> Board? {
  if tiles.size != cell_count { return none }

  var bits: u64 = 0, is_placed = [false; cell_count], blank: Cell = 0
  for cell, number in tiles {
    tile = try Tile.of(number)
    if is_placed[tile] { return none }
    is_placed[tile] = true
    if tile == 0 { blank = cell }
    bits |= u64(tile) << (4 * cell)
  }

  Board { bits: bits.rotate_right(4 * blank) | u64(blank) }
}

pub fn Board.tile(self, cell: Cell) -> Tile {
  Int(((@bits & ~15) >> shift_for(cell - @blank())) & 15)
}

// Returns the cell that has no tile.
pub fn Board.blank(self) -> Cell {
  tested claim @tile(result) == 0 and every cell in 0..result { @tile(cell) != 0 }

  Int(@bits & 15)
}

// Returns the board after a move, or none if the blank would go over the edge.
pub fn Board.moved(self, direction: Direction) -> Board? {
  // The blank and its neighbor change places, and every other tile stays where it is.
  tested claim every blank in 0..cell_count {
    if every cell in 0..cell_count { (@tile(cell) == 0) == (cell == blank) } {
      match direction.step_from(blank) {
        none => result is none
        some(target) => result is some(after) and every cell in 0..cell_count {
          after.tile(cell)
            == @tile(if cell == blank { target } else if cell == target { blank } else { cell })
        }
      }
    }
  }

  if direction.leaves_board_from(@blank()) { return none }

  // The rotation brings the tile that slides to the lowest bits. It changes places with the blank's
  // number, which then takes the step. Adding a negative step wraps, and so subtracts.
  step = cell_steps[Int(direction)]
  rotated = @bits.rotate_right(shift_for(step))
  difference = (rotated ^ @bits) & 15
  Board { bits: (rotated ^ difference ^ (difference << shift_for(-step))) +% u64.wrap(step) }
}

// How far up a board's word it is to the cell that's this many after the blank, or before it.
fn shift_for(cells: CellStep) -> Int { (4 * cells) & 63 }

// A board prints as four rows, with a dot for the blank.
Board is Shown {
  fn text(self) -> Text {
    var text = ""
    for cell in 0..cell_count {
      if cell > 0 {
        text.push(if cell % side == 0 { '\n' } else { ' ' })
      }

      tile = @tile(cell)
      text.add(if tile == 0 { " ." } else { "{tile}".pad_start(2) })
    }

    text
  }
}
