// A board of the fifteen puzzle, as a plain value.

const side = 4
const cell_count = side * side

// Cells are numbered row by row, from the top left.
pub type Cell = Int where 0 <= it < cell_count

// Tile 0 is the blank.
pub type Tile = Int where 0 <= it < cell_count

// The way that the blank goes in a move. The tile that was there slides the other way.
pub table Direction | row_step: Int | column_step: Int {
  up                | -1            | 0
  down              | 1             | 0
  left              | 0             | -1
  right             | 0             | 1
}

pub table Direction.opposite(self) -> Direction {
  :up    => :down
  :down  => :up
  :left  => :right
  :right => :left
}

// Returns the next cell in this direction, or none at the edge of the board.
pub fn Direction.step_from(self, cell: Cell) -> Cell? {
  row = cell / side + @row_step
  column = cell % side + @column_step
  if 0 <= row < side and 0 <= column < side { row * side + column } else { none }
}

// Each cell has four bits, and cell 0 has the lowest.
pub type Board { bits: u64 }

Board is Equal

// The tiles are in order, with the blank last.
pub fn Board.solved() -> Board { Board { bits: 0x0fed_cba9_8765_4321 } }

// Makes a board from its tiles, row by row. Returns none unless they're 0 to 15, once each.
pub fn Board.of(tiles: [Int]) -> Board? {
  if tiles.size != cell_count { return none }

  var bits: u64 = 0, is_placed = [false; cell_count]
  for cell, number in tiles {
    tile = try Tile.of(number)
    if is_placed[tile] { return none }
    is_placed[tile] = true
    bits |= u64(tile) << (4 * cell)
  }

  Board { bits }
}

pub fn Board.tile(self, cell: Cell) -> Tile { Int((@bits >> (4 * cell)) & 15) }

// Returns the cell that has no tile.
pub fn Board.blank(self) -> Cell {
  claim @tile(result) == 0 and every cell in 0..result { @tile(cell) != 0 }

  @blank_top_bit().trailing_zeros() / 4
}

// Returns the board after a move, or none if the blank would go over the edge.
pub fn Board.moved(self, direction: Direction) -> Board? {
  // The blank and its neighbor change places, and every other tile stays where it is.
  tested claim every blank in 0..cell_count {
    if every cell in 0..cell_count { (@tile(cell) == 0) == (cell == blank) } {
      match direction.step_from(blank) {
        none => result is none
        some(target) => result is some(after) and every cell in 0..cell_count {
          after.tile(cell)
            == @tile(if cell == blank { target } else if cell == target { blank } else { cell })
        }
      }
    }
  }

  top_bit = @blank_top_bit()
  if (top_bit & edge_toward(direction)) != 0 { return none }

  // Rotating the board lines the tile up with the blank, so no cell's number is ever worked out.
  rotation = rotation_toward(direction)
  blank_mask = (top_bit <<% 1) -% (top_bit >> 3)
  arrived = @bits.rotate_right(rotation) & blank_mask
  Board { bits: @bits ^ arrived ^ arrived.rotate_left(rotation) }
}

// Returns a word with just the highest of the blank's four bits set.
fn Board.blank_top_bit(self) -> u64 {
  // Subtracting 1 from every cell at once turns on the top bit of the one that held 0. The borrow
  // can do the same to later cells, but not to earlier ones, so the lowest is the one to keep.
  borrows = (@bits -% 0x1111_1111_1111_1111) & ~@bits & 0x8888_8888_8888_8888
  borrows & (0 -% borrows)
}

// The bits of the cells that have no neighbor in a direction.
table edge_toward(direction: Direction) -> u64 {
  :up    => 0x0000_0000_0000_ffff
  :down  => 0xffff_0000_0000_0000
  :left  => 0x000f_000f_000f_000f
  :right => 0xf000_f000_f000_f000
}

// The rotation to the left that takes a cell's bits to its neighbor's.
table rotation_toward(direction: Direction) -> Int {
  :up    => 48
  :down  => 16
  :left  => 60
  :right => 4
}

// A board prints as four rows, with a dot for the blank.
Board is Shown {
  fn text(self) -> Text {
    var text = ""
    for cell in 0..cell_count {
      if cell > 0 {
        text.push(if cell % side == 0 { '\n' } else { ' ' })
      }

      tile = @tile(cell)
      text.add(if tile == 0 { " ." } else { "{tile}".pad_start(2) })
    }

    text
  }
}
