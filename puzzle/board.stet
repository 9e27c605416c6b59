// A 4x4 board, packed into one word.
import ../puzzleheap { Cell, Direction, Tile }
import ./shape { Shape }

// How many cells a row and a whole Board have.
const row_cells = 4
const board_cells = row_cells * row_cells

// The difference between two cells' numbers.
type CellStep = Int where -board_cells < it < board_cells

// These have an item for each Direction, in its order. They're arrays because an index is quicker
// than a function table.
const cell_steps: [CellStep; 4] = [-row_cells, row_cells, -1, 1]
const edge_cells: [u64; 4] = [0x000f, 0xf000, 0x1111, 0x8888]  // There's a bit for each cell.

// The lowest four bits say which cell is blank. Each four after them hold the tile in the next
// cell, going round from the last cell to the first. So nothing has to search for the blank.
pub type Board { bits: u64 }
  claim every place in 1..board_cells { four_bits(@bits, place) != 0 }
  // No tile is there twice, so each is there once.
  claim every place in 1..board_cells {
    every other in 1..board_cells {
      other == place or four_bits(@bits, other) != four_bits(@bits, place)
    }
  }

Board is Equal

// The tiles are in order, with the blank last.
pub fn Board.solved() -> Board { Board { bits: 0xfedc_ba98_7654_321f } }

// Makes a board from its tiles, row by row. Returns none unless they're 0 to 15, once each.
pub fn Board.of(tiles: [Int]) -> Board? {
  claim (result is not none) == (tiles.size == board_cells and are_different_tiles(tiles))
  claim if result is some(board) {
    every cell in 0..board_cells { board.tile(cell) == tiles[cell] }
  }

  if tiles.size != board_cells { return none }

  var bits: u64 = 0, is_placed = [false; board_cells], blank: Cell = 0
  for cell, number in tiles {
    // The earlier cells have their tiles, and the later ones are still empty.
    invariant every at in 0..board_cells {
      Int(four_bits(bits, at)) == if at < cell { tiles[at] } else { 0 }
    }

    invariant are_different_tiles(tiles[..cell])
    invariant every tile in 0..board_cells {
      is_placed[tile] == any at in 0..cell { tiles[at] == tile }
    }

    invariant if is_placed[0] { blank < cell and tiles[blank] == 0 }

    tile = try Tile.of(number)
    if is_placed[tile] { return none }
    is_placed[tile] = true
    if tile == 0 { blank = cell }
    proof placing_a_tile(bits, cell, tile)
    bits |= u64(tile) << (4 * cell)
  }

  // Sixteen different tiles have to include the blank.
  proof pigeonhole_in_range(tiles, tile => tile, 0, board_cells)
  prove is_placed[0]
  proof rotating(bits, blank)
  Board { bits: bits.rotate_right(4 * blank) | u64(blank) }
}

pub fn Board.shape(self) -> Shape { Shape.four_by_four() }

pub fn Board.tile(self, cell: Cell) -> Tile {
  spec place = (cell - Int(@bits & 15)) & 15

  claim result == if place == 0 { 0 } else { Int(four_bits(@bits, place)) } by bits

  Int(((@bits & ~15) >> shift_for(cell - Int(@bits & 15))) & 15)
}

// Returns the cell that has no tile.
pub fn Board.blank(self) -> Cell {
  claim every cell in 0..board_cells { (@tile(cell) == 0) == (cell == result) }

  Int(@bits & 15)
}

// Returns the board after a move, or none if the blank would go over the edge.
pub fn Board.moved(self, direction: Direction) -> Board? {
  spec blank = @blank()

  claim (result is none) == (direction.step_from(blank) is none)

  // The blank and its neighbor change places, and every other tile stays where it is.
  claim if result is some(after) and direction.step_from(blank) is some(target) {
    every cell in 0..board_cells {
      after.tile(cell)
        == @tile(if cell == blank { target } else if cell == target { blank } else { cell })
    }
  }

  if is_at_edge(@blank(), direction) { return none }

  Board { bits: slide(@bits, cell_steps[Int(direction)]) }
}

// Importers call this as Direction.step_from, which has its claims.
pub fn neighbor(cell: Cell, direction: Direction) -> Cell? {
  if is_at_edge(cell, direction) { none } else { cell + cell_steps[Int(direction)] }
}

fn is_at_edge(cell: Cell, direction: Direction) -> Bool {
  ((edge_cells[Int(direction)] >> cell) & 1) != 0
}

// Returns a board's word after its blank has taken a step that stays on the board.
inline fn slide(bits: u64, step: CellStep) -> u64 {
  spec stays = step != 0 and 0 <= Int(bits & 15) + step < board_cells

  claim if stays { Int(result & 15) == Int(bits & 15) + step } by bits
  claim every place in 1..16 {
    if stays {
      four_bits(result, place)
        == four_bits(bits, if ((place + step) & 15) == 0 { step & 15 } else { (place + step) & 15 })
    }
  } by bits

  // The rotation brings the tile that slides to the lowest bits. It changes places with the blank's
  // number, which then takes the step. Adding a negative step wraps, and so subtracts.
  rotated = bits.rotate_right(shift_for(step))
  difference = (rotated ^ bits) & 15
  (rotated ^ difference ^ (difference << shift_for(-step))) +% u64.wrap(step)
}

// How far up a board's word it is to the cell that's this many after the blank, or before it.
fn shift_for(cells: CellStep) -> Int { (4 * cells) & 63 }

spec fn are_different_tiles(numbers: [Int]) -> Bool {
  every at, number in numbers {
    0 <= number < board_cells and every earlier in 0..at { numbers[earlier] != number }
  }
}

spec fn four_bits(bits: u64, place: Cell) -> u64 { (bits >> (4 * place)) & 15 }

proof fn placing_a_tile(bits: u64, cell: Cell, tile: Tile) {
  claim every at in 0..16 {
    four_bits(bits | (u64(tile) << (4 * cell)), at)
      == (four_bits(bits, at) | if at == cell { u64(tile) } else { 0 })
  } by bits
}

proof fn rotating(bits: u64, blank: Cell) {
  claim if four_bits(bits, blank) == 0 {
    Int((bits.rotate_right(4 * blank) | u64(blank)) & 15) == blank
  } by bits

  claim every place in 1..16 {
    four_bits(bits.rotate_right(4 * blank) | u64(blank), place)
      == four_bits(bits, (place + blank) & 15)
  } by bits
}

// A board prints as four rows, with a dot for the blank.
Board is Shown {
  fn text(self) -> Text {
    var text = ""
    for cell in 0..board_cells {
      if cell > 0 {
        text.push(if cell % row_cells == 0 { '\n' } else { ' ' })
      }

      tile = @tile(cell)
      text.add(if tile == 0 { " ." } else { "{tile}".pad_start(2) })
    }

    text
  }
}
