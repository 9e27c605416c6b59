// The rows and columns of a board, and which of its cells are neighbors.
import ../puzzleheap { Direction, ShapedCell, Side }

// The sides are bytes, since each board carries its shape.
pub type Shape { row_count: SideByte, column_count: SideByte }

type SideByte = u8 where 2 <= it <= 16

Shape is Equal

// Returns none unless there are 2 to 16 of each.
pub fn Shape.of(rows: Int, columns: Int) -> Shape? {
  claim (result is not none) == (2 <= rows <= 16 and 2 <= columns <= 16)
  claim if result is some(shape) { shape.rows() == rows and shape.columns() == columns }

  Shape { row_count: u8(try Side.of(rows)), column_count: u8(try Side.of(columns)) }
}

// The shape of the fifteen puzzle, which is what a program gets if it names none.
pub fn Shape.four_by_four() -> Shape { Shape { row_count: 4, column_count: 4 } }

pub fn Shape.rows(self) -> Side { @row_count }

pub fn Shape.columns(self) -> Side { @column_count }

pub fn Shape.cell_count(self) -> Size {
  claim result == @rows() * @columns() and 4 <= result <= 256

  @rows() * @columns()
}

// Returns the next cell in this direction, or none at the edge of the board.
pub inline fn Shape.neighbor(self, cell: Int, direction: Direction) -> ShapedCell? {
  require 0 <= cell < @cell_count(), "the board has no such cell"

  spec row = cell / @columns() + direction.row_step
  spec column = cell % @columns() + direction.column_step

  claim (result is not none) == (0 <= row < @rows() and 0 <= column < @columns())
  claim if result is some(next) { next == row * @columns() + column }

  // It never leaves the board, or wraps round an edge.
  claim if result is some(next) {
    next < @cell_count()
      and next != cell
      and (next / @columns() == cell / @columns() or next % @columns() == cell % @columns())
  }

  columns = @columns()
  match direction {
    :up if cell >= columns => cell - columns
    :down if cell + columns < @cell_count() => cell + columns
    :left if cell % columns > 0 => cell - 1
    :right if cell % columns < columns - 1 => cell + 1
    else => none
  }
}

Shape is Shown {
  fn text(self) -> Text { "{@rows()}x{@columns()}" }
}
