import ../test/refusals { is_refused }
import ./plain

test "a shape has 2 to 16 rows and columns" {
  (rows, columns) = (each(2..=16), each(2..=16))
  shape = plain.shape_of(rows, columns)
  expect (shape.rows(), shape.columns(), shape.cell_count()) == (rows, columns, rows * columns)
}

test "any other shape is refused" {
  (rows, columns) = each((1, 5), (5, 1), (0, 0), (17, 2), (2, 17), (-2, -2))
  expect Shape.of(rows, columns) is none
}

test "a side that's far out of range is refused, even if its lowest byte is in range" {
  side = each(258, -254, Int.min_value(), Int.max_value())
  expect Shape.of(side, 4) is none and Shape.of(4, side) is none and Shape.of(side, side) is none
}

test "rows come first" {
  expect Shape.of(2, 3) != Shape.of(3, 2) and "{plain.shape_of(2, 3)}" == "2x3"
}

test "a neighbor is where the plain move takes the blank" {
  shape = plain.shape_of(each(2..=16), each(2..=16))
  for cell in 0..shape.cell_count() {
    for direction in Direction.all {
      expect shape.neighbor(cell, direction) == plain.neighbor(cell, direction, shape)
    }
  }
}

test "a row of a 3x5 board doesn't run on into the next" {
  shape = plain.shape_of(3, 5)
  expect shape.neighbor(4, :right) is none and shape.neighbor(4, :down) == 9
  expect shape.neighbor(5, :left) is none
}

test "asking for a neighbor of a cell that the shape doesn't have panics" {
  (cell, direction) = (each(-1, 14, 15), each(Direction.all))
  expect is_refused(() => _ = plain.shape_of(3, 5).neighbor(cell, direction)) == (cell != 14)
}
