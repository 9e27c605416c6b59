// A fixed heap of sliding-tile boards.

pub module

import ./puzzle/board

pub type Board = board.Board
pub type Cell = board.Cell
pub type Tile = board.Tile
pub type Direction = board.Direction
