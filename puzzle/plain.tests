// The plain version of a board, which the tests compare the real one with. It's a list of tiles,
// row by row, and every move copies it.
import random
import ./board { Board, Direction }

pub fn shuffled(seed: u64) -> List<Int> {
  var tiles = List.filled_by(16, cell => cell), rng = random.new(seed)
  rng.shuffle(edit tiles)
  tiles
}

pub fn moved(tiles: [Int], direction: Direction) -> List<Int>? {
  blank = tiles.find(0) else panic("every board has a blank")
  target = match direction {
    :up if blank >= 4 => blank - 4
    :down if blank < 12 => blank + 4
    :left if blank % 4 != 0 => blank - 1
    :right if blank % 4 != 3 => blank + 1
    else => return none
  }

  var after = copy tiles
  after.swap(blank, target)
  after
}

pub fn tiles_of(board: Board) -> List<Int> { List.filled_by(16, cell => Int(board.tile(cell))) }

pub fn board_of(tiles: [Int]) -> Board { Board.of(tiles) else panic("the tiles are 0 to 15") }
