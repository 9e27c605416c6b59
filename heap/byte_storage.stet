// Holds boards of any one shape, in a byte for each cell and one more for the blank.
import ../puzzle/board { Direction }
import ../puzzle/shape { Shape, ShapedCell, ShapedTile }
import ../puzzle/shaped_board { ShapedBoard }
import ./free_slots { SlotCount }
import ./storage { Storage }

pub type ByteStorage {
  layout: Shape,

  // Each slot's tiles, one slot after another.
  tiles: List<u8>,

  // Each slot's blank cell, so that nothing has to search for it.
  blanks: List<u8>,
}

// Every slot starts with the solved board.
pub fn new(shape: Shape, size: SlotCount) -> ByteStorage {
  solved = ShapedBoard.solved(shape)
  var tiles = List<u8>()
  tiles.reserve(size * shape.cell_count())
  for _ in 0..size { tiles.extend(shaped_board.bytes_of(solved)) }
  ByteStorage { layout: shape, tiles, blanks: List.filled(size, u8(solved.blank())) }
}

// Where a slot's tiles begin.
fn ByteStorage.start(self, slot: Size) -> Int { slot * @layout.cell_count() }

pub ByteStorage is Storage {
  Board = ShapedBoard
  Move = ShapedCell  // The cell that the blank goes to.

  fn size(self) -> Size { @blanks.size }

  fn shape(self) -> Shape { @layout }

  fn board(self, slot: Size) -> ShapedBoard {
    shaped_board.from_bytes(@layout, @tiles[@start(slot)..@start(slot + 1)], @blanks[slot])
  }

  fn tile(self, slot: Size, cell: Int) -> ShapedTile { @tiles[@start(slot) + cell] }

  fn blank(self, slot: Size) -> ShapedCell { @blanks[slot] }

  fn put(edit self, slot: Size, board: ShapedBoard) {
    @tiles[@start(slot)..@start(slot + 1)].copy_from(shaped_board.bytes_of(board))
    @blanks[slot] = u8(board.blank())
  }

  inline fn plan_move(self, slot: Size, direction: Direction) -> ShapedCell? {
    @layout.neighbor(@blanks[slot], direction)
  }

  inline fn make_move(edit self, from: Size, to: Size, target: ShapedCell) {
    start = @start(to)
    if from != to { @tiles.copy_items(@start(from), start, @layout.cell_count()) }
    @tiles.swap(start + @blanks[from], start + target)
    @blanks[to] = u8(target)
  }

  fn prefetch(self, slot: Int) { @tiles.prefetch(slot * @layout.cell_count()) }

  fn shape_of(board: ShapedBoard) -> Shape { board.shape() }

  spec fn boards(self) -> [ShapedBoard] { range_list(0, @size()).map(slot => @board(slot)) }

  spec fn moved(board: ShapedBoard, direction: Direction) -> ShapedBoard? { board.moved(direction) }
}
