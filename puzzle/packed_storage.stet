// Holds 4x4 boards, in a word each. byte_storage.stet is its twin, for any shape.
import ../heap/storage { Storage }
import ../puzzleheap { Capacity, Direction, ShapedCell, ShapedTile }
import ./board { Board }
import ./shape { Shape }

pub type PackedStorage { slots: List<Board> }

// Every slot starts with the solved board.
pub fn new_packed_storage(size: Capacity) -> PackedStorage {
  PackedStorage { slots: List.filled(size, Board.solved()) }
}

pub PackedStorage is Storage {
  Board = Board
  Move = Board  // The board after the move.

  fn size(self) -> Size { @slots.size }

  fn shape(self) -> Shape { Shape.four_by_four() }

  fn has_slot(self, slot: Int) -> Bool { @slots.get(slot) is not none }

  fn board(self, slot: Size) -> Board { @slots[slot] }

  fn tile(self, slot: Size, cell: Int) -> ShapedTile { @slots[slot].tile(cell) }

  fn blank(self, slot: Size) -> ShapedCell { @slots[slot].blank() }

  fn put(edit self, slot: Size, board: Board) { @slots[slot] = board }

  fn plan_move(self, slot: Size, direction: Direction) -> Board? { @slots[slot].moved(direction) }

  fn make_move(edit self, _from: Size, to: Size, move: Board) { @slots[to] = move }

  fn prefetch(self, slot: Int) { @slots.prefetch(slot) }

  spec fn boards(self) -> [Board] { @slots }

  fn shape_of(board: Board) -> Shape { board.shape() }
  fn tile_of(board: Board, cell: Int) -> ShapedTile { board.tile(cell) }
  fn blank_of(board: Board) -> ShapedCell { board.blank() }
  fn moved(board: Board, direction: Direction) -> Board? { board.moved(direction) }
}
