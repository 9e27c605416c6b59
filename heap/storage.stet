// What a heap needs of the memory that holds its boards. The heap looks after the links and the
// free slots, so that code and its proofs serve for each way of laying boards out.
//
// There are two ways, each beside its type of board: puzzle/packed_storage.stet for a Board, and
// puzzle/byte_storage.stet for a ShapedBoard.
import ../puzzle/shape { Shape }
import ../puzzleheap { Direction, ShapedCell, ShapedTile }

// A fixed number of slots, each with a board of the same shape.
pub trait Storage: Owned {
  type Board: Equal + Copy + Owned

  // A move that has been worked out, but not yet made.
  type Move: Plain

  size(self) -> Size uses nothing
  shape(self) -> Shape uses nothing

  // Whether 0 <= slot < size. The storage asks its own list, since that takes one comparison, and
  // the compiler then needs no other to index it.
  has_slot(self, slot: Int) -> Bool uses nothing

  board(self, slot: Size) -> Self.Board uses nothing
    proved require slot < @size()

  blank(self, slot: Size) -> ShapedCell uses nothing

  tile(self, slot: Size, cell: Int) -> ShapedTile uses nothing
    proved require slot < @size() and 0 <= cell < @shape().cell_count()

  put(edit self, slot: Size, board: Self.Board) uses nothing
    proved require Self.shape_of(board) == @shape()

  // Returns none if the blank would go over the edge.
  plan_move(self, slot: Size, direction: Direction) -> Self.Move? uses nothing

  // Leaves in `to` the board that's in `from`, after a move that was planned for it. If they're the
  // same slot, it copies nothing.
  make_move(edit self, from: Size, to: Size, move: Self.Move) uses nothing

  // Asks the cache for a slot, which may be past the end.
  prefetch(self, slot: Int) uses nothing

  // The board in each slot, for claims.
  spec boards(self) -> [Self.Board]

  // These are the board's own methods, for code and claims that don't know its type.
  shape_of(board: Self.Board) -> Shape uses nothing
  tile_of(board: Self.Board, cell: Int) -> ShapedTile uses nothing
  blank_of(board: Self.Board) -> ShapedCell uses nothing
  moved(board: Self.Board, direction: Direction) -> Self.Board? uses nothing
}
