// What a heap needs of the memory that holds its boards. The heap looks after the links and the
// free slots, so that code and its proofs serve for each way of laying boards out.
import ../puzzle/board { Direction }
import ../puzzle/shape { Shape, ShapedCell, ShapedTile }

// A fixed number of slots, each with a board of the same shape.
pub trait Storage: Owned {
  type Board: Equal + Copy + Owned

  // A move that has been worked out, but not yet made.
  type Move: Plain

  size(self) -> Size uses nothing
  shape(self) -> Shape uses nothing
  board(self, slot: Size) -> Self.Board uses nothing
  tile(self, slot: Size, cell: Int) -> ShapedTile uses nothing
  blank(self, slot: Size) -> ShapedCell uses nothing

  // The board has to be of this shape.
  put(edit self, slot: Size, board: Self.Board) uses nothing

  // Returns none if the blank would go over the edge.
  plan_move(self, slot: Size, direction: Direction) -> Self.Move? uses nothing

  // Leaves in `to` the board that's in `from`, after a move that was planned for it. If they're the
  // same slot, it copies nothing.
  make_move(edit self, from: Size, to: Size, move: Self.Move) uses nothing

  // Asks the cache for a slot, which may be past the end.
  prefetch(self, slot: Int) uses nothing

  shape_of(board: Self.Board) -> Shape uses nothing

  // Claims use these for the board in each slot, and for that type of board's own `moved`.
  spec boards(self) -> [Self.Board]
  spec moved(board: Self.Board, direction: Direction) -> Self.Board?
}
