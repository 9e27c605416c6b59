// Holds boards of any one shape, in a byte for each cell and one more for the blank.
// packed_storage.stet is its twin, for 4x4. This one is a part of ShapedBoard's module, so that it
// can make a board from those bytes without checking them again.

part of shaped_board

pub type ByteStorage {
  layout: Shape,

  // Each slot's tiles, one slot after another.
  tiles: List<u8>,

  // Each slot's blank cell, so that nothing has to search for it.
  blanks: List<u8>,

  // The boards that those bytes stand for.
  values: ProofOnly<List<ShapedBoard>>,
}
  claim @values.size == @blanks.size and @tiles.size == @blanks.size * @layout.cell_count()
  claim every slot, board in @values { board.shape() == @layout and board.blank() == @blanks[slot] }
  claim every slot, board in @values { is_in_slot(@tiles, slot, board.tiles) }

// Every slot starts with the solved board.
pub fn new_byte_storage(shape: Shape, size: Capacity) -> ByteStorage {
  claim result.shape() == shape and result.size() == size

  solved = ShapedBoard.solved(shape)
  var tiles = List.filled(size * shape.cell_count(), u8(0))
  for slot in 0..size { write(edit tiles, slot, solved.tiles) }

  ByteStorage {
    layout: shape,
    tiles,
    blanks: List.filled(size, u8(solved.blank())),
    values: proof_only(range_list(0, size).map(_ => solved)),
  }
}

fn write(edit tiles: [u8], slot: Size, board: [u8]) {
  claim is_in_slot(tiles, slot, board) and differs_only_in(tiles, old tiles, slot, board.size)

  offset = slot * board.size
  tiles[offset..offset + board.size].copy_from(board)
}

// Where a slot's bytes begin in `tiles`.
fn ByteStorage.offset_of(self, slot: Size) -> Int { slot * @layout.cell_count() }

// An importer's claim may call this when its code doesn't, and then it can't rely on any `proved
// require`. So this is apart from `board`, which has the trait's, and it has a plain one.
fn ByteStorage.board_in(self, slot: Size) -> ShapedBoard {
  require slot < @size()

  offset = @offset_of(slot)
  tiles = copy @tiles[offset..offset + @layout.cell_count()]
  ShapedBoard { layout: @layout, tiles, blank_cell: @blanks[slot] }
}

pub ByteStorage is Storage {
  Board = ShapedBoard
  Move = ShapedCell  // The cell that the blank goes to.

  fn size(self) -> Size { @blanks.size }

  fn shape(self) -> Shape { @layout }

  fn has_slot(self, slot: Int) -> Bool { @blanks.get(slot) is not none }

  fn board(self, slot: Size) -> ShapedBoard {
    claim never panics
    claim result == @values[slot]

    @board_in(slot)
  }

  fn tile(self, slot: Size, cell: Int) -> ShapedTile {
    claim result == @values[slot].tile(cell)

    @tiles[@offset_of(slot) + cell]
  }

  fn blank(self, slot: Size) -> ShapedCell { @blanks[slot] }

  fn put(edit self, slot: Size, board: ShapedBoard) {
    claim slot < @size() and @values == (old @values).with_item_at(slot, board)

    @blanks[slot] = u8(board.blank())
    write(edit @tiles, slot, board.tiles)
    @values = proof_only(@values.with_item_at(slot, board))
  }

  inline fn plan_move(self, slot: Size, direction: Direction) -> ShapedCell? {
    @layout.neighbor(@blanks[slot], direction)
  }

  inline fn make_move(edit self, from: Size, to: Size, target: ShapedCell) {
    claim from < @size() and to < @size() and target < @layout.cell_count()
    claim @values == (old @values).with_item_at(to, with_blank_in(old @values[from], target))

    count = @layout.cell_count()
    blank = @blanks[from]
    @blanks[to] = u8(target)
    offset = to * count
    if from != to { @tiles.copy_items(from * count, offset, count) }
    @tiles[offset..offset + count].swap(blank, target)
    @values = proof_only(@values.with_item_at(to, with_blank_in(@values[from], target)))

    // So other_slots_stay applies to every other board.
    prove differs_only_in(@tiles, old @tiles, to, count)

    // The prover can do without these two in this folder, but an importer's proof needs them.
    prove is_in_slot(old @tiles, from, (old @values[from]).tiles)
    prove is_in_slot(@tiles, to, @values[to].tiles)  // It's that board, after the move.
  }

  fn prefetch(self, slot: Int) { @tiles.prefetch(slot * @layout.cell_count()) }

  spec fn boards(self) -> [ShapedBoard] { @values }

  fn shape_of(board: ShapedBoard) -> Shape { board.shape() }
  fn tile_of(board: ShapedBoard, cell: Int) -> ShapedTile { board.tile(cell) }
  fn blank_of(board: ShapedBoard) -> ShapedCell { board.blank() }
  fn moved(board: ShapedBoard, direction: Direction) -> ShapedBoard? { board.moved(direction) }
}

spec fn is_in_slot(tiles: [u8], slot: Int, board: [u8]) -> Bool {
  opaque

  offset = slot * board.size
  0 <= offset <= tiles.size - board.size and tiles[offset..offset + board.size] == board
}

// The tiles are the same outside one slot, where each slot has `count` of them.
spec fn differs_only_in(after: [u8], before: [u8], slot: Int, count: Int) -> Bool {
  opaque

  after.size == before.size and every at in 0..after.size {
    slot * count <= at < slot * count + count or after[at] == before[at]
  }
}

// Slots don't overlap, so a change to one leaves the board in any other.
proof fn other_slots_stay(
  after: [u8],
  before: [u8],
  changed: Int,
  count: Int,
  other: Int,
  board: [u8],
) {
  about differs_only_in(after, before, changed, count), is_in_slot(before, other, board)

  require differs_only_in(after, before, changed, count), is_in_slot(before, other, board)
  require board.size == count, other != changed

  claim is_in_slot(after, other, board)

  // One of the two slots ends before the other begins.
  prove other * count + count <= changed * count or changed * count + count <= other * count
}
