// A fixed heap of sliding-tile boards, whose links each carry one bit that says unique or shared.
//
// A holder can treat its board as immutable. A move through a unique link overwrites the board,
// since nobody else can see it, and only a move through a shared link makes a copy.

pub module

import ./puzzle/board

pub type Board = board.Board
pub type Cell = board.Cell
pub type Tile = board.Tile
pub type Direction = board.Direction

// How many boards a heap has room for. Slots are numbered by a u32.
pub type Capacity = Int where 0 <= it <= 1 << 32

pub type Refusal = full | off_board

Refusal is Shown {
  fn text(self) -> Text {
    match self {
      :full => "the heap has no free slot"
      :off_board => "the blank would go over the edge of the board"
    }
  }
}

const shared_bit: u64 = 1

// Refers to a board in the heap that made it. The lowest bit is set if the link is shared, and the
// rest are the board's slot. The type is unique, because a copy that the heap didn't know about
// would make that bit wrong.
pub unique type Link { bits: u64 }

pub fn Link.is_unique(self) -> Bool { (@bits & shared_bit) == 0 }

// The type is unique, because a link would be live in both copies of a heap.
pub unique type BoardHeap {
  boards: List<Board>,

  // A stack of the free slots. Only the first free_count items mean anything.
  free_slots: List<u32>,
  pub readonly free_count: Size,

  // Moves through a unique link, each of which is a copy avoided.
  pub readonly moves_in_place: Int = 0,

  // Moves through a shared link.
  pub readonly moves_copied: Int = 0,
}

// Makes an empty heap. This is the only call that allocates memory.
pub fn BoardHeap.new(capacity: Capacity) -> BoardHeap {
  BoardHeap {
    boards: List.filled(capacity, Board.solved()),
    free_slots: List.filled_by(capacity, slot => u32(slot)),
    free_count: capacity,
  }
}

pub fn BoardHeap.capacity(self) -> Size { @boards.size }

// Stores a board, and returns a unique link to it.
pub fn BoardHeap.add(edit self, start: Board) -> Link fails Refusal {
  if @free_count == 0 { fail :full }
  @free_count -= 1
  slot = @free_slots[@free_count]
  @boards[slot] = start
  Link { bits: u64(slot) << 1 }
}

pub fn BoardHeap.board(self, link: Link) -> Board { @boards[@slot_of(link)] }

// Marks the link as shared, and returns a second shared link to the same board.
pub fn BoardHeap.duplicate(self, edit link: Link) -> Link {
  link.bits |= shared_bit
  Link { bits: link.bits }
}

// Moves the blank, and leaves the link unique and leading to the board after the move. No other
// link sees a change. It takes a free slot only if the link was shared.
pub fn BoardHeap.move(edit self, edit link: Link, direction: Direction) fails Refusal {
  slot = @slot_of(link)
  after = @boards[slot].moved(direction) else fail :off_board
  if link.is_unique() {
    @boards[slot] = after
    @moves_in_place += 1
  } else {
    link = @add(after)
    @moves_copied += 1
  }
}

// Uses up a link. If it's unique, its slot is free at once. A shared board stays, because one bit
// can't tell whether this was its last link.
pub fn BoardHeap.drop(edit self, take link: Link) {
  slot = @slot_of(link)
  if link.is_unique() {
    @free_slots[@free_count] = u32(slot)
    @free_count += 1
  }
}

fn BoardHeap.slot_of(self, link: Link) -> Int { Int(link.bits >> 1) }
