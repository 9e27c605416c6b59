// A fixed heap of sliding-tile boards, whose links each carry one bit that says unique or shared.
//
// A holder can treat its board as immutable. A move through a unique link overwrites the board,
// since nobody else can see it, and only a move through a shared link makes a copy.
//
// Before you change a proof: an importer proves some of this package's claims again, from just the
// code that it builds, so a proof that passes here can fail there. In particular, code that only an
// importer's claim calls can't rely on a `proved require`. Run test/every_call.sh and
// test/own_claims.sh, which prove an importer for each call.

pub module

part puzzle/basic_types

import ./heap/free_slots { FreeSlots, SlotSet }
import ./puzzle/packed_storage { new_packed_storage }
import ./heap/storage as storages
import ./puzzle/board
import ./puzzle/shape as shapes
import ./puzzle/shaped_board { new_byte_storage }

pub type Board = board.Board
pub type Shape = shapes.Shape
pub type ShapedBoard = shaped_board.ShapedBoard

// A heap of 4x4 Boards.
pub type BoardHeap = HeapOf<PackedStorage>

// A heap of ShapedBoards, whose one shape is chosen when the heap is made.
pub type ShapedHeap = HeapOf<ByteStorage>

// Only code that's generic in the kind of heap has to name these.
pub trait Storage = storages.Storage
pub type PackedStorage = packed_storage.PackedStorage
pub type ByteStorage = shaped_board.ByteStorage

// Slots are numbered by a u32.
internal const max_capacity = 1 << 32

// How many boards a heap has room for.
pub type Capacity = Int where 0 <= it <= max_capacity

pub type Refusal = full | off_board | wrong_shape

Refusal is Shown {
  fn text(self) -> Text {
    match self {
      :full => "the heap has no free slot"
      :off_board => "the blank would go over the edge of the board"
      :wrong_shape => "the board isn't of the heap's shape"
    }
  }
}

const shared_bit: u64 = 1

// Slots are mostly handed out in order, and a search tends to come back to its boards in the order
// that it made them. So a call asks the cache for the slot that's this far past the one it's using.
const read_ahead = 24
const write_ahead = 64

// Refers to a board in the heap that made it. The lowest bit is set if the link is shared, and the
// rest are the board's address. The type is unique, because a copy that the heap didn't know about
// would make that bit wrong.
pub unique type Link { bits: u64 }

pub fn Link.is_unique(self) -> Bool { (@bits & shared_bit) == 0 }

fn Link.address(self) -> Int { Int(@bits >> 1) }

// This leaves room for the address of any slot.
type FirstAddress = Int where 0 <= it <= Int.max_value() - max_capacity

// A new heap's first address, its origin, is one of this many, at random. So another heap's links
// almost never fall among its own. A marker accepts the most addresses, up to 2^33, which makes the
// odds 1 in 2^29 at worst. The other half of the addresses are left for sweeps and emptyings.
const origin_count = 1 << 62

// The type is unique, because a link would be live in both copies of a heap.
pub unique type HeapOf<S: Storage> {
  storage: S,

  // A board's address is this plus its slot. Each sweep or emptying moves on to addresses that have
  // never been used, so a link that it didn't keep can't be mistaken for a live one. That uses up
  // one address for each slot, so 2^62 of them last the largest heap a billion times.
  first_address: FirstAddress,

  free_slots: FreeSlots,
  pub readonly free_count: Size,

  // Moves through a unique link, each of which is a copy avoided.
  pub readonly moves_in_place: Int = 0,

  // Moves through a shared link.
  pub readonly moves_copied: Int = 0,

  pub readonly sweep_count: Int = 0,
} where free_count <= storage.size() <= max_capacity
  claim @free_slots.capacity() == @capacity()
  claim every pub method { @capacity() == (old self).capacity() }
  claim every pub method { @shape() == (old self).shape() }
  // drop has its own claim, since it relies on being given one of this heap's links.
  claim every pub method except [drop] {
    if (old self).is_sound() { @is_sound() }
  }
  // Only a sweep or an emptying changes which links are live, or which slot one leads to.
  claim every pub method except [sweep, sweep_with, make_empty] {
    every other: Link {
      @is_live(other) == (old self).is_live(other) and @slot(other) == (old self).slot(other)
    }
  }
  // Apart from emptying, only a sweep uses up addresses, and just one for each slot.
  claim every pub method except [make_empty] {
    @first_address
      == old @first_address + if @sweep_count == old @sweep_count { 0 } else { @capacity() }
  }
  // So its addresses follow from its origin and how often it has been swept.
  claim every pub method except [make_empty] { @origin() == (old self).origin() }
  // A retired link never comes back.
  claim every pub method {
    every other: Link {
      if (old self).is_retired(other) { @is_retired(other) and not @is_live(other) }
    }
  }

// Makes an empty heap of 4x4 boards, which takes all of its memory now. Only making a heap uses
// Random, so make the heaps for parallel jobs before the jobs begin.
pub fn HeapOf.new(capacity: Capacity) -> BoardHeap uses Random {
  claim result.is_new(capacity)
  claim any Random.below(count) returned drawn { result.has_random_origin(count, drawn) }

  // The prover calls this empty, since no BoardHeap has another shape. It's here so that the proof
  // fails if PackedStorage ever says otherwise.
  claim result.shape().rows() == 4 and result.shape().columns() == 4

  empty_heap(new_packed_storage(capacity))
}

// The same as new, for boards of this shape.
pub fn HeapOf.for_shape(shape: Shape, capacity: Capacity) -> ShapedHeap uses Random {
  claim result.is_new(capacity)
  claim any Random.below(count) returned drawn { result.has_random_origin(count, drawn) }
  claim result.shape() == shape

  empty_heap(new_byte_storage(shape, capacity))
}

fn empty_heap<S: Storage>(take storage: S) -> HeapOf<S> {
  capacity = storage.size()
  HeapOf {
    storage,
    first_address: Random.below(origin_count),
    free_slots: FreeSlots.new(capacity),
    free_count: capacity,
  }
}

pub fn HeapOf.capacity(self) -> Size { @storage.size() }

// The shape of every board in the heap.
pub fn HeapOf.shape(self) -> Shape { @storage.shape() }

// Whether this heap made the link, hasn't been emptied since, and has kept it in every sweep. Using
// a link that isn't live is a bug in the caller, and panics. Another heap's link passes less than
// one time in a billion.
pub fn HeapOf.is_live(self, link: Link) -> Bool {
  // Given a link and a number of sweeps, only one origin for each slot makes the link live.
  spec highest_origin = link.address() - @sweep_count * @capacity()

  claim result == (highest_origin - @capacity() < @origin() <= highest_origin)

  @storage.has_slot(link.address() - @first_address)
}

// Stores a board, and returns a unique link to it.
pub inline fn HeapOf.add(edit self, start: S.Board) -> Link fails Refusal {
  claim never allocates
  claim fails == (S.shape_of(start) != @shape() or old @free_count == 0)
  claim (fails :wrong_shape) == (S.shape_of(start) != @shape())
  claim never fails :off_board
  claim if succeeds {
    result.is_unique() and @board(result) == start and @free_count == old @free_count - 1
  }

  claim if fails { identical(self, old self) }

  // It never takes a slot that's in use.
  claim every slot in 0..@capacity() {
    if not (old self).is_free(slot) { @boards()[slot] == (old self).boards()[slot] }
  }

  // It takes just the link's slot, and frees none.
  claim if succeeds and (old self).is_sound() { @has_taken(@slot(result), old self) }

  if S.shape_of(start) != @shape() { fail :wrong_shape }
  if @free_count == 0 { fail :full }
  slot = @take_slot()
  @storage.put(slot, start)
  @link_to(slot)
}

// A copy of the link's board. To read it without one, use tile and blank.
pub fn HeapOf.board(self, link: Link) -> S.Board {
  claim @is_live(link)

  // The prover calls this empty for a BoardHeap, where everything is 4x4. It's here for a
  // ShapedHeap, whose boards each carry a shape.
  claim S.shape_of(result) == @shape()

  @storage.board(@slot_of(link))
}

// The tile in one cell of the link's board. It panics if the board has no such cell.
pub inline fn HeapOf.tile(self, link: Link, cell: Int) -> ShapedTile {
  require 0 <= cell < @shape().cell_count(), "the board has no such cell"

  claim never allocates
  claim @is_live(link)
  claim result == S.tile_of(@board(link), cell)

  @storage.tile(@slot_of(link), cell)
}

// The cell of the link's board that has no tile.
pub inline fn HeapOf.blank(self, link: Link) -> ShapedCell {
  claim never allocates
  claim @is_live(link)
  claim result == S.blank_of(@board(link))

  @storage.blank(@slot_of(link))
}

// Marks the link as shared, and returns a second shared link to the same board.
pub fn HeapOf.duplicate(self, edit link: Link) -> Link {
  require @is_live(link), "the link isn't live"

  claim not link.is_unique() and not result.is_unique()
  claim link.address() == (old link).address() and result.address() == link.address()

  link.bits |= shared_bit
  Link { bits: link.bits }
}

// Moves the blank, and leaves the link unique and leading to the board after the move. No other
// link sees a change. It takes a free slot only if the link was shared.
pub inline fn HeapOf.move(edit self, edit link: Link, direction: Direction) fails Refusal {
  spec after_move = S.moved((old self).board(old link), direction)

  claim never allocates
  claim (old self).is_live(old link)
  claim fails == (after_move is none or (not (old link).is_unique() and old @free_count == 0))
  claim (fails :off_board) == (after_move is none)
  claim never fails :wrong_shape
  claim if succeeds { link.is_unique() and @board(link) == after_move }
  claim if succeeds {
    @free_count == old @free_count - Int(not (old link).is_unique())
  }

  claim if fails { identical(self, old self) and identical(link, old link) }

  // The only board in use that can change is a unique link's own.
  claim every slot in 0..@capacity() {
    if not (old self).is_free(slot) and @boards()[slot] != (old self).boards()[slot] {
      (old link).is_unique() and (old link).address() == @first_address + slot
    }
  }

  // A unique link keeps its slot, and a shared one takes a free slot. Neither frees any.
  claim if succeeds and (old self).is_sound() {
    if (old link).is_unique() {
      identical(link, old link) and identical(@free_slots, old @free_slots)
    } else {
      @has_taken(@slot(link), old self)
    }
  }

  claim if succeeds {
    @moves_in_place == old @moves_in_place + Int((old link).is_unique())
      and @moves_copied == old @moves_copied + Int(not (old link).is_unique())
  }

  slot = @slot_of(link)
  @storage.prefetch(slot + read_ahead)
  planned = @storage.plan_move(slot, direction) else fail :off_board
  if link.is_unique() {
    @storage.make_move(slot, slot, planned)
    @moves_in_place += 1
  } else {
    if @free_count == 0 { fail :full }
    new_slot = @take_slot()
    @storage.make_move(slot, new_slot, planned)
    link = @link_to(new_slot)
    @moves_copied += 1
  }

  // The storage has made the same move as the board's own `moved`.
  prove @is_live(link) and @boards()[@slot(link)] == after_move
}

// Uses up a link. If it's unique, its slot is free at once. A shared board waits for a sweep,
// because one bit can't tell whether this was its last link.
pub inline fn HeapOf.drop(edit self, take link: Link) {
  claim never allocates
  claim (old self).is_live(link)
  claim @free_count == old @free_count + Int((old link).is_unique())
  claim @boards() == (old self).boards()

  // It frees a unique link's slot, and leaves every other slot as it was.
  claim every slot in 0..@capacity() {
    @is_free(slot) == ((old self).is_free(slot) or (link.is_unique() and slot == @slot(link)))
  }

  claim if (old self).is_sound() and (old self).holds(link) { @is_sound() }

  slot = @slot_of(link)
  if link.is_unique() {
    // slot_of has already refused other heaps' links. But if one got through by chance, it may free
    // a slot twice, and free_count still mustn't pass the capacity.
    if @free_count == @capacity() { panic("every slot is already free") }
    @free_slots.push(u32(slot))
    @free_count += 1
  }
}

// Frees every board that these links don't reach. All other links stop being live.
pub fn HeapOf.sweep(edit self, edit live: [Link]) {
  require live.all(link => @is_live(link)), "a link isn't live"

  claim never allocates

  // Each link stays live, keeps its bit and its board, and its slot isn't freed.
  claim every at, link in live {
    @board(link) == (old self).board((old live)[at])
      and link.is_unique() == (old live)[at].is_unique()
      and not @is_free(@slot_of(link))
  }

  // Every other slot is freed.
  claim every slot in 0..@capacity() {
    @is_free(slot) or any link in live { @slot_of(link) == slot }
  }

  // Every link that it wasn't given is retired.
  claim every other: Link {
    if (old self).is_live(other) { @is_retired(other) }
  }

  // A passing `stet prove` lists these invariants as not proved, for the files that don't build
  // this code. proved.stet builds it, and its proof fails if they don't hold.
  @sweep_with(
    (edit marker) => for done, edit link in live {
      // The links that are done have their new addresses, and the rest are as they were.
      invariant every at, was in old live {
        live[at].is_unique() == was.is_unique()
          and live[at].address()
            == was.address() + if at < done { (old self).capacity() } else { 0 }
      }

      // Just their slots are kept.
      invariant every slot in 0..(old self).capacity() {
        marker.has_kept(slot) == any at in 0..done { (old self).slot((old live)[at]) == slot }
      }

      marker.keep(edit link)
    }
  )
}

// The same as sweep, for links that aren't all in one list. The closure calls keep on each of them.
pub fn HeapOf.sweep_with(edit self, keep_live_links: fn(edit Marker)) {
  claim @is_sound() and @boards() == (old self).boards() and @sweep_count == old @sweep_count + 1

  // A link is retired unless keep has changed it.
  claim every other: Link {
    if (old self).is_live(other) { @is_retired(other) }
  }

  empty = @free_slots.begin_sweep()
  var marker = Marker { lender: @free_slots, first_address: @first_address, kept: empty }
  keep_live_links(edit marker)
  kept = take marker.kept

  // No program that compiles gets here with another marker, but the prover doesn't know that.
  if kept.capacity != @storage.size() { panic("the marker is from another heap") }
  @free_count = @free_slots.end_sweep(kept)
  @first_address += @capacity()
  @sweep_count += 1
}

// Leaves the heap as good as new, with every slot free and each count at 0. All of its links stop
// being live. It doesn't use Random, so a parallel job can call it.
pub fn HeapOf.make_empty(edit self) uses nothing {
  claim never allocates
  claim @is_sound() and @free_count == @capacity()
  claim every slot in 0..@capacity() { @is_free(slot) }
  claim @moves_in_place == 0 and @moves_copied == 0 and @sweep_count == 0

  // No link that's still held can reach the next puzzle's boards.
  claim every other: Link {
    if (old self).is_live(other) { @is_retired(other) }
  }

  // It uses up as many addresses as a sweep. So how far its origin moves doesn't depend on where
  // that was, and another heap's link is no likelier to get through than before.
  claim @first_address == old @first_address + @capacity()
  claim @origin() == (old self).origin() + (old @sweep_count + 1) * @capacity()

  @first_address += @capacity()
  @free_slots.free_all()
  @free_count = @capacity()
  @moves_in_place = 0
  @moves_copied = 0
  @sweep_count = 0
}

// Records which links a sweep has to keep.
pub unique type Marker {
  // This borrow ties the marker to its sweep. Without it, a closure could exchange the markers of
  // two heaps, and each would free the boards that it was told to keep.
  lender: read FreeSlots,

  first_address: FirstAddress,
  kept: SlotSet,
}

// Keeps a link and its board alive. Keeping a link twice in one sweep is the same as once.
pub inline fn Marker.keep(edit self, edit link: Link) {
  require 0 <= link.address() - @first_address < 2 * @kept.capacity, "the link isn't live"

  spec offset = (old link).address() - old @first_address
  spec was_kept = offset >= old @kept.capacity

  claim @first_address == old @first_address and @kept.capacity == old @kept.capacity
  claim link.is_unique() == (old link).is_unique()
  claim if was_kept { identical(self, old self) and identical(link, old link) }

  // The link gets the address that its slot will have after the sweep, and just that slot is
  // marked.
  claim if not was_kept {
    link.address() == @first_address + @kept.capacity + offset and every at in 0..@kept.capacity {
      @has_kept(at) == (at == offset or (old self).has_kept(at))
    }
  }

  capacity = @kept.capacity
  slot = link.address() - @first_address
  if slot >= capacity { return }  // It already has its new address.
  @kept.add(u32(slot))
  link.bits += u64(capacity) << 1
}

inline fn HeapOf.take_slot(edit self) -> u32 {
  @free_count -= 1
  slot = @free_slots.pop()
  @storage.prefetch(Int(slot) + write_ahead)
  slot
}

fn HeapOf.link_to(self, slot: u32) -> Link { Link { bits: u64(@first_address + slot) << 1 } }

fn HeapOf.slot_of(self, link: Link) -> Int {
  require @is_live(link), "the link isn't live"

  link.address() - @first_address
}

// The board in each slot, whether or not it's free.
spec fn HeapOf.boards(self) -> [S.Board] { @storage.boards() }

// The first address that the heap had when it was new, or was last emptied.
spec fn HeapOf.origin(self) -> Int { @first_address - @sweep_count * @capacity() }

internal spec fn HeapOf.slot(self, link: Link) -> Int { link.address() - @first_address }

internal spec fn HeapOf.is_free(self, slot: Int) -> Bool { @free_slots.has(slot) }

internal spec fn HeapOf.is_retired(self, link: Link) -> Bool { link.address() < @first_address }

internal spec fn Marker.has_kept(self, slot: Int) -> Bool { @kept.has(slot) }

// The link is live, and its slot is in use.
internal spec fn HeapOf.holds(self, link: Link) -> Bool {
  0 <= @slot(link) < @capacity() and not @is_free(@slot(link))
}

// free_count is the number of free slots, and each of them can be handed out just once. This can't
// be a claim on the type, since another heap's link that gets through by chance may free a slot
// twice.
internal spec fn HeapOf.is_sound(self) -> Bool {
  @free_count == @free_slots.count() and @free_slots.holds_each_once()
}

// Every slot is free, and the heap has at least half of the addresses ahead of it.
spec fn HeapOf.is_new(self, capacity: Int) -> Bool {
  @is_sound() and @capacity() == capacity and @free_count == capacity and @first_address < 1 << 62
}

// Its origin is a number that it drew for itself, out of 2^62.
spec fn HeapOf.has_random_origin(self, count: Int, drawn: Int) -> Bool {
  count == 1 << 62 and @origin() == drawn
}

// The next call can't overflow a counter, or run out of addresses.
internal spec fn HeapOf.has_numbers_left(self) -> Bool {
  max(max(@moves_in_place, @moves_copied), @sweep_count) < Int.max_value()
    and @first_address + @capacity() <= Int.max_value() - max_capacity
}

// This slot was free before and isn't now, and that's the only change to which slots are free.
spec fn HeapOf.has_taken(self, slot: Int, before: HeapOf<S>) -> Bool {
  before.is_free(slot) and every other in 0..@capacity() {
    @is_free(other) == (before.is_free(other) and other != slot)
  }
}
