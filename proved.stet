// Proves SPEC.md's rules over any run of calls on one heap, of either kind and any shape. This file
// is only here for its proofs, and the package's users can't import it.
import ./puzzleheap {
  Board, BoardHeap, ByteStorage, Capacity, Direction, HeapOf, Link, PackedStorage, Shape,
  ShapedBoard, ShapedHeap, Storage,
}

// A step's Size picks one of the links, and the step does nothing if there's no such link.
pub type Step<B> =
  | add(B)
  | look(Size, Size)  // It reads the board, the blank and this cell, if the board has it.
  | duplicate(Size)
  | move(Size, Direction)
  | drop(Size)
  | lose(Size)  // The link goes away without the heap being told.
  | sweep
  | sweep_with(Size, List<Size>)  // It keeps this many of the first links, in this order.
  | swap(Size, Size)              // This lets any of the links be the first ones.
  | make_empty

// A heap, and every live link to it.
pub type World<S: Storage> {
  heap: HeapOf<S>,
  links: List<Link> = [],

  // The links that a sweep left out or an emptying retired, which their holders still have.
  retired: List<Link> = [],

  // What each link's holder would have if every move copied. These are never read from the heap.
  copies: List<S.Board> = [],
}
  claim @heap.is_sound() and @copies.size == @links.size
  // No reachable board is freed.
  claim every link in @links { @heap.is_live(link) and @heap.holds(link) }
  // A link marked unique is the only live link to its board.
  claim every at, link in @links {
    every other_at, other in @links {
      if link.is_unique() and other_at != at { @heap.slot(other) != @heap.slot(link) }
    }
  }
  // Every holder sees what it would if every move copied.
  claim every at, link in @links { @heap.board(link) == @copies[at] }
  // Every holder's board has the heap's shape.
  claim every link in @links { S.shape_of(@heap.board(link)) == @heap.shape() }
  // A link that a sweep left out, or that's from before an emptying, is never live again.
  claim every link in @retired { @heap.is_retired(link) and not @heap.is_live(link) }

// The result is a World, so it has to meet the claims above, whatever the steps are.
pub fn run(capacity: Capacity, steps: [Step<Board>]) -> World<PackedStorage> {
  var world = World { heap: BoardHeap.new(capacity) }
  for step in steps { world.take_step(step) }
  world
}

pub fn run_shaped(
  shape: Shape,
  capacity: Capacity,
  steps: [Step<ShapedBoard>],
) -> World<ByteStorage> {
  claim result.heap.shape() == shape

  var world = World { heap: ShapedHeap.for_shape(shape, capacity) }
  for step in steps { world.take_step(step) }
  world
}

// The other claims say nothing of a call that panics. These two say that none does, for as long as
// the heap's 63-bit counters and addresses last.
pub fn take_step_safely(edit world: World<PackedStorage>, step: Step<Board>) {
  proved require world.heap.has_numbers_left()

  claim never panics

  world.take_step(step)
}

pub fn take_shaped_step_safely(edit world: World<ByteStorage>, step: Step<ShapedBoard>) {
  proved require world.heap.has_numbers_left()

  claim never panics

  world.take_step(step)
}

// Nor does making a heap. These two take plain Ints, and spell out README.md's limits, so that
// narrowing Capacity or Side can't narrow what they prove.
pub fn make_heap_safely(capacity: Int) -> BoardHeap {
  proved require 0 <= capacity <= 4_294_967_296

  claim never panics
  claim result.capacity() == capacity and result.free_count == capacity

  BoardHeap.new(capacity)
}

pub fn make_shaped_heap_safely(rows: Int, columns: Int, capacity: Int) -> ShapedHeap {
  proved require 2 <= rows <= 16 and 2 <= columns <= 16 and 0 <= capacity <= 4_294_967_296

  claim never panics
  claim result.capacity() == capacity and result.free_count == capacity
  claim result.shape().rows() == rows and result.shape().columns() == columns

  shape = Shape.of(rows, columns) else panic("each side is 2 to 16")
  ShapedHeap.for_shape(shape, capacity)
}

fn World.take_step(edit self, step: Step<S.Board>) {
  claim @heap.shape() == (old @heap).shape()

  match step {
    :add(start) => @add(start)
    :look(at, cell) => if at < @links.size and cell < @heap.shape().cell_count() {
      _ = @look(at, cell)
    }
    :duplicate(at) => if at < @links.size { @duplicate(at) }
    :move(at, direction) => if at < @links.size { @move(at, direction) }
    :drop(at) => if at < @links.size { @drop(at) }
    :lose(at) => if at < @links.size { @lose(at) }
    :sweep => @sweep()
    :sweep_with(count, order) => if count <= @links.size and covers(order, count) {
      @sweep_with(count, order)
    }
    :swap(a, b) => if a < @links.size and b < @links.size { @swap(a, b) }
    :make_empty => @make_empty()
  }
}

fn World.add(edit self, start: S.Board) {
  spec is_accepted = S.shape_of(start) == (old @heap).shape() and old @heap.free_count > 0

  claim @copies == if is_accepted { old @copies + [start] } else { old @copies }

  link = @heap.add(start) catch _ { return }
  @links.push(link)
  @copies.push(start)
}

fn World.look(self, at: Size, cell: Size) -> (S.Board, Int, Int) {
  require at < @links.size and cell < @heap.shape().cell_count()

  claim result.0 == @copies[at]
  claim result.1 == S.blank_of(@copies[at]) and result.2 == S.tile_of(@copies[at], cell)

  (@heap.board(@links[at]), @heap.blank(@links[at]), @heap.tile(@links[at], cell))
}

fn World.duplicate(edit self, at: Size) {
  require at < @links.size

  twin = @heap.duplicate(edit @links[at])
  @links.push(twin)
  @copies.push(@copies[at])
}

fn World.move(edit self, at: Size, direction: Direction) {
  require at < @links.size

  // The copy doesn't go by the heap's answer, so a move that's wrongly refused would show.
  has_room = @links[at].is_unique() or @heap.free_count > 0
  if has_room and S.moved(@copies[at], direction) is some(after) { @copies[at] = after }
  @heap.move(edit @links[at], direction) catch _ {}
}

fn World.drop(edit self, at: Size) {
  require at < @links.size

  @heap.drop(@links.swap_remove(at))
  _ = @copies.swap_remove(at)
}

fn World.lose(edit self, at: Size) {
  require at < @links.size

  _ = @links.swap_remove(at)
  _ = @copies.swap_remove(at)
}

fn World.sweep(edit self) {
  claim @wastes_no_slot()

  @heap.sweep(edit @links)
}

// A closure can do nothing with its marker but call keep, so this one stands for any other.
fn World.sweep_with(edit self, count: Size, order: [Size]) {
  require count <= @links.size and covers(order, count)

  claim @wastes_no_slot()

  @retired.append(@links.split_off(count))
  @copies.truncate(count)
  spec heap = @heap
  spec links = @links
  @heap.sweep_with(
    (edit marker) => for done, at in order {
      invariant @links.size == count

      // A link has its new address once the order has reached it.
      invariant every i in 0..count {
        @links[i].is_unique() == links[i].is_unique()
          and heap.slot(@links[i])
            == heap.slot(links[i]) + if order[..done].has(i) { heap.capacity() } else { 0 }
      }

      // Just those links' slots are kept.
      invariant every slot in 0..heap.capacity() {
        marker.has_kept(slot) == any i in 0..done { heap.slot(links[order[i]]) == slot }
      }

      marker.keep(edit @links[at])
    }
  )

  // The order reached every link, so each leads to the slot that it did before.
  prove every i in 0..count { @heap.slot(@links[i]) == heap.slot(links[i]) } by {
    prove order[..order.size] == order
    prove order.has(i)
  }

  // So none of their slots was freed.
  prove every at in order { not @heap.is_free(heap.slot(links[at])) }
}

fn World.swap(edit self, a: Size, b: Size) {
  require a < @links.size and b < @links.size

  @links.swap(a, b)
  @copies.swap(a, b)
}

// Every holder keeps its link, which is the worst case for the next puzzle.
fn World.make_empty(edit self) {
  claim @wastes_no_slot()

  @heap.make_empty()
  @retired.append(@links.split_off(0))
  @copies.clear()
}

// Whether the order has just the numbers below count. It may repeat them.
fn covers(order: [Size], count: Size) -> Bool {
  order.all(at => at < count) and every at in 0..count { order.has(at) }
}

spec fn World.wastes_no_slot(self) -> Bool {
  every slot in 0..@heap.capacity() {
    @heap.is_free(slot) or any link in @links { @heap.slot(link) == slot }
  }
}
