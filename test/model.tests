// Runs one heap beside a plain model in which every move copies, and compares them after each step.
// several_heaps.tests uses the same model for each of its heaps.
import puzzleheap {
  Board, BoardHeap, Capacity, Direction, HeapOf, Link, Shape, ShapedBoard, ShapedHeap, Side,
  Storage,
}
import random
import ../puzzle/packed_storage { PackedStorage }
import ../puzzle/plain
import ../puzzle/shaped_board { ByteStorage }

// A step's u8 picks one of the holders.
pub type Step =
  | add(u64)
  | duplicate(u8)
  | move(u8, Direction)
  | drop(u8)
  | lose(u8)  // The link goes away without the heap being told.
  | sweep
  | sweep_without(u8)  // The caller still has the link, but leaves it out.
  | make_empty         // The caller still has all of its links.

// Each holder has its own tiles. Holders with the same board_id should be sharing a slot.
data Holder { tiles: List<Int>, board_id: Int, is_unique: Bool }

// How to make each kind of heap, and to make and read its boards.
pub trait Modeled: Storage {
  new_heap(shape: Shape, capacity: Capacity) -> HeapOf<Self>
  board_of(shape: Shape, tiles: [Int]) -> Self.Board
  tiles_of(board: Self.Board) -> List<Int>
}

pub PackedStorage is Modeled {
  fn new_heap(_shape: Shape, capacity: Capacity) -> BoardHeap { BoardHeap.new(capacity) }
  fn board_of(_shape: Shape, tiles: [Int]) -> Board { plain.board_of(tiles) }
  fn tiles_of(board: Board) -> List<Int> { plain.tiles_of(board) }
}

pub ByteStorage is Modeled {
  fn new_heap(shape: Shape, capacity: Capacity) -> ShapedHeap {
    ShapedHeap.for_shape(shape, capacity)
  }

  fn board_of(shape: Shape, tiles: [Int]) -> ShapedBoard { plain.shaped_board_of(shape, tiles) }
  fn tiles_of(board: ShapedBoard) -> List<Int> { plain.shaped_tiles_of(board) }
}

pub type World<S: Modeled> {
  pub heap: HeapOf<S>,
  pub links: List<Link> = [],
  pub retired: List<Link> = [],

  // The model, where holders[i] stands for links[i].
  shape: Shape,
  capacity: Int,
  holders: List<Holder> = [],
  stored_ids: Set<Int> = Set(),
  next_id: Int = 0,
  moves_in_place: Int = 0,
  moves_copied: Int = 0,
  sweep_count: Int = 0,
}

pub fn World.new(capacity: Capacity, shape: Shape = Shape.four_by_four()) -> World<S> {
  World { heap: S.new_heap(shape, capacity), shape, capacity }
}

fn World.is_full(self) -> Bool { @stored_ids.size == @capacity }

fn World.new_holder(edit self, tiles: [Int]) -> Holder {
  @next_id += 1
  @stored_ids.add(@next_id)
  Holder { tiles: copy tiles, board_id: @next_id, is_unique: true }
}

fn World.add(edit self, tiles: [Int]) {
  if @is_full() {
    expect @heap.add(S.board_of(@shape, tiles)) fails :full
    return
  }

  @links.push(@heap.add(S.board_of(@shape, tiles)))
  holder = @new_holder(tiles)
  @holders.push(holder)
}

fn World.duplicate(edit self, at: Int) {
  second = @heap.duplicate(edit @links[at])
  @links.push(second)
  @holders[at].is_unique = false
  @holders.push(@holders[at])
}

fn World.move(edit self, at: Int, direction: Direction) {
  tiles = plain.moved(@holders[at].tiles, direction, @shape) else {
    expect @heap.move(edit @links[at], direction) fails :off_board
    return
  }

  if @holders[at].is_unique {
    @heap.move(edit @links[at], direction)
    @holders[at].tiles = tiles
    @moves_in_place += 1
  } else if @is_full() {
    expect @heap.move(edit @links[at], direction) fails :full
  } else {
    @heap.move(edit @links[at], direction)
    holder = @new_holder(tiles)
    @holders[at] = holder
    @moves_copied += 1
  }
}

fn World.drop(edit self, at: Int) {
  holder = @holders[at]
  if holder.is_unique { _ = @stored_ids.swap_remove(holder.board_id) }
  link = @remove(at)
  @heap.drop(link)
}

fn World.remove(edit self, at: Int) -> Link {
  _ = @holders.remove(at)
  @links.remove(at)
}

fn World.sweep(edit self) {
  @heap.sweep(edit @links)
  @stored_ids = Set.of(@holders.map(holder => holder.board_id))
  @sweep_count += 1
}

// Nothing of the model is carried over, so from here on the heap has to act as a new one does.
fn World.make_empty(edit self) {
  World { heap, links, retired, .. } = replace(edit self, World<S>.new(@capacity, @shape))
  @heap = heap
  @heap.make_empty()
  @retired = retired
  @retired.append(links)
}

fn World.pick(self, pick: u8) -> Int? {
  if @holders.is_empty() { none } else { Int(pick) % @holders.size }
}

pub fn World.take_step(edit self, step: Step) {
  match step {
    :add(seed) => @add(plain.shuffled(seed, @shape))
    :duplicate(pick) => if @pick(pick) is some(at) { @duplicate(at) }
    :move(pick, direction) => if @pick(pick) is some(at) { @move(at, direction) }
    :drop(pick) => if @pick(pick) is some(at) { @drop(at) }
    :lose(pick) => if @pick(pick) is some(at) { _ = @remove(at) }
    :sweep => @sweep()
    :sweep_without(pick) => if @pick(pick) is some(at) {
      link = @remove(at)
      @retired.push(link)
      @sweep()
    }
    :make_empty => @make_empty()
  }

  @compare()
}

pub fn World.compare(self) {
  for at, holder in @holders {
    expect S.tiles_of(@heap.board(@links[at])) == holder.tiles
    expect @heap.board(@links[at]) == S.board_of(@shape, holder.tiles)
    expect holder.tiles.find(0) == @heap.blank(@links[at])
    expect every cell, tile in holder.tiles { @heap.tile(@links[at], cell) == tile }
    expect @links[at].is_unique() == holder.is_unique
    if @links[at].is_unique() {
      expect @holders.count(other => other.board_id == holder.board_id) == 1
    }
  }

  expect @retired.all(link => not @heap.is_live(link))
  expect @heap.free_count == @capacity - @stored_ids.size
  expect @heap.moves_in_place == @moves_in_place and @heap.moves_copied == @moves_copied
  expect @heap.sweep_count == @sweep_count
  expect @heap.capacity() == @capacity and @heap.shape() == @shape
}

// Overwrites every free slot, which would show if a board that's still held had been freed.
fn World.fill_up(edit self) {
  while not @is_full() { @take_step(:add(u64(@next_id))) }
}

pub type SmallCapacity = u8 where it <= 6

test "the heap agrees with the model" (capacity: SmallCapacity, steps: List<Step>) {
  var world = World<PackedStorage>.new(capacity)
  for step in steps { world.take_step(step) }
  world.fill_up()
}

test "a heap of any shape agrees with the model" (
  rows: Side,
  columns: Side,
  capacity: SmallCapacity,
  steps: List<Step>,
) {
  var world = World<ByteStorage>.new(capacity, plain.shape_of(rows, columns))
  for step in steps { world.take_step(step) }
  world.fill_up()
}

fn World.take_random_steps(edit self, step_count: Int, seed: u64) {
  var rng = random.new(seed)
  for _ in 0..step_count {
    pick = u8(rng.below(256))
    @take_step(match rng.below(100) {
      0..=9 => :add(u64(pick))
      10..=27 => :duplicate(pick)
      28..=67 => :move(pick, Direction.all[rng.below(4)])
      68..=91 => :drop(pick)
      92..=94 => :lose(pick)
      95..=97 => :sweep
      else => :sweep_without(pick)
    })
  }
}

test "the heap agrees with the model through a long run" {
  capacity = each(1, 2, 7, 40)
  var world = World<PackedStorage>.new(capacity)
  world.take_random_steps(3000, u64(capacity))
  world.fill_up()
  expect world.moves_in_place > 0 and (capacity == 1 or world.moves_copied > 0)
}

test "a heap of each shape agrees with the model through a long run" {
  (rows, columns) = (each(2..=16), each(2..=16))
  var world = World<ByteStorage>.new(7, plain.shape_of(rows, columns))
  world.take_random_steps(500, u64(16 * rows + columns))
  world.fill_up()
  expect world.moves_in_place > 0 and world.moves_copied > 0
}

// What a caller can see of a heap and its links. The model has checked each refusal.
fn World.outcome(self) -> (List<List<Int>>, List<Bool>, [Int; 4]) {
  (
    @links.map(link => S.tiles_of(@heap.board(link))),
    @links.map(link => link.is_unique()),
    [@heap.free_count, @heap.moves_in_place, @heap.moves_copied, @heap.sweep_count],
  )
}

fn compare_emptied_with_new<S: Modeled>(capacity: Capacity, shape: Shape) {
  var reused = World<S>.new(capacity, shape)
  for seed in 0..4 {
    var fresh = World<S>.new(capacity, shape)
    fresh.take_random_steps(300, u64(seed))
    reused.take_random_steps(300, u64(seed))
    expect reused.outcome() == fresh.outcome()

    if seed % 2 == 0 { reused.fill_up() }
    reused.take_step(:make_empty)
  }
}

test "each of several long runs ends in an emptied heap as it does in a new one" {
  capacity = each(0, 1, 7, 64, 65)
  compare_emptied_with_new<PackedStorage>(capacity, Shape.four_by_four())
  compare_emptied_with_new<ByteStorage>(capacity, plain.shape_of(3, 5))
}

// Dropping this many links in a row overflows the heap's stack of free slots.
test "the heap agrees with the model through a wide search" {
  var world = World<PackedStorage>.new(2100), rng = random.new(1)
  for seed in 0..1600 { world.add(plain.shuffled(u64(seed))) }
  for _ in 0..3 {
    for _ in 0..1200 { world.drop(rng.below(world.holders.size)) }
    for _ in 0..1200 { world.duplicate(rng.below(world.holders.size)) }
    for at in 0..2 * world.holders.size {
      if world.is_full() { world.sweep() }
      world.move(at % world.holders.size, Direction.all[rng.below(4)])
    }

    world.compare()
  }

  expect world.heap.sweep_count > 0
}
