// A link is live only in the heap that made it, and any other heap refuses it.
import clock { FakeRandom }
import parallel
import puzzleheap { Board, BoardHeap, ByteStorage, Link, PackedStorage, Shape, Side }
import ../puzzle/plain
import ./model { Modeled, SmallCapacity, Step, World }
import ./refusals { Use, is_refused, use_link }

const solved = Board.solved()

test "a retired link isn't live in the heap that replaces its own" {
  expect is_refused(() => {
    var heap = BoardHeap.new(8), no_links = List<Link>()
    retired = heap.add(solved)
    heap.sweep(edit no_links)

    heap = BoardHeap.new(8)
    fresh = heap.add(solved)
    expect not heap.is_live(retired) and heap.is_live(fresh) and heap.free_count == 7
    heap.drop(retired)
  })
}

test "each call refuses a unique link from another heap of the same size" {
  use = each(Use.all)
  expect is_refused(() => {
    var a = BoardHeap.new(4), b = BoardHeap.new(4)
    (in_a, in_b) = (a.add(solved), b.add(solved))
    expect a.is_live(in_a) and b.is_live(in_b) and not a.is_live(in_b) and not b.is_live(in_a)
    use_link(use, edit b, in_a, [in_b])
  })
}

test "another heap's link can't free a slot a second time" {
  expect is_refused(() => {
    var a = BoardHeap.new(4), b = BoardHeap.new(4)
    (in_a, in_b) = (a.add(solved), b.add(solved))
    _ = b.add(solved)
    b.drop(in_b)
    expect b.free_count == 3
    b.drop(in_a)
  })
}

test "an inner sweep's marker refuses the outer heap's link" {
  expect is_refused(() => {
    var a = BoardHeap.new(4), b = BoardHeap.new(4), in_a = a.add(solved)
    a.sweep_with(_ => b.sweep_with((edit inner) => inner.keep(edit in_a)))
  })
}

test "each call refuses a shared link from a heap of another size, after sweeps of both" {
  use = each(Use.all)
  expect is_refused(() => {
    var a = BoardHeap.new(4), b = BoardHeap.new(8), in_a = a.add(solved), in_b = b.add(solved)
    a.drop(a.duplicate(edit in_a))
    for _ in 0..2 { a.sweep_with((edit marker) => marker.keep(edit in_a)) }
    b.sweep_with((edit marker) => marker.keep(edit in_b))
    expect not in_a.is_unique()
    expect a.is_live(in_a) and b.is_live(in_b) and not a.is_live(in_b) and not b.is_live(in_a)
    use_link(use, edit b, in_a, [in_b])
  })
}

test "a marker doesn't take a link that another heap kept for one that it has kept itself" {
  expect is_refused(() => {
    var a = BoardHeap.new(4), b = BoardHeap.new(4), in_a = a.add(solved)
    a.sweep_with((edit marker) => marker.keep(edit in_a))
    use_link(:keep, edit b, in_a)
  })
}

test "two heaps that are given their own links keep their own boards and counts" {
  var a = BoardHeap.new(4), b = BoardHeap.new(4), in_a = a.add(solved), in_b = b.add(solved)
  a.move(edit in_a, :up)
  var twin = a.duplicate(edit in_a)
  a.move(edit twin, :left)
  b.move(edit in_b, :left)
  a.sweep_with((edit outer) => b.sweep_with((edit inner) => {
    outer.keep(edit in_a)
    outer.keep(edit twin)
    inner.keep(edit in_b)
  }))

  expect (a.board(in_a).blank(), a.board(twin).blank(), b.board(in_b).blank()) == (11, 10, 14)
  expect a.free_count == 2 and a.moves_in_place == 1 and a.moves_copied == 1
  expect b.free_count == 3 and b.moves_in_place == 1 and b.moves_copied == 0
}

fn fork_and_sweep(edit heap: BoardHeap) -> Board {
  var link = heap.add(solved), twin = heap.duplicate(edit link)
  heap.move(edit twin, :up)
  heap.drop(twin)
  heap.sweep_with((edit marker) => marker.keep(edit link))
  heap.board(link)
}

test "each parallel job can have a heap of its own" {
  var heaps = List.filled_by(4, _ => BoardHeap.new(4)), ends = List<Board?>.filled(4, none)
  parallel.each_index(4, job => { ends[job] = fork_and_sweep(edit heaps[job]) })
  expect ends.all(end => end == solved) and heaps.all(heap => heap.free_count == 3)
}

// README.md's odds count these draws.
test "a wrong link gets through for just one draw for each slot, or two at a marker" {
  (use, gap) = (each(Use.all), each(-1..=8))
  Random.below.answer_next(1000 + gap)
  Random.below.answer_next(1000)
  gets_through = 0 <= gap < if use == :keep { 8 } else { 4 }
  expect gets_through != is_refused(() => {
    var a = BoardHeap.new(1), b = BoardHeap.new(4)
    _ = b.add(solved)
    use_link(use, edit b, a.add(solved))
  })
}

const heap_count = 3

type HeapIndex = Int where 0 <= it < heap_count
type Event = step(HeapIndex, Step) | replace(HeapIndex, SmallCapacity)

// Several heaps, each beside its own model. The orphans are the links of heaps that were replaced.
type Worlds<S: Modeled> { all: List<World<S>>, orphans: List<Link> = [] }

// Each heap starts with a board, so that even a short run has links to mix up.
fn world_with_a_board<S: Modeled>(capacity: SmallCapacity, shape: Shape) -> World<S> {
  var world = World<S>.new(capacity, shape)
  world.take_step(:add(0))
  world
}

fn Worlds.after(
  shape: Shape,
  capacities: [SmallCapacity; heap_count],
  events: [Event],
) -> Worlds<S> {
  var worlds = Worlds { all: capacities.map(capacity => world_with_a_board<S>(capacity, shape)) }
  for event in events {
    match event {
      :step(at, step) => worlds.all[at].take_step(step)
      :replace(at, capacity) => worlds.replace_heap(at, capacity)
    }

    worlds.compare()
  }

  worlds
}

fn Worlds.replace_heap(edit self, at: Int, capacity: SmallCapacity) {
  fresh = world_with_a_board<S>(capacity, @all[at].heap.shape())
  World { links, retired, .. } = replace(edit @all[at], fresh)
  @orphans.append(links)
  @orphans.append(retired)
}

fn Worlds.compare(self) {
  for at, world in @all {
    world.compare()
    expect not @orphans.any(link => world.heap.is_live(link))
    for other_at, other in @all {
      expect other.links.all(link => world.heap.is_live(link) == (other_at == at))
      expect not other.retired.any(link => world.heap.is_live(link))
    }
  }
}

// Gives the first heap one of the links that it didn't make.
fn Worlds.mix_up(take self, pick: u8, use: Use) {
  for at in 1..heap_count { @replace_heap(at, 1) }
  if @orphans.is_empty() { @replace_heap(1, 1) }  // No other had any room.
  link = @orphans.remove(Int(pick) % @orphans.size)
  var first = @all.remove(0)
  use_link(use, edit first.heap, link, take first.links)
}

test "a link is live only in the heap that made it, and every call of another refuses it" (
  seed: u64,
  rows: Side,
  columns: Side,
  capacities: [SmallCapacity; heap_count],
  events: List<Event>,
  pick: u8,
  use: Use,
) {
  // Left to itself, a generated test answers Random with numbers that are mostly small, or equal.
  with Random = FakeRandom { seed } {
    expect is_refused(
      () => Worlds<PackedStorage>.after(Shape.four_by_four(), capacities, events).mix_up(pick, use)
    )
    expect is_refused(
      () => Worlds<ByteStorage>.after(plain.shape_of(rows, columns), capacities, events)
        .mix_up(pick, use)
    )
  }
}
