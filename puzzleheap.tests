import ./test/refusals { Use, is_refused, panics, use_link }

const solved = Board.solved()

// The solved board after some moves, worked out without a heap.
fn after(moves: [Direction]) -> Board {
  var current = solved
  for direction in moves {
    current = current.moved(direction) else panic("the move is legal")
  }

  current
}

test "a move through a unique link needs no free slot" {
  var heap = BoardHeap.new(1), link = heap.add(solved)
  heap.move(edit link, :up)
  heap.move(edit link, :left)
  expect link.is_unique() and heap.board(link) == after([:up, :left])
  expect heap.moves_in_place == 2 and heap.moves_copied == 0
}

test "a heap that names no shape is 4x4, and a holder can read its cells" {
  var heap = BoardHeap.new(1), link = heap.add(solved)
  heap.move(edit link, :up)
  expect heap.shape() == Shape.of(4, 4)
  expect heap.blank(link) == 11 and heap.tile(link, 11) == 0 and heap.tile(link, 15) == 12
}

test "duplicating marks both links shared, and copies nothing" {
  var heap = BoardHeap.new(2), first = heap.add(solved)
  second = heap.duplicate(edit first)
  expect not first.is_unique() and not second.is_unique()
  expect heap.board(second) == solved and heap.free_count == 1
}

test "a move through a shared link makes a unique copy, and the other holder sees no change" {
  var heap = BoardHeap.new(2), first = heap.add(solved), second = heap.duplicate(edit first)
  heap.move(edit second, :up)
  expect second.is_unique() and not first.is_unique()
  heap.move(edit second, :up)
  expect heap.board(first) == solved and heap.board(second) == after([:up, :up])
  expect heap.moves_in_place == 1 and heap.moves_copied == 1
}

test "dropping a unique link frees its slot at once" {
  var heap = BoardHeap.new(1)
  heap.drop(heap.add(solved))
  link = heap.add(after([:up]))
  expect heap.board(link) == after([:up])
}

test "dropping shared links frees nothing" {
  var heap = BoardHeap.new(1), first = heap.add(solved)
  heap.drop(heap.duplicate(edit first))
  expect heap.board(first) == solved
  heap.drop(first)
  expect heap.add(solved) fails :full
}

test "a refused move changes nothing" {
  var heap = BoardHeap.new(1), first = heap.add(solved)
  expect heap.move(edit first, :down) fails :off_board
  expect first.is_unique()

  var second = heap.duplicate(edit first)
  expect heap.move(edit second, :up) fails :full
  expect heap.move(edit second, :right) fails :off_board
  expect not second.is_unique() and heap.board(first) == solved and heap.board(second) == solved
  expect heap.moves_in_place == 0 and heap.moves_copied == 0
}

test "a heap holds exactly as many boards as its capacity" {
  capacity = each(0, 1, 5)
  var heap = BoardHeap.new(capacity)
  for _ in 0..capacity { _ = heap.add(solved) }
  expect heap.capacity() == capacity and heap.free_count == 0
  expect heap.add(solved) fails :full
}

test "a refusal says what's wrong" {
  expect "{Refusal.full}" == "the heap has no free slot"
  expect "{Refusal.off_board}" == "the blank would go over the edge of the board"
}

test "a sweep frees a shared board only when its last link has gone" {
  var heap = BoardHeap.new(1), links: List<Link> = [heap.add(solved)]
  second = heap.duplicate(edit links[0])
  heap.drop(second)
  heap.sweep(edit links)
  expect heap.free_count == 0 and heap.board(links[0]) == solved

  heap.drop(links.remove(0))
  expect heap.free_count == 0
  heap.sweep(edit links)
  expect heap.free_count == 1 and heap.sweep_count == 2
}

test "a heap of 0 can be swept" {
  var heap = BoardHeap.new(0), no_links = List<Link>()
  heap.sweep(edit no_links)
  expect heap.free_count == 0 and heap.sweep_count == 1
}

test "a move that found the heap full works after a sweep" {
  var heap = BoardHeap.new(2), first = heap.add(solved), second = heap.duplicate(edit first)
  _ = heap.add(solved)  // This link is lost without being dropped.
  expect heap.move(edit second, :up) fails :full

  heap.sweep_with((edit marker) => {
    marker.keep(edit first)
    marker.keep(edit second)
  })

  heap.move(edit second, :up)
  expect heap.board(first) == solved and heap.board(second) == after([:up])
}

test "keeping a link twice is the same as keeping it once" {
  var heap = BoardHeap.new(2), link = heap.add(after([:up]))
  heap.sweep_with((edit marker) => for _ in 0..2 { marker.keep(edit link) })
  expect heap.board(link) == after([:up]) and link.is_unique() and heap.free_count == 1
}

// Uses a link after some sweeps. If they left it out, another board has taken its slot.
fn use_after_sweeps(use: Use, sweep_count: Size, is_kept: Bool) {
  var heap = BoardHeap.new(1), link = heap.add(solved)
  for _ in 0..sweep_count {
    heap.sweep_with((edit marker) => if is_kept { marker.keep(edit link) })
  }

  if not is_kept { _ = heap.add(after([:up])) }
  use_link(use, edit heap, link)
}

test "a link that a sweep left out panics, and can't reach its slot's next board" {
  (use, count) = (each(Use.all), each(1, 2))
  expect use_after_sweeps(use, count, true) succeeds
  expect is_refused(() => use_after_sweeps(use, count, false))
}

test "two heaps can be swept at once, and each keeps its own boards" {
  var first = BoardHeap.new(4), second = BoardHeap.new(each(2, 4))
  _ = second.add(solved)
  var in_first = first.add(after([:up])), in_second = second.add(after([:left]))
  first.sweep_with((edit outer) => second.sweep_with((edit inner) => {
    outer.keep(edit in_first)
    inner.keep(edit in_second)
  }))

  for _ in 1..first.capacity() { _ = first.add(solved) }
  for _ in 1..second.capacity() { _ = second.add(solved) }
  expect first.board(in_first) == after([:up]) and second.board(in_second) == after([:left])
}

// It has addresses left for two more sweeps or emptyings.
fn heap_near_last_address() -> BoardHeap {
  var heap = BoardHeap.new(3)
  heap.first_address = Int.max_value() - max_capacity - 2 * 3
  heap
}

test "a heap that runs out of addresses panics, and doesn't use old ones again" {
  count = each(2, 3)
  expect (count == 3) == panics(() => {
    var heap = heap_near_last_address(), link = heap.add(after([:up]))
    for _ in 0..count { heap.sweep_with((edit marker) => marker.keep(edit link)) }
    expect link.is_unique() and heap.board(link) == after([:up])
  })
}

test "emptying doesn't use old addresses again either, and panics when they run out" {
  count = each(2, 3)
  expect (count == 3) == panics(() => {
    var heap = heap_near_last_address(), link = heap.add(solved)
    for _ in 0..count { heap.make_empty() }
    expect heap.free_count == 3 and not heap.is_live(link)
  })
}

test "an empty heap won't free a slot for another heap's link that gets through by chance" {
  expect panics(() => {
    var maker = BoardHeap.new(1), empty = BoardHeap.new(1)
    empty.first_address = maker.first_address
    empty.drop(maker.add(solved))
  })
}

test "heaps accept their own links wherever they start, even if that's the same place" {
  origin = each(0, origin_count - 1)
  for _ in 0..2 { Random.below.answer_next(origin) }
  var heaps = List.filled_by(2, _ => BoardHeap.new(2))
  for edit heap in heaps {
    var links: List<Link> = [heap.add(solved)]
    links.push(heap.duplicate(edit links[0]))
    heap.sweep(edit links)
    heap.move(edit links[1], :up)
    expect heap.board(links[0]) == solved and heap.board(links[1]) == after([:up])
  }
}
