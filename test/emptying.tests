// An emptied heap is as good as new.
import parallel
import puzzleheap { Board, BoardHeap, HeapOf, Link, ShapedBoard, ShapedHeap, Storage }
import ../puzzle/plain { shape_of, solved_board }
import ./refusals { Use, is_refused, use_link }

const solved = Board.solved()

// The free slots, the moves in place, the moves copied and the sweeps.
fn counts<S: Storage>(heap: HeapOf<S>) -> (Int, Int, Int, Int) {
  (heap.free_count, heap.moves_in_place, heap.moves_copied, heap.sweep_count)
}

test "emptying a full heap frees every slot, and sets each count to 0" {
  var heap = BoardHeap.new(3), links: List<Link> = [heap.add(solved)]
  heap.move(edit links[0], :up)
  links.push(heap.duplicate(edit links[0]))
  heap.move(edit links[1], :left)
  heap.sweep(edit links)
  _ = heap.add(solved)
  expect counts(heap) == (0, 1, 1, 1)

  heap.make_empty()
  expect heap.capacity() == 3 and counts(heap) == (3, 0, 0, 0)
  for _ in 0..3 { _ = heap.add(solved) }
  expect heap.add(solved) fails :full
}

test "an emptied heap keeps its shape, and counts from 0" {
  start = solved_board(2, 3)
  var heap = ShapedHeap.for_shape(shape_of(2, 3), 2)
  for _ in 0..2 { _ = heap.add(start) }
  heap.make_empty()
  expect heap.shape() == shape_of(2, 3)
  expect heap.add(solved_board(3, 2)) fails :wrong_shape

  var link = heap.add(start)
  heap.move(edit link, :up)
  heap.sweep_with((edit marker) => marker.keep(edit link))
  expect link.is_unique() and plain.shaped_tiles_of(heap.board(link)) == [1, 2, 0, 4, 5, 3]
  expect counts(heap) == (1, 1, 0, 1)
}

test "a heap that's already empty can be emptied" {
  var heap = ShapedHeap.for_shape(shape_of(16, 16), 5)
  for _ in 0..2 { heap.make_empty() }
  expect counts(heap) == (5, 0, 0, 0)
}

test "a heap of 0 can be emptied, and is still full" {
  var packed = BoardHeap.new(0), shaped = ShapedHeap.for_shape(shape_of(16, 16), 0)
  packed.make_empty()
  shaped.make_empty()
  expect packed.free_count == 0 and shaped.free_count == 0
  expect packed.add(solved) fails :full
  expect shaped.add(solved_board(16, 16)) fails :full
}

test "a board that was read outlasts later moves and an emptying" {
  var heap = ShapedHeap.for_shape(shape_of(3, 3), 1)
  var link = heap.add(solved_board(3, 3))
  heap.move(edit link, :up)
  saved = heap.board(link)
  heap.move(edit link, :left)
  heap.make_empty()
  expect plain.shaped_tiles_of(saved) == [1, 2, 3, 4, 5, 0, 7, 8, 6]

  link = heap.add(saved)
  expect heap.blank(link) == 5 and heap.free_count == 0
}

fn different_boards(count: Size) -> List<ShapedBoard> {
  shape = shape_of(3, 3)
  var boards = Set<ShapedBoard>(), seed: u64 = 0
  while boards.size < count {
    boards.add(plain.shaped_board_of(shape, plain.shuffled(seed, shape)))
    seed += 1
  }

  boards.keys()
}

// Dropping this many links overflows the heap's stack of free slots, and leaves some on it.
test "after emptying, each slot is handed out once, whether its link was dropped or lost" {
  start = solved_board(3, 3)
  var heap = ShapedHeap.for_shape(start.shape(), 3000)
  earlier = List.filled_by(3000, _ => heap.add(start))
  for at, link in take earlier {
    if at % 2 == 1 { heap.drop(link) }
  }

  heap.make_empty()
  boards = different_boards(3000)
  links = boards.map(board => heap.add(board))
  expect heap.add(start) fails :full
  expect links.map(link => heap.board(link)) == boards
}

test "emptying one heap changes nothing in another" {
  var first = BoardHeap.new(2), second = BoardHeap.new(2), link = second.add(solved)
  second.move(edit link, :up)
  first.make_empty()
  expect second.blank(link) == 11 and second.tile(link, 15) == 12
  expect counts(second) == (1, 1, 0, 0)
}

fn empty_and_fork(edit heap: BoardHeap) {
  heap.make_empty()
  var link = heap.add(solved)
  heap.move(edit link, :up)
  var twin = heap.duplicate(edit link)
  heap.move(edit twin, :left)
}

test "each parallel job can empty its heap again and again" {
  var heaps = List.filled_by(4, _ => BoardHeap.new(100))
  parallel.each_index(4, job => for _ in 0..1000 { empty_and_fork(edit heaps[job]) })
  expect heaps.all(heap => counts(heap) == (98, 1, 1, 0))
}

// With one slot, the next puzzle's board is always where the old link's was.
test "each call refuses a link from before the heap was emptied" {
  (use, is_shared) = (each(Use.all), each(true, false))
  (sweeps_before, sweeps_after) = (each(0..3), each(0..3))
  expect is_refused(() => {
    var heap = BoardHeap.new(1), earlier = heap.add(solved)
    if is_shared { _ = heap.duplicate(edit earlier) }
    for _ in 0..sweeps_before { heap.sweep_with((edit marker) => marker.keep(edit earlier)) }

    heap.make_empty()
    var own: List<Link> = [heap.add(solved)]
    for _ in 0..sweeps_after { heap.sweep(edit own) }
    expect not heap.is_live(earlier) and heap.board(own[0]) == solved
    use_link(use, edit heap, earlier, own)
  })
}
