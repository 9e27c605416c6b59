const solved = Board.solved()

// The solved board after some moves, worked out without a heap.
fn after(moves: [Direction]) -> Board {
  var current = solved
  for direction in moves {
    current = current.moved(direction) else panic("the move is legal")
  }

  current
}

test "a move through a unique link needs no free slot" {
  var heap = BoardHeap.new(1), link = heap.add(solved)
  heap.move(edit link, :up)
  heap.move(edit link, :left)
  expect link.is_unique() and heap.board(link) == after([:up, :left])
  expect heap.moves_in_place == 2 and heap.moves_copied == 0
}

test "duplicating marks both links shared, and copies nothing" {
  var heap = BoardHeap.new(2), first = heap.add(solved)
  second = heap.duplicate(edit first)
  expect not first.is_unique() and not second.is_unique()
  expect heap.board(second) == solved and heap.free_count == 1
}

test "a move through a shared link makes a unique copy, and the other holder sees no change" {
  var heap = BoardHeap.new(2), first = heap.add(solved), second = heap.duplicate(edit first)
  heap.move(edit second, :up)
  expect second.is_unique() and not first.is_unique()
  heap.move(edit second, :up)
  expect heap.board(first) == solved and heap.board(second) == after([:up, :up])
  expect heap.moves_in_place == 1 and heap.moves_copied == 1
}

test "dropping a unique link frees its slot at once" {
  var heap = BoardHeap.new(1)
  heap.drop(heap.add(solved))
  link = heap.add(after([:up]))
  expect heap.board(link) == after([:up])
}

test "dropping shared links frees nothing" {
  var heap = BoardHeap.new(1), first = heap.add(solved)
  heap.drop(heap.duplicate(edit first))
  expect heap.board(first) == solved
  heap.drop(first)
  expect heap.add(solved) fails :full
}

test "a refused move changes nothing" {
  var heap = BoardHeap.new(1), first = heap.add(solved)
  expect heap.move(edit first, :down) fails :off_board
  expect first.is_unique()

  var second = heap.duplicate(edit first)
  expect heap.move(edit second, :up) fails :full
  expect heap.move(edit second, :right) fails :off_board
  expect not second.is_unique() and heap.board(first) == solved and heap.board(second) == solved
  expect heap.moves_in_place == 0 and heap.moves_copied == 0
}

test "a heap holds exactly as many boards as its capacity" {
  capacity = each(0, 1, 5)
  var heap = BoardHeap.new(capacity)
  for _ in 0..capacity { _ = heap.add(solved) }
  expect heap.capacity() == capacity and heap.free_count == 0
  expect heap.add(solved) fails :full
}

test "a refusal says what's wrong" {
  expect "{Refusal.full}" == "the heap has no free slot"
  expect "{Refusal.off_board}" == "the blank would go over the edge of the board"
}
