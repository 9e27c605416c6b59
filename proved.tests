// World's claims would also hold if its steps did nothing, so this shows that each reaches the
// heap.
test "a run takes every kind of step" {
  solved = Board.solved()
  world = run(4, [
    :add(solved),
    :duplicate(0),
    :move(1, :up),
    :move(1, :left),
    :add(solved),
    :lose(2),
    :sweep,
    :add(solved),
    :swap(0, 2),
    :sweep_with(2, [1, 0, 1]),
    :drop(0),
  ])

  expect world.links.size == 1 and world.retired.size == 1 and not world.retired[0].is_unique()
  expect world.heap.board(world.links[0]) == solved.moved(:up)?.moved(:left)
  expect world.heap.moves_in_place == 1 and world.heap.moves_copied == 1
  expect world.heap.sweep_count == 2 and world.heap.free_count == 3
}
