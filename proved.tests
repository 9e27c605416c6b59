import ./puzzle/plain { solved_board }

fn every_kind_of_step<B: Copy + Owned>(solved: B) -> List<Step<B>> {
  [
    :add(solved),
    :duplicate(0),
    :move(1, :up),
    :move(1, :left),
    :look(1, 0),
    :add(solved),
    :lose(2),
    :sweep,
    :add(solved),
    :swap(0, 2),
    :sweep_with(2, [1, 0, 1]),
    :drop(0),
  ]
}

// World's claims would also hold if its steps did nothing, so these show that each reaches the
// heap.
test "a run takes every kind of step" {
  solved = Board.solved()
  world = run(4, every_kind_of_step(solved))
  expect world.links.size == 1 and world.retired.size == 1 and not world.retired[0].is_unique()
  expect world.heap.board(world.links[0]) == solved.moved(:up)?.moved(:left)
  expect world.heap.moves_in_place == 1 and world.heap.moves_copied == 1
  expect world.heap.sweep_count == 2 and world.heap.free_count == 3
}

test "a run of another shape takes every kind of step" {
  solved = solved_board(3, 5)
  var steps = every_kind_of_step(solved)
  steps.push(:add(solved_board(5, 3)))
  world = run_shaped(solved.shape(), 4, steps)
  expect world.links.size == 1 and world.retired.size == 1 and not world.retired[0].is_unique()
  expect world.heap.board(world.links[0]) == solved.moved(:up)?.moved(:left)
  expect world.heap.moves_in_place == 1 and world.heap.moves_copied == 1
  expect world.heap.sweep_count == 2 and world.heap.free_count == 3
}

test "a run goes on after its heap is emptied" {
  steps = every_kind_of_step(Board.solved())
  world = run(4, steps + [:make_empty] + steps)
  expect world.links.size == 1 and world.retired.size == 3
  expect world.heap.moves_in_place == 1 and world.heap.moves_copied == 1
  expect world.heap.sweep_count == 2 and world.heap.free_count == 3
}
