// Heaps that are made for a shape.
import puzzleheap { Board, BoardHeap, Direction, Link, Refusal, ShapedBoard, ShapedHeap }
import ../puzzle/plain { shape_of, solved_board }
import ./refusals { Use, is_refused, use_link }

fn tiles_at(heap: ShapedHeap, link: Link, cells: [Int]) -> List<Int> {
  cells.map(cell => Int(heap.tile(link, cell)))
}

test "a 5x5 board is moved in place, and then copied" {
  var heap = ShapedHeap.for_shape(shape_of(5, 5), 2), first = heap.add(solved_board(5, 5))
  heap.move(edit first, :up)
  var second = heap.duplicate(edit first)
  heap.move(edit second, :left)
  before = heap.board(first)
  for _ in 0..2 {
    expect heap.blank(first) == 19 and tiles_at(heap, first, [18, 24]) == [19, 20]
    expect heap.blank(second) == 18 and tiles_at(heap, second, [19, 24]) == [19, 20]
    expect (heap.free_count, heap.moves_in_place, heap.moves_copied) == (0, 1, 1)
    expect heap.move(edit first, :up) fails :full
    expect heap.board(first) == before and not first.is_unique()
  }
}

// With two boards side by side, cell 25 of the first or cell -1 of the second would be the other's.
test "asking for a cell that a 5x5 board doesn't have panics, through a link or not" {
  (cell, at) = (each(0, 24, 25, 256, -1, Int.max_value()), each(0, 1))
  is_through_link = each(true, false)
  expect (0 <= cell < 25) != is_refused(() => {
    var heap = ShapedHeap.for_shape(shape_of(5, 5), 2)
    var links: List<Link> = [heap.add(solved_board(5, 5))]
    heap.move(edit links[0], :up)
    links.push(heap.duplicate(edit links[0]))
    heap.move(edit links[1], :left)
    _ = if is_through_link { heap.tile(links[at], cell) } else { heap.board(links[at]).tile(cell) }
  })
}

test "asking a 4x4 heap for a cell that its boards don't have panics" {
  cell = each(-1, 0, 15, 16)
  expect (0 <= cell < 16) != is_refused(() => {
    var heap = BoardHeap.new(1)
    link = heap.add(Board.solved())
    _ = heap.tile(link, cell)
  })
}

test "a board of another shape is refused for that, whether or not the heap is full" {
  other = each(
    solved_board(8, 2),
    solved_board(4, 4),
    ShapedBoard.from_board(Board.solved()),
    solved_board(2, 2),
  )
  var heap = ShapedHeap.for_shape(shape_of(2, 8), 1)
  link = heap.add(solved_board(2, 8))
  expect heap.shape() == shape_of(2, 8)
  expect heap.add(solved_board(2, 8)) fails :full
  expect heap.add(other) fails :wrong_shape
  expect heap.board(link) == solved_board(2, 8)

  heap.drop(link)
  expect heap.add(other) fails :wrong_shape
  expect heap.free_count == 1
}

expect "{Refusal.wrong_shape}" == "the board isn't of the heap's shape"

test "a 16x16 blank crosses its board, and leaves the boards on either side alone" {
  start = solved_board(16, 16)
  var heap = ShapedHeap.for_shape(start.shape(), 3)
  var links = List.filled_by(3, _ => heap.add(start))
  for _ in 0..15 { heap.move(edit links[1], :up) }
  for _ in 0..15 { heap.move(edit links[1], :left) }
  expect heap.blank(links[1]) == 0
  expect tiles_at(heap, links[1], [1, 15, 31, 254, 255]) == [1, 15, 16, 255, 240]
  expect heap.move(edit links[1], :up) fails :off_board
  expect heap.move(edit links[1], :left) fails :off_board
  expect heap.board(links[0]) == start and heap.board(links[2]) == start
  expect heap.moves_in_place == 30 and heap.moves_copied == 0

  before = heap.board(links[1])
  heap.sweep(edit links[1..2])
  expect heap.board(links[1]) == before and heap.free_count == 2
  expect is_refused(() => _ = heap.blank(links[0]))
}

test "each call refuses a retired link, and one from a heap of another kind" {
  (use, is_retired) = (each(Use.all), each(true, false))
  expect is_refused(() => {
    var heap = ShapedHeap.for_shape(shape_of(3, 5), 1), other = BoardHeap.new(1)
    link = if is_retired { heap.add(solved_board(3, 5)) } else { other.add(Board.solved()) }
    heap.sweep_with(_ => {})
    own = heap.add(solved_board(3, 5))
    use_link(use, edit heap, link, [own])
  })
}

test "the last link to a shared board stays shared through a sweep, so its next move copies" {
  capacity = each(1, 2)
  var heap = ShapedHeap.for_shape(shape_of(2, 3), capacity)
  var links: List<Link> = [heap.add(solved_board(2, 3))]
  heap.drop(heap.duplicate(edit links[0]))
  heap.sweep(edit links)
  expect not links[0].is_unique() and heap.free_count == capacity - 1
  if capacity == 1 {
    expect heap.move(edit links[0], :up) fails :full
    return
  }

  heap.move(edit links[0], :up)
  expect links[0].is_unique() and plain.shaped_tiles_of(heap.board(links[0])) == [1, 2, 0, 4, 5, 3]
  expect (heap.free_count, heap.moves_in_place, heap.moves_copied) == (0, 0, 1)

  heap.sweep(edit links)
  expect heap.free_count == 1 and heap.sweep_count == 2
}

test "a breadth-first search finds the eight puzzle's 181,440 boards, up to 31 moves away" {
  set_time_limit(120s)
  start = solved_board(3, 3)
  var heap = ShapedHeap.for_shape(start.shape(), 100_000), seen = Set.of([start])
  var level: List<Link> = [heap.add(start)], farthest = 0
  loop {
    var next_level = List<Link>()
    for at in 0..level.size {
      for direction in Direction.all {
        if heap.free_count == 0 {
          heap.sweep_with((edit marker) => {
            for edit link in level { marker.keep(edit link) }
            for edit link in next_level { marker.keep(edit link) }
          })
        }

        var child = heap.duplicate(edit level[at])
        heap.move(edit child, direction) catch :off_board {}
        board = heap.board(child)
        if seen.has(board) {
          heap.drop(child)
        } else {
          seen.add(board)
          next_level.push(child)
        }
      }
    }

    if next_level.is_empty() { break }
    level = next_level
    farthest += 1
  }

  expect seen.size == 181_440 and farthest == 31 and heap.sweep_count > 0
}

test "a 2x3 heap can have room for 6 million boards" {
  var heap = ShapedHeap.for_shape(shape_of(2, 3), 6_000_000), link = heap.add(solved_board(2, 3))
  heap.move(edit link, :up)
  expect heap.blank(link) == 2 and heap.tile(link, 5) == 3 and heap.free_count == 5_999_999
}
