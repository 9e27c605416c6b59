// Times a 4x4 heap's moves and its sweep, and panics if it gives a wrong answer. The argument is
// the capacity of the heap that's filled and swept.
import puzzleheap { Board, BoardHeap, Capacity, Link }
import ./move_loops { move_count, time_shared_moves, time_unique_moves }
import ./timing { Report, read_capacity, since }

const report = Report { label_width: 25, unit: :ns, shows_count: true }

fn time_sweep(capacity: Capacity) -> Duration {
  var heap = BoardHeap.new(capacity), kept = List<Link>()
  for n in 0..capacity {
    link = heap.add(Board.solved())
    if n % 64 == 0 { kept.push(link) }
  }

  start = Clock.monotonic()
  heap.sweep(edit kept)
  elapsed = since(start)

  // This would overwrite a kept board if the sweep had freed one.
  other = Board.solved().moved(:up) else panic("the blank is in the bottom row")
  for _ in kept.size..capacity { _ = heap.add(other) }
  if heap.free_count != 0 or kept.any(link => heap.board(link) != Board.solved()) {
    panic("the sweep freed the wrong boards")
  }

  elapsed
}

fn main() -> u8 {
  capacity = read_capacity(lowest: 1) else return 2
  solved = Board.solved()
  report.print("move in place", move_count, time_unique_moves(BoardHeap.new(1), solved))
  report.print("duplicate, move and drop", move_count, time_shared_moves(BoardHeap.new(2), solved))
  report.print("sweep, for each slot", capacity, time_sweep(capacity))
  0
}
