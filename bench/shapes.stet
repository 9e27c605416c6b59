// Times heaps of square boards, and panics if one gives a wrong answer. The arguments are the
// boards' sides, such as `5 16`.
import puzzleheap { Link, Shape, ShapedBoard, ShapedHeap }
import ./move_loops { lap, move_count, time_shared_moves, time_unique_moves }
import ./timing { Report, since }

const report = Report { label_width: 37, unit: :ns }
const large_capacity = 1 << 20

// Each move copies the last one's board to a new slot, so the copies go round the whole heap. A few
// are held through the sweeps.
fn time_shared_moves_in_large_heap(solved: ShapedBoard) -> Duration {
  var heap = ShapedHeap.for_shape(solved.shape(), large_capacity)
  var links: List<Link> = [heap.add(solved)]
  start = Clock.monotonic()
  for n in 0..move_count {
    if heap.free_count == 0 { heap.sweep(edit links) }
    twin = heap.duplicate(edit links[0])
    if n % 120_000 == 0 { links.push(twin) }
    heap.move(edit links[0], lap[n % 4])
  }

  elapsed = since(start)
  if heap.moves_copied != move_count or links.any(link => heap.board(link) != solved) {
    panic("a copy or a sweep went wrong")
  }

  elapsed
}

fn time_shape(shape: Shape) {
  solved = ShapedBoard.solved(shape)
  in_place = time_unique_moves(ShapedHeap.for_shape(shape, 1), solved)
  report.print("{shape} move in place", move_count, in_place)

  in_small_heap = time_shared_moves(ShapedHeap.for_shape(shape, 2), solved)
  report.print("{shape} copied move, in a heap of 2", move_count, in_small_heap)

  in_large_heap = time_shared_moves_in_large_heap(solved)
  report.print("{shape} copied move, in a heap of 2^20", move_count, in_large_heap)
}

// The sides are arguments, so that the compiler can't make use of knowing them.
fn main() -> u8 {
  for argument in Env.args() {
    shape = read_square(argument) else {
      Log.line("give the sides of some square boards, from 2 to 16")
      return 2
    }

    time_shape(shape)
  }

  0
}

fn read_square(argument: Str) -> Shape? {
  side = try argument.to_int()
  Shape.of(side, side)
}
