// Times heaps of square boards, and panics if one gives a wrong answer. The arguments are the
// boards' sides, such as `5 16`.
import puzzleheap { Direction, Link, Shape, ShapedBoard, ShapedHeap }

// The blank goes around the bottom right corner. Three laps put every tile back.
const lap: [Direction; 4] = [:up, :left, :down, :right]
const move_count = 60_000_000
const large_capacity = 1 << 20

fn time_unique_moves(solved: ShapedBoard) {
  var heap = ShapedHeap.for_shape(solved.shape(), 1), link = heap.add(solved)
  start = Clock.monotonic()
  for n in 0..move_count { heap.move(edit link, lap[n % 4]) }
  report("{solved.shape()} move in place", start)
  if heap.board(link) != solved { panic("the moves went wrong") }
}

fn time_shared_moves(solved: ShapedBoard) {
  var heap = ShapedHeap.for_shape(solved.shape(), 2), parent = heap.add(solved)
  start = Clock.monotonic()
  for n in 0..move_count {
    var child = heap.duplicate(edit parent)
    heap.move(edit child, lap[n % 2])
    heap.drop(child)
  }

  report("{solved.shape()} copied move, in a heap of 2", start)
  if heap.board(parent) != solved { panic("a copy changed its parent") }
}

// Each move copies the last one's board to a new slot, so the copies go round the whole heap. A few
// are held through the sweeps.
fn time_shared_moves_in_large_heap(solved: ShapedBoard) {
  var heap = ShapedHeap.for_shape(solved.shape(), large_capacity)
  var links: List<Link> = [heap.add(solved)]
  start = Clock.monotonic()
  for n in 0..move_count {
    if heap.free_count == 0 { heap.sweep(edit links) }
    twin = heap.duplicate(edit links[0])
    if n % 120_000 == 0 { links.push(twin) }
    heap.move(edit links[0], lap[n % 4])
  }

  report("{solved.shape()} copied move, in a heap of 2^20", start)
  if heap.moves_copied != move_count or links.any(link => heap.board(link) != solved) {
    panic("a copy or a sweep went wrong")
  }
}

fn report(label: Str, start: MonotonicTime) {
  nanoseconds = (Clock.monotonic() - start).float_seconds() * 1e9 / F64(move_count)
  Console.print("{label.pad_end(37)} {nanoseconds.to_fixed(1)} ns")
}

// The sides are arguments, so that the compiler can't make use of knowing them.
fn main() -> u8 {
  for argument in Env.args() {
    shape = read_square(argument) else {
      Log.line("give the sides of some square boards, from 2 to 16")
      return 2
    }

    solved = ShapedBoard.solved(shape)
    time_unique_moves(solved)
    time_shared_moves(solved)
    time_shared_moves_in_large_heap(solved)
  }

  0
}

fn read_square(argument: Str) -> Shape? {
  side = try argument.to_int()
  Shape.of(side, side)
}
