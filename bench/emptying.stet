// Times emptying a heap beside the quickest sweep, which keeps nothing, and beside making a new
// heap. It panics if an emptied heap isn't as good as new. The boards are 16x16, and the argument
// is the heap's capacity.
import puzzleheap { Capacity, Shape, ShapedBoard, ShapedHeap }

const round_count = 10_000

fn fill(edit heap: ShapedHeap, board: ShapedBoard) {
  for _ in 0..heap.capacity() { _ = heap.add(board) }
  if heap.free_count != 0 { panic("the heap has slots to spare") }
}

fn time_heap(shape: Shape, capacity: Capacity) {
  solved = ShapedBoard.solved(shape)
  var start = Clock.monotonic(), heap = ShapedHeap.for_shape(shape, capacity)
  report("make a heap", 1, start)

  fill(edit heap, solved)
  start = Clock.monotonic()
  for _ in 0..round_count {
    heap.sweep_with(_ => {})
  }

  report("sweep it", round_count, start)

  fill(edit heap, solved)
  start = Clock.monotonic()
  for _ in 0..round_count { heap.make_empty() }
  report("empty it", round_count, start)

  fill(edit heap, solved)
  if heap.sweep_count != 0 { panic("the heap still counts its sweeps") }
}

fn report(label: Str, count: Int, start: MonotonicTime) {
  microseconds = (Clock.monotonic() - start).float_seconds() * 1e6 / F64(count)
  Console.print("{label.pad_end(12)} {microseconds.to_fixed(2)} us")
}

fn main() -> u8 {
  capacity = read_capacity() else {
    Log.line("give a capacity from 0 to 2^32")
    return 2
  }

  time_heap(Shape.of(16, 16) else panic("a side is 2 to 16"), capacity)
  0
}

fn read_capacity() -> Capacity? {
  [argument] = Env.args() else return none
  Capacity.of(try argument.to_int())
}
