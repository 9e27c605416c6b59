// Times emptying a heap beside the quickest sweep, which keeps nothing, and beside making a new
// heap. It panics if an emptied heap isn't as good as new. The boards are 16x16, and the argument
// is the heap's capacity.
import puzzleheap { Capacity, Shape, ShapedBoard, ShapedHeap }
import ./timing { Report, read_capacity, since }

const report = Report { label_width: 12, unit: :us }
const round_count = 10_000

fn fill(edit heap: ShapedHeap, board: ShapedBoard) {
  for _ in 0..heap.capacity() { _ = heap.add(board) }
  if heap.free_count != 0 { panic("the heap has slots to spare") }
}

fn time_heap(shape: Shape, capacity: Capacity) {
  solved = ShapedBoard.solved(shape)
  var start = Clock.monotonic(), heap = ShapedHeap.for_shape(shape, capacity)
  report.print("make a heap", 1, since(start))

  fill(edit heap, solved)
  start = Clock.monotonic()
  for _ in 0..round_count {
    heap.sweep_with(_ => {})
  }

  report.print("sweep it", round_count, since(start))

  fill(edit heap, solved)
  start = Clock.monotonic()
  for _ in 0..round_count { heap.make_empty() }
  report.print("empty it", round_count, since(start))

  fill(edit heap, solved)
  if heap.sweep_count != 0 { panic("the heap still counts its sweeps") }
}

fn main() -> u8 {
  capacity = read_capacity(lowest: 0) else return 2
  time_heap(Shape.of(16, 16) else panic("a side is 2 to 16"), capacity)
  0
}
