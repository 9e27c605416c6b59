// Times the heap by itself, and panics if it gives a wrong answer. The argument is the capacity of
// the heap that's filled and swept.
import puzzleheap { Board, BoardHeap, Capacity, Direction, Link }

// The blank goes around the bottom right corner. Three laps put every tile back.
const lap: [Direction; 4] = [:up, :left, :down, :right]
const move_count = 60_000_000

fn time_unique_moves() {
  var heap = BoardHeap.new(1), link = heap.add(Board.solved())
  start = Clock.monotonic()
  for n in 0..move_count { heap.move(edit link, lap[n % 4]) }
  report("move in place", move_count, start)
  if heap.board(link) != Board.solved() { panic("the moves went wrong") }
}

fn time_shared_moves() {
  var heap = BoardHeap.new(2), parent = heap.add(Board.solved())
  start = Clock.monotonic()
  for n in 0..move_count {
    var child = heap.duplicate(edit parent)
    heap.move(edit child, lap[n % 2])
    heap.drop(child)
  }

  report("duplicate, move and drop", move_count, start)
  if heap.board(parent) != Board.solved() { panic("a copy changed its parent") }
}

fn time_sweep(capacity: Capacity) {
  var heap = BoardHeap.new(capacity), kept = List<Link>()
  for n in 0..capacity {
    link = heap.add(Board.solved())
    if n % 64 == 0 { kept.push(link) }
  }

  start = Clock.monotonic()
  heap.sweep(edit kept)
  report("sweep, for each slot", capacity, start)

  // This would overwrite a kept board if the sweep had freed one.
  other = Board.solved().moved(:up) else panic("the blank is in the bottom row")
  for _ in kept.size..capacity { _ = heap.add(other) }
  if heap.free_count != 0 or kept.any(link => heap.board(link) != Board.solved()) {
    panic("the sweep freed the wrong boards")
  }
}

fn report(label: Str, count: Int, start: MonotonicTime) {
  nanoseconds = (Clock.monotonic() - start).float_seconds() * 1e9 / F64(count)
  Console.print("{label.pad_end(25)} {nanoseconds.to_fixed(1)} ns, {count.with_commas()} times")
}

fn main() -> u8 {
  capacity = read_capacity() else {
    Log.line("give a capacity from 1 to 2^32")
    return 2
  }

  time_unique_moves()
  time_shared_moves()
  time_sweep(capacity)
  0
}

fn read_capacity() -> Capacity? {
  [argument] = Env.args() else return none
  number = try argument.to_int()
  if number > 0 { Capacity.of(number) } else { none }
}
