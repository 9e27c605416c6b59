// What the benchmarks that time single calls have in common.
import puzzleheap { Capacity, Direction, HeapOf, Storage }

// The blank goes around the bottom right corner. Three laps put every tile back.
pub const lap: [Direction; 4] = [:up, :left, :down, :right]
pub const move_count = 60_000_000

// The heap needs one free slot.
pub fn time_unique_moves<S: Storage>(take heap: HeapOf<S>, solved: S.Board) -> Duration {
  var link = heap.add(solved)
  start = Clock.monotonic()
  for n in 0..move_count { heap.move(edit link, lap[n % 4]) }
  elapsed = since(start)
  if heap.board(link) != solved { panic("the moves went wrong") }
  elapsed
}

// Each move comes with a duplicate and a drop. The heap needs two free slots.
pub fn time_shared_moves<S: Storage>(take heap: HeapOf<S>, solved: S.Board) -> Duration {
  var parent = heap.add(solved)
  start = Clock.monotonic()
  for n in 0..move_count {
    var child = heap.duplicate(edit parent)
    heap.move(edit child, lap[n % 2])
    heap.drop(child)
  }

  elapsed = since(start)
  if heap.board(parent) != solved { panic("a copy changed its parent") }
  elapsed
}

pub fn since(start: MonotonicTime) -> Duration { Clock.monotonic() - start }

pub table Unit | per_second: F64 | decimals: Int {
  ns           | 1e9             | 1
  us           | 1e6             | 2
}

// How a benchmark lays out its lines.
pub data Report { label_width: Size, unit: Unit, shows_count: Bool = false }

// Prints how long one call took, where `count` of them took `elapsed`.
pub fn Report.print(self, label: Str, count: Int, elapsed: Duration) {
  time = (elapsed.float_seconds() * @unit.per_second / F64(count)).to_fixed(@unit.decimals)
  ending = if @shows_count { ", {count.with_commas()} times" } else { "" }
  Console.print("{label.pad_end(@label_width)} {time} {@unit.name}{ending}")
}

// Reads the program's one argument. If that isn't a capacity of at least `lowest`, it asks for one
// and returns none.
pub fn read_capacity(lowest: Int) -> Capacity? {
  if Env.args() is [argument] and argument.to_int() is some(number) and number >= lowest {
    if Capacity.of(number) is some(capacity) { return capacity }
  }

  Log.line("give a capacity from {lowest} to 2^32")
  none
}
