// How the benchmarks that time single calls read their argument, and print their times.
import puzzleheap { Capacity }

pub fn since(start: MonotonicTime) -> Duration { Clock.monotonic() - start }

pub table Unit | per_second: F64 | decimals: Int {
  ns           | 1e9             | 1
  us           | 1e6             | 2
}

// How a benchmark lays out its lines.
pub data Report { label_width: Size, unit: Unit, shows_count: Bool = false }

// Prints how long one call took, where `count` of them took `elapsed`.
pub fn Report.print(self, label: Str, count: Int, elapsed: Duration) {
  time = (elapsed.float_seconds() * @unit.per_second / F64(count)).to_fixed(@unit.decimals)
  ending = if @shows_count { ", {count.with_commas()} times" } else { "" }
  Console.print("{label.pad_end(@label_width)} {time} {@unit.name}{ending}")
}

// Reads the program's one argument. If that isn't a capacity of at least `lowest`, it asks for one
// and returns none.
pub fn read_capacity(lowest: Int) -> Capacity? {
  if Env.args() is [argument] and argument.to_int() is some(number) and number >= lowest {
    if Capacity.of(number) is some(capacity) { return capacity }
  }

  Log.line("give a capacity from {lowest} to 2^32")
  none
}
