// Times moves in either kind of heap.
//
// These aren't in timing.stet, since emptying.stet imports that and makes no moves. If a program
// imports generic code that it never calls, `stet prove` needs the heap's claims to hold for any
// Storage, and they're only proved for our two.
import puzzleheap { Direction, HeapOf, Storage }
import ./timing { since }

// The blank goes around the bottom right corner. Three laps put every tile back.
pub const lap: [Direction; 4] = [:up, :left, :down, :right]
pub const move_count = 60_000_000

// The heap needs one free slot.
pub fn time_unique_moves<S: Storage>(take heap: HeapOf<S>, solved: S.Board) -> Duration {
  var link = heap.add(solved)
  start = Clock.monotonic()
  for n in 0..move_count { heap.move(edit link, lap[n % 4]) }
  elapsed = since(start)
  if heap.board(link) != solved { panic("the moves went wrong") }
  elapsed
}

// Each move comes with a duplicate and a drop. The heap needs two free slots.
pub fn time_shared_moves<S: Storage>(take heap: HeapOf<S>, solved: S.Board) -> Duration {
  var parent = heap.add(solved)
  start = Clock.monotonic()
  for n in 0..move_count {
    var child = heap.duplicate(edit parent)
    heap.move(edit child, lap[n % 2])
    heap.drop(child)
  }

  elapsed = since(start)
  if heap.board(parent) != solved { panic("a copy changed its parent") }
  elapsed
}
