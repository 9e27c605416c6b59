// Helpers for tests in which a call should panic, as when a heap is given a link that isn't live.
import puzzleheap { HeapOf, Link, Refusal, Storage }
import runtime
import sim
import tasks

pub fn panics(calls: concurrent fn() fails Refusal) -> Bool {
  sim.allow_panics(1)
  tasks.isolated(() => calls()) catch tasks.StopReport(_) { return true }
  false
}

// Whether the calls panic at a `require`, which is how a heap refuses a link that isn't live.
pub fn is_refused(calls: concurrent fn() fails Refusal) -> Bool {
  panics(() => calls()) and runtime.last_stop() is some(stop) and stop.kind == "Requires"
}

pub type Use = read_board | read_tile | read_blank | duplicate | move | drop | keep | sweep

// The list is the heap's own links, which a sweep keeps as well.
pub fn use_link<S: Storage>(
  use: Use,
  edit heap: HeapOf<S>,
  take link: Link,
  take own: List<Link> = [],
) {
  match use {
    :read_board => _ = heap.board(link)
    :read_tile => _ = heap.tile(link, 0)
    :read_blank => _ = heap.blank(link)
    :duplicate => _ = heap.duplicate(edit link)
    :move => heap.move(edit link, :up)
    :drop => heap.drop(link)
    :keep => heap.sweep_with((edit marker) => {
      for edit other in own { marker.keep(edit other) }
      marker.keep(edit link)
    })
    :sweep => {
      own.push(link)
      heap.sweep(edit own)
    }
  }
}
