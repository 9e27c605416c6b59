// Lends a heap to each parallel job. They're made first, since a job can't use Random.
import parallel
import puzzleheap { Board, BoardHeap }

fn search(edit heap: BoardHeap, move_count: Int) {
  var link = heap.add(Board.solved())
  for _ in 0..move_count { heap.move(edit link, :up) }
}

fn main() {
  var heaps = List.filled_by(4, _ => BoardHeap.new(100))
  parallel.each_index(heaps.size, job => search(edit heaps[job], job))
  Console.print("{heaps.map(heap => heap.moves_in_place)}")
}
