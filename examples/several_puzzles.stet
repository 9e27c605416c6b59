// Uses one heap for several puzzles, and prints each puzzle's own counts.
import puzzleheap { Board, BoardHeap, Direction }

const puzzles: List<List<Direction>> = [[:up, :left, :down], [:left, :up]]

fn main() {
  var heap = BoardHeap.new(100)
  for moves in puzzles {
    heap.make_empty()
    var start = heap.add(Board.solved()), link = heap.duplicate(edit start)
    for direction in moves { heap.move(edit link, direction) }
    Console.print(
      "{heap.moves_in_place} in place, {heap.moves_copied} copied, {heap.free_count} free"
    )
  }
}
