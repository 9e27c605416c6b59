// A wide search: 200,000 live links in a heap of 2 million boards. Each round drops a quarter of
// them, forks a quarter, and moves every one that's left.
import puzzleheap { Board, BoardHeap, Direction, Link }
import random

const capacity = 2_000_000
const link_count = 200_000
const round_count = 400

fn main() {
  var heap = BoardHeap.new(capacity), links = List<Link>(), rng = random.new(1)
  for _ in 0..link_count { links.push(heap.add(Board.solved())) }

  for _ in 0..round_count {
    for _ in 0..link_count / 4 { heap.drop(links.swap_remove(rng.below(links.size))) }

    survivor_count = links.size
    for _ in 0..link_count / 4 {
      twin = heap.duplicate(edit links[rng.below(survivor_count)])
      links.push(twin)
    }

    for at in 0..links.size {
      if heap.free_count == 0 { heap.sweep(edit links) }
      direction = legal_direction(heap.board(links[at]), Direction.all[rng.below(4)])
      heap.move(edit links[at], direction)
    }
  }

  Console.print(
    "checksum {checksum(heap, links).hex(16)}, {heap.moves_in_place} in place, "
      + "{heap.moves_copied} copied, {heap.sweep_count} sweeps"
  )
}

// At an edge, the blank goes the other way.
fn legal_direction(board: Board, wanted: Direction) -> Direction {
  if wanted.step_from(board.blank()) is none { wanted.opposite() } else { wanted }
}

fn checksum(heap: BoardHeap, links: [Link]) -> u64 {
  var sum: u64 = 0
  for link in links {
    board = heap.board(link)
    for cell in 0..16 { sum = sum *% 31 +% u64(board.tile(cell)) }
  }

  sum
}
