// Finds a shortest solution by IDA*, a depth-first search that's repeated with a rising limit.
//
// The search only duplicates a link where it forks, so a run of forced moves copies at most once.
import puzzleheap { Board, BoardHeap, Capacity, Cell, Direction, Link, Tile }

pub data Solution {
  moves: List<Direction>,
  moves_in_place: Int,
  moves_copied: Int,
  sweep_count: Int,
}

pub data Unsolvable {}

Unsolvable is Shown {
  fn text(self) -> Text { "no moves lead from this board to the solved one" }
}

// A move that's still to be tried. The link leads to the board before it, and depth counts the
// moves before it. The distance is that of the board after it.
type Pending { link: Link, direction: Direction, depth: Int, distance: Int }

type Search { heap: BoardHeap, pending: List<Pending> = [] }

// The search holds at most one board for each move of its path, and no board needs more than 80
// moves. So a heap of 81 boards is always enough, and a larger one is swept less often.
pub fn solve(start: Board, capacity: Capacity = 1024) -> Solution {
  if not is_solvable(start) { fail Unsolvable {} }

  var search = Search { heap: BoardHeap.new(capacity) }, limit = distance_of(start)
  loop {
    if search.find_path(start, limit) is some(moves) {
      return Solution {
        moves,
        moves_in_place: search.heap.moves_in_place,
        moves_copied: search.heap.moves_copied,
        sweep_count: search.heap.sweep_count,
      }
    }

    // Every move changes the distance by one, so the lengths of solutions go up in twos.
    limit += 2
  }
}

// Looks for a solution of `limit` moves, given that none is shorter.
fn Search.find_path(edit self, start: Board, limit: Int) -> List<Direction>? {
  var path = List.filled(limit, Direction.up), depth = 0, distance = distance_of(start)
  if @heap.free_count == 0 {
    @heap.sweep_with(_ => {})
  }

  var link = @heap.add(start)

  while distance > 0 {
    // One of the moves that stay within the limit gets this link, and the rest get duplicates.
    board = @heap.board(link)
    blank = board.blank()
    var chosen: (Direction, Int)? = none
    for direction in Direction.all {
      if depth > 0 and direction == path[depth - 1].opposite() { continue }
      target = direction.step_from(blank) else continue
      tile = board.tile(target)
      after = distance + tile_distances[tile][blank] - tile_distances[tile][target]
      if depth + 1 + after > limit { continue }
      if chosen is none {
        chosen = (direction, after)
      } else {
        @pending.push(Pending {
          link: @heap.duplicate(edit link),
          direction,
          depth,
          distance: after,
        })
      }
    }

    var next = if chosen is some((direction, after)) {
      Pending { link, direction, depth, distance: after }
    } else {
      @heap.drop(link)
      try @pending.pop()
    }

    path[next.depth] = next.direction
    depth = next.depth + 1
    distance = next.distance
    link = take next.link
    @move(edit link, next.direction)
  }

  path
}

// Makes a move, and sweeps first if it needs a slot and there's none.
fn Search.move(edit self, edit link: Link, direction: Direction) {
  if @heap.free_count == 0 and not link.is_unique() {
    @heap.sweep_with((edit marker) => {
      marker.keep(edit link)
      for edit waiting in @pending { marker.keep(edit waiting.link) }
    })
  }

  @heap.move(edit link, direction)
}

fn steps_between(a: Cell, b: Cell) -> Int { (a / 4 - b / 4).abs() + (a % 4 - b % 4).abs() }

// For each tile and cell, how many steps that cell is from the tile's home. The blank doesn't
// count.
const tile_distances = make_tile_distances()

fn make_tile_distances() -> [[i8; 16]; 16] {
  var distances = [[i8(0); 16]; 16]
  for tile in 1..16 {
    for cell in 0..16 { distances[tile][cell] = i8(steps_between(cell, tile - 1)) }
  }

  distances
}

// The Manhattan distance. No solution is shorter, since a move takes one tile one step.
fn distance_of(board: Board) -> Int {
  var total = 0
  for cell in 0..16 { total += tile_distances[board.tile(cell)][cell] }
  total
}

// A move keeps the parity of the blank's row plus the number of pairs of tiles that are out of
// order. That's odd for the solved board, and for just the boards that can reach it.
fn is_solvable(board: Board) -> Bool {
  var total = board.blank() / 4
  for later in 0..16 {
    for earlier in 0..later { total += Int(0 < board.tile(later) < board.tile(earlier)) }
  }

  total % 2 == 1
}
