// Finds a shortest solution by IDA*, a depth-first search that's repeated with a rising limit.
//
// The search only duplicates a link where it forks, so a run of forced moves copies at most once.
import puzzleheap {
  Board, BoardHeap, Capacity, Direction, HeapOf, Link, Shape, ShapedBoard, ShapedHeap, Storage,
}
import unix { Stderr }

pub data Solution {
  moves: List<Direction>,
  moves_in_place: Int,
  moves_copied: Int,
  sweep_count: Int,
}

pub data Unsolvable {}

Unsolvable is Shown {
  fn text(self) -> Text { "no moves lead from this board to the solved one" }
}

// How many moves a search tries between two reports of its progress.
type ReportInterval = Int where it > 0

const usual_interval = 100_000_000

// This counts down, since a division for each move would be slow.
type Countdown { interval: ReportInterval, moves_left: Int }

// Counts a move, and returns whether it's time for a report.
fn Countdown.tick(edit self) -> Bool {
  @moves_left -= 1
  if @moves_left != 0 { return false }
  @moves_left = @interval
  true
}

// A board that the search has reached in `depth` moves, and its Manhattan distance.
type Position { link: Link, depth: Int, distance: Int, way_back: Direction? }

// A move that's still to be tried. The link leads to the board before it, and depth counts the
// moves before it. The distance is that of the board after it.
type Move { link: Link, direction: Direction, depth: Int, distance: Int }

type Search<S: Storage> {
  heap: HeapOf<S>,
  tile_distances: List<[i8; 256]>,
  pending: List<Move> = [],
  to_report: Countdown,
}

// With no capacity, the heap has room for any search.
pub fn solve(
  start: Board,
  capacity: Capacity? = none,
  report_interval: ReportInterval = usual_interval,
) -> Solution {
  heap = BoardHeap.new(capacity else enough_room(start.shape()))
  solve_in(heap, start, report_interval)
}

// The same as solve, for a board of any shape.
pub fn solve_shaped(
  start: ShapedBoard,
  capacity: Capacity? = none,
  report_interval: ReportInterval = usual_interval,
) -> Solution {
  heap = ShapedHeap.for_shape(start.shape(), capacity else enough_room(start.shape()))
  solve_in(heap, start, report_interval)
}

// The search holds at most one board for each move of its path, and solving a board a tile at a
// time takes fewer than 8 * (rows + columns) moves for each tile. At 4x4 this is 1,024. No such
// board needs more than 80 moves, so 81 would do there, but a larger heap is swept less often.
fn enough_room(shape: Shape) -> Capacity {
  8 * (shape.rows() + shape.columns()) * shape.cell_count()
}

fn solve_in<S: Storage>(
  take heap: HeapOf<S>,
  start: S.Board,
  report_interval: ReportInterval,
) -> Solution {
  shape = heap.shape()
  tiles = List.filled_by(shape.cell_count(), cell => Int(S.tile_of(start, cell)))
  if not is_solvable(shape, tiles) { fail Unsolvable {} }

  var search = Search {
    heap,
    tile_distances: make_tile_distances(shape),
    to_report: Countdown { interval: report_interval, moves_left: report_interval },
  }

  distance = search.distance_of(tiles)
  var limit = distance
  loop {
    if search.find_path(start, distance, limit) is some(moves) {
      return Solution {
        moves,
        moves_in_place: search.heap.moves_in_place,
        moves_copied: search.heap.moves_copied,
        sweep_count: search.heap.sweep_count,
      }
    }

    // Every move changes the distance by one, so the lengths of solutions go up in twos.
    limit += 2
  }
}

// Looks for a solution of `limit` moves, given that none is shorter. The functions that it calls
// for each move are inline, which makes the search a little quicker.
fn Search.find_path(
  edit self,
  start: S.Board,
  start_distance: Int,
  limit: Int,
) -> List<Direction>? {
  var path = List.filled(limit, Direction.up)
  var here = Position { link: @add(start), depth: 0, distance: start_distance, way_back: none }
  while here.distance > 0 {
    move = try @next_move(here, limit)
    path[move.depth] = move.direction
    here = @make_move(move)
    if @to_report.tick() {
      report_progress(@heap.moves_in_place + @heap.moves_copied, limit)
    }
  }

  path
}

// Of the moves from here that stay within the limit, the first gets this link, and the rest wait
// with duplicates. At a dead end, it goes back to the latest move that's waiting, if there is one.
inline fn Search.next_move(edit self, take here: Position, limit: Int) -> Move? {
  blank = @heap.blank(here.link)
  moves_left = limit - here.depth - 1
  var chosen: (Direction, Int)? = none
  for direction in Direction.all {
    if direction == here.way_back { continue }
    distance = @distance_after(here, blank, direction) else continue
    if distance > moves_left { continue }
    if chosen is none {
      chosen = (direction, distance)
    } else {
      @fork(edit here, direction, distance)
    }
  }

  if chosen is some((direction, distance)) {
    Move { link: take here.link, direction, depth: here.depth, distance }
  } else {
    @heap.drop(take here.link)
    @pending.pop()
  }
}

// Works out a move's distance without making it. Returns none if the blank would go over the edge.
inline fn Search.distance_after(self, here: Position, blank: Int, direction: Direction) -> Int? {
  target = try @heap.shape().neighbor(blank, direction)
  tile = @heap.tile(here.link, target)
  change = Int(@tile_distances[tile][blank]) - @tile_distances[tile][target]
  here.distance + change
}

// Saves a move for later, with a link of its own.
inline fn Search.fork(edit self, edit here: Position, direction: Direction, distance: Int) {
  link = @heap.duplicate(edit here.link)
  @pending.push(Move { link, direction, depth: here.depth, distance })
}

// Adds the board that a search starts from. No link is live then, so a sweep keeps none.
fn Search.add(edit self, start: S.Board) -> Link {
  if @heap.free_count == 0 {
    @heap.sweep_with(_ => {})
  }

  @heap.add(start)
}

// Sweeps first if the move needs a slot and there's none.
inline fn Search.make_move(edit self, take move: Move) -> Position {
  var link = take move.link
  if @heap.free_count == 0 and not link.is_unique() {
    @heap.sweep_with((edit marker) => {
      marker.keep(edit link)
      for edit waiting in @pending { marker.keep(edit waiting.link) }
    })
  }

  @heap.move(edit link, move.direction)
  way_back = move.direction.opposite()
  Position { link, depth: move.depth + 1, distance: move.distance, way_back }
}

// Log would put the numbers in quotes, for their commas. A report that can't be written is no
// reason to stop the search.
fn report_progress(moves_tried: Int, limit: Int) {
  _ = Stderr.write(
    "still searching: {moves_tried.with_commas()} moves tried, "
      + "and no solution is shorter than {limit.with_noun("move", "moves")}\n"
  )
}

fn steps_between(a: Int, b: Int, columns: Int) -> Int {
  (a / columns - b / columns).abs() + (a % columns - b % columns).abs()
}

// For each tile and cell, how many steps that cell is from the tile's home. The blank doesn't
// count.
fn make_tile_distances(shape: Shape) -> List<[i8; 256]> {
  var distances = List.filled(shape.cell_count(), [i8(0); 256])
  for tile in 1..shape.cell_count() {
    for cell in 0..shape.cell_count() {
      distances[tile][cell] = i8(steps_between(cell, tile - 1, shape.columns()))
    }
  }

  distances
}

// The Manhattan distance. No solution is shorter, since a move takes one tile one step.
fn Search.distance_of(self, tiles: [Int]) -> Int {
  var total = 0
  for cell, tile in tiles { total += @tile_distances[tile][cell] }
  total
}

// A move up or down takes a tile past columns - 1 others. So every move keeps the parity of the
// pairs of tiles that are out of order, plus that many for each row below the blank. That's even
// for the solved board, and for just the boards that can reach it.
fn is_solvable(shape: Shape, tiles: [Int]) -> Bool {
  blank = tiles.find(0) else panic("every board has a blank")
  rows_below = shape.rows() - 1 - blank / shape.columns()
  var total = rows_below * (shape.columns() - 1)
  for at, later in tiles { total += tiles[..at].count(earlier => 0 < later < earlier) }
  total % 2 == 0
}
