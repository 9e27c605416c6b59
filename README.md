# puzzleheap
This Stet package stores the boards of sliding-tile puzzles, from 2x2 to 16x16, for a solver that treats
them as immutable. Such a solver would copy a board on every move, though often nobody will look at the old
one again. Here you keep boards in a heap of a fixed size, and hold links to them. A link is *unique* until
you duplicate it, and then both are *shared*. A move through a unique link overwrites the board, so only a
move through a shared one makes a copy.

It's worth using when your search keeps many boards, or large ones. At 16x16, a move in place is three to
ten times as quick as one that copies. A 4x4 board is only 8 bytes, so there an avoided copy mostly saves a
slot and the sweeping of it. If your search never stores boards, plain `Board` values need no heap at all.

## Getting started
Add the package to your program with `stet add PATH/TO/THIS/FOLDER local/puzzleheap`. Each new heap draws a
random number, so in your package.stet, put this indented line right below `package local/puzzleheap …`:

```text
  may use Random
```

Then put this in src/main.stet, and run it with `stet run`. It names no shape, so its boards are 4x4.

```stet
import local/puzzleheap { Board, BoardHeap }

fn main() {
  var heap = BoardHeap.new(100)
  var mine = heap.add(Board.solved())
  heap.move(edit mine, :up)  // The link is unique, so this overwrites the board.

  var yours = heap.duplicate(edit mine)  // Now both are shared.
  heap.move(edit yours, :left)  // This copies, and yours is unique again.
  Console.print("{heap.board(mine)}\n\n{heap.board(yours)}")

  heap.drop(yours)  // Its slot is free at once.
  heap.sweep_with((edit marker) => marker.keep(edit mine))  // Keep every link that you'll use again.
  Console.print("{heap.moves_in_place} copy avoided, {heap.free_count} slots free")
}
```

It prints both boards, with a dot for the blank. The move through `yours` didn't change `mine`.

```text
 1  2  3  4
 5  6  7  8
 9 10 11  .
13 14 15 12

 1  2  3  4
 5  6  7  8
 9 10  . 11
13 14 15 12
1 copy avoided, 99 slots free
```

Only a *sweep* frees a shared board. The heap never sweeps by itself, since only you know which links you
still need. So when a call fails with `:full`, sweep and try again. **A link that you leave out of a sweep is
retired:** `is_live(link)` is false from then on, and using it panics.

## The demo
demo/ is a whole solver, which finds a shortest solution by IDA*. Build it in this folder, and give it sixteen
tiles, row by row, with 0 for the blank. For another shape, put its rows and columns first, as in
`tmp/solve 2x3 4 5 0 1 2 3`. With no arguments it solves this sample, in about 3 seconds.

```text
$ stet build demo/main.stet -o tmp/solve && tmp/solve
10  7 12 13
 3 15 14  8
 .  2  5  1
 9  6  4 11

solved in 56 moves RRURULDLDRRULDDRUUULDDDRULLUURDLLURDDLURDDRURUULLDDLDRRR
moves tried       85,670,880
copies avoided    34,157,170
copies made       51,513,710
sweeps                23,275
```

**A harder board can take far longer, even if it looks nearly solved.** `tmp/solve 9x9 2 3 1 $(seq 4 80) 0`
has just three tiles out of place, and takes about 8 seconds. The same takes a minute or two at 10x10, and at
that rate 16x16 would take years. The demo never gives up, but after every 100,000,000 moves that it tries, it
writes a line like this to standard error:

```text
still searching: 100,000,000 moves tried, and no solution is shorter than 38 moves
```

## What's proved, and what's tested
Three rules are proved for any run of calls on one heap, of any shape and capacity, that's given only its own
links. A unique link is the only live link to its board. No board that you can still reach is freed. Every
holder sees exactly the board that it would if every move copied.

It's only tested that a heap refuses another heap's link, that the counts add up over a run, that a program
that imports the package can be released, and that the demo's solutions are shortest.
[The detail](#the-proofs-and-tests-in-detail) comes after the calls.

## The calls
| Call | What it does |
|-|-|
| `Board.of(tiles)` | Makes a board from 0 to 15, row by row, with 0 for the blank. Otherwise returns none. |
| `BoardHeap.new(capacity)` | Makes a heap of up to 2^32 boards, at a little over 8 bytes each. This is all the memory that it ever takes. |
| `add(board)` | Returns a unique link, or fails with `:wrong_shape` or else `:full`. A link is one 64-bit integer. |
| `board(link)` | Returns a copy of the board, which has `shape()`, `tile(cell)`, `blank()` and `moved(direction)`. |
| `tile(link, cell)`, `blank(link)` | Return one cell's tile, or the blank's cell, with no copy. Cells are numbered from 0, row by row. Asking a heap or a board for a cell that the board doesn't have panics. |
| `duplicate(edit link)` | Returns a second link, and marks both shared. `link.is_unique()` says which a link is. |
| `move(edit link, direction)` | Moves the blank `:up`, `:down`, `:left` or `:right`, and leaves the link unique. It fails with `:off_board`, or else with `:full` if it needs a copy and has no room. |
| `drop(link)` | Uses up a link, and frees its slot if it's unique. |
| `sweep(edit links)` | Frees every board that these links don't reach. A shared link stays shared until it's moved, even if it's its board's last. It takes time in proportion to the capacity plus the links. |
| `sweep_with(closure)` | Does the same for links that aren't in one list, by giving the closure a *marker* to `keep` them with. It's up to you to keep every link that you'll use again. |
| `make_empty()` | Frees every board, retires every link and sets each count to 0, for the next puzzle. |
| `moves_in_place`, `moves_copied`, `sweep_count` | Count the copies avoided, the copies made and the sweeps. `free_count` is the number of free slots. |

### Other shapes
A `ShapedHeap` holds `ShapedBoard`s of one shape, which you choose as the program runs. They have all the
calls above, and the same links. This prints `the blank is in cell 9, above tile 10`.

```stet
import local/puzzleheap { Shape, ShapedBoard, ShapedHeap }

fn main() {
  shape = Shape.of(3, 5) else panic("a side is 2 to 16")
  var heap = ShapedHeap.for_shape(shape, 100)
  var link = heap.add(ShapedBoard.solved(shape))
  heap.move(edit link, :up)
  Console.print("the blank is in cell {heap.blank(link)}, above tile {heap.tile(link, 14)}")
}
```

| Call | What it does |
|-|-|
| `Shape.of(rows, columns)` | Returns none unless each is 2 to 16. A shape has `rows()`, `columns()`, `cell_count()` and `neighbor(cell, direction)`. Use that and not `Direction.step_from`, which is only right at 4x4. |
| `ShapedBoard.of(shape, tiles)` | Makes a board of N cells from 0 to N-1, row by row. Otherwise returns none. |
| `ShapedBoard.solved(shape)` | Has the tiles in order, and the blank last. |
| `ShapedBoard.from_board(board)` | Converts a 4x4 `Board`, to compare it with these or add it to their heap. |
| `ShapedHeap.for_shape(shape, capacity)` | Makes a heap of up to 2^32 boards, at a little over N + 1 bytes each. This is all the memory that it ever takes. Any heap tells its `shape()`. |

A `ShapedBoard` owns a list, so its `moved` and its heap's `board(link)` allocate. In a hot loop, use `tile` and
`blank` through the link. Code for both kinds of heap takes a `HeapOf<S>`, where `S: Storage`, as the demo does.

`BoardHeap` and `ShapedHeap` are aliases, so `BoardHeap is MyTrait` doesn't compile. Write
`HeapOf<S: Storage> is MyTrait`, or if the trait needs one type of board, give it to a record of your own that
holds the heap. Don't give the trait a method named like one of the heap's, such as `make_empty`, since
`heap.make_empty()` calls the heap's own, with no warning.

### One heap for several puzzles
`make_empty()` leaves a heap as good as new, and is far quicker than making another. It's never refused, takes
no memory and no longer than a sweep, and works inside a parallel job. You needn't drop your links first. Any
that you still hold are retired, so **read the boards and counts that you want before you empty the heap.**
examples/several_puzzles.stet shows how.

### Several heaps
You can have any number of heaps, but **a link is live only in the heap that made it.** Any other heap treats
it as retired. That refusal rests on chance, since each heap starts its links' addresses at one of 2^62 places,
at random. A wrong link gets through at most `capacity` times in 2^62, or twice that at a marker, where
`capacity` is that of the heap that it's given to. That's always less than **one time in 500 million**, however
often either heap has been swept or emptied. The odds are for each use, so they add up if you keep trying wrong
links with `is_live`. One that does get through is taken for the heap's own.

In your tests, a fake `Random` that gives two heaps equal or close numbers lets them take each other's links.
A test with generated inputs gets such numbers by default. If it relies on the refusal, run it
`with Random = clock.FakeRandom.new()`, and use that one provider for all of its heaps.

A parallel job can't use `Random`, so make the heaps first, and lend one to each job, as
examples/parallel_jobs.stet does.

### Other languages
To call the package from Python, C or JavaScript, wrap it in a library of your own. Its `export fn`s can take
and return a `Direction`, `Side`, `Cell`, `Tile`, `ShapedCell`, `ShapedTile`, `Capacity` or `Refusal`. Pass a
board as its tiles, and a shape as its sides.

## Speed
These times are from a busy shared machine, and vary by up to a factor of two. Free slots are found in batches,
so the odd `add`, `move` or `drop` takes longer than the rest, at worst in proportion to the capacity. The
average doesn't depend on it.

| Program in bench/ | What it times | Time | Peak memory |
|-|-|-|-|
| deep.stet | Solving three boards in 97 million moves, in a heap of 1,024 | 2.9 s | 0.5 MB |
| wide.stet | Dropping, forking and moving 200,000 links for 400 rounds, in a heap of 2 million | 2.4 s | 18 MB |
| moves_and_sweep.stet | A 4x4 move in place, and a sweep | 6 ns, and 0.1 ns a slot | |
| shapes.stet | A move in place, at 5x5 and at 16x16 | 3 ns and 3 ns | |
| | A copied move in a heap of 2, with its `duplicate` and `drop` | 6 ns and 10 ns | |
| | A copied move in a heap of a million, with its `duplicate` and its share of the sweeps | 11 ns and 30 ns | 26 MB and 257 MB |
| emptying.stet | Emptying a heap of a million 16x16 boards, its quickest sweep, and making it | 3 µs, 10 µs and 100 ms | |

## The proofs and tests in detail
**Proved over any run.** proved.stet starts from a new heap of either kind, and of any shape and
capacity. It adds boards, sweeps and empties the heap, and reads, duplicates, moves, drops or just forgets
links, in any order. After every step:
- A unique link is the only live link to its board.
- Each link that's still held, and that no sweep or emptying has retired, is live, and its slot isn't free.
- Every holder sees the board that it would if every move copied, whether by `board`, `tile` or `blank`.
  So nothing that's done through one link shows or changes any part of another's board.
- The heap keeps its shape, and every holder's board has that shape.
- `free_count` is the number of free slots, and each of them can be handed out just once.
- A link that a sweep left out, or that's from before an emptying, is never live again.
- If the step was a sweep, every slot that no kept link reaches is free.

None of those steps panics until the heap runs out of addresses, or a count reaches about 2^63. It has at
least about 2^62 addresses, and each sweep or emptying uses up one for each slot.

**Proved of making a heap.** `BoardHeap.new` and `ShapedHeap.for_shape` never panic, at any capacity from 0
to 2^32 and any shape from 2x2 to 16x16, so long as there's memory. The heap has that shape and capacity,
and every slot is free.

**Proved of boards of both types, unless the call panics.**
- `Shape.of` accepts just 2 to 16 rows and columns. A cell's neighbor is one row or one column away. It
  has one in each direction except over an edge, so a move never wraps round.
- Every board has each of its shape's tiles once, and `blank` is the cell that has 0.
- `of` accepts just the lists that have those tiles once each, and its board has that shape and those
  tiles. `from_board` keeps the tiles, and `ShapedBoard.solved` has them in order.
- `moved` keeps the shape, exchanges the blank with its neighbor, and leaves the other tiles. It returns
  none if the blank would go over an edge, and only then.

**Proved of each call on a heap, unless that call panics.**
- `add` and `move` fail just when the board is of another shape, the move is off the board or there's no
  room, and then change nothing. They say `:full` only if neither of the other two applies.
- `add` and `move` leave their link unique. `duplicate` leaves two shared links to the same slot.
- `add` and a move through a shared link each take one free slot, and free none. A move through a
  unique link takes none. `move` counts each kind.
- `drop` frees a unique link's slot and no other, and changes no board.
- `sweep` leaves each link that it keeps unique or shared, as it was.
- `make_empty` keeps the shape and capacity, frees every slot, sets each count to 0, and retires every
  link that was live. Only it and a sweep change which links are live.
- `add`, `tile`, `blank`, `move`, `drop`, `sweep` and `make_empty` don't allocate memory.
- Each new heap draws its first address from `Random.below(2^62)`. At most `capacity` of those draws would
  make it take a given link for live, however often it has been swept or emptied.

**Where the proofs stop.**
- The proved runs give a heap only its own links. They cover every first address, so no draw can make a
  heap refuse one of those links.
- The odds of refusing another heap's link are worked out by hand, from the proved count of draws and the
  marker's check below. They assume that `Random`'s numbers are uniform and independent.
- The proofs rely on the compiler to stop you from copying a link, forging one, using one after `drop`, or
  exchanging two sweeps' markers. test/misuse.sh tests that it does.
- What `sweep_with` keeps is proved for a closure that calls `keep` on any of the live links, in any
  order and any number of times.

**Checked at run time.** A heap panics if you read, duplicate, move, drop or keep a link that it has
retired or, within the odds above, that it didn't make. A marker accepts just the addresses that are live
before its sweep or after it. A heap also panics if it runs out of addresses, if a counter overflows, or if
you ask for a cell that the board doesn't have.

**Only tested.**
- Making a board doesn't panic, and `Board.solved` has the tiles in order. Boards are equal, and the same
  in a set, just when their shapes and tiles are. A board prints a row to a line.
- The counters' totals over a run. Generated runs are compared, after each step, with a model that
  keeps lists of tiles and always copies. So is a long run at each of the 225 shapes.
- A whole search gets the same boards, refusals and counts in an emptied heap as in a new one. In the
  generated runs, the model starts afresh whenever its heap is emptied.
- Each call refuses another heap's link, and emptying one heap changes nothing in another. Generated runs
  use, sweep, empty and replace three heaps, and ask every heap about every link after each step.
- A program that imports the package is proved and released with just the grant above. It proves some of
  the package's claims again, for the code that it builds. The tests try the examples, the demo,
  and each call on each kind of heap, both without and with a claim of the caller's own.
- A library that exports the types under "Other languages" passes `stet check` for each host.
- bench/deep.stet and bench/wide.stet give the answers that are recorded in test/searches.sh.
- The demo's solutions are shortest, against breadth-first searches of several shapes and three of Korf's
  published boards, and it refuses a board that can't be solved. Its reports of progress match the counts
  of a plain recursive search.

**Neither proved nor tested.** `tile`, `blank` and a move in place touch a few bytes and have no loop, so
they do no more work on a larger board. The times of that move and of emptying, and the size of a slot,
are only measured.

## Working on the package
puzzleheap.stet has the heap and its links, puzzle/ has the basic types, the boards and their two storages, and
heap/ has the free slots and the `Storage` trait. A module's own tests are beside it. In test/, the .tests files
try whole heaps as a user would, and the .sh scripts check what needs a built program or a new project. To check
a change, run `stet prove --thorough`, and then `stet test --thorough --scripts`.
