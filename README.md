# puzzleheap
A fixed heap of fifteen-puzzle boards for a solver that treats boards as immutable. A link to a board
is one 64-bit integer, and one of its bits says whether it's unique or shared. A move through a
unique link overwrites the board, since nobody else can see it. Only a move through a shared link
makes a copy.

Add it to a program with `stet add PATH/TO/THIS/FOLDER local/puzzleheap`, and then:

```stet
import local/puzzleheap { Board, BoardHeap }

fn main() {
  var heap = BoardHeap.new(100)
  var mine = heap.add(Board.solved())
  heap.move(edit mine, :up)  // The link is unique, so this overwrites the board.

  var yours = heap.duplicate(edit mine)  // Now both are shared.
  heap.move(edit yours, :left)  // This copies, and yours is unique again.
  Console.print("{heap.board(mine)}\n\n{heap.board(yours)}")

  heap.drop(yours)  // Its slot is free at once.
  heap.sweep_with((edit marker) => marker.keep(edit mine))  // Keep every link that you'll use again.
  Console.print("{heap.moves_in_place} copy avoided, {heap.free_count} slots free")
}
```

| Call | What it does |
|-|-|
| `Board.of(tiles)` | Makes a board from 0 to 15, row by row, with 0 for the blank. Otherwise returns none. |
| `BoardHeap.new(capacity)` | Makes a heap of up to 2^32 boards, at a little over 8 bytes each. This is all the memory that it ever takes. |
| `add(board)` | Returns a unique link, or fails with `:full`. |
| `board(link)` | Returns the board, which has `tile(cell)`, `blank()` and `moved(direction)`. |
| `duplicate(edit link)` | Returns a second link, and marks both shared. |
| `move(edit link, direction)` | Moves the blank `:up`, `:down`, `:left` or `:right`, and leaves the link unique. It fails with `:off_board`, or with `:full` if it needs a copy and has no room. |
| `drop(link)` | Uses up a link, and frees its slot if it's unique. |
| `sweep(edit links)` | Frees every board that these links don't reach. It takes time in proportion to the capacity plus the links. |
| `sweep_with(closure)` | The same, for links that aren't in one list. |

The heap never sweeps by itself, since only you know your live links. After `:full`, sweep and try
again. It counts `moves_in_place`, `moves_copied` and `sweep_count`.

**Used-up links.** The compiler won't let you copy a link, forge one, or use one after `drop`. A link
that you leave out of a sweep is retired: `is_live(link)` is false from then on, and using it panics.
Use a link only with the heap that made it, since another heap may take it for one of its own.

## The demo
demo/ finds a shortest solution by IDA*. Give it sixteen tiles, or none for this sample, which takes
about 3 seconds. A harder board can take far longer.

```text
$ stet build demo/main.stet -o tmp/solve && tmp/solve
10  7 12 13
 3 15 14  8
 .  2  5  1
 9  6  4 11

solved in 56 moves RRURULDLDRRULDDRUUULDDDRULLUURDLLURDDLURDDRURUULLDDLDRRR
moves tried       85,670,880
copies avoided    34,157,170
copies made       51,513,710
sweeps                23,275
```

## Speed
These times are from a busy shared machine, and vary by up to a factor of two.

| Program | What it does | Time | Peak memory |
|-|-|-|-|
| bench/deep.stet | Solves three boards in 97 million moves, in a heap of 1,024 | 2.9 s | 0.5 MB |
| bench/wide.stet | Drops, forks and moves 200,000 links for 400 rounds, in a heap of 2 million | 2.4 s | 18 MB |

By bench/main.stet, a move in place takes about 6 ns, and a sweep about 0.1 ns a slot. Free slots are
found in batches, so the odd `add`, `move` or `drop` takes longer than the rest, at worst in
proportion to the capacity. The average doesn't depend on it.

A packed board is only 8 bytes, so what an avoided copy saves is mostly a slot and the sweeping of it.
If your search never stores boards, plain `Board` values need no heap at all.

## What's proved, and what's tested
These are proved of each call that doesn't panic:
- `add` and `move` fail only when there's no room or the move is off the board, and then change nothing.
- `add` returns a unique link to the board that it was given, and `move` leaves its link unique and
  leading to what `Board.moved` returns. `duplicate` leaves two shared links to the same slot.
- Neither `add` nor `move` overwrites a slot that isn't free, except that of a unique link that's moved.
- `drop` changes no board, frees one slot if the link is unique, and can free only that link's slot.
- After `sweep`, each link that it was given is live, has the same board and bit, and its slot isn't
  free. Every other slot is free.
- `add`, `move`, `drop` and `sweep` don't allocate memory.

These are only tested:
- Over a whole run, a unique link is the only live one to its board, no reachable board is freed, and
  every holder sees what it would if every move copied. Generated runs are compared, after each step,
  with a model that always copies.
- `sweep_with` does the same as `sweep` with your own closure, and both retire all other links.
- `free_count` is the number of free slots, and each of them can be handed out again, just once.
- `Board.moved` slides the right tile.
- The two searches above give the answers that they gave before the heap was tuned.
- The demo's solutions are shortest, against a breadth-first search and three of Korf's published boards.

Every call that uses a link checks that it's live.
