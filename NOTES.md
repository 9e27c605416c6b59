# Notes

## Open questions
None.

## Rules that must always hold
1. If my link is marked unique, nobody else has a live link to my board.
2. A board that I can still reach is never freed, and its slot is never given to anyone else.
3. I see exactly the board that I'd see if every move made a copy.
4. A link that's been used up never reads, changes or frees a board again, in any heap.
5. No room is lost: dropping a unique link frees its slot at once, and a sweep frees every board
   that my links don't reach.
6. A move or an addition that's refused changes nothing.
7. No heap reads, changes, frees or keeps a board through a link that it didn't make.
8. A heap never refuses one of its own live links. If I give each heap only its own links, I get the
   same boards, refusals and counts on every run.
9. A board keeps its shape, and each of its tiles once. A move exchanges the blank with its neighbor in
   that shape, and never wraps round an edge.
10. A heap holds only boards of its own shape, and nothing done through one link shows or changes any
    part of another board.
11. A search in an emptied heap gets the same boards, refusals and counts as in a new heap of that shape
    and capacity, whatever the heap was used for before.
12. Emptying one heap changes nothing in any other.
13. A program that uses the package rightly can be proved and released, whichever calls it makes, on
    either kind of heap, with no extra option or step.
14. A heap of any shape and any capacity up to 2^32 can be made, if there's memory for it.

Each rule holds for every shape.

Only the refusal of another heap's link may rest on chance. It has to miss less than one time in 100
million, at any capacity, for each use of a wrong link.

## Other rules
- A sweep leaves each link's bit as it was, so the last link to a shared board stays shared until
  it's moved.
- A link that goes out of scope without `drop` holds its slot until the heap is next swept or emptied.
- Emptying a heap retires every link to it, even one that I still hold, like a sweep that keeps none.
- Dropping a retired link, or passing one to a sweep, panics like any other use of it.
- A sweep or an emptying panics when the heap has run out of addresses. All the sweeps and emptyings since
  it was made, times its capacity, are then between about 2^62 and 2^63, and just where differs from run
  to run.
- A sweep's closure can sweep another heap, but one that exchanges the two markers doesn't compile.
- A move that's off the board is refused as `:off_board`, even if the heap is also full.
- `Board.of` and `ShapedBoard.of` accept boards that can't be solved. The demo prints such a board, and
  exits with 1. It exits with 2 for a bad shape, or for tiles that are missing or aren't a board of that
  shape.
- The demo takes its first argument for a shape if it has an `x` in it. A shape is digits, a small `x` and
  digits. `4x4` needs its tiles like any other shape, and doesn't stand for the sample.
- The demo's line of progress is written even if the move that it counts is the one that solves the board.
  If standard error can't be written to, the search goes on without it.
