# Notes

## Open questions
None.

## Rules that must always hold
Each holds for every shape.

1. If my link is marked unique, nobody else has a live link to my board.
2. A board that I can still reach is never freed, and its slot is never given to anyone else.
3. I see exactly the board that I'd see if every move made a copy, so nothing done through one link shows
   or changes any part of another board.
4. A heap never reads, changes, frees or keeps a board through a link that's been used up, or that it
   didn't make. Only the refusal of another heap's link may rest on chance. That has to miss less than one
   time in 100 million, at any capacity, for each use of a wrong link.
5. A heap never refuses one of its own live links. If I give each heap only its own links, I get the same
   boards, refusals and counts on every run.
6. No room is lost: dropping a unique link frees its slot at once, and a sweep frees every board that my
   links don't reach.
7. A move or an addition that's refused changes nothing.
8. A board keeps its shape and each of its tiles once, and a heap holds only boards of its own shape. A
   move exchanges the blank with its neighbor in that shape, and never wraps round an edge.
9. A search in an emptied heap gets the same boards, refusals and counts as in a new heap of that shape and
   capacity, whatever the heap was used for before. Emptying one heap changes nothing in any other.
10. A heap of any shape and any capacity up to 2^32 can be made, if there's memory for it.
11. A program that uses the package rightly can be proved and released, whichever calls it makes, on either
    kind of heap, with no extra option or step.

## Other rules
- A link that goes out of scope without `drop` holds its slot until the heap is next swept or emptied.
- A heap runs out of addresses when all of its sweeps and emptyings, times its capacity, come to between
  about 2^62 and 2^63. Just where differs from run to run.
- A sweep's closure can sweep another heap.
- `Board.of` and `ShapedBoard.of` accept boards that can't be solved. The demo prints such a board, and
  exits with 1. It exits with 2 for a bad shape, or for tiles that are missing or aren't a board of that
  shape.
- The demo takes its first argument for a shape if it has an `x` in it. A shape is digits, a small `x` and
  digits. `4x4` needs its tiles like any other shape, and doesn't stand for the sample.
- The demo's line of progress is written even if the move that it counts is the one that solves the board.
  If standard error can't be written to, the search goes on without it.
