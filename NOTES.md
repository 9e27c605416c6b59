# Notes

## Open questions
- Should a heap refuse another heap's links? SPEC.md speaks of one heap, so a link doesn't say which
  made it. A program that keeps two heaps, or replaces its only one, can mix them up and get wrong
  boards with no warning. REVIEWS.md has the cases, and two cures with their costs. The rules below
  are for a heap that's only given its own links.

## Rules that must always hold
1. If my link is marked unique, nobody else has a live link to my board.
2. A board that I can still reach is never freed, and its slot is never given to anyone else.
3. I see exactly the board that I'd see if every move made a copy.
4. A link that's been used up never reads, changes or frees a board again.
5. No room is lost: dropping a unique link frees its slot at once, and a sweep frees every board
   that my links don't reach.
6. A move or an addition that's refused changes nothing.

## Other rules
- A sweep leaves each link's bit as it was, so the last link to a shared board stays shared until
  it's moved.
- A link that goes out of scope without `drop` holds its slot until the next sweep.
- Dropping a retired link, or passing one to a sweep, panics like any other use of it.
- A sweep's closure can sweep another heap, but one that exchanges the two markers doesn't compile.
- A move that's off the board is refused as `:off_board`, even if the heap is also full.
- `Board.of` accepts boards that can't be solved. The demo exits with 1 for those, and with 2 for
  arguments that aren't a board.
