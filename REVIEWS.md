# Reviews

## 2027-01-06
No bug was found in a heap that's only given its own links.

### For the owner to decide: another heap's link gives wrong boards, with no warning
This has since been settled, and fixed by the first cure below.

README.md tells callers not to do this, but little stops them, and it breaks all three of SPEC.md's
rules. Each of these compiles and ends without a panic. A safe heap would refuse the link.

| The caller's slip | What happened |
|-|-|
| It starts over with `heap = BoardHeap.new(8)`, adds a board, and drops a link from the old heap. | The old link was live again, though a sweep had retired it. The new board was freed while it was held, and then overwritten. This needs only one heap at a time. |
| It adds a board to each of two new heaps, and moves the first's link in the second. | The second's board changed, under a link that was marked unique. |
| It adds two boards to the second heap, and drops in it the first link of each heap. | One slot was freed twice, so the next two `add`s gave unique links to the same board. |
| It sweeps one heap inside the sweep of another of the same size, and keeps a link by the wrong marker. | The link stayed live and unique, but its slot was freed, and the next `add` replaced its board. |

SPEC.md speaks of one heap, and each cure costs callers something, so the code was left as it is.
- **Start each heap at a random address.** This is the one to choose if callers may replace a heap or
  keep several. It's two lines in `BoardHeap.new`: `uses Random`, and
  `first_address: Random.below(1 << 62)`. The check that each call already makes then panics on another
  heap's link, and misses at most about one time in 500 million. In a trial, the tests and proofs
  passed, and the wrong marker panicked. But no importer compiles until it grants `may use Random`, and
  a heap can't be made inside `parallel.map`, as it can today. The claim that addresses start at 0,
  which was added after that trial, would have to say below 2^62.
- **Have the caller number each heap,** and put the number in its links. That needs no grant, but it
  changes `new`, leaves fewer addresses, and catches nothing if a number is used twice.

### What was tried
- 82 million calls in optimized code, against a new model that always copies, in bursts of one kind and
  mixed. The 20 capacities ran from 0 to 600,001, around the sizes of a bitmap word, a batch and the
  stack. All agreed.
- Taking, freeing and sweeping 2^32 slots, in the list of free slots alone. A whole heap of that size
  needs 32 GiB, and wasn't tried.
- Dropping and adding at both ends of a full heap, in bursts that just overflow the stack. A pair of
  calls took at most 25 ns on average, at capacities from 4,096 to 2^26.
- Eighteen ways to copy or forge a link, exchange markers, use a heap during its sweep, or leave a sweep
  half done. They included `Frozen`, formats, generic helpers and `tasks.isolated`. None compiled.
- README.md's example in a new project, by `stet add`, and `stet prove deps` there.
- The demo, on its sample, a solved board, one that can't be solved, and odd arguments.

### What the claims permit
Five slips were planted, one at a time.

| The slip | What caught it |
|-|-|
| A new heap starts near its last address, and soon panics. | No proof or unit test did. A claim now does. |
| `board` answers for a link that isn't live. | A claim, and a test |
| `duplicate` accepts a link that isn't live. | Only a test |
| `drop` resets a count of moves. | Only tests |
| `Board.solved` has a tile twice. | Only tests |

README.md doesn't call the last three proved.
