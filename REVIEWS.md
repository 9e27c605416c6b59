# Reviews

The bug that the two reviews of 2027-01-07 describe has since been fixed. The demo now shows its progress,
Python takes those types, and making a heap is proved not to panic. The owner accepted the rest as it is.

## 2027-01-07, second review
No new bug was found. This looked where the review below didn't: other hosts, importers' own proofs, and
the demo on harder boards.

**That review's bug is still open.** A program that moves a board in a `ShapedHeap` can't be released. It
fails on the same claim as a library for JavaScript, Wasm or Python, and when the package is added from
`stet publish`'s archive. It seems to reach no further: of 25 small importers, which between them make each
call on each kind of heap, only that one failed. `stet publish` passes, but warns `not-assumed` of many
claims, including some in heap/byte_storage.stet.

### For the owner to decide
Neither is counted as a bug. SPEC.md leaves the search to the builder and asks for no other language, and
README.md says that a harder board can take far longer.
- **Should the demo warn, or give up, on a board that it won't finish?** A board can look nearly solved and
  still be out of reach. Take the solved board and change its first three tiles to `2 3 1`, as in
  `tmp/solve 10x10 2 3 1 $(seq 4 99) 0`. That took 0.6 s at 8x8, 8 s at 9x9 and 114 s at 10x10. At that
  rate 16x16 would take years, and it was stopped after a minute. Of four shuffled 2x7 boards, one took
  59 s and another was stopped at 60 s. The demo shows no progress meanwhile.
- **Should an importer be able to export `Direction` to Python?** An `export fn` that takes a `Direction`,
  `Side`, `Cell`, `Tile` or `ShapedCell` fails `stet check --lib python`, since the type "isn't pub, or is
  in a private module". They pass for C and JavaScript, and `Capacity` and `Refusal` pass for all three.
  Taking an `Int` instead works.

### What was tried
- An importer built as JavaScript and as Wasm, with 2.3 million answers from each checked against a new
  model that always copies. They covered both kinds of heap, all 225 shapes and capacities from 0 to 3,000,
  with sweeps that keep a link twice or leave some out, and emptyings. All agreed.
- 400 heaps in each of those builds, and 450 made on nine Python threads. None took another's link. Four
  threads that shared one heap lost no move, and a panic during a sweep closed that heap's handle.
- A breadth-first search of the 920,893 4x4 boards within 18 moves of solved, with its links in a `Map` and
  a `Deque`, in a heap of 921,000 that it swept nine times. Its count at each depth was the known one. A
  tree of 308,843 links, kept by a recursive closure, still had its boards after the heap was filled.
- An importer with claims of its own that rest on those of `move`, `add`, `drop`, `sweep` and `make_empty`,
  for a `BoardHeap`. It was proved and released.
- Over fifty more ways to copy or reuse a link or a heap, through lists, arrays, maps, patterns, record
  spreads, stored functions and parallel jobs. None compiled.
- Heaps of 2 million boards under a task's memory limit. Each fitted in README.md's size plus 1 MB, and a
  heap of 2^32 stopped just its task. A move in place took no longer at 16x16 than at 5x5 under `stet run`.
- README.md's `FakeRandom` advice, in an importer's generated test. It works.
- Running out of addresses, in a scratch copy whose heaps start 1,000 from the end. A sweep and an emptying
  each panicked there, as NOTES.md says, and no old link came back.

A web page wasn't run, since a page's `var` can't hold a heap and there was no browser. `stet verify` needs
a tool that isn't installed.

## 2027-01-07
One bug was found. No heap gave a wrong board, refusal or count.

### Bug: a program that moves a board in a `ShapedHeap` can't be released
**Input.** Follow README.md in a new project, with its example under "Other shapes":

```text
stet new importer tool empty && cd importer
stet add PATH/TO/THIS/FOLDER local/puzzleheap
echo '  may use Random' >> package.stet
# Put README.md's second example in src/main.stet, as it's written.
stet release
```

**The right answer** is `release: passed`, as for README.md's other three examples. SPEC.md asks for a
package that other programs import, a release is how they ship, and this program has no claim of its own.

**What it did.** It built no release, and `stet prove` failed on the same claim:

```text
deps/local.puzzleheap/heap/byte_storage.stet:22: not proved: `ByteStorage.make_move` couldn't be proved to preserve it. The search reached its limit where the function ends at line 98.
  It couldn't prove `is_in_slot(@tiles, slot, bytes_of(board))`.
release: FAILED: the claim at deps/local.puzzleheap/heap/byte_storage.stet:22 isn't proved.
```

- All five importers that called a `ShapedHeap`'s `move` failed, and one was a copy of the demo. Two that
  used a `ShapedHeap` without `move` were released, and so were those with only a `BoardHeap`.
- `stet prove --thorough` and `--time-limit none` fail there too. `stet prove deps` passes, but the
  release still fails after it.
- `stet run` and `stet build` work there, and the example prints the right answer. In this folder,
  `stet prove`, `stet release` and the demo's release all pass.
- It also fails at 0da67a2, before `make_empty` was added.

### For the owner to decide
README.md warns of both of these, so neither is counted as a bug.
- **May a program's own `make_empty` be replaced with no warning?** I gave `HeapOf<S>` a trait whose
  `make_empty` sweeps, and called `heap.make_empty()` after one move. At 0da67a2 the heap then had 1 move
  in place and 1 sweep. Now both are 0, and `stet check` says nothing. A call through the trait still
  sweeps. The ticket wants older programs to keep their answers, but any new method's name has this risk.
- **May heaps take each other's links in a caller's generated tests?** In a test with a parameter, two new
  heaps both drew 0, and one's link was live in the other. So such a test can miss a mixed-up link that
  panics in the real program. A plain test, and one under `simulate`, found that link not live.

NOTES.md already asks about running out of addresses, which would take months and wasn't tried.

### What was tried
- 61 million calls from an importer, in optimized code, against a new model that always copies. They
  covered both kinds of heap, all 225 shapes and capacities from 0 to 600,001, with sweeps and emptyings
  while links were still held. All agreed, and no retired link came back.
- Filling, sweeping and emptying 17 million 16x16 boards, and just over 2^31 2x2 boards, twice each. Memory
  was as README.md says, and emptying was quicker than a sweep. A heap of 2^32 wasn't tried.
- Four parallel jobs that reuse their heaps. They counted the same moves in place as one after another, and
  were two to four times as quick.
- The demo on 4,464 boards of every shape, including every 2x2, 2x3 and 3x2 board. Each answer was checked
  against a breadth-first search or a known length, and played back. Also about twenty odd arguments.
- Sets of up to 10 million boards, and about twenty misuses, such as emptying a heap during its sweep or
  from two jobs, an old link after an emptying, and cells and capacities out of range. Each misuse
  panicked or didn't compile.

### What the claims permit
- A `for_shape` that panics above 5 million boards passes every proof. README.md now says that making a
  heap without a panic is only tested.
- A `sweep` that skips one link fails at its two invariants. So they are checked, though a passing
  `stet prove` lists them as "not proved, since this program doesn't build their code".

## 2027-01-06
No bug was found in a heap that's only given its own links.

### For the owner to decide: another heap's link gives wrong boards, with no warning
This has since been settled, and fixed by the first cure below.

README.md tells callers not to do this, but little stops them, and it breaks all three of SPEC.md's
rules. Each of these compiles and ends without a panic. A safe heap would refuse the link.

| The caller's slip | What happened |
|-|-|
| It starts over with `heap = BoardHeap.new(8)`, adds a board, and drops a link from the old heap. | The old link was live again, though a sweep had retired it. The new board was freed while it was held, and then overwritten. This needs only one heap at a time. |
| It adds a board to each of two new heaps, and moves the first's link in the second. | The second's board changed, under a link that was marked unique. |
| It adds two boards to the second heap, and drops in it the first link of each heap. | One slot was freed twice, so the next two `add`s gave unique links to the same board. |
| It sweeps one heap inside the sweep of another of the same size, and keeps a link by the wrong marker. | The link stayed live and unique, but its slot was freed, and the next `add` replaced its board. |

SPEC.md speaks of one heap, and each cure costs callers something, so the code was left as it is.
- **Start each heap at a random address.** This is the one to choose if callers may replace a heap or
  keep several. It's two lines in `BoardHeap.new`: `uses Random`, and
  `first_address: Random.below(1 << 62)`. The check that each call already makes then panics on another
  heap's link, and misses at most about one time in 500 million. In a trial, the tests and proofs
  passed, and the wrong marker panicked. But no importer compiles until it grants `may use Random`, and
  a heap can't be made inside `parallel.map`, as it can today. The claim that addresses start at 0,
  which was added after that trial, would have to say below 2^62.
- **Have the caller number each heap,** and put the number in its links. That needs no grant, but it
  changes `new`, leaves fewer addresses, and catches nothing if a number is used twice.

### What was tried
- 82 million calls in optimized code, against a new model that always copies, in bursts of one kind and
  mixed. The 20 capacities ran from 0 to 600,001, around the sizes of a bitmap word, a batch and the
  stack. All agreed.
- Taking, freeing and sweeping 2^32 slots, in the list of free slots alone. A whole heap of that size
  needs 32 GiB, and wasn't tried.
- Dropping and adding at both ends of a full heap, in bursts that just overflow the stack. A pair of
  calls took at most 25 ns on average, at capacities from 4,096 to 2^26.
- Eighteen ways to copy or forge a link, exchange markers, use a heap during its sweep, or leave a sweep
  half done. They included `Frozen`, formats, generic helpers and `tasks.isolated`. None compiled.
- README.md's example in a new project, by `stet add`, and `stet prove deps` there.
- The demo, on its sample, a solved board, one that can't be solved, and odd arguments.

### What the claims permit
Five slips were planted, one at a time.

| The slip | What caught it |
|-|-|
| A new heap starts near its last address, and soon panics. | No proof or unit test did. A claim now does. |
| `board` answers for a link that isn't live. | A claim, and a test |
| `duplicate` accepts a link that isn't live. | Only a test |
| `drop` resets a count of moves. | Only tests |
| `Board.solved` has a tile twice. | Only tests |

README.md doesn't call the last three proved.
