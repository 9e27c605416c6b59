#!/bin/sh
# An importer relies on this package's claims by making its own, which can call methods that its
# code never does. This proves such a library for each call on each kind of heap. Each has just the
# one function, so it builds as little of the package as it can.
set -e

. test/new_project.sh

# Takes a function's signature, a claim and its body.
proves() {
  echo "$heap: $2"
  cat > src/own.stet <<END
pub module

import local/puzzleheap { Link, Refusal }

pub type Heap = puzzleheap.$heap
pub type Board = puzzleheap.$board

pub fn $1 {
  claim $2

  $3
}
END
  stet prove src/own.stet
}

try_kind() {
  heap=$1 board=$2 making=$3

  proves 'new(board: Board, capacity: puzzleheap.Capacity) -> Heap uses Random' \
    'result.capacity() == capacity and result.free_count == capacity and result.shape() == board.shape()' \
    "_ = board; puzzleheap.$heap.$making"
  proves 'add(edit heap: Heap, start: Board) -> Link fails Refusal' \
    'if succeeds { heap.board(result) == start and heap.tile(result, 0) == start.tile(0) }' \
    'heap.add(start)'
  proves 'board(heap: Heap, link: Link) -> Board' \
    'result.tile(0) == heap.tile(link, 0) and result.blank() == heap.blank(link)' \
    'heap.board(link)'
  proves 'tile(heap: Heap, link: Link) -> Int' \
    'result == heap.board(link).tile(0) and (result == 0) == (heap.blank(link) == 0)' \
    'heap.tile(link, 0)'
  proves 'blank(heap: Heap, link: Link) -> Int' \
    'result == heap.board(link).blank() and heap.tile(link, result) == 0' \
    'heap.blank(link)'
  proves 'duplicate(heap: Heap, edit link: Link) -> Link' \
    'not result.is_unique() and heap.board(result) == heap.board(old link)' \
    'heap.duplicate(edit link)'
  proves 'move(edit heap: Heap, edit link: Link) fails Refusal' \
    'if succeeds { heap.board(link) == (old heap).board(old link).moved(:up) }' \
    'heap.move(edit link, :up)'
  proves 'drop(edit heap: Heap, take link: Link, other: Link)' \
    'if heap.is_live(other) { heap.board(other) == (old heap).board(other) }' \
    'heap.drop(link); _ = other'
  proves 'sweep(edit heap: Heap, edit links: [Link])' \
    'every at, link in links { heap.board(link) == (old heap).board((old links)[at]) }' \
    'heap.sweep(edit links)'
  proves 'sweep_with(edit heap: Heap, edit link: Link)' \
    'heap.sweep_count == old heap.sweep_count + 1 and heap.shape() == (old heap).shape()' \
    'heap.sweep_with((edit marker) => marker.keep(edit link))'
  proves 'make_empty(edit heap: Heap)' \
    'heap.free_count == (old heap).capacity()' \
    'heap.make_empty()'
}

try_kind BoardHeap Board 'new(capacity)'
try_kind ShapedHeap ShapedBoard 'for_shape(board.shape(), capacity)'
