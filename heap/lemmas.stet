// What the proofs in free_slots.stet need. None of this is compiled.

part of free_slots

// The first `count` items are just the clear slots in from..to, lowest first.
spec fn lists_clear_slots(items: [u32], count: Int, words: [u64], from: Int, to: Int) -> Bool {
  0 <= count <= items.size
    and (every at in 0..count { from <= items[at] < to and is_clear(words, items[at]) })
    and (every at in 0..count {
      every earlier in 0..at { items[earlier] < items[at] }
    })
    and every slot in from..to {
      if is_clear(words, slot) {
        any at in 0..count { items[at] == slot }
      }
    }
}

proof fn taking_the_lowest_bit(word: u64) {
  require word != 0

  claim 0 <= word.trailing_zeros() < 64 and has_bit(word, word.trailing_zeros()) by bits
  claim every bit in 0..64 {
    if has_bit(word, bit) { bit >= word.trailing_zeros() }
  } by bits

  claim every bit in 0..64 {
    has_bit(word & (word - 1), bit) == (has_bit(word, bit) and bit != word.trailing_zeros())
  } by bits
}

proof fn one_more_is_free(fewer: FreeSlots, more: FreeSlots, slot: Int) {
  require 0 <= slot < more.capacity(), fewer.capacity() == more.capacity()
  require more.has(slot), not fewer.has(slot)
  require every other in 0..more.capacity() { other == slot or more.has(other) == fewer.has(other) }

  claim more.count() == fewer.count() + 1

  count_differs_at(range_list(0, more.capacity()), slot, at => more.has(at), at => fewer.has(at))
}

// With an empty stack, the free slots are as many as the bitmap's clear bits.
proof fn counting_the_bitmap(free: FreeSlots) {
  require free.stack_count == 0

  claim free.count() == free.taken.words.sum(word => (~word).count_ones())

  words = free.taken.words
  counting_words(words, words.size)
  counting_padding(words, free.capacity(), 64 * words.size)
  count_same(range_list(0, free.capacity()), slot => free.has(slot), slot => is_clear(words, slot))
}

spec fn clear_below(words: [u64], end: Int) -> Int {
  range_list(0, end).count(slot => is_clear(words, slot))
}

proof fn counting_padding(words: [u64], capacity: Int, end: Int) {
  require 0 <= capacity <= end, every slot in capacity..end { not is_clear(words, slot) }

  claim clear_below(words, end) == clear_below(words, capacity)

  if end > capacity { counting_padding(words, capacity, end - 1) }
}

proof fn counting_words(words: [u64], end: Int) {
  require 0 <= end <= words.size

  claim clear_below(words, 64 * end) == words[..end].sum(word => (~word).count_ones())

  if end > 0 {
    counting_words(words, end - 1)
    counting_bits(words, end - 1, 64)
  }
}

proof fn counting_bits(words: [u64], at: Int, end: Int) {
  require 0 <= at < words.size, 0 <= end <= 64

  claim clear_below(words, 64 * at + end)
    == clear_below(words, 64 * at) + zeros_below(words[at], end)

  if end > 0 {
    counting_bits(words, at, end - 1)
    counting_a_bit(words[at], end - 1)
  }
}

spec fn zeros_below(word: u64, end: Int) -> Int {
  if 0 <= end < 64 {
    (~word & ~(u64.max_value() <<% end)).count_ones()
  } else {
    (~word).count_ones()
  }
}

proof fn counting_a_bit(word: u64, bit: Int) {
  require 0 <= bit < 64

  claim zeros_below(word, bit + 1) == zeros_below(word, bit) + Int(not has_bit(word, bit)) by bits
}
