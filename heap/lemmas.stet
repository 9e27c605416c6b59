// What the proofs in free_slots.stet need. None of this is compiled.

part of free_slots

// The first `count` items are just the clear slots in from..to, lowest first.
spec fn lists_clear_slots(items: [u32], count: Int, words: [u64], from: Int, to: Int) -> Bool {
  0 <= count <= items.size
    and (every at in 0..count { from <= items[at] < to and is_clear(words, items[at]) })
    and (every at in 0..count {
      every earlier in 0..at { items[earlier] < items[at] }
    })
    and every slot in from..to {
      if is_clear(words, slot) {
        any at in 0..count { items[at] == slot }
      }
    }
}

proof fn taking_the_lowest_bit(word: u64) {
  require word != 0

  claim 0 <= word.trailing_zeros() < 64 and has_bit(word, word.trailing_zeros()) by bits
  claim every bit in 0..64 {
    if has_bit(word, bit) { bit >= word.trailing_zeros() }
  } by bits

  claim every bit in 0..64 {
    has_bit(word & (word - 1), bit) == (has_bit(word, bit) and bit != word.trailing_zeros())
  } by bits
}
