// Keeps track of a heap's free slots, in little more than a bit for each.
//
// The next slots to be handed out are on a short stack, and the rest are in a bitmap. A search that
// frees and takes slots by turns only touches the stack. One that frees many at once overflows it,
// and gets those slots back from the bitmap in order. That keeps boards that were made together
// side by side in memory.

part lemmas

import ../puzzleheap { Capacity, max_capacity }

// A refill stops at the end of the word in which it has found this many.
const batch_size = 512

pub type FreeSlots {
  // Only the first stack_count items mean anything.
  stack: List<u32>,
  stack_count: Size = 0,

  // The slots that are in use or on the stack.
  taken: SlotSet,

  // Every slot in the words before this one is taken.
  next_word: Size = 0,
} where stack_count <= stack.size and stack.size > 0
  claim @stack.size >= min(@taken.capacity, 2 * batch_size)
  claim every at in 0..@stack_count { @stack[at] < @taken.capacity }
  claim every slot in 0..64 * @next_word { not is_clear(@taken.words, slot) }

// Every slot starts free.
pub fn FreeSlots.new(capacity: Capacity) -> FreeSlots {
  claim result.capacity() == capacity and result.holds_each_once()
  claim every slot in 0..capacity { result.has(slot) }
  claim result.count() == capacity

  // After an overflow, refills may have to read the whole bitmap again. The stack grows with the
  // heap, so that this comes to at most eight words for each slot that was freed.
  stack_size = capacity.clamp(1, max(2 * batch_size, capacity.ceil_div(512)))
  FreeSlots { stack: List.filled(stack_size, u32(0)), taken: SlotSet.new(capacity) }
}

// Hands out a free slot. It panics if there's none.
pub inline fn FreeSlots.pop(edit self) -> u32 {
  claim @capacity() == (old self).capacity()
  claim result < @capacity() and (old self).has(result)
  claim every other in 0..@capacity() { other == result or @has(other) == (old self).has(other) }
  claim if (old self).holds_each_once() { @holds_each_once() and not @has(result) }
  claim if (old self).holds_each_once() { @count() == (old self).count() - 1 } by {
    one_more_is_free(self, old self, result)
  }

  if @stack_count == 0 {
    (@stack_count, @next_word) = refill(edit @stack, edit @taken.words, @next_word)
    if @stack_count == 0 { panic("a slot is only asked for when one is free") }
  }

  @stack_count -= 1
  @stack[@stack_count]
}

// Takes back a slot that was in use.
pub inline fn FreeSlots.push(edit self, slot: u32) {
  proved require slot < @capacity()

  claim @capacity() == (old self).capacity()
  claim every other in 0..@capacity() { @has(other) == (other == slot or (old self).has(other)) }
  claim if (old self).holds_each_once() and not (old self).has(slot) { @holds_each_once() }
  claim if not (old self).has(slot) { @count() == (old self).count() + 1 } by {
    one_more_is_free(old self, self, slot)
  }

  if @stack_count == @stack.size {
    @next_word = min(@next_word, spill(@stack, edit @taken.words))
    @stack_count = 0
  }

  @stack[@stack_count] = slot
  @stack_count += 1
}

// Frees every slot, so that they're handed out just as they were when this was new.
pub fn FreeSlots.free_all(edit self) {
  claim @capacity() == (old self).capacity() and @holds_each_once()
  claim every slot in 0..@capacity() { @has(slot) }
  claim @count() == @capacity()

  @stack_count = 0
  @next_word = 0
  clear(edit @taken.words, @taken.capacity)
}

// Lends out the bitmap as an empty set, so that a sweep needs no memory of its own. Nothing else
// can be called until end_sweep has it back.
pub fn FreeSlots.begin_sweep(edit self) -> SlotSet {
  claim result.capacity == (old self).capacity()
  claim every slot in 0..result.capacity { not result.has(slot) }

  @free_all()
  replace(edit @taken, SlotSet { capacity: 0, words: [] })
}

// Frees every slot that isn't in the set, and returns how many that is.
pub fn FreeSlots.end_sweep(edit self, take kept: SlotSet) -> Size {
  proved require @stack_count == 0 and @next_word == 0
  proved require @stack.size >= min(kept.capacity, 2 * batch_size)

  claim @capacity() == kept.capacity and @holds_each_once()
  claim every slot in 0..@capacity() { @has(slot) == not kept.has(slot) }
  claim result == @count()

  @taken = kept
  proof counting_the_bitmap(self)
  @taken.words.sum(word => (~word).count_ones())
}

// Moves the lowest free slots from the bitmap to an empty stack. Returns how many, and the next
// word to look in. This and spill are simd, which also keeps them from being inlined in a caller's
// loop. They're given single fields, so that the loop can keep the others in registers.
simd fn refill(edit stack: [u32], edit words: [u64], first_word: Size) -> (Size, Size) {
  proved require words.size <= max_capacity / 64  // So each slot's number fits a u32.

  // The stack has room for a batch and the rest of its last word, or else for every slot.
  proved require stack.size >= batch_size + 64
    or every slot in stack.size..64 * words.size { not is_clear(words, slot) }

  claim result.0 <= stack.size and (result.0 > 0 or result.1 >= words.size)
  claim every item in 0..result.0 {
    is_clear(old words, stack[item]) and every below in 0..item { stack[below] > stack[item] }
  }

  // It takes every free slot in the words that it passes, and no others.
  claim every item in 0..result.0 { 64 * first_word <= stack[item] < 64 * result.1 }
  claim every slot in 64 * first_word..64 * result.1 {
    if is_clear(old words, slot) {
      any item in 0..result.0 { stack[item] == slot }
    }
  }

  claim every at in 0..words.size {
    words[at] == if first_word <= at < result.1 { u64.max_value() } else { old words[at] }
  }

  var count: Size = 0, at = first_word
  while count < batch_size and at < words.size {
    invariant first_word <= at and count <= min(stack.size, 64 * at)

    // The stack has the slots that were free in the words so far.
    invariant lists_clear_slots(stack, count, old words, 64 * first_word, 64 * at)

    // Those words are now full, and the rest are as they were.
    invariant every other in 0..words.size {
      words[other] == if first_word <= other < at { u64.max_value() } else { old words[other] }
    }

    var free_bits = ~words[at]
    words[at] = u64.max_value()
    spec var passed = 0
    while free_bits != 0 {
      invariant count <= stack.size and 0 <= passed <= 64
      invariant count <= min(batch_size, 64 * at) + passed
      invariant every bit in 0..64 {
        has_bit(free_bits, bit) == (bit >= passed and not has_bit(old words[at], bit))
      }

      invariant lists_clear_slots(stack, count, old words, 64 * first_word, 64 * at + passed)

      proof taking_the_lowest_bit(free_bits)
      spec passed = free_bits.trailing_zeros() + 1
      stack[count] = u32(64 * at + free_bits.trailing_zeros())
      count += 1
      free_bits &= free_bits - 1
    }

    at += 1
  }

  stack[..count].reverse()  // The lowest goes on top.
  (count, at)
}

// Puts these slots back in the bitmap, and returns the first word that changed.
simd fn spill(slots: [u32], edit words: [u64]) -> Size {
  claim every slot in slots { slot >= 64 * result }
  claim every other in 0..64 * words.size {
    is_clear(words, other) == (is_clear(old words, other) or any slot in slots { slot == other })
  }

  var lowest = u32.max_value()
  for slot in slots {
    words[slot / 64] &= ~bit_of(slot)
    lowest = min(lowest, slot)
  }

  lowest / 64
}

// A set of slots, as a bit for each. The bits past the last slot are always set, so they're never
// taken for free ones.
pub type SlotSet { pub readonly capacity: Capacity, words: List<u64> }
  claim @words.size == @capacity.ceil_div(64)
  claim every slot in @capacity..64 * @words.size { not is_clear(@words, slot) }

fn SlotSet.new(capacity: Capacity) -> SlotSet {
  var words = List.filled(capacity.ceil_div(64), u64(0))
  clear(edit words, capacity)
  SlotSet { capacity, words }
}

// Clears the bit of each slot, and sets those past the last one.
fn clear(edit words: [u64], capacity: Capacity) {
  proved require words.size == capacity.ceil_div(64)

  claim every slot in 0..64 * words.size { is_clear(words, slot) == (slot < capacity) }

  words.fill(0)
  if capacity % 64 != 0 { words[capacity / 64] = u64.max_value() <<% (capacity % 64) }
}

pub fn SlotSet.add(edit self, slot: u32) {
  proved require slot < @capacity

  claim @capacity == old @capacity
  claim every other in 0..@capacity { @has(other) == (other == slot or (old self).has(other)) }

  @words[slot / 64] |= bit_of(slot)
}

fn bit_of(slot: u32) -> u64 { u64(1) << Int(slot % 64) }

pub spec fn FreeSlots.capacity(self) -> Int { @taken.capacity }

pub spec fn FreeSlots.has(self, slot: Int) -> Bool {
  is_clear(@taken.words, slot) or any at in 0..@stack_count { @stack[at] == slot }
}

pub spec fn FreeSlots.count(self) -> Int {
  claim (result == 0) == every slot in 0..@capacity() { not @has(slot) }
  claim (result == @capacity()) == every slot in 0..@capacity() { @has(slot) }

  range_list(0, @capacity()).count(slot => @has(slot))
}

// No slot is on the stack twice, or free in the bitmap as well. Only pushing a slot that's already
// free can make this false.
pub spec fn FreeSlots.holds_each_once(self) -> Bool {
  every at in 0..@stack_count {
    @taken.has(@stack[at]) and every below in 0..at { @stack[below] != @stack[at] }
  }
}

pub spec fn SlotSet.has(self, slot: Int) -> Bool { not is_clear(@words, slot) }

spec fn is_clear(words: [u64], slot: Int) -> Bool {
  0 <= slot < 64 * words.size and not has_bit(words[slot / 64], slot % 64)
}
