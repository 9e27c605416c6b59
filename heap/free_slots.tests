import random

// These fall on each side of the end of a word, a batch and the stack.
const capacities: List<Capacity> = [0, 1, 63, 64, 65, 511, 512, 513, 1023, 1024, 1025, 2500]

fn pop_many(edit free: FreeSlots, count: Size) -> List<u32> {
  List.filled_by(count, _ => free.pop())
}

fn slots_below(count: Size) -> List<u32> { List.filled_by(count, slot => u32(slot)) }

test "every slot is handed out once, lowest first" {
  capacity = each(capacities)
  var free = FreeSlots.new(capacity)
  expect pop_many(edit free, capacity) == slots_below(capacity)
}

test "every slot comes back once, whatever order they were freed in" {
  capacity = each(capacities)
  var free = FreeSlots.new(capacity), rng = random.new(capacity)
  for _ in 0..2 {
    var slots = pop_many(edit free, capacity)
    expect slots.sorted() == slots_below(capacity)
    rng.shuffle(edit slots)
    for slot in slots { free.push(slot) }
  }
}

test "a sweep frees just the slots that it didn't keep" {
  (capacity, stride) = (each(capacities), each(1, 3, 700))
  var free = FreeSlots.new(capacity)
  for slot in pop_many(edit free, capacity / 2) { free.push(slot) }

  var kept = free.begin_sweep()
  for slot in 0..capacity by stride { kept.add(u32(slot)) }
  expected = slots_below(capacity).filter(slot => slot % stride != 0)
  expect free.end_sweep(kept) == expected.size
  expect pop_many(edit free, expected.size) == expected
}

test "after all are freed at once, every slot is handed out once, lowest first" {
  (capacity, pushed_count) = (each(capacities), each(0, 1, 2500))
  var free = FreeSlots.new(capacity)
  for slot in pop_many(edit free, capacity).first_items(pushed_count) { free.push(slot) }

  free.free_all()
  expect pop_many(edit free, capacity) == slots_below(capacity)
}

// Each step is a run of up to 2,040 calls, which is enough to overflow the stack.
type Step = pop(u8) | push(u8) | sweep | free_all

test "no slot in use is handed out, and none is lost" (steps: [Step; 8], spare: u8, seed: u64) {
  capacity = 2000 + Int(spare)
  var free = FreeSlots.new(capacity), in_use = List<u32>(), rng = random.new(seed)
  for step in steps {
    match step {
      :pop(run) => in_use.append(pop_many(edit free, min(8 * Int(run), capacity - in_use.size)))
      :push(run) => for _ in 0..min(8 * Int(run), in_use.size) {
        free.push(in_use.swap_remove(rng.below(in_use.size)))
      }
      :sweep => {
        in_use.retain(_ => rng.chance(0.9))
        var kept = free.begin_sweep()
        for slot in in_use { kept.add(slot) }
        expect free.end_sweep(kept) == capacity - in_use.size
      }
      :free_all => {
        in_use.clear()
        free.free_all()
      }
    }
  }

  in_use.append(pop_many(edit free, capacity - in_use.size))
  expect in_use.sorted() == slots_below(capacity)
}
