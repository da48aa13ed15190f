import random

test "it agrees with a list that's searched from the start" (seed: u64) {
  var rng = random.new(seed), line = LockLine.new(), model = List<Slot>()
  var has_core = List.filled(8, true)
  for _ in has_core { line.add_slot() }
  for _ in 0..200 {
    slot = Slot(rng.below(has_core.size))
    match rng.below(8) {
      0 => {
        line.leave(slot)
        model.retain(other => other != slot)
      }
      1 | 2 => {
        has_core[slot] = not has_core[slot]
        if has_core[slot] { line.resume(slot) } else { line.suspend(slot) }
      }
      3 => {
        next = model.first_where(other => has_core[other]).map(first => Slot(first))
        expect line.take_next() == next
        model.retain(other => other != next)
      }
      else => if has_core[slot] and not model.has(slot) {
        line.join(slot)
        model.push(slot)
      }
    }
  }
}

test "a search that finds nobody leaves no ticket for the next one to meet" {
  var line = LockLine.new()
  for slot in 0..4 {
    line.add_slot()
    line.join(slot)
  }

  for slot in [2, 0] { line.leave(slot) }
  line.join(0)
  if each(false, true) { line.suspend(3) }
  while line.take_next() is not none {}
  expect line.queue.is_empty()
}
