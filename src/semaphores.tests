import random

// Empties a line, and returns its fibers in order.
fn Semaphores.drain(edit self, semaphore: SemaphoreId) -> List<Slot> {
  var slots = List<Slot>()
  while @first_in_line(semaphore) is some(slot) {
    @leave(slot)
    slots.push(slot)
  }

  slots
}

test "a line keeps its order, wherever a fiber leaves from" (seed: u64) {
  var rng = random.new(seed), semaphores = Semaphores.new()

  // Each fiber that's in line, with its semaphore, oldest first.
  var model = List<(Slot, SemaphoreId)>()
  for _ in 0..100 {
    (slot, semaphore) = (Slot(rng.below(12)), rng.between(-1, 1))
    if model.find_where(each => each.0 == slot) is some(at) {
      expect semaphores.awaited(slot) == model.remove(at).1
      semaphores.leave(slot)
    } else {
      expect semaphores.awaited(slot) is none
      semaphores.join(slot, semaphore)
      model.push((slot, semaphore))
    }

    line = model.filter(each => each.1 == semaphore).map(each => each.0)
    expect semaphores.waiter_count(semaphore) == line.size
    var drained = copy semaphores
    expect drained.drain(semaphore) == line
  }
}

test "a semaphore has no entry once its permits are taken, or its line has emptied" {
  var semaphores = Semaphores.new()
  semaphores.add_permits(1, 2)
  semaphores.join(0, 2)
  expect not semaphores.take_permit(2)
  expect semaphores.take_permit(1) and semaphores.take_permit(1) and not semaphores.take_permit(1)
  expect semaphores.drain(2) == [0]
  expect semaphores.permits.is_empty() and semaphores.lines.is_empty()
}

test "permits can add up to more than an Int" {
  var semaphores = Semaphores.new()
  for _ in 0..3 { semaphores.add_permits(1, Int.max_value()) }
  expect semaphores.permit_count(1) == 3 * i128(Int.max_value())
}
