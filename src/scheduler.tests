// Fiber n runs on core n, and the rest are ready.
fn scheduler_with(fibers: Size, cores: Size) -> Scheduler {
  var scheduler = Scheduler.new()
  for _ in 0..fibers { _ = scheduler.spawn() }
  _ = scheduler.admit_all()
  for core in 0..cores { _ = scheduler.dispatch(core) }
  scheduler
}

// Returns the ready queue.
fn Scheduler.admit_all(edit self) -> List<Slot> {
  while @admit() is not none {}
  @ready.map(slot => slot)
}

fn Scheduler.lock(edit self, slot: Slot) {
  @ask_for_lock(slot)
  _ = @pass_lock()
}

test "a woken fiber goes to the back of the queue, and a preempted one to the front" {
  var scheduler = scheduler_with(3, 2)
  scheduler.block(0)
  scheduler.wake(0)
  expect not scheduler.preempt(1, 1, may_have_core: each(false, true))
  expect scheduler.admit_all() == [1, 2, 0]
}

test "a wake during a section is admitted once the section ends" {
  var scheduler = scheduler_with(3, 2)
  scheduler.block(0)
  scheduler.lock(1)
  scheduler.wake(0)
  expect scheduler.admit_all() == [2]
  expect scheduler.dispatch(0) is none
  scheduler.unlock(1, :yield)
  expect scheduler.admit_all() == [2, 0, 1]
}

test "a preempted holder moves to the upcall's core, and keeps the lock" {
  var scheduler = scheduler_with(2, 2)
  scheduler.lock(1)
  scheduler.lock(0)
  expect scheduler.preempt(1, 0, may_have_core: false)
  expect not scheduler.preempt(0, 0, may_have_core: false)
  expect scheduler.holder == 1 and scheduler.places == [:preempted, :running(0)]
}

test "a fiber that's interrupted during another's section keeps its core" {
  var scheduler = scheduler_with(3, 2)
  scheduler.lock(0)
  expect scheduler.preempt(1, 1, may_have_core: true)
  expect scheduler.holder == 0 and scheduler.places == [:running(0), :running(1), :ready]
}

test "the lock skips a preempted waiter, which keeps its place in line" {
  var scheduler = scheduler_with(3, 3)
  for slot in 0..3 { scheduler.ask_for_lock(slot) }
  _ = scheduler.preempt(0, 0, may_have_core: false)
  expect scheduler.pass_lock() == (1, 1)
  scheduler.unlock(1, :carry_on)
  _ = scheduler.admit_all()
  expect scheduler.dispatch(0) == 0
  expect scheduler.pass_lock() == (0, 0)
}

test "waiters that were passed over get the lock in their old order, ahead of newer ones" {
  var scheduler = scheduler_with(5, 5), order = List<Slot>()
  for slot in 0..5 { scheduler.ask_for_lock(slot) }
  for slot in 0..3 { _ = scheduler.preempt(slot, slot, may_have_core: false) }
  expect scheduler.pass_lock() == (3, 3)
  scheduler.unlock(3, :carry_on)

  // They run again in reverse, and one is then preempted once more.
  expect scheduler.admit_all() == [2, 1, 0]
  for core in 0..3 { _ = scheduler.dispatch(core) }
  _ = scheduler.preempt(1, 1, may_have_core: false)
  while scheduler.pass_lock() is some((slot, _)) {
    order.push(slot)
    scheduler.unlock(slot, :carry_on)
  }

  expect order == [0, 2, 4]
}

test "a waiter that withdraws loses its place in line, even if it asks again" {
  var scheduler = scheduler_with(4, 4), order = List<Slot>()
  for slot in 0..4 { scheduler.ask_for_lock(slot) }
  for slot in [2, 0] { scheduler.withdraw(slot) }
  scheduler.ask_for_lock(0)
  while scheduler.pass_lock() is some((slot, _)) {
    order.push(slot)
    scheduler.unlock(slot, :carry_on)
  }

  expect order == [1, 3, 0]
}

test "an exited fiber's slot is reused" {
  var scheduler = scheduler_with(2, 1)
  scheduler.lock(0)
  scheduler.unlock(0, :exit)
  expect scheduler.runnable == 1
  expect scheduler.spawn() == 0
}
