// How an app's waits end: by a permit, by a limit, or by being cancelled.
//
// The lines are the app's own, so neither a wait nor a signal needs the kernel. Only a limit does,
// since the app may have no core when it runs out.

part of app

// Gives permits from outside the app, as `spawn` adds a fiber.
internal fn App.give_permits(
  edit self,
  edit kernel: Kernel,
  edit world: World,
  semaphore: SemaphoreId,
  count: Gift,
) {
  proved require kernel.controls(world) and @is_settled(kernel, world.processors)
  claim kernel.controls(world) and @is_settled(kernel, world.processors)
  claim kernel.only_served(old kernel, @id)
  claim @has_signaled(old self, semaphore, count)

  world.record(@id, :given(semaphore, count))
  @signal(edit kernel, edit world, semaphore, count)
  @ask_for_cores(edit kernel, edit world)
}

// The fibers that are in lines, in order of spawning.
internal fn App.waiting_fibers(self) -> List<Waiting> {
  proved require @has_tables()

  var waiting = List<Waiting>()
  for slot in @semaphores.waiting_slots() {
    semaphore = @semaphores.awaited(slot) else never
    waiting.push(Waiting { fiber: @id_of(slot), semaphore })
  }

  waiting.sort_by_int(each => each.fiber.number)
  waiting
}

// Ends a wait at once if it can. Otherwise the fiber has to join the line.
fn App.begin_wait(
  edit self,
  edit world: World,
  fiber: FiberId,
  semaphore: SemaphoreId,
  limit: Time?,
  kernel: ProofOnly<Kernel>,
) -> Ending {
  proved require @agrees(kernel, world.processors, [], none) and @is_live(fiber)
  proved require @holds_lock(fiber)
  claim @agrees(kernel, world.processors, [], none) and @keeps_fibers(old self)
  claim if (old self).skips_line(fiber.slot, semaphore, limit) {
    result is :carry_on and @has_waited(old self, fiber.slot, semaphore, limit)
  } else {
    result == :wait(semaphore)
      and @keeps_outcomes(old self)
      and identical(@semaphores, old @semaphores)
  }

  outcome: Outcome = if @semaphores.take_permit(semaphore) {
    :got_permit
  } else if @fiber(fiber.slot).standing is :stopping {
    // It was cancelled, but had been preempted with the lock, so its section had to finish.
    :cancelled
  } else if limit == 0 {
    :timed_out
  } else {
    return :wait(semaphore)
  }

  @end_wait(edit world, fiber.slot, semaphore, outcome)
  :carry_on
}

fn App.set_limit(edit self, edit kernel: Kernel, edit world: World, fiber: FiberId, ticks: Ticks) {
  proved require kernel.controls(world) and kernel.has_app(@id)
  proved require @agrees(kernel, world.processors, [], none) and @waits_forever(fiber)
  claim kernel.controls(world) and kernel.only_served(old kernel, @id)
  claim @agrees(kernel, world.processors, [], none)
  claim @semaphores.only_limited(old @semaphores, fiber.slot)
  claim @limit_ends(kernel, fiber) is some(ends) and ends == world.now + ticks

  @semaphores.set_limit(fiber.slot, kernel.set_limit(edit world, fiber, ticks))
}

// Hands permits straight to the first fibers in line, so that nobody can take them first, and keeps
// the rest.
fn App.signal(
  edit self,
  edit kernel: Kernel,
  edit world: World,
  semaphore: SemaphoreId,
  count: Gift,
) {
  proved require kernel.controls(world)
    and @agrees(kernel, world.processors, kernel.untold(@id), none)
  claim kernel.controls(world) and kernel.only_served(old kernel, @id)
  claim @agrees(kernel, world.processors, kernel.untold(@id), none)
  claim @has_signaled(old self, semaphore, count) and @keeps_fibers(old self)
  claim @scheduler.holder == old @scheduler.holder and @queued() >= (old self).queued()
  claim @scheduler.has_spinner() == (old @scheduler).has_spinner()
  claim if (old @semaphores).waiter_count(semaphore) == 0 {
    stays_out_of_kernel() and identical(@scheduler, old @scheduler)
  }

  served = min(count, @semaphores.waiter_count(semaphore))
  for done in 0..served {
    invariant @has_served(old self, semaphore, done) and @keeps_fibers(old self)

    slot = @semaphores.first_in_line(semaphore) else never
    @leave_line(edit kernel, edit world, slot, semaphore, :got_permit)
  }

  if count > served { @semaphores.add_permits(semaphore, count - served) }
}

// Ends a wait before any limit does, and makes its fiber runnable.
fn App.leave_line(
  edit self,
  edit kernel: Kernel,
  edit world: World,
  slot: Slot,
  semaphore: SemaphoreId,
  outcome: Outcome,
) {
  proved require kernel.controls(world)
    and @agrees(kernel, world.processors, kernel.untold(@id), none)
  proved require @semaphores.awaited(slot) == semaphore
  claim kernel.controls(world) and kernel.only_served(old kernel, @id)
  claim @agrees(kernel, world.processors, kernel.untold(@id), none) and @keeps_fibers(old self)
  claim @has_ended_wait(old self, slot, outcome) and @keeps_other_fibers(old self, slot)
  claim (old @scheduler).place(slot) is :blocked
    and @scheduler.only_moved(old @scheduler, slot, :arriving)
  claim @scheduler.holder == old @scheduler.holder and @queued() == (old self).queued() + 1
  claim @scheduler.has_spinner() == (old @scheduler).has_spinner()

  if @semaphores.limit(slot) is some(limit) { kernel.call_off(edit world, limit) }
  @semaphores.leave(slot)
  @end_wait(edit world, slot, semaphore, outcome)
  @scheduler.wake(slot)
}

// Takes a fiber out of its line as its limit runs out, whether or not the app has a core, so that
// no later permit can reach it. It stays blocked until the app is told of its wake.
internal fn App.time_out(
  edit self,
  edit world: World,
  fiber: FiberId,
  kernel: ProofOnly<Kernel>,
  before: ProofOnly<Kernel>,
) {
  proved require @is_settled(before, world.processors) and fiber.app == @id
  proved require kernel.has_expired(before, fiber, world.now)
  claim @is_settled(kernel, world.processors)
  claim @has_ended_wait(old self, fiber.slot, :timed_out)

  semaphore = @semaphores.awaited(fiber.slot) else never
  @semaphores.leave(fiber.slot)
  @end_wait(edit world, fiber.slot, semaphore, :timed_out)
}

fn App.end_wait(
  edit self,
  edit world: World,
  slot: Slot,
  semaphore: SemaphoreId,
  outcome: Outcome,
) {
  proved require @id_at(slot) is not none
  claim @keeps_fibers(old self) and @only_ended(old self, slot, outcome)
  claim @keeps_other_fibers(old self, slot)
  claim @fibers.size == old @fibers.size
  claim @fibers.count(fiber => fiber is not none) == (old @fibers).count(fiber => fiber is not none)

  @fiber(slot).outcome = outcome
  world.record(@id, match outcome {
    :got_permit => :took_permit(@id_of(slot), semaphore)
    :timed_out => :timed_out(@id_of(slot), semaphore)
    :cancelled => return  // The trace already has the cancellation.
  })
}

spec fn App.outcome_at(self, slot: Slot) -> Outcome? {
  if slot < @fibers.size and @fibers[slot] is some(fiber) { fiber.outcome } else { none }
}

spec fn App.keeps_outcomes(self, before: App) -> Bool {
  every slot: Slot { @outcome_at(slot) == before.outcome_at(slot) }
}

// Whether one fiber has an outcome, and the rest have those that they had.
spec fn App.only_ended(self, before: App, slot: Slot, outcome: Outcome) -> Bool {
  every other: Slot {
    @outcome_at(other) == if other == slot { outcome } else { before.outcome_at(other) }
  }
}

// Whether a fiber is in a semaphore's line.
pub spec fn App.is_in_line(self, fiber: FiberId) -> Bool {
  @is_live(fiber) and @semaphores.awaited(fiber.slot) is not none
}

// Whether a fiber is in line with no limit.
pub spec fn App.waits_forever(self, fiber: FiberId) -> Bool {
  @is_in_line(fiber) and @semaphores.limit(fiber.slot) is none
}

// When the limit of a fiber that's in line will run out.
pub spec fn App.limit_ends(self, kernel: Kernel, fiber: FiberId) -> Deadline? {
  kernel.limit(try @semaphores.limit(fiber.slot))?.ends
}

// Whether one fiber has left its line with an outcome, and no other fiber or permit has moved.
pub spec fn App.has_ended_wait(self, before: App, slot: Slot, outcome: Outcome) -> Bool {
  @only_ended(before, slot, outcome) and @semaphores.has_left(before.semaphores, slot)
}

// Whether some permits have gone to as many of a semaphore's waiters as they can, and it has kept
// just the rest.
pub spec fn App.has_signaled(self, before: App, semaphore: SemaphoreId, count: Int) -> Bool {
  served = min(count, before.semaphores.waiter_count(semaphore))
  @has_served(before, semaphore, served)
    and @semaphores.added_permits(before.semaphores, semaphore, count - served)
}

// Whether just the first few fibers in a line have left it, each with a permit.
spec fn App.has_served(self, before: App, semaphore: SemaphoreId, count: Int) -> Bool {
  (now, was) = (@semaphores, before.semaphores)
  now.added_waiters(was, semaphore, -count) and every slot: Slot {
    if now.awaited(slot) == was.awaited(slot) {
      now.arrival(slot) == was.arrival(slot) and @outcome_at(slot) == before.outcome_at(slot)
    } else {
      was.awaited(slot) == semaphore
        and now.awaited(slot) is none
        and @outcome_at(slot) == :got_permit
        and every other: Slot {
          now.awaited(other) != semaphore or was.arrival(slot) < was.arrival(other)
        }
    }
  }
}

// Whether a fiber's wait will end without its joining the line.
spec fn App.skips_line(self, slot: Slot, semaphore: SemaphoreId, limit: Time?) -> Bool {
  @semaphores.permit_count(semaphore) > 0 or @is_stopping(slot) or limit == 0
}

// Whether a fiber has taken a permit if there was one, and otherwise has joined the back of the
// line, unless its wait was cancelled or its limit is zero.
spec fn App.has_waited(
  self,
  before: App,
  slot: Slot,
  semaphore: SemaphoreId,
  limit: Time?,
) -> Bool {
  failure: Outcome = if before.is_stopping(slot) { :cancelled } else { :timed_out }
  if before.skips_line(slot, semaphore, limit) {
    @has_tried(before, slot, semaphore, failure)
  } else {
    @keeps_outcomes(before)
      and @semaphores.has_joined(before.semaphores, slot, semaphore)
      and (@semaphores.limit(slot) is none) == (limit is none)
  }
}

// Whether a fiber has taken a permit if there was one, and otherwise has ended its wait with
// `failure`.
spec fn App.has_tried(
  self,
  before: App,
  slot: Slot,
  semaphore: SemaphoreId,
  failure: Outcome,
) -> Bool {
  has_permit = before.semaphores.permit_count(semaphore) > 0
  @semaphores.added_permits(before.semaphores, semaphore, -Int(has_permit))
    and @only_ended(before, slot, if has_permit { :got_permit } else { failure })
    and @semaphores.awaited(slot) is none
    and @semaphores.keeps_other_waiters(before.semaphores, slot)
}
