// How an app cancels a fiber: it drops what it can of the fiber's step, and leaves the rest to the
// fiber's own code.

part of app

pub fn App.can_cancel(self, id: FiberId) -> Bool {
  claim result == (@is_live(id) and not @is_cancelled(id) and not @is_exiting(id))

  id.app == @id
    and @fibers.get(id.slot) is some(some(fiber))
    and fiber.number == id.number
    and fiber.standing is :active
    and fiber.section?.effect != :exit
}

// Cancels a fiber from outside the app, as `spawn` adds one. If that drops a spawn, it returns the
// child's state.
internal fn App.cancel(
  edit self,
  edit kernel: Kernel,
  edit world: World,
  fiber: FiberId,
) -> Handle? {
  proved require kernel.controls(world) and @is_settled(kernel, world.processors)
  proved require @can_cancel(fiber)
  claim kernel.controls(world) and @is_settled(kernel, world.processors)
  claim kernel.only_served(old kernel, @id) and world.processors.only_ran(old world.processors, @id)
  claim @is_cancelled(fiber)

  // No other fiber's step is touched, and no permit moves.
  claim @keeps_other_fibers(old self, fiber.slot)
    and only_stopped(fiber, world.processors, old world.processors)
  claim @semaphores.keeps_other_waiters(old @semaphores, fiber.slot)
  claim every semaphore: SemaphoreId {
    @semaphores.permit_count(semaphore) == (old @semaphores).permit_count(semaphore)
  }

  // A fiber leaves its line at once. On a core, its work ends now, unless it has a section to
  // finish.
  claim if (old self).is_in_line(fiber) {
    @has_ended_wait(old self, fiber.slot, :cancelled) and @place(fiber) is :arriving
  }

  claim if (old self).must_finish_section(fiber, old world.processors) {
    identical(world.processors, old world.processors)
  } else {
    has_stopped(fiber, world)
  }

  // It only enters the kernel to call off a limit or ask for a core.
  claim (old self).is_in_line(fiber) or stays_out_of_kernel()
  claim Kernel.release never called and Kernel.block never called and Kernel.set_limit never called

  world.record(@id, :cancelled(fiber))
  @fiber(fiber.slot).standing = :stopping
  if @semaphores.awaited(fiber.slot) is some(semaphore) {
    @leave_line(edit kernel, edit world, fiber.slot, semaphore, :cancelled)
    @ask_for_cores(edit kernel, edit world)
    none
  } else if @must_finish_section(fiber, world.processors) {
    none
  } else {
    @drop_step(edit world, fiber, proof_only(kernel))
  }
}

// A fiber that's preempted with the lock finishes that section, even if it's cancelled.
fn App.must_finish_section(self, fiber: FiberId, processors: Processors) -> Bool {
  proved require @has_tables() and @is_live(fiber)

  @holds_lock(fiber) and (@fiber(fiber.slot).was_recovered or @core_of(fiber, processors) is none)
}

// Returns the state of a child that now won't be spawned. This can't reach the registers that the
// kernel has saved, so `ticks_to_resume` drops their ticks.
fn App.drop_step(edit self, edit world: World, id: FiberId, kernel: ProofOnly<Kernel>) -> Handle? {
  proved require kernel.controls(world) and @is_settled(kernel, world.processors) and @is_live(id)
  claim kernel.controls(world) and @is_settled(kernel, world.processors)
  claim world.processors.only_ran(old world.processors, @id)
  claim @keeps_other_fibers(old self, id.slot)
    and only_stopped(id, world.processors, old world.processors)
  claim has_stopped(id, world)

  if @core_of(id, world.processors) is some(core) {
    world.processors.execute(core, id, world.now, 0)
  }

  is_holder = @holds_lock(id)
  edit fiber = @fiber(id.slot)
  fiber.ticks_left = 0
  Section { ticks, effect } = try fiber.section.take()
  if effect is :wait(_, _) { fiber.outcome = :cancelled }
  fiber.was_dropped = effect is :spawn(_) | :signal(_)
  if is_holder {
    // It lets go of the lock in the usual way, when the machine next runs.
    fiber.section = Section { ticks, effect: :nothing }
  } else {
    @scheduler.withdraw(id.slot)
  }

  if effect is :spawn(child) { child } else { none }
}

// The scheduler alone can't say which core a fiber is on. An app that has lost its last core hasn't
// been told, and that core may now have another app's fiber.
fn App.core_of(self, fiber: FiberId, processors: Processors) -> Core? {
  proved require fiber.slot < @scheduler.places.size

  :running(core) = @scheduler.places[fiber.slot] else return none
  if processors.fibers.get(core) is some(loaded) and loaded == fiber { core } else { none }
}

pub spec fn App.is_cancelled(self, fiber: FiberId) -> Bool { @cancelled_at(fiber.slot) == fiber }

pub spec fn App.is_exiting(self, fiber: FiberId) -> Bool { @effect(fiber.slot) == :exit }

// Whether a fiber has been cancelled since its latest step began.
spec fn App.is_stopping(self, slot: Slot) -> Bool { @fiber_at(slot)?.standing == :stopping }

// The fiber in a slot, if it has been cancelled.
spec fn App.cancelled_at(self, slot: Slot) -> FiberId? {
  if @fiber_at(slot)?.standing == :active { none } else { @id_at(slot) }
}

spec fn App.fiber_at(self, slot: Slot) -> Fiber? { @fibers.get(slot) else none }

spec fn App.keeps_cancellations(self, before: App) -> Bool {
  every slot: Slot { @cancelled_at(slot) == before.cancelled_at(slot) }
}

// Whether every fiber but one is just as it was, and in the same place.
spec fn App.keeps_other_fibers(self, before: App, slot: Slot) -> Bool {
  every other: Slot {
    other == slot
      or (@fiber_at(other) == before.fiber_at(other)
        and @scheduler.place(other) == before.scheduler.place(other))
  }
}

// Whether each core has the fiber that it had, and only one fiber's work ends at a new time.
pub spec fn only_stopped(fiber: FiberId, processors: Processors, before: Processors) -> Bool {
  every core: Core {
    processors.fiber(core) == before.fiber(core)
      and (processors.fiber(core) == fiber or processors.ends(core) == before.ends(core))
  }
}

spec fn has_stopped(fiber: FiberId, world: World) -> Bool {
  every core: Core {
    if world.processors.fiber(core) == fiber { world.processors.ends(core) == u64(world.now) }
  }
}
