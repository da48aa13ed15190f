// How an app cancels a fiber: it drops what it can of the fiber's step, and leaves the rest to the
// fiber's own code.

part of app

type Standing =
  | active
  // It has been cancelled, and has yet to begin another step.
  | stopping
  // It has begun a step since then, and such steps run as usual.
  | cleaning_up

// Whether a fiber is live, hasn't been cancelled and hasn't asked to exit.
pub fn App.can_cancel(self, id: FiberId) -> Bool {
  id.app == @id
    and @fibers.get(id.slot) is some(some(fiber))
    and fiber.number == id.number
    and fiber.standing is :active
    and fiber.section?.effect != :exit
}

// Cancels a fiber from outside the app, as `spawn` adds one. If that drops a spawn, it returns the
// child's state.
internal fn App.cancel(
  edit self,
  edit kernel: Kernel,
  edit world: World,
  fiber: FiberId,
) -> Handle? {
  proved require @can_cancel(fiber)

  world.record(@id, :cancelled(fiber))
  @fiber(fiber.slot).standing = :stopping
  if @semaphores.awaited(fiber.slot) is some(semaphore) {
    @leave_line(edit kernel, edit world, fiber.slot, semaphore, :cancelled)
    @ask_for_cores(edit kernel, edit world)
    none
  } else if @must_finish_section(fiber, world.processors) {
    edit section = @fiber(fiber.slot).section else never
    if section.effect is :wait(semaphore, _) { section.effect = :cancelled_wait(semaphore) }
    none
  } else {
    @drop_step(edit world, fiber)
  }
}

// A fiber that's preempted with the lock finishes that section, even if it's cancelled.
fn App.must_finish_section(self, fiber: FiberId, processors: Processors) -> Bool {
  @holds_lock(fiber) and (@fiber(fiber.slot).was_recovered or @core_of(fiber, processors) is none)
}

// Returns the state of a child that now won't be spawned. This can't reach the registers that the
// kernel has saved, so `ticks_to_resume` drops their ticks.
fn App.drop_step(edit self, edit world: World, id: FiberId) -> Handle? {
  if @core_of(id, world.processors) is some(core) {
    world.processors.execute(core, id, world.now, 0)
  }

  is_holder = @holds_lock(id)
  edit fiber = @fiber(id.slot)
  fiber.ticks_left = 0
  Section { ticks, effect } = try fiber.section.take()
  if effect is :wait(_, _) { fiber.outcome = :cancelled }
  fiber.was_dropped = effect is :spawn(_) | :signal(_)
  if is_holder {
    // It lets go of the lock in the usual way, when the machine next runs.
    fiber.section = Section { ticks, effect: :nothing }
  } else {
    @scheduler.withdraw(id.slot)
  }

  if effect is :spawn(child) { child } else { none }
}

// The scheduler alone can't say which core a fiber is on. An app that has lost its last core hasn't
// been told, and that core may now have another app's fiber.
fn App.core_of(self, fiber: FiberId, processors: Processors) -> Core? {
  :running(core) = @scheduler.places[fiber.slot] else return none
  if processors.fibers.get(core) is some(loaded) and loaded == fiber { core } else { none }
}
