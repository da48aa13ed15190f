// How an app cancels a fiber: it drops what it can of the fiber's step, and leaves the rest to the
// fiber's own code.

part of app

type Standing =
  | active
  // It has been cancelled, and has yet to begin another step.
  | stopping
  // It has begun a step since then, and such steps run as usual.
  | cleaning_up

// Whether a fiber is live, hasn't been cancelled and hasn't asked to exit.
pub fn App.can_cancel(self, id: FiberId) -> Bool {
  id.app == @id
    and @fibers.get(id.slot) is some(some(fiber))
    and fiber.number == id.number
    and fiber.standing is :active
    and fiber.section?.effect != :exit
}

// Cancels a fiber from outside the app, as `spawn` adds one.
internal fn App.cancel(edit self, edit kernel: Kernel, edit world: World, fiber: FiberId) {
  proved require @can_cancel(fiber)

  world.record(@id, :cancelled(fiber))
  @fiber(fiber.slot).standing = :stopping
  @fiber(fiber.slot).ticks_left = 0
  if @semaphores.awaited(fiber.slot) is some(semaphore) {
    @leave_line(edit kernel, edit world, fiber.slot, semaphore, :cancelled)
    @ask_for_cores(edit kernel, edit world)
  } else if @fiber(fiber.slot).section is none and @core_of(fiber, world.processors) is some(core) {
    world.processors.execute(core, fiber, world.now, 0)
  }
}

// The scheduler alone can't say which core a fiber is on. An app that has lost its last core hasn't
// been told, and that core may now have another app's fiber.
fn App.core_of(self, fiber: FiberId, processors: Processors) -> Core? {
  :running(core) = @scheduler.places[fiber.slot] else return none
  if processors.fibers.get(core) is some(loaded) and loaded == fiber { core } else { none }
}
