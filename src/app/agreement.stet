// What an app's proofs say of it: that its view of the machine agrees with the kernel's and the
// cores'. None of this runs.

part of app

spec fn stays_out_of_kernel() -> Bool {
  Kernel.request never called
    and Kernel.release never called
    and Kernel.block never called
    and Kernel.set_limit never called
    and Kernel.call_off never called
}

// Where the scheduler thinks that a fiber is. One that has exited is vacant, even if its slot
// isn't.
pub spec fn App.place(self, fiber: FiberId) -> Place {
  if @is_live(fiber) { @scheduler.place(fiber.slot) } else { :vacant }
}

pub spec fn App.is_live(self, fiber: FiberId) -> Bool { @id_at(fiber.slot) == fiber }

// How many times a fiber is in the ready queue, or on its way there.
pub spec fn App.queued_copies(self, fiber: FiberId) -> Int {
  if @is_live(fiber) { @scheduler.queued_copies(fiber.slot) } else { 0 }
}

pub spec fn App.id_at(self, slot: Slot) -> FiberId? {
  if slot < @fibers.size and @fibers[slot] is some(fiber) {
    fiber_id(@id, fiber.number, slot)
  } else {
    none
  }
}

// What a fiber's section will do. It's none if the fiber isn't in one, or waiting to begin one.
spec fn App.effect(self, slot: Slot) -> Effect? {
  if slot < @fibers.size and @fibers[slot] is some(fiber) { fiber.section?.effect } else { none }
}

// Whether a fiber's section can end without a call to the kernel.
spec fn App.needs_no_kernel(self, slot: Slot) -> Bool {
  @effect(slot) is some(effect) and match effect {
    :nothing | :yield => true
    :spawn(_) => false
    :wait(semaphore, limit) =>
      @skips_line(slot, semaphore, limit) or (limit is none and @idle.size < @queued())
    :signal(semaphore) => @semaphores.waiter_count(semaphore) == 0
    :exit => @idle.size < @queued()
  }
}

// Whether the app has the same fibers, and their sections will have the same effects.
spec fn App.keeps_fibers(self, before: App) -> Bool {
  every slot: Slot {
    @id_at(slot) == before.id_at(slot)
      and @effect(slot) == before.effect(slot)
      and @is_stopping(slot) == before.is_stopping(slot)
  }
}

pub spec fn App.idle_copies(self, core: Core) -> Int { @idle.copies(core) }

spec fn App.queued(self) -> Int { @scheduler.inbox_size() + @scheduler.ready_size() }

pub spec fn App.has_asked(self) -> Bool { @asked >= min(@scheduler.runnable, @machine_cores) }

// Whether a fiber has a core and isn't spinning, and its app has heard all of its news.
pub spec fn App.is_due(self, kernel: Kernel, world: World, core: Core, fiber: FiberId) -> Bool {
  kernel.controls(world)
    and @is_settled(kernel, world.processors)
    and kernel.untold(@id) == []
    and fiber.app == @id
    and world.processors.fiber(core) == fiber
    and world.processors.ends(core) is not none
}

// What holds between any two calls. Nothing waits for a lock that's free, and no core waits for it
// unless there's a fiber for that core.
pub spec fn App.is_settled(self, kernel: Kernel, processors: Processors) -> Bool {
  kernel.has_app(@id)
    and @agrees(kernel, processors, kernel.untold(@id), none)
    and @has_asked()
    and @idle.size <= @queued()
    and if @scheduler.holder is none { @idle.size == 0 and not @scheduler.has_spinner() }
}

// Whether the app's view of the machine is right, apart from just what some news will tell it.
// `fresh` is the core of the upcall that it's handling.
pub spec fn App.agrees(
  self,
  kernel: Kernel,
  processors: Processors,
  news: [Notice],
  fresh: Core?,
) -> Bool {
  @has_tables()
    and @knows_fibers(kernel, processors, news)
    and @knows_limits(kernel)
    and @knows_loads(processors)
    and @knows_cores(kernel, processors, news, fresh)
    and @asked <= kernel.demand(@id)
}

// Whether the app and its scheduler have the same fibers, and agree on which are in sections.
// Only a blocked fiber is in a line.
spec fn App.has_tables(self) -> Bool {
  @fibers.size == @scheduler.places.size
    and @live_fibers == @fibers.count(fiber => fiber is not none)
    and every slot: Slot {
      (@id_at(slot) is none) == (@scheduler.place(slot) is :vacant)
        and (@effect(slot) is not none)
          == (@scheduler.holder == slot or @scheduler.is_waiting(slot))
        and (@semaphores.awaited(slot) is none or @scheduler.place(slot) is :blocked)
    }
}

// A fiber that's thought to be running is on one core, or else there's one notice of why it isn't.
// One that's thought to be blocked has one call under way, one place in line, or else one notice
// that it woke.
spec fn App.knows_fibers(self, kernel: Kernel, processors: Processors, news: [Notice]) -> Bool {
  every fiber: FiberId {
    if fiber.app == @id {
      processors.copies(fiber) + preemptions(news, fiber) + blocks(news, fiber)
          == Int(@place(fiber) is :running(_))
        and kernel.asleep(fiber) + Int(@is_in_line(fiber)) + wakes(news, fiber)
          == Int(@place(fiber) is :blocked) + blocks(news, fiber)
        and (blocks(news, fiber) == 0 or (kernel.asleep(fiber) > 0 and @effect(fiber.slot) is none))
    }
  }
}

// The kernel has the limit of each fiber that's in line with one, and no other of the app's.
spec fn App.knows_limits(self, kernel: Kernel) -> Bool {
  (every slot: Slot {
    if @semaphores.limit(slot) is some(id) {
      kernel.limit(id) is some(limit) and @id_at(slot) == limit.fiber
    }
  })
    and every id: LimitId {
      if kernel.limit(id) is some(limit) and limit.fiber.app == @id {
        @semaphores.limit(limit.fiber.slot) == id
      }
    }
}

// A fiber is on the core that it's thought to be on, and spins just if it's waiting for the lock.
spec fn App.knows_loads(self, processors: Processors) -> Bool {
  every core: Core {
    if processors.fiber(core) is some(fiber) and fiber.app == @id {
      @place(fiber) == :running(core)
        and (processors.ends(core) is none) == @scheduler.is_waiting(fiber.slot)
    }
  }
}

// The idle cores are the app's cores that have no fiber, and those that it has yet to hear it lost.
spec fn App.knows_cores(
  self,
  kernel: Kernel,
  processors: Processors,
  news: [Notice],
  fresh: Core?,
) -> Bool {
  every core: Core {
    is_empty = kernel.owner(core) == @id and processors.fiber(core) is none
    @idle_copies(core) <= 1
      and (fresh == core or is_empty == (@idle_copies(core) == 1 and losses(news, core) == 0))
  }
}

// The kernel's work changes nothing that an app isn't told of.
pub proof fn App.follows_kernel(
  self,
  kernel: Kernel,
  world: World,
  before: Kernel,
  was: World,
  upcall: Upcall?,
) {
  require before.controls(was) and @is_settled(before, was.processors)
  require kernel.controls(world) and kernel.app_count() == before.app_count()
  require kernel.has_reported(world, before, was, upcall)
  require if upcall is some(sent) { kernel.can_start(world, sent) }
  claim if upcall is some(sent) and sent.app == @id {
    @agrees(kernel, world.processors, sent.notices, sent.core)
  } else {
    @is_settled(kernel, world.processors)
  }
}

// Another app's work changes nothing of this one's.
pub proof fn App.ignores(
  self,
  other: AppId,
  kernel: Kernel,
  world: World,
  before: Kernel,
  was: World,
) {
  require other != @id and before.controls(was) and @is_settled(before, was.processors)
  require kernel.controls(world) and kernel.only_served(before, other)
  require world.processors.only_ran(was.processors, other)
  claim @is_settled(kernel, world.processors)
}

// Nor does another app's limit, as it runs out.
pub proof fn App.ignores_limit(self, fiber: FiberId, kernel: Kernel, before: Kernel, world: World) {
  require fiber.app != @id and @is_settled(before, world.processors)
  require kernel.has_expired(before, fiber, world.now)
  claim @is_settled(kernel, world.processors)
}

pub proof fn App.counts_fiber(self, fiber: FiberId) {
  require @has_tables() and @is_live(fiber)
  claim @live_fibers > 0
}
