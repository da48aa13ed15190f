// The rules in NOTES.md, as they follow from the claims on Engine. Each is about every machine
// that a caller can hold, whatever its fibers have done.

part of engine

// An app's running contexts match the cores that the allocator has given it. Once it has heard its
// news, each of those cores has either one of its fibers or a context that's waiting for the lock.
pub proof fn Engine.contexts_match_cores(self, app: AppId, core: Core) {
  require @has_app(app)
  claim @running_contexts(app) == @kernel.allocated_cores(app)
  claim if @world.processors.fiber(core) is some(fiber) { @kernel.owner(core) == fiber.app }
  claim if @kernel.untold(app) == [] {
    Int(@world.processors.fiber(core)?.app == app) + @app(app).idle_copies(core)
      == Int(@kernel.owner(core) == app)
  }

  claim @app(app).idle_copies(core) == 0 or @app(app).scheduler.holder is not none
}

// No fiber is ever lost or doubled. Until it exits it's on one core, in one blocking call, in one
// semaphore's line, in one notice or in one place in its app's queues, and afterward it's nowhere.
pub proof fn Engine.fiber_is_in_one_place(self, fiber: FiberId) {
  require @has_app(fiber.app)

  spec app = @app(fiber.app)
  spec untold = @kernel.untold(fiber.app)
  claim @world.processors.copies(fiber)
      + @kernel.asleep(fiber)
      + Int(app.is_in_line(fiber))
      + events.wakes(untold, fiber)
      + events.preemptions(untold, fiber)
      + app.queued_copies(fiber)
    == Int(app.is_live(fiber))
}

// Whenever an app has a core, the holder of its lock is on one and getting on with its section.
pub proof fn Engine.holder_is_running(self, app: AppId, granted: Core) {
  require @is_at_rest() and @kernel.owner(granted) == app
  claim if @app(app).scheduler.holder is some(slot) {
    @app(app).id_at(slot) is some(holder) and any core: Core {
      @kernel.owner(core) == app and @world.processors.fiber(core) == holder and @is_working(core)
    }
  }

  if @app(app).scheduler.holder is some(slot) and @app(app).id_at(slot) is some(holder) {
    prove @app(app).place(holder) is :running(_) and @world.processors.copies(holder) == 1
    @world.processors.find_copies(holder)
  }
}

// However many of an app's fibers are blocked, all of its cores work unless its lock is held.
pub proof fn Engine.cores_are_working(self, app: AppId, core: Core) {
  require @is_at_rest() and @kernel.owner(core) == app and @app(app).scheduler.holder is none
  claim @world.processors.fiber(core)?.app == app and @is_working(core)

  prove @app(app).idle_copies(core) == 0
}

// An app only has fewer cores than it can use if none is free, and no app has two more than it.
pub proof fn Engine.shares_are_fair(self, app: AppId) {
  require @is_at_rest() and @has_app(app)
  claim if @granted_cores(app) < min(@app(app).scheduler.runnable, @cores)
      or @has_untold_wake(app) {
    (every core in 0..@cores { @kernel.owner(core) is not none })
      and every index in 0..@apps.size { @granted_cores(AppId(index)) <= @granted_cores(app) + 1 }
  }

  @kernel.find_core(app)
}

// Of two apps that are short of cores, neither is owed over a quantum more than the other, apart
// from the time that it was already owed as it became short.
pub proof fn Engine.short_apps_are_level(self, app: AppId, other: AppId) {
  require @is_at_rest() and @cores > 1 and @has_app(app) and @has_app(other)
  require @granted_cores(app) < @app(app).scheduler.runnable
  require @granted_cores(other) < @app(other).scheduler.runnable
  require app != other
  claim @kernel.has_small_lead(app, other, @world.now)

  @shares_are_fair(app)
  @shares_are_fair(other)
  @kernel.lead_is_small(@world, app, other)
}

// Nobody is in line while a permit is left.
pub proof fn Engine.no_permit_is_idle(self, fiber: FiberId) {
  require @has_app(fiber.app)
  claim if @app(fiber.app).semaphores.awaited(fiber.slot) is some(semaphore) {
    @permits(fiber.app, semaphore) == 0
  }
}

// A wait can't end twice. A fiber that a permit could reach is in line, and so has no wake on its
// way and no limit that has run out. And the kernel keeps no limit for a fiber that isn't in line.
pub proof fn Engine.wait_ends_once(self, fiber: FiberId) {
  require @has_app(fiber.app)

  spec app = @app(fiber.app)
  claim if app.is_in_line(fiber) {
    @kernel.asleep(fiber) == 0
      and events.wakes(@kernel.untold(fiber.app), fiber) == 0
      and (app.waits_forever(fiber)
        or (app.limit_ends(@kernel, fiber) is some(ends) and ends > @now()))
  }

  claim every id: LimitId {
    if @kernel.limit(id)?.fiber == fiber {
      app.is_in_line(fiber) and app.semaphores.limit(fiber.slot) == id
    }
  }
}

// The machine never stops with a fiber that could still move, as it would after a lost wake.
proof fn Engine.stops_only_when_stuck(self, fiber: FiberId) {
  require @is_at_rest() and @next_deadline() is none and @is_live(fiber)

  spec app = fiber.app
  claim @app(app).waits_forever(fiber)

  // An app with a core would have work under way, so every core is free.
  prove every core: Core { @kernel.owner(core) is none } by {
    if @kernel.owner(core) is some(owner) {
      @holder_is_running(owner, core)

      // With no holder, the work is on this very core.
      if @app(owner).scheduler.holder is none { @cores_are_working(owner, core) }
    }
  }

  @kernel.find_core(app)
  @shares_are_fair(app)

  // An app with a fiber to run would have been given one of those.
  prove @app(app).scheduler.runnable == 0 and not @has_untold_wake(app)

  // So the fiber is blocked, with no call under way, no limit and no wake to be told of.
  prove @app(app).place(fiber) is :blocked
}

// With no fiber that can move, nothing is waiting for the clock, so a run can't be out of time.
proof fn Engine.stops_when_stuck(self) {
  require @is_at_rest() and @is_stuck()
  claim @next_deadline() is none

  // No fiber is on a core or in a call, or has a limit.
  prove every fiber: FiberId {
    @world.processors.copies(fiber) == 0 and @kernel.asleep(fiber) == 0
  } by {
    @world.processors.find_copies(fiber)
    if @has_app(fiber.app) { @fiber_is_in_one_place(fiber) }
  }

  prove every id: LimitId { @kernel.limit(id) is none } by {
    if @kernel.limit(id) is some(limit) { @wait_ends_once(limit.fiber) }
  }

  // So every core is free, and no app is waiting for its turn.
  prove every core: Core { @kernel.owner(core) is none } by {
    prove every other: Core { @world.processors.fiber(other) is none } by {
      if @world.processors.fiber(other) is some(fiber) { @world.processors.find_copies(fiber) }
    }

    if @kernel.owner(core) is some(owner) {
      @holder_is_running(owner, core)
      if @app(owner).scheduler.holder is none { @cores_are_working(owner, core) }
    }
  }
}

// One app's work leaves the others as settled as they were.
proof fn other_apps_stay_settled(
  apps: [App],
  served: AppId,
  kernel: Kernel,
  world: World,
  before: Kernel,
  was: World,
) {
  require before.controls(was) and kernel.controls(world)
  require kernel.only_served(before, served) and world.processors.only_ran(was.processors, served)
  require every app in apps { app.id == served or app.is_settled(before, was.processors) }
  claim every app in apps { app.id == served or app.is_settled(kernel, world.processors) } by {
    app.ignores(served, kernel, world, before, was)
  }
}

spec fn Engine.app(self, app: AppId) -> App {
  require @has_app(app)

  @apps[Int(app)]
}

// Whether a core is making progress, and so isn't halted or spinning.
spec fn Engine.is_working(self, core: Core) -> Bool { @world.processors.ends(core) is not none }

spec fn Engine.has_untold_wake(self, app: AppId) -> Bool {
  any fiber: FiberId {
    fiber.app == app and events.wakes(@kernel.untold(app), fiber) > 0
  }
}
