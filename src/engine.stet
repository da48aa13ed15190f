// All of a machine but its fibers' code and states: the kernel, the hardware and the apps, and the
// loop that runs them.
//
// Nothing here is generic, so its proofs hold whatever a user's fibers do, and their release
// doesn't repeat them. For that, any function with a `proved require` has to be internal, not pub.

part rules

import ./app { App, only_stopped }
import ./events { Event, Stats }
import ./ids {
  AppId, Core, CoreCount, Deadline, FiberId, Gift, Handle, LimitId, Permits, SemaphoreId, Slot,
  Ticks, Time, earlier,
}
import ./kernel { Kernel }
import ./turns { Step, Turn, Waiting }
import ./world { World }

pub data Prompt { turn: Turn, state: Handle }

// `unborn` is the state of a child whose spawn was dropped.
pub data Cancellation { unborn: Handle? }

pub type Engine {
  cores: CoreCount,
  switch_ticks: Ticks,
  kernel: Kernel,
  world: World,
  apps: List<App> = [],
  // Those that have live fibers, so that the end of a run needn't look at the rest.
  busy_apps: Set<AppId> = Set(),
  // The fiber that `advance` stopped at, until it's given its step.
  pub readonly prompt: Prompt? = none,
}
  // The kernel's tables agree with each other, and with what the cores are executing.
  claim @kernel.controls(@world)
  claim @kernel.cores.grants.size == @cores and @kernel.app_count() == @apps.size
  // Each app's scheduler agrees with them too, apart from just the notices that it's due.
  claim every index, app in @apps {
    Int(app.id) == index
      and app.machine_cores == @cores
      and app.is_settled(@kernel, @world.processors)
  }
  claim every app: AppId {
    @busy_apps.has(app) == (Int(app) < @apps.size and @apps[Int(app)].live_fibers > 0)
  }
  claim if @prompt is some(Prompt { turn, .. }) {
    turn.now == @world.now and @is_due(turn.core, turn.fiber, holds_lock: false)
  }
  // A turn says that its fiber is cancelled just if it is.
  claim if @prompt is some(Prompt { turn, .. }) {
    @apps.get(Int(turn.fiber.app)) is some(app)
      and turn.is_cancelled == app.is_cancelled(turn.fiber)
  }

pub fn Engine.new(
  cores: CoreCount,
  quantum: Ticks,
  switch_ticks: Ticks,
  is_tracing: Bool,
) -> Engine {
  Engine {
    cores,
    switch_ticks,
    kernel: Kernel.new(cores, quantum),
    world: World.new(cores, is_tracing),
  }
}

pub fn Engine.add_app(edit self) -> AppId {
  claim @has_app(result)

  @prompt = none
  id = @kernel.add_app()
  prove every app in @apps { app.is_settled(@kernel, @world.processors) }
  prove every fiber: FiberId { fiber.app != id or @world.processors.copies(fiber) == 0 } by {
    @world.processors.find_copies(fiber)
  }

  @apps.push(App.new(id, @cores, @switch_ticks))
  id
}

pub fn Engine.spawn(edit self, app: AppId, state: Handle) -> FiberId {
  require @has_app(app)
  claim @live_fibers(app) == (old self).live_fibers(app) + 1

  @prompt = none
  if @apps[Int(app)].live_fibers == 0 { @busy_apps.add(app) }
  fiber = @apps[Int(app)].spawn(edit @kernel, edit @world, state)
  fiber
}

pub fn Engine.give_permits(edit self, app: AppId, semaphore: SemaphoreId, count: Gift) {
  require @has_app(app)
  claim @app(app).has_signaled((old self).app(app), semaphore, count)

  @prompt = none
  @apps[Int(app)].give_permits(edit @kernel, edit @world, semaphore, count)
  proof other_apps_stay_settled(@apps, app, @kernel, @world, old @kernel, old @world)
}

// Returns none if it did nothing.
pub fn Engine.cancel(edit self, fiber: FiberId) -> Cancellation? {
  require @has_app(fiber.app)
  claim (result is not none) == (old self).app(fiber.app).can_cancel(fiber)
  claim result is not none or identical(self, old self)
  claim every other: FiberId {
    @is_cancelled(other)
      == ((old self).is_cancelled(other) or (other == fiber and result is not none))
  }

  claim @now() == old @now() and only_stopped(fiber, @world.processors, old @world.processors)

  if not @apps[Int(fiber.app)].can_cancel(fiber) { return none }
  @prompt = none
  unborn = @apps[Int(fiber.app)].cancel(edit @kernel, edit @world, fiber)
  proof other_apps_stay_settled(@apps, fiber.app, @kernel, @world, old @kernel, old @world)
  Cancellation { unborn }
}

// Runs until a fiber has to be asked for its next step, or else as far as the clock goes or to
// `end`. The clock jumps from one deadline to the next. Within a tick, the kernel goes before the
// fibers.
pub fn Engine.advance(edit self, end: Time?) {
  claim old @now() <= @now() <= max(end else Int.max_value(), old @now())
  claim if @prompt is none {
    @is_at_rest() and if end is some(time) { @now() == max(time, old @now()) }
  }

  @prompt = none
  last = end else Int.max_value()
  loop {
    if @make_upcall() { continue }
    if @world.processors.first_due(@world.now) is some((core, fiber)) {
      app = @apps[Int(fiber.app)]
      if not app.holds_lock(fiber) {
        @prompt = Prompt { turn: app.turn(fiber, @world.now, core), state: app.state(fiber) }
        return
      }

      @end_section(core, fiber)
    } else if @next_deadline() is some(next) and next <= u64(last) {
      @move_clock(Time(next))
    } else {
      if end is some(time) and time > @world.now { @world.now = time }
      return
    }
  }
}

// Starts the step of the fiber that `advance` stopped at.
pub fn Engine.begin_step(edit self, step: Step<Handle>) {
  require @prompt is not none
  claim terminates

  Prompt { turn, .. } = @prompt.take() else never
  app = turn.fiber.app
  @apps[Int(app)].begin_step(edit @kernel, edit @world, turn.core, turn.fiber, step)
  proof other_apps_stay_settled(@apps, app, @kernel, @world, old @kernel, old @world)
}

pub fn Engine.is_finished(self) -> Bool {
  claim result == @has_no_fibers()

  @busy_apps.is_empty()
}

// Whether the clock is why the fibers that are left can't finish, once `advance` has stopped with
// no prompt. At the last tick, not even a permit could help them.
pub fn Engine.is_out_of_time(self) -> Bool {
  claim if @is_at_rest() { result == (not @is_stuck() or @now() == Int.max_value()) }

  prove if @is_at_rest() and @is_stuck() { @next_deadline() is none } by { @stops_when_stuck() }
  prove if @is_at_rest() and @next_deadline() is none { @is_stuck() } by {
    prove every fiber: FiberId {
      if @is_live(fiber) { @app(fiber.app).waits_forever(fiber) }
    } by {
      @stops_only_when_stuck(fiber)
    }
  }

  @next_deadline() is not none or @world.now == Int.max_value()
}

// The fibers that are in lines, by app and then in order of spawning.
pub fn Engine.waiting_fibers(self) -> List<Waiting> {
  var busy = @busy_apps.keys()
  busy.sort_by_int(app => Int(app))
  busy.flat_map(app => @apps[Int(app)].waiting_fibers())
}

pub fn Engine.now(self) -> Time { @world.now }

pub fn Engine.has_app(self, app: AppId) -> Bool { Int(app) < @apps.size }

pub fn Engine.live_fibers(self, app: AppId) -> Size {
  require @has_app(app)

  @apps[Int(app)].live_fibers
}

pub fn Engine.permits(self, app: AppId, semaphore: SemaphoreId) -> Permits {
  require @has_app(app)

  @apps[Int(app)].semaphores.permit_count(semaphore)
}

pub fn Engine.waiters(self, app: AppId, semaphore: SemaphoreId) -> Size {
  require @has_app(app)

  @apps[Int(app)].semaphores.waiter_count(semaphore)
}

pub fn Engine.granted_cores(self, app: AppId) -> Int { @kernel.cores.granted_cores(app) }

pub fn Engine.running_contexts(self, app: AppId) -> Int {
  claim result == @granted_cores(app)

  @kernel.cores.running_contexts(app)
}

pub fn Engine.stats(self) -> Stats { @world.journal.stats }

pub fn Engine.take_events(edit self) -> List<Event> { @world.journal.take_events() }

// Has the kernel do the work that's due, as far as one upcall. Returns false if it has finished.
fn Engine.make_upcall(edit self) -> Bool {
  proved require @prompt is none
  claim terminates
  claim result or @kernel.is_quiet(@world.now)

  sent = @kernel.next_upcall(edit @world)
  prove every app in @apps {
    if sent is some(upcall) and upcall.app == app.id {
      app.agrees(@kernel, @world.processors, upcall.notices, upcall.core)
    } else {
      app.is_settled(@kernel, @world.processors)
    }
  } by {
    app.follows_kernel(@kernel, @world, old @kernel, old @world, sent)
  }

  upcall = sent else return false
  spec (kernel, world) = (@kernel, @world)
  @apps[Int(upcall.app)].handle_upcall(edit @kernel, edit @world, upcall)
  proof other_apps_stay_settled(@apps, upcall.app, @kernel, @world, kernel, world)

  true
}

// Limits run out before anything else happens in a tick, so they beat its signals.
fn Engine.move_clock(edit self, time: Time) {
  proved require @prompt is none and @kernel.is_quiet(@world.now) and @world.now <= time
  proved require @next_deadline() == u64(time)
  claim @now() == time

  @world.now = time
  loop {
    invariant every index, app in @apps {
      Int(app.id) == index
        and app.machine_cores == @cores
        and app.is_settled(@kernel, @world.processors)
    }

    before: ProofOnly<Kernel> = proof_only(@kernel)
    fiber = @kernel.expire_limit(time) else return
    @apps[Int(fiber.app)].time_out(edit @world, fiber, proof_only(@kernel), before)
    prove every app in @apps {
      app.id == fiber.app or app.is_settled(@kernel, @world.processors)
    } by {
      app.ignores_limit(fiber, @kernel, before, @world)
    }
  }
}

fn Engine.end_section(edit self, core: Core, fiber: FiberId) {
  proved require @prompt is none and @is_due(core, fiber, holds_lock: true)
  claim terminates

  app = fiber.app
  proof @app(app).counts_fiber(fiber)
  @apps[Int(app)].end_section(edit @kernel, edit @world, core, fiber)
  if @apps[Int(app)].live_fibers == 0 { @busy_apps.swap_remove(app) }
  proof other_apps_stay_settled(@apps, app, @kernel, @world, old @kernel, old @world)
}

fn Engine.next_deadline(self) -> Deadline? {
  earlier(@kernel.next_deadline(), @world.processors.next_deadline())
}

// Whether the kernel has done all that it has to at this time, as it has after a run.
pub spec fn Engine.is_at_rest(self) -> Bool { @kernel.has_told_all() and @kernel.is_fair() }

pub spec fn Engine.has_no_fibers(self) -> Bool {
  every app: AppId { not @has_app(app) or @live_fibers(app) == 0 }
}

// Whether every fiber that's left is in a line, with no limit. Only a fiber can signal, so none of
// them can ever move until it's given a permit from outside.
pub spec fn Engine.is_stuck(self) -> Bool {
  every fiber: FiberId {
    if @is_live(fiber) { @app(fiber.app).waits_forever(fiber) }
  }
}

spec fn Engine.is_live(self, fiber: FiberId) -> Bool {
  @has_app(fiber.app) and @app(fiber.app).is_live(fiber)
}

spec fn Engine.is_cancelled(self, fiber: FiberId) -> Bool {
  @has_app(fiber.app) and @app(fiber.app).is_cancelled(fiber)
}

// Whether a fiber's work on a core ends just now, and its app has heard all of its news.
spec fn Engine.is_due(self, core: Core, fiber: FiberId, holds_lock: Bool) -> Bool {
  @has_app(fiber.app)
    and @apps[Int(fiber.app)].holds_lock(fiber) == holds_lock
    and @kernel.has_told_all()
    and @world.processors.fiber(core) == fiber
    and @world.processors.ends(core) == u64(@world.now)
}
