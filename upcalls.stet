// Two-level threading by scheduler activations, on a simulated machine.
//
// A kernel shares the machine's cores between apps, and each app runs its own fibers on the cores
// that it's granted. When a fiber blocks, wakes or is preempted, or a core comes or goes, the
// kernel tells the app by an upcall. The same calls always give the same run.

pub module

part proofs/rules

import ./src/app as apps { App }
import ./src/events
import ./src/ids { Handle, earlier }
import ./src/kernel { Kernel }
import ./src/processors
import ./src/states { States }
import ./src/world { World }

pub type AppId = ids.AppId
pub type FiberId = ids.FiberId
pub type Core = ids.Core
pub type CoreCount = ids.CoreCount
pub type Context = ids.Context
pub type Time = ids.Time
pub type Ticks = ids.Ticks
pub type Step<State: Owned> = apps.Step<State>
pub type Upcall = events.Upcall
pub type Notice = events.Notice
pub type Registers = processors.Registers
pub type Event = events.Event
pub type EventKind = events.EventKind
pub type Stats = events.Stats

pub data Options {
  // How long an app keeps a core when the cores don't divide evenly between the apps.
  quantum: Ticks = 1000,
  // How long the scheduler's lock is held to spawn, yield or exit.
  switch_ticks: Ticks = 1,
  // Whether to keep every event until `take_events` is called.
  is_tracing: Bool = false,
}

// Which fiber is being asked for its next step, and when and where.
pub data Turn { fiber: FiberId, now: Time, core: Core }

// Some fibers can't finish before the largest Time.
pub data OutOfTime {}

OutOfTime is Shown {
  fn text(self) -> Text {
    "a fiber's step would end after the last tick that the clock can count"
  }
}

// State is what a fiber remembers from one step to the next, in place of a stack.
pub type Machine<State: Owned> {
  cores: CoreCount,
  switch_ticks: Ticks,
  kernel: Kernel,
  world: World,
  apps: List<App> = [],
  states: States<State> = States.new(),
}
  // The kernel's tables agree with each other, and with what the cores are executing.
  claim @kernel.controls(@world)
  claim @kernel.cores.grants.size == @cores and @kernel.app_count() == @apps.size
  // Each app's scheduler agrees with them too, apart from just the notices that it's due.
  claim every index, app in @apps {
    Int(app.id) == index
      and app.machine_cores == @cores
      and app.is_settled(@kernel, @world.processors)
  }

pub fn Machine.new(cores: CoreCount, options: Options = Options {}) -> Machine<State> {
  Machine {
    cores,
    switch_ticks: options.switch_ticks,
    kernel: Kernel.new(cores, options.quantum),
    world: World.new(cores, options.is_tracing),
  }
}

// Adds an app with no fibers. Its id is only for use with this machine.
pub fn Machine.add_app(edit self) -> AppId {
  id = @kernel.add_app()
  @apps.push(App.new(id, @cores, @switch_ticks))
  id
}

// Adds a fiber to an app, before a run or between two.
pub fn Machine.spawn(edit self, app: AppId, take state: State) -> ignorable FiberId {
  require @has_app(app)

  fiber = @apps[Int(app)].spawn(edit @kernel, edit @world, @states.add(state))
  proof keeps_others(@apps, app, @kernel, @world, old @kernel, old @world)

  fiber
}

// Runs until every fiber has exited. `next_step` is the fibers' code: it's called when a fiber
// starts, and again after each of its steps. If it fails, the run stops there, and the next run
// asks that fiber again.
pub fn Machine.run<State: Owned, E>(
  edit self,
  next_step: fn(edit State, Turn) -> Step<State> fails E,
) fails E | OutOfTime {
  claim if succeeds {
    every index in 0..@apps.size { @live_fibers(AppId(index)) == 0 }
  }

  @run_through(Int.max_value(), next_step)
  if @next_deadline() is not none { fail OutOfTime {} }
  prove every index in 0..@apps.size { @apps[index].live_fibers == 0 } by {
    @stops_only_when_done(AppId(index))
  }
}

// Like `run`, but does only what happens up to and at `end`, and leaves the clock there.
pub fn Machine.run_until<State: Owned, E>(
  edit self,
  end: Time,
  next_step: fn(edit State, Turn) -> Step<State> fails E,
) fails E {
  require end >= @now()
  claim if succeeds { @now() == end and @is_at_rest() }

  @run_through(end, next_step)
  @world.now = end
}

pub fn Machine.now(self) -> Time { @world.now }

pub fn Machine.live_fibers(self, app: AppId) -> Size {
  require @has_app(app)

  @apps[Int(app)].live_fibers
}

pub fn Machine.granted_cores(self, app: AppId) -> Int { @kernel.cores.granted_cores(app) }

pub fn Machine.running_contexts(self, app: AppId) -> Int {
  claim result == @granted_cores(app)

  @kernel.cores.running_contexts(app)
}

pub fn Machine.stats(self) -> Stats { @world.journal.stats }

// Returns the events since the last call, oldest first. There are none unless it's tracing.
pub fn Machine.take_events(edit self) -> List<Event> { @world.journal.take_events() }

// Each user's release proves this again for its own `next_step`, so it does as little as it can.
fn Machine.run_through<State: Owned, E>(
  edit self,
  end: Time,
  next_step: fn(edit State, Turn) -> Step<State> fails E,
) fails E {
  claim old @now() <= @now() <= max(end, old @now())
  claim if succeeds { @is_done_through(end) }

  while @next_turn(end) is some(turn) {
    invariant old @now() <= @now() <= max(end, old @now())

    handle = @apps[Int(turn.fiber.app)].state(turn.fiber)
    step = next_step(edit @states.get(handle), turn)
    @begin_step(turn, @states.follow(handle, step))
  }
}

// Runs until a fiber has to be asked for its next step, or else through `end`. The clock jumps from
// one deadline to the next. Within a tick, the kernel goes before the fibers.
fn Machine.next_turn(edit self, end: Time) -> Turn? {
  claim old @now() <= @now() <= max(end, old @now())
  claim if result is some(turn) {
    @is_due(turn) and not @holds_lock(turn.fiber)
  } else {
    @is_done_through(end)
  }

  loop {
    invariant old @now() <= @now() <= max(end, old @now())

    if @make_upcall() { continue }
    if @world.processors.first_due(@world.now) is some((core, fiber)) {
      turn = Turn { fiber, now: @world.now, core }
      if not @holds_lock(fiber) { return turn }
      @end_section(turn)
    } else if @next_deadline() is some(next) and next <= u64(end) {
      @world.now = Time(next)
    } else {
      return none
    }
  }
}

// Has the kernel do the work that's due, as far as one upcall. Returns false if it has finished.
fn Machine.make_upcall(edit self) -> Bool {
  claim result or @kernel.is_quiet(@world.now)

  sent = @kernel.next_upcall(edit @world)
  prove every app in @apps {
    if sent is some(upcall) and upcall.app == app.id {
      app.agrees(@kernel, @world.processors, upcall.notices, upcall.core)
    } else {
      app.is_settled(@kernel, @world.processors)
    }
  } by {
    app.follows_kernel(@kernel, @world, old @kernel, old @world, sent)
  }

  upcall = sent else return false
  spec (kernel, world) = (@kernel, @world)
  @apps[Int(upcall.app)].handle_upcall(edit @kernel, edit @world, upcall)
  proof keeps_others(@apps, upcall.app, @kernel, @world, kernel, world)

  true
}

fn Machine.begin_step(edit self, turn: Turn, step: Step<Handle>) {
  proved require @is_due(turn) and not @holds_lock(turn.fiber)

  app = turn.fiber.app
  @apps[Int(app)].begin_step(edit @kernel, edit @world, turn.core, turn.fiber, step)
  proof keeps_others(@apps, app, @kernel, @world, old @kernel, old @world)
}

fn Machine.end_section(edit self, turn: Turn) {
  proved require @is_due(turn) and @holds_lock(turn.fiber)

  app = turn.fiber.app
  @apps[Int(app)].end_section(edit @kernel, edit @world, turn.core, turn.fiber)
  proof keeps_others(@apps, app, @kernel, @world, old @kernel, old @world)
}

fn Machine.holds_lock(self, fiber: FiberId) -> Bool {
  proved require @has_app(fiber.app)

  @apps[Int(fiber.app)].holds_lock(fiber)
}

fn Machine.has_app(self, app: AppId) -> Bool { Int(app) < @apps.size }

fn Machine.next_deadline(self) -> ids.Deadline? {
  earlier(@kernel.next_deadline(), @world.processors.next_deadline())
}

// Whether the kernel has done all that it has to at this time, as it has after a run.
pub spec fn Machine.is_at_rest(self) -> Bool { @kernel.has_told_all() and @kernel.is_fair() }

spec fn Machine.is_done_through(self, end: Time) -> Bool {
  @is_at_rest() and if @next_deadline() is some(next) { next > end }
}

// Whether a fiber's work on a core ends just now, and its app has heard all of its news.
spec fn Machine.is_due(self, turn: Turn) -> Bool {
  @has_app(turn.fiber.app)
    and @kernel.has_told_all()
    and turn.now == @world.now
    and @world.processors.fiber(turn.core) == turn.fiber
    and @world.processors.ends(turn.core) == u64(turn.now)
}
