// Two-level threading by scheduler activations, on a simulated machine.
//
// A kernel shares the machine's cores between apps, and each app runs its own fibers on the cores
// that it's granted. When a fiber blocks, wakes or is preempted, or a core comes or goes, the
// kernel tells the app by an upcall. The same calls always give the same run.

pub module

// This covers the whole package. A guard in generic code mustn't need a claim to prove it, or a
// user's release would be refused (test/user.sh).
must only panic explicitly

import ./src/engine { Engine }
import ./src/events
import ./src/ids
import ./src/processors
import ./src/states { States }
import ./src/turns

pub type AppId = ids.AppId
pub type FiberId = ids.FiberId
pub type Core = ids.Core
pub type CoreCount = ids.CoreCount
pub type Context = ids.Context
pub type Time = ids.Time
pub type Ticks = ids.Ticks
pub type SemaphoreId = ids.SemaphoreId
pub type Gift = ids.Gift
pub type Permits = ids.Permits
pub type Step<State: Owned> = turns.Step<State>
pub type Turn = turns.Turn
pub type Outcome = turns.Outcome
pub type Waiting = turns.Waiting
pub type Upcall = events.Upcall
pub type Notice = events.Notice
pub type Registers = processors.Registers
pub type Event = events.Event
pub type EventKind = events.EventKind
pub type Stats = events.Stats

pub data Options {
  // How long an app's turn with a core is, at least, when the cores don't divide evenly.
  quantum: Ticks = 1000,
  // How long the scheduler's lock is held to spawn, wait, signal, yield or exit.
  switch_ticks: Ticks = 1,
  // Whether to keep every event until `take_events` is called.
  is_tracing: Bool = false,
}

// Some fibers can't finish before the largest Time.
pub data OutOfTime {}

OutOfTime is Shown {
  fn text(self) -> Text {
    "a fiber's step would end after the last tick that the clock can count"
  }
}

// Every fiber that's left is waiting with no limit. They're listed by app, and then in order of
// spawning.
pub data Stuck { waiting: List<Waiting> }

Stuck is Shown {
  fn text(self) -> Text {
    waits = @waiting.map((Waiting { fiber, semaphore }) => {
      "fiber {fiber.number} of app {Int(fiber.app)} waits on semaphore {semaphore}"
    })

    "no fiber can move: {waits.join(", ")}"
  }
}

// State is what a fiber remembers from one step to the next, in place of a stack.
pub type Machine<State: Owned> { engine: Engine, states: States<State> = States.new() }

pub fn Machine.new(cores: CoreCount, options: Options = Options {}) -> Machine<State> {
  Machine { engine: Engine.new(cores, options.quantum, options.switch_ticks, options.is_tracing) }
}

// Adds an app with no fibers. Its id is only for use with this machine.
pub fn Machine.add_app(edit self) -> AppId { @engine.add_app() }

// Adds a fiber to an app, before a run or between two.
pub fn Machine.spawn(edit self, app: AppId, take state: State) -> ignorable FiberId {
  require @engine.has_app(app)

  @engine.spawn(app, @states.add(state))
}

// Gives permits to one of an app's semaphores, before a run or between two, as so many signals that
// take no time.
pub fn Machine.give_permits(edit self, app: AppId, semaphore: SemaphoreId, count: Gift = 1) {
  require @engine.has_app(app)

  @engine.give_permits(app, semaphore, count)
}

// Cancels a fiber, before a run or between two, so that each of its later turns says so. The rest
// of its step is dropped, unless that's a blocking call or a section that has been preempted.
// Returns false, and does nothing, if it's already cancelled, has asked to exit or is gone.
pub fn Machine.cancel(edit self, fiber: FiberId) -> ignorable Bool {
  require @engine.has_app(fiber.app)

  cancellation = @engine.cancel(fiber) else return false
  if cancellation.unborn is some(child) { @states.remove(child) }
  true
}

// Runs until every fiber has exited. `next_step` is the fibers' code: it's called when a fiber
// starts, and again after each of its steps. If it fails, the run stops there, and the next run
// asks that fiber again.
pub fn Machine.run<State: Owned, E>(
  edit self,
  next_step: fn(edit State, Turn) -> Step<State> fails E,
) fails E | OutOfTime | Stuck {
  claim if succeeds { @engine.has_no_fibers() }
  claim if fails OutOfTime(_) { not @engine.has_no_fibers() }
  claim if fails OutOfTime(_) { not @engine.is_stuck() or @now() == Int.max_value() }
  claim if fails Stuck(_) { not @engine.has_no_fibers() and @engine.is_stuck() }

  @run_through(none, next_step)
  if @engine.is_finished() { return }
  if @engine.is_out_of_time() { fail OutOfTime {} }
  fail Stuck { waiting: @engine.waiting_fibers() }
}

// Like `run`, but does only what happens up to and at `end`, and leaves the clock there.
pub fn Machine.run_until<State: Owned, E>(
  edit self,
  end: Time,
  next_step: fn(edit State, Turn) -> Step<State> fails E,
) fails E {
  require end >= @now()
  claim if succeeds { @now() == end and @engine.is_at_rest() }

  @run_through(end, next_step)
}

pub fn Machine.now(self) -> Time { @engine.now() }

pub fn Machine.live_fibers(self, app: AppId) -> Size {
  require @engine.has_app(app)

  @engine.live_fibers(app)
}

pub fn Machine.granted_cores(self, app: AppId) -> Int {
  require @engine.has_app(app)

  @engine.granted_cores(app)
}

pub fn Machine.running_contexts(self, app: AppId) -> Int {
  require @engine.has_app(app)
  claim result == @granted_cores(app)

  @engine.running_contexts(app)
}

pub fn Machine.permits(self, app: AppId, semaphore: SemaphoreId) -> Permits {
  require @engine.has_app(app)

  @engine.permits(app, semaphore)
}

pub fn Machine.waiters(self, app: AppId, semaphore: SemaphoreId) -> Size {
  require @engine.has_app(app)

  @engine.waiters(app, semaphore)
}

pub fn Machine.stats(self) -> Stats { @engine.stats() }

// Returns the events since the last call, oldest first. There are none unless it's tracing.
pub fn Machine.take_events(edit self) -> List<Event> { @engine.take_events() }

fn Machine.run_through<State: Owned, E>(
  edit self,
  end: Time?,
  next_step: fn(edit State, Turn) -> Step<State> fails E,
) fails E {
  claim if succeeds {
    @engine.is_at_rest() and if end is some(time) and time >= old @now() { @now() == time }
  }

  loop {
    @engine.advance(end)
    prompt = @engine.prompt else return
    step = next_step(edit @states.get(prompt.state), prompt.turn)
    @engine.begin_step(@states.follow(prompt.state, step))
  }
}
