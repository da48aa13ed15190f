// Follows a machine's events tick by tick, and expects each rule in NOTES.md to hold. It keeps its
// own books, and shares no code with the package.
//
// A `see_` function checks one kind of event and enters it in the books. An `expect_` function
// checks one rule and changes nothing. A `count_` function only adds a tick to the books.

import upcalls {
  AppId, Context, Core, Event, EventKind, FiberId, Machine, Outcome, Stats, Step, Turn, Upcall,
  Waiting,
}
import ./scripts { Script, semaphore_ids }

// A fiber in a semaphore's line counts as blocked.
type Status = runnable | queued | running(Core) | blocked

// How the ticks have been spent since the fiber began its latest step.
data FiberBook {
  status: Status = :runnable,
  // It's none before the first, and once cancelling has dropped it.
  step: Step<Script>? = none,
  running: Int = 0,
  holding: Int = 0,
  blocked: Int = 0,
  outcome: Outcome? = none,
  signals: Int = 0,
  was_dropped: Bool = false,
  was_preempted_with_lock: Bool = false,
  was_cancelled_in_step: Bool = false,
}

// The semaphore and the limit of its latest step, which has to be a wait.
fn FiberBook.wait(self) -> (Int, Int?) {
  match @step {
    some(:wait(semaphore)) => (semaphore, none)
    some(:timed_wait(semaphore, limit)) => (semaphore, limit)
    else => panic("the fiber isn't in a wait")
  }
}

fn FiberBook.is_waiting(self) -> Bool { @step is some(:wait(_) | :timed_wait(_, _)) }

// Whether its blocking call has ended, or its limit has run out.
fn FiberBook.is_due_to_wake(self) -> Bool {
  if @step is some(:block(ticks)) { @blocked == ticks } else { @wait().1 == @blocked }
}

// Whether it has had all that its latest step needs.
fn FiberBook.is_done(self, switch_ticks: Int) -> Bool {
  step = @step else return true
  match step {
    :compute(ticks) => @running == ticks
    :block(ticks) => @blocked == ticks
    :critical(ticks) => @holding == ticks
    :spawn(_) | :wait(_) | :timed_wait(_, _) | :signal(_) | :yield | :exit =>
      @holding == switch_ticks
  }
}

type News = gained(Core) | lost(Core) | blocked(FiberId) | woke(FiberId) | preempted(FiberId)

// A fiber that its app knows to be runnable, but hasn't yet put in the ready queue.
data Arrival { fiber: FiberId, was_preempted: Bool = false, is_from_outside: Bool = false }

data SemaphoreBook { permits: Int = 0, line: List<FiberId> = [] }

// Each list has its oldest first.
data AppBook {
  untold: List<News> = [],
  arrivals: List<Arrival> = [],
  ready: List<FiberId> = [],
  holder: FiberId? = none,
  waiters: List<FiberId> = [],
  starved_for: Int = 0,
  // When it last gained a core.
  gained_at: Int = 0,
  // How many cores the kernel has heard that it can use.
  wanted: Int = 0,
  // Only `count_owed_time` changes this, so no block, wake or move of a core does.
  owed: Int = 0,
  // How many fibers the kernel has stopped, with no core lost and no fiber run in their place.
  frozen: Int = 0,
  spawned: Int = 0,
}

// Notes that the app has lost a core or run a fiber, which accounts for one that was stopped.
fn AppBook.thaw(edit self) { @frozen = max(0, @frozen - 1) }

pub data Auditor {
  cores: Int,
  quantum: Int,
  switch_ticks: Int,
  now: Int = 0,
  stats: Stats = Stats {},
  owners: Map<Core, AppId> = Map(),
  contexts: Map<Context, AppId> = Map(),
  last_contexts: Map<Core, Context> = Map(),
  apps: Map<AppId, AppBook> = Map(),
  fibers: Map<FiberId, FiberBook> = Map(),
  cancelled: Set<FiberId> = Set(),
  semaphores: Map<(AppId, Int), SemaphoreBook> = Map(),
  // The gifts that the test has made, until they're seen: the app, the semaphore and the count.
  gifts: List<(AppId, Int, Int)> = [],
  // Whether the latest permit was a gift, and not a fiber's signal.
  is_gift: Bool = false,
  // In the order that they blocked, or set their limits.
  sleepers: List<FiberId> = [],
  // The core whose fiber has yielded, until it has another.
  switching: Core? = none,
  // The latest fiber to be preempted, and where it was.
  last_stopped: (FiberId, Core)? = none,
  // The app that has lost a core, until another has been given it.
  loser: AppId? = none,
  // For two apps that are short of cores: the most core-ticks that the first has gained on the
  // second, over any stretch that ends now and in which both were short throughout.
  leads: Map<(AppId, AppId), Int> = Map(),
}

// A fiber that's asked for a step must have been given exactly the time that its last one needed.
// Every event before its turn has to have been seen.
pub fn Auditor.see_step(edit self, turn: Turn, step: Step<Script>) {
  expect turn.now == @now and @fiber(turn.fiber).status == :running(turn.core)
  expect turn.is_cancelled == @cancelled.has(turn.fiber) and not @sleepers.has(turn.fiber)
  @expect_next_to_act(turn.fiber)
  if step is not :compute(_) and step is not :block(_) {
    @app(turn.fiber.app).waiters.push(turn.fiber)
  }

  switch_ticks = @switch_ticks
  edit book = @fiber(turn.fiber)
  expect turn.outcome == book.outcome and turn.was_dropped == book.was_dropped
  if book.step is some(last) {
    match last {
      :compute(ticks) => expect (book.running, book.holding, book.blocked) == (ticks, 0, 0)
      :block(ticks) => expect (book.running, book.holding, book.blocked) == (0, 0, ticks)
      :critical(ticks) => expect (book.holding, book.blocked) == (ticks, 0)
      :spawn(_) | :yield => expect (book.holding, book.blocked) == (switch_ticks, 0)
      :signal(_) => expect (book.holding, book.blocked, book.signals) == (switch_ticks, 0, 1)
      :wait(_) | :timed_wait(_, _) =>
        expect book.holding == switch_ticks and book.outcome is not none
      :exit => panic("a fiber ran after it exited")
    }
  } else {
    expect (book.running, book.holding, book.blocked) == (0, 0, 0)
  }

  book = FiberBook { status: book.status, step }
}

pub fn Auditor.see_event(edit self, event: Event) {
  expect event.time == @now
  count(edit @stats, event.kind)

  app = event.app
  match event.kind {
    :granted(core) => @see_grant(app, core)
    :revoked(core) => @see_revocation(app, core)
    :upcall(upcall) => @see_upcall(upcall)
    :recycled(context) => @see_recycling(app, context)
    :preempted(fiber) => @see_preemption(app, fiber)
    :woke(fiber) => @see_wake(app, fiber)
    :requested(cores) => @see_request(app, cores)
    :released(core) => @see_release(app, core)
    :blocked(fiber) => @see_block(app, fiber)
    :set_limit(fiber, ticks) => @see_limit_set(fiber, ticks)
    :called_off(fiber) => @see_limit_called_off(fiber)
    :spawned(fiber) => @see_spawn(app, fiber)
    :readied(fiber) => @see_admission(app, fiber)
    :dispatched(fiber, core) => @see_dispatch(app, fiber, core)
    :locked(fiber) => @see_lock(app, fiber)
    :recovered(fiber, core) => @see_recovery(app, fiber, core)
    :resumed(fiber, core) => @see_resumption(app, fiber, core)
    :unlocked(fiber) => @see_unlock(app, fiber)
    :yielded(fiber) => @see_yield(app, fiber)
    :exited(fiber) => @see_exit(fiber)
    :cancelled(fiber) => @see_cancellation(fiber)
    :given(semaphore, permits) => @see_gift(app, semaphore, permits)
    :signaled(fiber, semaphore) => @see_signal(app, fiber, semaphore)
    :joined_line(fiber, semaphore) => @see_line_joined(app, fiber, semaphore)
    :took_permit(fiber, semaphore) => @see_permit_taken(fiber, semaphore)
    :timed_out(fiber, semaphore) => @see_timeout(fiber, semaphore)
  }
}

fn Auditor.see_grant(edit self, app: AppId, core: Core) {
  expect core < @cores and not @owners.has(core)
  expect @next_to_gain().has(app)
  if @loser.take() is some(loser) { expect @may_take(app, loser, @granted(loser) + 1) }
  @owners[core] = app
  @app(app).gained_at = @now
  @app(app).untold.push(:gained(core))
  @end_stretch_unless_short(app)
}

fn Auditor.see_revocation(edit self, app: AppId, core: Core) {
  @app(app).thaw()
  expect @next_to_lose().has(app)
  expect @owners.swap_remove(core) == app
  @app(app).untold.push(:lost(core))
  @loser = app
}

fn Auditor.see_upcall(edit self, upcall: Upcall) {
  @expect_no_switch()
  expect @owners.get(upcall.core) == upcall.app and not @is_busy(upcall.core)
  expect upcall.granted == @granted(upcall.app)
  expect upcall.context < 2 * @cores and not @contexts.has(upcall.context)
  expect @last_contexts.get(upcall.core) != upcall.context
  @contexts[upcall.context] = upcall.app
  @last_contexts[upcall.core] = upcall.context

  told = upcall.notices.map(notice => match notice {
    :gained_core(core) => News.gained(core)
    :lost_core(core) => News.lost(core)
    :blocked(fiber) => News.blocked(fiber)
    :woke(fiber) => News.woke(fiber)
    :preempted(saved) => News.preempted(saved.fiber)
  })

  expect not told.is_empty() and told == @app(upcall.app).untold
  edit book = @app(upcall.app)
  book.untold.clear()
  for news in told {
    if news is :woke(fiber) { book.arrivals.push(Arrival { fiber }) }
    if news is :preempted(fiber) and book.holder != fiber {
      book.arrivals.push(Arrival { fiber, was_preempted: true })
    }
  }
}

fn Auditor.see_recycling(edit self, app: AppId, context: Context) {
  expect @contexts.swap_remove(context) == app
}

fn Auditor.see_preemption(edit self, app: AppId, fiber: FiberId) {
  :running(core) = @move(fiber, :runnable) else panic("a fiber was preempted with no core")
  @last_stopped = (fiber, core)
  if @app(app).holder == fiber { @fiber(fiber).was_preempted_with_lock = true }
  @app(app).untold.push(:preempted(fiber))
  @app(app).frozen += 1
}

fn Auditor.see_wake(edit self, app: AppId, fiber: FiberId) {
  expect @move(fiber, :runnable) is :blocked
  expect @next_to_wake() == fiber and not @is_in_line(fiber)
  @app(app).untold.push(:woke(fiber))
  @app(app).wanted = max(@app(app).wanted, @granted(app) + 1)
  @sleepers.retain(other => other != fiber)
}

fn Auditor.see_request(edit self, app: AppId, cores: Int) {
  @expect_no_switch()
  @app(app).wanted = max(@app(app).wanted, cores)
}

fn Auditor.see_release(edit self, app: AppId, core: Core) {
  @expect_no_switch()
  expect @owners.swap_remove(core) == app and not @is_busy(core)
  _ = @last_contexts.swap_remove(core)
  @app(app).wanted = @granted(app)
  @end_stretch_unless_short(app)

  // The app has run all that it could, so new work in the same tick begins a new wait.
  @app(app).starved_for = 0
}

fn Auditor.see_block(edit self, app: AppId, fiber: FiberId) {
  expect @move(fiber, :blocked) is :running(_)
  @app(app).untold.push(:blocked(fiber))
  @sleepers.push(fiber)
}

fn Auditor.see_limit_set(edit self, fiber: FiberId, ticks: Int) {
  expect @is_in_line(fiber) and @fiber(fiber).wait().1 == ticks and not @sleepers.has(fiber)
  @sleepers.push(fiber)
}

fn Auditor.see_limit_called_off(edit self, fiber: FiberId) {
  expect (@is_in_line(fiber) or @fiber(fiber).outcome == :cancelled) and @sleepers.has(fiber)
  @sleepers.retain(other => other != fiber)
}

fn Auditor.see_spawn(edit self, app: AppId, fiber: FiberId) {
  _ = @apps.get_or_insert(app, AppBook {})
  expect fiber.app == app and fiber.number == @app(app).spawned
  @app(app).spawned += 1
  @app(app).arrivals.push(Arrival { fiber })
  @fibers[fiber] = FiberBook {}
}

fn Auditor.see_admission(edit self, app: AppId, fiber: FiberId) {
  @expect_free_lock(app)
  expect @move(fiber, :queued) is :runnable
  edit book = @app(app)
  arrival = book.arrivals.remove(0)
  expect arrival.fiber == fiber
  if arrival.was_preempted { book.ready.insert(0, fiber) } else { book.ready.push(fiber) }
}

fn Auditor.see_dispatch(edit self, app: AppId, fiber: FiberId, core: Core) {
  @expect_free_lock(app)
  @app(app).thaw()
  expect @owners.get(core) == app and not @is_busy(core)
  expect @move(fiber, :running(core)) is :queued
  expect @app(app).arrivals == [] and @app(app).ready.first() == fiber
  @app(app).ready.remove(0)
  if @switching == core { @switching = none }
}

fn Auditor.see_lock(edit self, app: AppId, fiber: FiberId) {
  @expect_free_lock(app)
  expect @app(app).arrivals == [] and @next_to_lock(app) == fiber
  @app(app).waiters.retain(other => other != fiber)
  @app(app).holder = fiber
}

fn Auditor.see_recovery(edit self, app: AppId, fiber: FiberId, core: Core) {
  @app(app).thaw()
  expect @owners.get(core) == app and not @is_busy(core) and @app(app).holder == fiber
  expect @move(fiber, :running(core)) is :runnable
}

fn Auditor.see_resumption(edit self, app: AppId, fiber: FiberId, core: Core) {
  @app(app).thaw()
  expect @owners.get(core) == app and not @is_busy(core) and @last_stopped == (fiber, core)
  expect @app(app).holder is some(holder) and @fiber(holder).status is :running(_)
  expect @move(fiber, :running(core)) is :runnable
  expect @app(app).arrivals.pop() == Arrival { fiber, was_preempted: true }
}

fn Auditor.see_unlock(edit self, app: AppId, fiber: FiberId) {
  @expect_next_to_act(fiber)
  expect @app(app).holder.take() == fiber
  @expect_sound_lines()
  edit book = @fiber(fiber)
  if book.was_cancelled_in_step and book.is_waiting() and book.outcome != :got_permit {
    book.outcome = :cancelled
  }
}

fn Auditor.see_yield(edit self, app: AppId, fiber: FiberId) {
  expect @fiber(fiber).step is some(:yield)
  :running(core) = @move(fiber, :runnable) else panic("a fiber yielded with no core")
  @app(app).arrivals.push(Arrival { fiber })
  @switching = core
}

fn Auditor.see_exit(edit self, fiber: FiberId) {
  expect @fiber(fiber).step is some(:exit) and @fiber(fiber).holding == @switch_ticks
  _ = @fibers.swap_remove(fiber)
}

pub fn Auditor.can_cancel(self, fiber: FiberId) -> Bool {
  @fibers.get(fiber) is some(book) and book.step != :exit and not @cancelled.has(fiber)
}

fn Auditor.see_cancellation(edit self, fiber: FiberId) {
  expect @can_cancel(fiber)
  @cancelled.add(fiber)
  @fiber(fiber).was_cancelled_in_step = true
  book = @fiber(fiber)
  if @is_in_line(fiber) {
    expect @move(fiber, :runnable) is :blocked
    @see_outcome(fiber, book.wait().0, :cancelled)
    @semaphore(fiber.app, book.wait().0).line.retain(other => other != fiber)
    @app(fiber.app).arrivals.push(Arrival { fiber, is_from_outside: true })
  } else if book.step is some(:compute(_))
      or @app(fiber.app).waiters.has(fiber)
      or (@app(fiber.app).holder == fiber and not book.was_preempted_with_lock) {
    @app(fiber.app).waiters.retain(other => other != fiber)
    @fiber(fiber) = FiberBook {
      status: book.status,
      outcome: if book.is_waiting() { :cancelled } else { none },
      was_dropped: book.step is some(:spawn(_) | :signal(_)),
    }
  }
}

fn Auditor.see_gift(edit self, app: AppId, semaphore: Int, permits: Int) {
  expect @gifts.remove(0) == (app, semaphore, permits)
  @semaphore(app, semaphore).permits += permits
  @is_gift = true
}

fn Auditor.see_signal(edit self, app: AppId, fiber: FiberId, semaphore: Int) {
  expect @is_ending_section(fiber) and @fiber(fiber).step == :signal(semaphore)
  @fiber(fiber).signals += 1
  @semaphore(app, semaphore).permits += 1
  @is_gift = false
}

fn Auditor.see_line_joined(edit self, app: AppId, fiber: FiberId, semaphore: Int) {
  (awaited, limit) = @fiber(fiber).wait()
  expect awaited == semaphore and limit != 0 and @fiber(fiber).outcome is none
  expect @move(fiber, :blocked) is :running(_) and @semaphore(app, semaphore).permits == 0
  @semaphore(app, semaphore).line.push(fiber)
}

fn Auditor.see_permit_taken(edit self, fiber: FiberId, semaphore: Int) {
  @see_outcome(fiber, semaphore, :got_permit)
  edit book = @semaphore(fiber.app, semaphore)
  expect book.permits > 0
  book.permits -= 1
  if book.line.is_empty() {
    expect @is_ending_section(fiber)
    return
  }

  // It's first in line, and its limit hasn't run out but has been called off.
  expect book.line.remove(0) == fiber and @move(fiber, :runnable) is :blocked
  expect not @fiber(fiber).is_due_to_wake() and not @sleepers.has(fiber)
  @app(fiber.app).arrivals.push(Arrival { fiber, is_from_outside: @is_gift })
}

fn Auditor.see_timeout(edit self, fiber: FiberId, semaphore: Int) {
  @see_outcome(fiber, semaphore, :timed_out)
  expect @fiber(fiber).is_due_to_wake() and @semaphore(fiber.app, semaphore).permits == 0
  expect if @fiber(fiber).wait().1 == 0 { @is_ending_section(fiber) } else { @is_in_line(fiber) }
  @semaphore(fiber.app, semaphore).line.retain(other => other != fiber)
}

// A wait ends at most once.
fn Auditor.see_outcome(edit self, fiber: FiberId, semaphore: Int, outcome: Outcome) {
  expect @fiber(fiber).wait().0 == semaphore and @fiber(fiber).outcome is none
  @fiber(fiber).outcome = outcome
}

// Switching from one fiber to another never enters the kernel.
fn Auditor.expect_no_switch(self) { expect @switching is none }

// Until a section ends, nothing else gets the lock or touches the ready queue.
fn Auditor.expect_free_lock(self, app: AppId) { expect @app(app).holder is none }

// Nobody is in line while a permit is left, and the kernel has the limit of each that has one.
fn Auditor.expect_sound_lines(self) {
  for _, book in @semaphores {
    expect book.permits == 0 or book.line == []
    for fiber in book.line {
      expect @sleepers.has(fiber) == (@fiber(fiber).wait().1 is not none)
    }
  }
}

// If every fiber is waiting with no limit, returns them as a stuck run should list them.
pub fn Auditor.stuck_fibers(self) -> List<Waiting>? {
  if @fibers.any((fiber, _) => not @is_in_line(fiber) or @sleepers.has(fiber)) { return none }
  waiting = @fibers.map((fiber, book) => Waiting { fiber, semaphore: book.wait().0 })
  waiting.sorted_by(each => (Int(each.fiber.app), each.fiber.number))
}

// Checks the state that a tick ends in, counts that tick, and then checks the totals.
pub fn Auditor.end_tick(edit self, machine: Machine<Script>) {
  @expect_same_answers(machine)
  @expect_nothing_overdue()
  @expect_sound_lines()
  @expect_fair_shares()
  for app in @apps.keys() {
    @expect_context_for_each_core(app)
    @expect_all_told(app)
    @expect_progress(app)
  }

  @count_starving()
  @count_leads()
  @count_owed_time()
  @count_fiber_ticks()
  @now += 1

  @expect_no_starving()
  @expect_equal_time()
}

// What the machine says of itself matches its events.
fn Auditor.expect_same_answers(self, machine: Machine<Script>) {
  expect machine.now() == @now and machine.stats() == @stats
  for app, _ in @apps {
    granted = @granted(app)
    expect machine.granted_cores(app) == granted and machine.running_contexts(app) == granted
    expect machine.live_fibers(app) == @fibers.count((fiber, _) => fiber.app == app)
    for semaphore in semaphore_ids {
      book = @semaphores.get((app, semaphore)) else SemaphoreBook {}
      expect machine.permits(app, semaphore) == book.permits
      expect machine.waiters(app, semaphore) == book.line.size
    }
  }
}

// Each core that was taken has been given, each gift has been seen, and each wake has come.
fn Auditor.expect_nothing_overdue(self) {
  expect @loser is none and @gifts == [] and @next_to_wake() is none
}

// No app has more cores than it can use, and one is only short if none is free and no app has two
// more. If there are odd cores, it's not yet time to move one.
fn Auditor.expect_fair_shares(self) {
  most = @most_granted()
  for app, _ in @apps {
    expect @granted(app) <= @runnable(app)
    if @is_short(app) { expect @owners.size == @cores and @granted(app) >= most - 1 }
  }

  if @next_to_gain().first() is some(poor) and @granted(poor) < most {
    expect @next_to_lose().any(rich => not @may_take(poor, rich, most))
  }
}

fn Auditor.expect_context_for_each_core(self, app: AppId) {
  expect @contexts.count((_, owner) => owner == app) == @granted(app)
}

// An app that has a core has heard all of its news.
fn Auditor.expect_all_told(self, app: AppId) { expect @app(app).untold == [] or @granted(app) == 0 }

// No fiber is left frozen by an upcall. If the app has cores, its lock's holder is on one, or else
// they all have fibers and nothing is waiting for the lock.
fn Auditor.expect_progress(self, app: AppId) {
  expect @app(app).frozen == 0
  if @granted(app) == 0 { return }
  if @app(app).holder is some(holder) {
    expect @fibers.get(holder)?.status is some(:running(_))
    return
  }

  running = @fibers.count((fiber, book) => fiber.app == app and book.status is :running(_))
  expect running == @granted(app) and @next_to_lock(app) is none

  // Only a fiber that was spawned, given a permit or cancelled from outside may still be on its way
  // to the queue.
  for arrival in @app(app).arrivals {
    expect @fiber(arrival.fiber).step is none or arrival.is_from_outside
  }
}

// An app with no core waits at most a quantum for each other app.
fn Auditor.expect_no_starving(self) {
  for _, book in @apps { expect book.starved_for <= (@apps.size - 1) * @quantum }
}

// No app that's short of cores pulls ahead of another.
fn Auditor.expect_equal_time(self) {
  for _, lead in @leads { expect lead <= 2 * @quantum }
}

fn Auditor.count_starving(edit self) {
  for app in @apps.keys() {
    is_starving = @granted(app) == 0 and @runnable(app) > 0
    @app(app).starved_for = if is_starving { @app(app).starved_for + 1 } else { 0 }
  }
}

fn Auditor.count_leads(edit self) {
  short = @apps.keys().filter(app => @is_short(app))
  var leads = Map<(AppId, AppId), Int>()
  for app in short {
    for other in short {
      lead = (@leads.get((app, other)) else 0) + @granted(app) - @granted(other)
      leads[(app, other)] = max(lead, 0)
    }
  }

  @leads = leads
}

// A stretch in which an app is short can end in the middle of a tick.
fn Auditor.end_stretch_unless_short(edit self, app: AppId) {
  if not @is_short(app) { @leads.retain((pair, _) => pair.0 != app and pair.1 != app) }
}

// If some apps have more cores than one that wants another, each of those is repaid a tick. If one
// was owed nothing, the others that have or want such a core are owed a tick more, up to a quantum.
fn Auditor.count_owed_time(edit self) {
  poor = @next_to_gain().first() else return
  most = @most_granted()
  if most == @granted(poor) or @cores == 1 { return }

  is_unearned = @app(@next_to_lose()[0]).owed == 0
  for app in @apps.keys() {
    has_odd_core = @granted(app) == most
    earns = is_unearned and (has_odd_core or @wants_core(app))
    @app(app).owed = min(@app(app).owed + Int(earns) - Int(has_odd_core), @quantum)
  }
}

fn Auditor.count_fiber_ticks(edit self) {
  for fiber in @fibers.keys() {
    is_holder = @app(fiber.app).holder == fiber
    edit book = @fiber(fiber)
    if book.status is :blocked { book.blocked += 1 }
    if book.status is :running(_) {
      book.running += 1
      book.holding += Int(is_holder)
    }
  }
}

// Of the apps that want a core and have the fewest, those that are owed the most.
fn Auditor.next_to_gain(self) -> List<AppId> {
  lowest(@apps.keys().filter(app => @wants_core(app)), app => (@granted(app), -@app(app).owed))
}

// Of the apps that have the most cores, those that are owed the least.
fn Auditor.next_to_lose(self) -> List<AppId> {
  lowest(@apps.keys(), app => (-@granted(app), @app(app).owed))
}

fn lowest(apps: [AppId], rank: fn(AppId) -> (Int, Int)) -> List<AppId> {
  least = apps.map(app => rank(app)).min()
  apps.filter(app => rank(app) == least)
}

// The loser must have two more cores than the taker. Or else it has one more, has had no new core
// for a quantum, and is owed no more than the taker.
fn Auditor.may_take(self, taker: AppId, loser: AppId, loser_cores: Int) -> Bool {
  gap = loser_cores - @granted(taker)
  gap >= 2
    or (gap == 1
      and @now - @app(loser).gained_at >= @quantum
      and @app(loser).owed <= @app(taker).owed)
}

fn Auditor.wants_core(self, app: AppId) -> Bool { @granted(app) < @app(app).wanted }

fn count(edit stats: Stats, kind: EventKind) {
  stats.upcalls += Int(kind is :upcall(_))
  stats.kernel_calls += Int(kind is :requested(_) | :released(_) | :blocked(_))
  stats.kernel_calls += Int(kind is :set_limit(_, _) | :called_off(_))
  stats.preemptions += Int(kind is :preempted(_))
  stats.wakes += Int(kind is :woke(_))
  stats.switches += Int(kind is :dispatched(_, _))
  stats.recoveries += Int(kind is :recovered(_, _))
}

// Within a tick the kernel acts first, and then the fibers, lowest core first.
fn Auditor.expect_next_to_act(self, fiber: FiberId) {
  expect @next_to_wake() is none
  for app, _ in @apps { @expect_all_told(app) }

  due = @fibers.filter_map((id, book) => {
    if book.status is :running(core) and book.is_done(@switch_ticks) { (core, id) } else { none }
  })

  expect due.min_by(((core, _)) => core)?.1 == fiber
}

fn Auditor.next_to_wake(self) -> FiberId? {
  @sleepers.first_where(fiber => @fiber(fiber).is_due_to_wake())
}

fn Auditor.next_to_lock(self, app: AppId) -> FiberId? {
  @app(app).waiters.first_where(fiber => @fiber(fiber).status is :running(_))
}

// Returns the status that the fiber had.
fn Auditor.move(edit self, fiber: FiberId, to: Status) -> Status {
  replace(edit @fiber(fiber).status, to)
}

fn Auditor.granted(self, app: AppId) -> Int { @owners.count((_, owner) => owner == app) }

fn Auditor.most_granted(self) -> Int { @apps.map((app, _) => @granted(app)).max() else 0 }

fn Auditor.runnable(self, app: AppId) -> Int {
  @fibers.count((fiber, book) => fiber.app == app and book.status is not :blocked)
}

fn Auditor.is_short(self, app: AppId) -> Bool { @granted(app) < @runnable(app) }

fn Auditor.is_busy(self, core: Core) -> Bool {
  @fibers.any((_, book) => book.status == :running(core))
}

fn Auditor.is_ending_section(self, fiber: FiberId) -> Bool {
  @app(fiber.app).holder == fiber and @fiber(fiber).holding == @switch_ticks
}

fn Auditor.is_in_line(self, fiber: FiberId) -> Bool {
  @semaphores.any((_, book) => book.line.has(fiber))
}

fn Auditor.semaphore(edit self, app: AppId, semaphore: Int) -> edit SemaphoreBook {
  @semaphores.get_or_insert((app, semaphore), SemaphoreBook {})
}

fn Auditor.app(self, app: AppId) -> edit AppBook { @apps.get(app) else panic("no such app") }

fn Auditor.fiber(self, fiber: FiberId) -> edit FiberBook {
  @fibers.get(fiber) else panic("no such fiber")
}
