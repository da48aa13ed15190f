// The kernel: it grants cores, serves blocking calls and time limits, and tells each app what
// happened by upcalls. It knows nothing of an app's ready queue, its lock or its semaphores.

import ./allocator { Allocator, Move }
import ./cores { Cores }
import ./events { Notice, Upcall, blocks, gains, is_for, losses, preemptions, wakes }
import ./ids {
  AppId, Context, Core, CoreCount, Deadline, FiberId, LimitId, Ticks, Time, deadline, earlier,
}
import ./limits { Limit, Limits }
import ./world { World }

type BlockedCall { ends: Deadline, number: Int, fiber: FiberId }

pub type Kernel {
  pub readonly cores: Cores,
  allocator: Allocator,
  // By app: what it hasn't been told yet.
  pending: List<List<Notice>> = [],
  // The apps that may have pending notices.
  uninformed: Deque<AppId> = Deque(),
  calls: Heap<BlockedCall> = Heap(),
  limits: Limits = Limits.new(),
  // Numbers the calls and the limits together.
  calls_made: Int = 0,
}

pub fn Kernel.new(cores: CoreCount, quantum: Ticks) -> Kernel {
  claim result.is_valid() and result.app_count() == 0 and result.cores.grants.size == cores
  claim every core: Core { result.owner(core) is none }
  claim every id: LimitId { result.limit(id) is none }

  Kernel { cores: Cores.new(cores), allocator: Allocator.new(cores, quantum) }
}

internal fn Kernel.add_app(edit self) -> AppId {
  proved require @is_valid()
  claim @is_valid() and Int(result) == (old self).app_count() and @app_count() == Int(result) + 1
  claim @untold(result) == [] and @demand(result) == 0
  claim every core: Core {
    @owner(core) == (old self).owner(core) and @owner(core) != result
  }

  claim every fiber: FiberId { fiber.app != result or @asleep(fiber) == 0 }
  claim every id: LimitId { @limit(id)?.fiber.app != result }
  claim every app: AppId {
    @untold(app) == (old self).untold(app) and @demand(app) == (old self).demand(app)
  }

  @pending.push([])
  @allocator.add_app()
}

// A system call: the app can use this many cores in all.
internal fn Kernel.request(edit self, edit world: World, app: AppId, wanted: Size) {
  proved require @controls(world) and @has_app(app)
  claim @controls(world) and @only_served(old self, app)
  claim @demand(app) == max((old self).demand(app), wanted)

  world.record(app, :requested(wanted))
  @allocator.request(app, wanted, world.now)
}

// A system call: the context on this core has nothing to run. Returns how many cores its app keeps.
internal fn Kernel.release(edit self, edit world: World, core: Core) -> Size {
  proved require @controls(world) and world.processors.fiber(core) is none
  proved require @owner(core) is some(app) and @untold(app) == []
  claim @controls(world) and @app_count() == (old self).app_count()
  claim (old self).owner(core) is some(app)
    and @only_served(old self, app)
    and @demand(app) == result
  claim every other: Core {
    @owner(other) == if other == core { none } else { (old self).owner(other) }
  }

  grant = @cores.revoke(core)
  world.record(grant.app, :released(core))
  world.record(grant.app, :recycled(grant.context))
  @allocator.release(grant.app, core, world.now)
  @allocator.cores_of(grant.app).size
}

// A system call: the fiber on this core blocks. Its app keeps the core, and gets an upcall on it.
internal fn Kernel.block(edit self, edit world: World, core: Core, ticks: Ticks) -> Upcall {
  proved require @controls(world)
  proved require world.processors.fiber(core) is some(fiber) and @untold(fiber.app) == []
  claim @controls(world)
    and @app_count() == (old self).app_count()
    and @only_served(old self, result.app)
  claim world.processors.only_changed(old world.processors, core)
  claim result.core == core and @is_fresh(old self, world, result)
  claim @demand(result.app) == (old self).demand(result.app)
  claim every other: Core { @owner(other) == (old self).owner(other) }
  claim (old world).processors.fiber(core) is some(fiber)
    and result.app == fiber.app
    and result.notices == [:blocked(fiber)]
    and every other: FiberId {
      @asleep(other) == (old self).asleep(other) + Int(other == fiber)
    }

  registers = world.processors.halt(core, world.now) else never
  fiber = registers.fiber
  @calls_made += 1
  @calls.push(
    BlockedCall { ends: deadline(world.now, ticks), number: @calls_made, fiber },
    ends_first,
  )
  world.record(fiber.app, :blocked(fiber))
  @post(fiber.app, :blocked(fiber))
  @upcall_in_place(edit world, core)
}

// A system call: wakes a fiber after this long, unless it's called off.
internal fn Kernel.set_limit(
  edit self,
  edit world: World,
  fiber: FiberId,
  ticks: Ticks,
) -> LimitId {
  proved require @controls(world) and @has_app(fiber.app)
  claim @controls(world) and @only_served(old self, fiber.app)
  claim (old self).limit(result) is none and @keeps_limits(old self, result)
  claim @limit(result) is some(limit) and limit.fiber == fiber and limit.ends == world.now + ticks

  @calls_made += 1
  world.record(fiber.app, :set_limit(fiber, ticks))
  @limits.add(Limit { ends: deadline(world.now, ticks), number: @calls_made, fiber })
}

// A system call: forgets a limit that hasn't run out.
internal fn Kernel.call_off(edit self, edit world: World, id: LimitId) {
  proved require @controls(world) and @limit(id) is not none
  claim @controls(world) and @limit(id) is none and @keeps_limits(old self, id)
  claim (old self).limit(id) is some(limit) and @only_served(old self, limit.fiber.app)

  fiber = @limits.remove(id).fiber
  world.record(fiber.app, :called_off(fiber))
}

// Returns the fiber of one limit that has run out. That limit becomes a blocking call that's due,
// so it wakes the fiber in its turn among the others. Call this until it returns none whenever the
// clock has moved.
internal fn Kernel.expire_limit(edit self, now: Time) -> FiberId? {
  proved require @is_valid()
  claim @is_valid()
  claim if result is some(fiber) {
    @has_app(fiber.app) and @has_expired(old self, fiber, now)
  } else {
    identical(self, old self) and @limits_outlast(now)
  }

  (id, first_ends) = try @limits.first()
  if first_ends > u64(now) { return none }
  Limit { ends, number, fiber } = @limits.remove(id)
  @calls.push(BlockedCall { ends, number, fiber }, ends_first)
  fiber
}

// Returns when the kernel next has work to do, once `next_upcall` has returned none.
internal fn Kernel.next_deadline(self) -> Deadline? {
  proved require @is_valid()
  claim if result is none {
    (every fiber: FiberId { @asleep(fiber) == 0 }) and every id: LimitId { @limit(id) is none }
  }

  claim every id: LimitId {
    if @limit(id) is some(limit) { result is some(next) and next <= limit.ends }
  }

  claim if result is not none {
    (any fiber: FiberId { @asleep(fiber) > 0 })
      or (any id: LimitId { @limit(id) is not none })
      or @owner(0) is not none
      or not @is_fair()
  }

  prove if @calls.peek() is some(call) { @asleep(call.fiber) > 0 }
  earlier(earlier(@calls.peek()?.ends, @limits.first()?.1), @allocator.next_deadline())
}

// Does the work that's due, as far as its next upcall. Call this until it returns none before any
// fiber runs, since until then an app may be wrong about which of its fibers are running.
internal fn Kernel.next_upcall(edit self, edit world: World) -> Upcall? {
  proved require @controls(world)
  claim @controls(world) and @app_count() == (old self).app_count()
  claim @has_reported(world, old self, old world, result)
  claim ends_with_interruption(result, old world)
  claim if result is some(upcall) {
    @is_fresh(old self, world, upcall)
  } else {
    @is_quiet(world.now)
  }

  @wake_fibers(edit world)

  // Moves come first, because a new core carries its app's notices without interrupting another.
  @move_core(edit world) else @interrupt(edit world)
}

// Takes over one core of the next app that has notices, in order to tell it.
fn Kernel.interrupt(edit self, edit world: World) -> Upcall? {
  proved require @controls(world)
  claim @controls(world) and @app_count() == (old self).app_count()
  claim @has_reported(world, old self, old world, result)
  claim ends_with_interruption(result, old world)
  claim if result is some(upcall) { @is_fresh(old self, world, upcall) } else { @has_told_all() }

  while @uninformed.pop_front() is some(app) {
    invariant @is_valid()

    if @pending[Int(app)].is_empty() { continue }

    // An app with no core is told when it next gets one.
    core = @allocator.cores_of(app).last() else continue
    @preempt(edit world, core)
    return @upcall_in_place(edit world, core)
  }

  none
}

fn Kernel.wake_fibers(edit self, edit world: World) {
  proved require @controls(world)
  claim @controls(world) and @app_count() == (old self).app_count()
  claim @has_reported(world, old self, old world, none)
  claim if @calls.peek() is some(call) { call.ends > world.now }

  while @calls.peek()?.ends is some(ends) and ends <= u64(world.now) {
    invariant @controls(world) and @app_count() == (old self).app_count()
    invariant @has_reported(world, old self, old world, none)
    decreases @calls.size

    call = @calls.pop(ends_first) else never
    app = call.fiber.app
    world.record(app, :woke(call.fiber))
    @post(app, :woke(call.fiber))

    // The app can't ask for a core to run this fiber, since it may have no core to ask from.
    @allocator.request(app, @allocator.cores_of(app).size + 1, world.now)
  }
}

// Moves one core to another app, if a move is due.
fn Kernel.move_core(edit self, edit world: World) -> Upcall? {
  proved require @controls(world)
  claim @controls(world) and @app_count() == (old self).app_count()
  claim @has_reported(world, old self, old world, result)
  claim ends_with_interruption(result, old world)
  claim if result is some(upcall) {
    @is_fresh(old self, world, upcall)
  } else {
    identical(self, old self)
      and @allocator.is_fair()
      and if @allocator.next_deadline() is some(next) { next > world.now }
  }

  Move { core, from, to } = try @allocator.next_move(world.now)
  if from is some(loser) {
    @preempt(edit world, core)
    grant = @cores.revoke(core)
    world.record(loser, :revoked(core))
    world.record(loser, :recycled(grant.context))
    @post(loser, :lost_core(core))
  }

  prove @reported_cores(old self, none)
  spec freed = self
  context = @cores.grant(core, to)
  world.record(to, :granted(core))
  @post(to, :gained_core(core))
  prove @reported_cores(freed, none)
  prove @reported_cores(old self, none)
  @deliver(edit world, to, core, context)
}

// Halts a core. If its context was between fibers, there's nothing to tell the app.
fn Kernel.preempt(edit self, edit world: World, core: Core) {
  proved require @has_notices()
    and core < world.processors.fibers.size
    and world.processors.is_on_time(world.now)
  proved require if world.processors.fiber(core) is some(fiber) { @has_app(fiber.app) }
  claim @has_notices() and @forgets_no_app(old self)
  claim world.processors.only_changed(old world.processors, core)
  claim world.processors.fiber(core) is none and world.processors.ends(core) is none
  claim @reported_fibers(world, old self, old world, none) and @reported_cores(old self, none)
  claim if (old world).processors.fiber(core) is some(fiber) {
    @untold(fiber.app).last() is some(:preempted(saved)) and saved.fiber == fiber
  }

  registers = world.processors.halt(core, world.now) else return
  world.record(registers.fiber.app, :preempted(registers.fiber))
  @post(registers.fiber.app, :preempted(registers))
}

// Makes an upcall on a halted core that its app keeps.
fn Kernel.upcall_in_place(edit self, edit world: World, core: Core) -> Upcall {
  proved require @has_notices()
    and @owner(core) is some(app)
    and @has_app(app)
    and @allocator.has_app(app)

  stopped = @cores.grants[core] else never
  context = @cores.refresh(core)
  world.record(stopped.app, :recycled(stopped.context))
  @deliver(edit world, stopped.app, core, context)
}

fn Kernel.post(edit self, app: AppId, notice: Notice) {
  proved require @has_notices() and @has_app(app) and is_for(notice, app)
  claim @has_notices() and @forgets_no_app(old self)
  claim @untold(app) == (old self).untold(app) + [notice]
  claim every other: AppId { other == app or @untold(other) == (old self).untold(other) }

  edit notices = @pending[Int(app)]
  if notices.is_empty() { @uninformed.push_back(app) }
  notices.push(notice)
}

fn Kernel.deliver(
  edit self,
  edit world: World,
  app: AppId,
  core: Core,
  context: Context,
) -> Upcall {
  proved require @has_notices() and @has_app(app) and @allocator.has_app(app)
  claim @has_notices() and @forgets_no_app(old self) and @untold(app) == []
  claim result.app == app and result.core == core and result.context == context
  claim result.granted == @allocator.held(app)
  claim every other: AppId { @news(other, result) == (old self).untold(other) }

  notices = replace(edit @pending[Int(app)], [])
  upcall = Upcall { app, core, context, granted: @allocator.cores_of(app).size, notices }
  world.record(app, :upcall(upcall))
  upcall
}

fn ends_first(a: BlockedCall, b: BlockedCall) -> Bool { (a.ends, a.number) < (b.ends, b.number) }

pub spec fn Kernel.app_count(self) -> Int { @pending.size }

pub spec fn Kernel.has_app(self, app: AppId) -> Bool { Int(app) < @pending.size }

pub spec fn Kernel.owner(self, core: Core) -> AppId? {
  if core < @cores.grants.size { @cores.grants[core]?.app } else { none }
}

pub spec fn Kernel.allocated_cores(self, app: AppId) -> Int { @allocator.held(app) }

pub spec fn Kernel.demand(self, app: AppId) -> Int { @allocator.demand(app) }

// Whether one app is owed at most a quantum less than another, apart from the time that the other
// was already owed as it became short.
pub spec fn Kernel.has_small_lead(self, app: AppId, other: AppId, now: Int) -> Bool {
  @allocator.lead(app, other, now) <= @allocator.quantum + @allocator.carried(other)
}

// How many of the blocking calls under way are a fiber's.
pub spec fn Kernel.asleep(self, fiber: FiberId) -> Int {
  @calls.items().count(call => call.fiber == fiber)
}

pub spec fn Kernel.limit(self, id: LimitId) -> Limit? { @limits.get(id) }

// Whether every limit has yet to run out.
pub spec fn Kernel.limits_outlast(self, now: Int) -> Bool {
  every id: LimitId {
    if @limit(id) is some(limit) { limit.ends > now }
  }
}

// Whether all the limits but one are as they were.
pub spec fn Kernel.keeps_limits(self, before: Kernel, id: LimitId) -> Bool {
  every other: LimitId { other == id or @limit(other) == before.limit(other) }
}

// Whether nothing has changed but the calls and the limits.
pub spec fn Kernel.only_expired(self, before: Kernel) -> Bool {
  identical(self, Kernel { ..before, calls: @calls, limits: @limits })
}

// Whether a limit of a fiber's that had run out has become a blocking call.
pub spec fn Kernel.has_expired(self, before: Kernel, fiber: FiberId, now: Int) -> Bool {
  @only_expired(before)
    and (every other: FiberId { @asleep(other) == before.asleep(other) + Int(other == fiber) })
    and any id: LimitId {
      before.limit(id) is some(limit)
        and limit.fiber == fiber
        and limit.ends <= now
        and @limit(id) is none
        and @keeps_limits(before, id)
    }
}

pub spec fn Kernel.untold(self, app: AppId) -> [Notice] {
  if Int(app) < @pending.size { @pending[Int(app)] } else { [] }
}

// What an app has yet to act on, while an upcall may be on its way.
pub spec fn Kernel.news(self, app: AppId, upcall: Upcall?) -> [Notice] {
  if upcall is some(sent) and sent.app == app { sent.notices } else { @untold(app) }
}

// Whether each wake, preemption and change of cores since `before` has added exactly one notice,
// no notice has been lost or made up, and only the upcall's core has been disturbed.
pub spec fn Kernel.has_reported(
  self,
  world: World,
  before: Kernel,
  was: World,
  upcall: Upcall?,
) -> Bool {
  @reported_fibers(world, before, was, upcall)
    and @reported_cores(before, upcall)
    and identical(@limits, before.limits)
    and (every app: AppId { @demand(app) >= before.demand(app) })
    and every core: Core {
      upcall?.core == core
        or (@owner(core) == before.owner(core)
          and world.processors.fiber(core) == was.processors.fiber(core)
          and world.processors.ends(core) == was.processors.ends(core))
    }
}

spec fn Kernel.reported_fibers(
  self,
  world: World,
  before: Kernel,
  was: World,
  upcall: Upcall?,
) -> Bool {
  every fiber: FiberId {
    (news, old_news) = (@news(fiber.app, upcall), before.untold(fiber.app))
    woken = before.asleep(fiber) - @asleep(fiber)
    halted = was.processors.copies(fiber) - world.processors.copies(fiber)
    wakes(news, fiber) == wakes(old_news, fiber) + woken
      and preemptions(news, fiber) == preemptions(old_news, fiber) + halted
      and blocks(news, fiber) == blocks(old_news, fiber)
  }
}

spec fn Kernel.reported_cores(self, before: Kernel, upcall: Upcall?) -> Bool {
  every app: AppId {
    every core: Core {
      (news, old_news) = (@news(app, upcall), before.untold(app))
      (had, has) = (before.owner(core) == app, @owner(core) == app)
      gains(news, core) == gains(old_news, core) + Int(has and not had)
        and losses(news, core) == losses(old_news, core) + Int(had and not has)
    }
  }
}

// Whether an upcall that took its core from one of its app's own fibers says so in its last notice.
spec fn ends_with_interruption(upcall: Upcall?, was: World) -> Bool {
  if upcall is some(sent)
      and was.processors.fiber(sent.core) is some(fiber)
      and fiber.app == sent.app {
    sent.notices.last() is some(:preempted(saved)) and saved.fiber == fiber
  }
}

// Whether an upcall has a halted core of its app's, a context that wasn't running, and all the
// news.
pub spec fn Kernel.is_fresh(self, before: Kernel, world: World, upcall: Upcall) -> Bool {
  @can_start(world, upcall)
    and @cores.grants[upcall.core]?.context == upcall.context
    and before.cores.seats.get(upcall.context) is some(none)
    and upcall.granted == @cores.granted_cores(upcall.app)
}

pub spec fn Kernel.can_start(self, world: World, upcall: Upcall) -> Bool {
  @owner(upcall.core) == upcall.app
    and @has_app(upcall.app)
    and world.processors.fiber(upcall.core) is none
    and world.processors.ends(upcall.core) is none
    and @untold(upcall.app) == []
    and (every notice in upcall.notices { is_for(notice, upcall.app) })
    and upcall.granted <= @demand(upcall.app)
}

// Whether the kernel has nothing left to do at this time.
pub spec fn Kernel.is_quiet(self, now: Int) -> Bool {
  @is_valid()
    and @has_told_all()
    and @is_fair()
    and if @next_deadline() is some(next) { next > now }
}

pub spec fn Kernel.is_fair(self) -> Bool { @allocator.is_fair() }

// Whether every app that has a core has been told everything.
pub spec fn Kernel.has_told_all(self) -> Bool {
  every core: Core {
    if @owner(core) is some(app) { @untold(app) == [] }
  }
}

// Whether the other apps are as they were, and nobody has any more to be told.
pub spec fn Kernel.only_served(self, before: Kernel, app: AppId) -> Bool {
  @cores.grants.size == before.cores.grants.size
    and @app_count() == before.app_count()
    and (every other: AppId {
      @untold(other) == before.untold(other)
        and (other == app or @demand(other) == before.demand(other))
    })
    and (every fiber: FiberId { fiber.app == app or @asleep(fiber) == before.asleep(fiber) })
    and (every id: LimitId {
      @limit(id) == before.limit(id)
        or ((@limit(id)?.fiber.app else app) == app
          and (before.limit(id)?.fiber.app else app) == app)
    })
    and every core: Core {
      @owner(core) == before.owner(core) or (before.owner(core) == app and @owner(core) is none)
    }
}

// Whether the kernel is valid, and each core only executes a fiber of the app that it's granted to.
pub spec fn Kernel.controls(self, world: World) -> Bool {
  @is_valid()
    and world.processors.fibers.size == @cores.grants.size
    and world.processors.is_on_time(world.now)
    and @allocator.is_on_time(world.now)
    and @limits_outlast(world.now)
    and every core: Core {
      if world.processors.fiber(core) is some(fiber) { @owner(core) == fiber.app }
    }
}

pub spec fn Kernel.is_valid(self) -> Bool {
  @has_tables()
    and @has_notices()
    and (every app: AppId { @allocator.held(app) == 0 or @will_be_told(app) })
    // A block is reported at once, and an app with a wake to hear of is in line for a core.
    and every fiber: FiberId {
      blocks(@untold(fiber.app), fiber) == 0
        and (wakes(@untold(fiber.app), fiber) == 0 or @demand(fiber.app) > 0)
    }
}

// Whether the allocator's lists have just the cores that are granted, and all is for known apps.
spec fn Kernel.has_tables(self) -> Bool {
  @allocator.is_valid()
    and @allocator.app_count() == @pending.size
    and @allocator.owners.size == @cores.grants.size
    and (every core, grant in @cores.grants { grant?.app == @allocator.owners[core] })
    and (every app: AppId {
      @allocator.held(app) == @cores.grants.count(grant => grant?.app == app)
    })
    and (every id: LimitId {
      if @limit(id) is some(limit) { @has_app(limit.fiber.app) }
    })
    and every call in @calls.items() { @has_app(call.fiber.app) }
}

spec fn Kernel.has_notices(self) -> Bool {
  (every app in @uninformed.items() { @has_app(app) }) and every app: AppId {
    every notice in @untold(app) { is_for(notice, app) }
  }
}

// Whether an app has no notices, or else is listed as having some.
spec fn Kernel.will_be_told(self, app: AppId) -> Bool {
  @untold(app) == [] or @uninformed.items().has(app)
}

// Whether every app that was going to be told its notices still is.
spec fn Kernel.forgets_no_app(self, before: Kernel) -> Bool {
  @app_count() == before.app_count() and every app: AppId {
    if before.will_be_told(app) { @will_be_told(app) }
  }
}

pub proof fn Kernel.find_core(self, app: AppId) {
  claim @cores.granted_cores(app) == 0 or any core: Core { @owner(core) == app }
}

pub proof fn Kernel.lead_is_small(self, world: World, app: AppId, other: AppId) {
  require @controls(world) and @cores.grants.size > 1
  require @allocated_cores(app) < @demand(app) and @allocated_cores(other) < @demand(other)
  claim @has_small_lead(app, other, world.now)

  @allocator.lead_is_small(app, other, world.now)
}
