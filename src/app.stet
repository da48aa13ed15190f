// An app's runtime: it handles upcalls, carries out its fibers' steps, and keeps its cores busy.
//
// Its proofs keep `App.agrees` true, which app/agreement.stet defines. A helper that mustn't call
// the kernel gets it as a ProofOnly, which only claims can read.

part app/agreement, app/cancel, app/waits

import ./events { Notice, Upcall, blocks, counts_after, is_for, losses, preemptions, wakes }
import ./idle { IdleCores }
import ./ids {
  AppId, Core, CoreCount, Deadline, FiberId, Gift, Handle, LimitId, SemaphoreId, Slot, Ticks, Time,
  deadline, fiber_id,
}
import ./kernel { Kernel }
import ./processors { Processors, Registers }
import ./scheduler { Ending, Place, Scheduler }
import ./semaphores { Semaphores }
import ./turns { Outcome, Step, Turn, Waiting }
import ./world { World }

// Work that's done with the scheduler's lock held. Its effect comes as it ends.
type Section { ticks: Ticks, effect: Effect }

type Effect =
  | nothing
  | spawn(Handle)
  | wait(SemaphoreId, Time?)
  // Takes a permit if there is one, but never joins the line.
  | cancelled_wait(SemaphoreId)
  | signal(SemaphoreId)
  | yield
  | exit

type Fiber {
  // The rest of its id is its app and its slot.
  number: Size,
  state: Handle,
  // What remains of a step that was preempted, until the fiber runs again.
  ticks_left: Time = 0,
  // The section that it's in, or is waiting to begin.
  section: Section? = none,
  standing: Standing = :active,
  // The rest are about its latest step. Its next turn is told the first two.
  outcome: Outcome? = none,
  was_dropped: Bool = false,
  was_recovered: Bool = false,
}

fn Fiber.forget_step(edit self) {
  @outcome = none
  @was_dropped = false
  @was_recovered = false
  if @standing is :stopping { @standing = :cleaning_up }
}

pub type App {
  pub readonly id: AppId,
  pub readonly machine_cores: CoreCount,
  switch_ticks: Ticks,
  pub readonly scheduler: Scheduler = Scheduler.new(),
  pub readonly semaphores: Semaphores = Semaphores.new(),
  // By slot.
  fibers: List<Fiber?> = [],
  spawned: Size = 0,
  pub readonly live_fibers: Size = 0,
  // The cores whose contexts have no fiber, and are waiting for the lock in order to get one.
  idle: IdleCores = IdleCores.new(),
  // The kernel knows that the app can use at least this many cores.
  asked: Size = 0,
}
  // Until a section ends, nothing else gets the lock or touches the ready queue.
  claim every method except [end_section, unlock, fiber] {
    @scheduler.keeps_section(old @scheduler)
  }
  // Nothing but a wait, a signal, a gift, a timeout or a cancellation changes a semaphore.
  claim every method except [
    give_permits,
    end_section,
    begin_wait,
    set_limit,
    signal,
    leave_line,
    time_out,
    cancel,
    unlock,
    fiber,
  ] { identical(@semaphores, old @semaphores) }
  // Only `cancel` makes a fiber cancelled, and it stays so until it exits.
  claim every method except [cancel, end_section, unlock, fiber] { @keeps_cancellations(old self) }

pub fn App.new(id: AppId, machine_cores: CoreCount, switch_ticks: Ticks) -> App {
  App { id, machine_cores, switch_ticks }
}

// Adds a fiber from outside the app, which may have no core to run its scheduler on.
internal fn App.spawn(edit self, edit kernel: Kernel, edit world: World, state: Handle) -> FiberId {
  proved require kernel.controls(world) and @is_settled(kernel, world.processors)
  claim kernel.controls(world) and @is_settled(kernel, world.processors)
  claim kernel.only_served(old kernel, @id)
  claim @live_fibers == old @live_fibers + 1

  id = @add_fiber(edit world, state, proof_only(kernel))
  @ask_for_cores(edit kernel, edit world)
  id
}

internal fn App.handle_upcall(edit self, edit kernel: Kernel, edit world: World, upcall: Upcall) {
  proved require kernel.controls(world) and kernel.can_start(world, upcall) and upcall.app == @id
  proved require @agrees(kernel, world.processors, upcall.notices, upcall.core)
  claim kernel.controls(world) and @is_settled(kernel, world.processors)
  claim kernel.only_served(old kernel, @id) and world.processors.only_ran(old world.processors, @id)

  // The fibers that it's told of go to the ready queue at once, unless the lock is held.
  claim old @scheduler.holder is not none or @scheduler.inbox_size() == 0

  // If it is, the upcall doesn't leave a fiber that it interrupted waiting on an idle core.
  claim gave_core_back(upcall, old @scheduler.holder, world.processors)

  var is_core_taken = false
  for at, notice in upcall.notices {
    invariant kernel.controls(world) and world.processors.only_ran(old world.processors, @id)
    invariant @agrees(kernel, world.processors, upcall.notices[at..], upcall.core)
    invariant @scheduler.keeps_section(old @scheduler)
      and @scheduler.holder == old @scheduler.holder
    invariant if world.processors.fiber(upcall.core) is some(fiber) {
      is_core_taken and (@scheduler.holder == fiber.slot or at == upcall.notices.size)
    } else {
      not is_core_taken
    }

    invariant at < upcall.notices.size
      or gave_core_back(upcall, @scheduler.holder, world.processors)

    // If the upcall interrupted a fiber on its core, that's its last notice.
    may_have_core = not is_core_taken and at == upcall.notices.size - 1
    rest: ProofOnly<List<Notice>> = proof_only(upcall.notices[at + 1..])
    if @act_on(edit world, upcall, notice, may_have_core, proof_only(kernel), rest) {
      is_core_taken = true
    }
  }

  // The upcall may have replaced an idle context.
  @idle.remove(upcall.core)
  if not is_core_taken { @idle.push(upcall.core) }
  @schedule(edit kernel, edit world)
}

// Returns true if the notice put a fiber on the upcall's core. `rest` is the later notices.
fn App.act_on(
  edit self,
  edit world: World,
  upcall: Upcall,
  notice: Notice,
  may_have_core: Bool,
  kernel: ProofOnly<Kernel>,
  rest: ProofOnly<List<Notice>>,
) -> Bool {
  proved require kernel.controls(world) and kernel.owner(upcall.core) == @id
  proved require is_for(notice, @id) and upcall.granted <= kernel.demand(@id)
  proved require @agrees(kernel, world.processors, [notice] + rest, upcall.core)
  proved require if world.processors.fiber(upcall.core) is some(fiber) {
    @scheduler.holder == fiber.slot and not may_have_core
  }

  claim kernel.controls(world) and world.processors.only_ran(old world.processors, @id)
  claim @agrees(kernel, world.processors, rest, upcall.core)
  claim @scheduler.holder == old @scheduler.holder
  claim if notice is :woke(fiber) {
    (old self).place(fiber) is :blocked and @place(fiber) is :arriving
  }

  claim if notice is :preempted(saved) and @scheduler.holder == saved.fiber.slot {
    result
      and world.processors.fiber(upcall.core) == saved.fiber
      and world.processors.ends(upcall.core) == deadline(world.now, saved.ticks_left)
  } else if notice is :preempted(saved) and may_have_core and @scheduler.holder is not none {
    result and world.processors.fiber(upcall.core) == saved.fiber
  } else {
    not result and identical(world.processors, old world.processors)
  }

  proof {
    counts_after(notice, rest)
    if notice is :preempted(saved) {
      prove preemptions([notice] + rest, saved.fiber) > 0
      prove @place(saved.fiber) is :running(_) and world.processors.copies(saved.fiber) == 0
      world.processors.find_copies(saved.fiber)
    }

    if notice is :blocked(fiber) {
      prove blocks([notice] + rest, fiber) > 0
      prove @place(fiber) is :running(_) and world.processors.copies(fiber) == 0
      world.processors.find_copies(fiber)
    }

    if notice is :woke(fiber) {
      prove wakes([notice] + rest, fiber) > 0
      prove @place(fiber) is :blocked
    }
  }

  match notice {
    :gained_core(_) => @asked = max(@asked, upcall.granted)
    :lost_core(core) => @idle.remove(core)
    :blocked(fiber) => @scheduler.block(fiber.slot)
    :woke(fiber) => @scheduler.wake(fiber.slot)
    :preempted(saved) => if @scheduler.preempt(saved.fiber.slot, upcall.core, may_have_core) {
      @resume(edit world, upcall.core, saved)
      return true
    } else {
      @fiber(saved.fiber.slot).ticks_left = @ticks_to_resume(saved)
    }
  }

  false
}

// Puts a preempted fiber straight back on a core, doing what it was when it stopped.
fn App.resume(edit self, edit world: World, core: Core, saved: Registers) {
  proved require core < world.processors.fibers.size and @is_live(saved.fiber)

  fiber = saved.fiber
  is_holder = @holds_lock(fiber)
  if is_holder { @fiber(fiber.slot).was_recovered = true }
  world.record(@id, if is_holder { :recovered(fiber, core) } else { :resumed(fiber, core) })
  if is_holder or @fiber(fiber.slot).section is none {
    world.processors.execute(core, fiber, world.now, @ticks_to_resume(saved))
  } else {
    world.processors.spin(core, fiber)
  }
}

// A fiber may have been cancelled since the kernel saved its registers.
fn App.ticks_to_resume(self, saved: Registers) -> Time {
  proved require @is_live(saved.fiber)
  claim @is_cancelled(saved.fiber) or result == saved.ticks_left

  is_dropped = @fiber(saved.fiber.slot).standing is :stopping and not @holds_lock(saved.fiber)
  if is_dropped { 0 } else { saved.ticks_left }
}

internal fn App.state(self, fiber: FiberId) -> Handle {
  proved require @is_live(fiber)

  @fiber(fiber.slot).state
}

internal fn App.turn(self, id: FiberId, now: Time, core: Core) -> Turn {
  proved require @is_live(id)
  claim result.is_cancelled == @is_cancelled(id)

  fiber = @fiber(id.slot)
  Turn {
    fiber: id,
    now,
    core,
    outcome: fiber.outcome,
    is_cancelled: fiber.standing is not :active,
    was_dropped: fiber.was_dropped,
  }
}

pub fn App.holds_lock(self, fiber: FiberId) -> Bool { @scheduler.holder == fiber.slot }

internal fn App.begin_step(
  edit self,
  edit kernel: Kernel,
  edit world: World,
  core: Core,
  fiber: FiberId,
  step: Step<Handle>,
) {
  proved require @is_due(kernel, world, core, fiber) and not @holds_lock(fiber)
  claim kernel.controls(world) and @is_settled(kernel, world.processors)
  claim kernel.only_served(old kernel, @id) and world.processors.only_ran(old world.processors, @id)

  // The step that begins is the one that the fiber asked for.
  claim match step {
    :compute(ticks) => world.processors.fiber(core) == fiber
      and world.processors.ends(core) is some(ends)
      and ends == world.now + ticks
    :block(_) => kernel.asleep(fiber) == 1
    :critical(_) => @effect(fiber.slot) == :nothing
    :spawn(child) => @effect(fiber.slot) == :spawn(child)
    :wait(semaphore) => @effect(fiber.slot) == :wait(semaphore, none)
    :timed_wait(semaphore, limit) => @effect(fiber.slot) == :wait(semaphore, limit)
    :signal(semaphore) => @effect(fiber.slot) == :signal(semaphore)
    :yield => @effect(fiber.slot) == :yield
    :exit => @effect(fiber.slot) == :exit
  }

  // Only a blocking call enters the kernel.
  claim if step is not :block(_) { stays_out_of_kernel() }

  prove @place(fiber) == :running(core) and @id_at(fiber.slot) == fiber
  @fiber(fiber.slot).forget_step()
  section = match step {
    :compute(ticks) => return world.processors.execute(core, fiber, world.now, ticks)
    :block(ticks) => {
      upcall = kernel.block(edit world, core, ticks)
      return @handle_upcall(edit kernel, edit world, upcall)
    }
    :critical(ticks) => Section { ticks, effect: :nothing }
    :spawn(child) => Section { ticks: @switch_ticks, effect: :spawn(child) }
    :wait(semaphore) => Section { ticks: @switch_ticks, effect: :wait(semaphore, none) }
    :timed_wait(semaphore, limit) => Section {
      ticks: @switch_ticks,
      effect: :wait(semaphore, limit),
    }
    :signal(semaphore) => Section { ticks: @switch_ticks, effect: :signal(semaphore) }
    :yield => Section { ticks: @switch_ticks, effect: :yield }
    :exit => Section { ticks: @switch_ticks, effect: :exit }
  }

  @fiber(fiber.slot).section = section
  @scheduler.ask_for_lock(fiber.slot)
  world.processors.spin(core, fiber)
  @switch_fibers(edit world, proof_only(kernel))
}

internal fn App.end_section(
  edit self,
  edit kernel: Kernel,
  edit world: World,
  core: Core,
  fiber: FiberId,
) {
  proved require @is_due(kernel, world, core, fiber) and @holds_lock(fiber)
  claim kernel.controls(world) and @is_settled(kernel, world.processors)
  claim kernel.only_served(old kernel, @id) and world.processors.only_ran(old world.processors, @id)

  // The section is over, and the fiber has ended just if it asked to exit.
  claim @effect(fiber.slot) is none
  claim @is_live(fiber) == ((old self).effect(fiber.slot) != :exit)
  claim every other: FiberId {
    @is_cancelled(other) == ((old self).is_cancelled(other) and @is_live(other))
  }

  // The fibers that arrived during the section go to the ready queue now.
  claim @scheduler.inbox_size() == 0

  // A signal gives exactly one permit, and a wait takes at most one.
  claim match (old self).effect(fiber.slot) {
    some(:signal(semaphore)) => @has_signaled(old self, semaphore, 1)
    some(:wait(semaphore, limit)) => @has_waited(old self, fiber.slot, semaphore, limit)
    some(:cancelled_wait(semaphore)) => @has_tried(old self, fiber.slot, semaphore, :cancelled)
    else => identical(@semaphores, old @semaphores)
  }

  // It only enters the kernel if it has made a fiber runnable, left a core with no fiber, or put
  // its fiber in line with a limit.
  claim if (old self).needs_no_kernel(fiber.slot) { stays_out_of_kernel() }
  claim Kernel.block never called

  effect = @fiber(fiber.slot).section?.effect else never
  ending: Ending = match effect {
    :nothing => :carry_on
    :spawn(child) => {
      _ = @add_fiber(edit world, child, proof_only(kernel))
      :carry_on
    }
    :wait(semaphore, limit) => @begin_wait(edit world, fiber, semaphore, limit, proof_only(kernel))
    :cancelled_wait(semaphore) => {
      has_permit = @semaphores.take_permit(semaphore)
      @end_wait(
        edit world,
        fiber.slot,
        semaphore,
        if has_permit { :got_permit } else { :cancelled },
      )
      :carry_on
    }
    :signal(semaphore) => {
      world.record(@id, :signaled(fiber, semaphore))
      @signal(edit kernel, edit world, semaphore, 1)
      :carry_on
    }
    :yield => :yield
    :exit => :exit
  }

  @unlock(edit world, core, fiber, ending, proof_only(kernel))
  if ending is :wait(_) and effect is :wait(_, some(limit)) {
    @set_limit(edit kernel, edit world, fiber, limit)
  }

  prove if effect is :wait(semaphore, limit) { @has_waited(old self, fiber.slot, semaphore, limit) }
  @schedule(edit kernel, edit world)
}

// This is inline because every switch goes through it.
inline fn App.unlock(
  edit self,
  edit world: World,
  core: Core,
  fiber: FiberId,
  ending: Ending,
  kernel: ProofOnly<Kernel>,
) {
  proved require kernel.controls(world) and @agrees(kernel, world.processors, [], none)
  proved require world.processors.fiber(core) == fiber and fiber.app == @id and @holds_lock(fiber)
  proved require if ending is :wait(semaphore) { @semaphores.permit_count(semaphore) == 0 }
  claim kernel.controls(world) and @agrees(kernel, world.processors, [], none)
  claim world.processors.only_ran(old world.processors, @id)
  claim @scheduler.holder is none and @scheduler.runnable <= old @scheduler.runnable
  claim @idle.size == old @idle.size + Int(ending is not :carry_on)
    and @queued() == (old self).queued() + Int(ending is :yield)
    and @live_fibers == old @live_fibers - Int(ending is :exit)
    and @is_live(fiber) == (ending is not :exit)
  claim ending is :exit or @keeps_outcomes(old self)
  claim every slot: Slot {
    @cancelled_at(slot)
      == if slot == fiber.slot and ending is :exit { none } else { (old self).cancelled_at(slot) }
  }

  claim if ending is :wait(semaphore) {
    @semaphores.has_joined(old @semaphores, fiber.slot, semaphore) and @waits_forever(fiber)
  } else {
    identical(@semaphores, old @semaphores)
  }

  @fiber(fiber.slot).section = none
  @scheduler.unlock(fiber.slot, ending)
  world.record(@id, :unlocked(fiber))
  match ending {
    :carry_on => return world.processors.execute(core, fiber, world.now, 0)
    :yield => world.record(@id, :yielded(fiber))
    :wait(semaphore) => {
      world.record(@id, :joined_line(fiber, semaphore))
      @semaphores.join(fiber.slot, semaphore)
    }
    :exit => {
      world.record(@id, :exited(fiber))
      @fibers[fiber.slot] = none
      @live_fibers -= 1
    }
  }

  _ = world.processors.halt(core, world.now)
  @idle.push(core)
}

// Puts the app's cores to work, and then enters the kernel only if it has too many or too few.
fn App.schedule(edit self, edit kernel: Kernel, edit world: World) {
  proved require kernel.controls(world) and kernel.has_app(@id) and kernel.untold(@id) == []
  proved require @agrees(kernel, world.processors, [], none)
  claim kernel.controls(world) and @is_settled(kernel, world.processors)
  claim kernel.only_served(old kernel, @id) and world.processors.only_ran(old world.processors, @id)
  claim old @scheduler.holder is none or identical(world.processors, old world.processors)
  claim @keeps_fibers(old self) and @keeps_outcomes(old self)
  claim old @scheduler.holder is not none or @scheduler.inbox_size() == 0
  claim if old @scheduler.holder is none
      and old @idle.size <= (old self).queued()
      and (old self).has_asked() {
    stays_out_of_kernel()
  }

  @switch_fibers(edit world, proof_only(kernel))
  @release_spare_cores(edit kernel, edit world)
  @ask_for_cores(edit kernel, edit world)
}

// Keeps one idle core for each queued fiber, and gives back the rest.
fn App.release_spare_cores(edit self, edit kernel: Kernel, edit world: World) {
  proved require kernel.controls(world) and kernel.untold(@id) == []
  proved require @agrees(kernel, world.processors, [], none)
  claim kernel.controls(world) and @agrees(kernel, world.processors, [], none)
  claim kernel.only_served(old kernel, @id) and @idle.size == min(old @idle.size, @queued())
  claim if old @idle.size <= @queued() { stays_out_of_kernel() and @asked == old @asked }

  while @idle.size > @scheduler.queued_fibers() and @idle.newest() is some(core) {
    invariant kernel.controls(world) and @agrees(kernel, world.processors, [], none)
    invariant kernel.only_served(old kernel, @id)
    invariant if old @idle.size <= @queued() {
      @idle.size == old @idle.size and stays_out_of_kernel() and @asked == old @asked
    }

    @idle.remove(core)
    @asked = kernel.release(edit world, core)
  }
}

// Does all that was waiting for the lock, if it's free. This has no way to reach the kernel.
fn App.switch_fibers(edit self, edit world: World, kernel: ProofOnly<Kernel>) {
  proved require kernel.controls(world) and @agrees(kernel, world.processors, [], none)
  claim kernel.controls(world) and @agrees(kernel, world.processors, [], none)
  claim world.processors.only_ran(old world.processors, @id)
  claim old @scheduler.holder is none or identical(world.processors, old world.processors)
  claim @keeps_fibers(old self) and @keeps_outcomes(old self)
  claim @scheduler.runnable == old @scheduler.runnable
  claim @scheduler.holder is not none or not @scheduler.has_spinner()
  claim if old @scheduler.holder is none {
    @scheduler.inbox_size() == 0
      and (@idle.size == 0 or @queued() == 0)
      and @idle.size - @queued() == old @idle.size - (old self).queued()
      and @idle.size <= old @idle.size
  }

  @admit_fibers(edit world, kernel)
  @dispatch_fibers(edit world, kernel)

  // This comes last, or a run of sections could keep woken fibers out of the queue forever.
  @pass_lock(edit world, kernel)
}

fn App.admit_fibers(edit self, edit world: World, kernel: ProofOnly<Kernel>) {
  proved require @agrees(kernel, world.processors, [], none)
  claim @agrees(kernel, world.processors, [], none)
  claim @scheduler.runnable == old @scheduler.runnable and @queued() == (old self).queued()
  claim @scheduler.holder is not none or @scheduler.inbox_size() == 0

  while @scheduler.admit() is some(slot) {
    invariant @scheduler.runnable == old @scheduler.runnable and @queued() == (old self).queued()
    decreases @scheduler.inbox_size()

    world.record(@id, :readied(@id_of(slot)))
  }
}

fn App.dispatch_fibers(edit self, edit world: World, kernel: ProofOnly<Kernel>) {
  proved require kernel.controls(world) and @agrees(kernel, world.processors, [], none)
  claim kernel.controls(world) and @agrees(kernel, world.processors, [], none)
  claim world.processors.only_ran(old world.processors, @id)
  claim old @scheduler.holder is none or identical(world.processors, old world.processors)
  claim @keeps_fibers(old self) and @keeps_outcomes(old self)
  claim @scheduler.runnable == old @scheduler.runnable
  claim @idle.size - @queued() == old @idle.size - (old self).queued()
    and @idle.size <= old @idle.size
  claim @scheduler.holder is not none or @idle.size == 0 or @scheduler.ready_size() == 0

  // The newest idle core is served first, so that a core whose fiber yields always gets another.
  while @idle.newest() is some(core) and @scheduler.dispatch(core) is some(slot) {
    invariant kernel.controls(world) and @agrees(kernel, world.processors, [], none)
    invariant world.processors.only_ran(old world.processors, @id)
    invariant old @scheduler.holder is none or identical(world.processors, old world.processors)
    invariant @keeps_fibers(old self) and @keeps_outcomes(old self)
    invariant @scheduler.runnable == old @scheduler.runnable
      and @scheduler.keeps_section(old @scheduler)
    invariant @idle.size - @queued() == old @idle.size - (old self).queued()
      and @idle.size <= old @idle.size

    prove @idle_copies(core) > 0
    prove kernel.owner(core) == @id and world.processors.fiber(core) is none
    @idle.remove(core)
    id = @id_of(slot)
    world.record(@id, :dispatched(id, core))
    edit fiber = @fiber(slot)
    if fiber.section is none {
      world.processors.execute(core, id, world.now, replace(edit fiber.ticks_left, 0))
    } else {
      world.processors.spin(core, id)
    }
  }
}

fn App.pass_lock(edit self, edit world: World, kernel: ProofOnly<Kernel>) {
  proved require kernel.controls(world) and @agrees(kernel, world.processors, [], none)
  claim kernel.controls(world) and @agrees(kernel, world.processors, [], none)
  claim world.processors.only_ran(old world.processors, @id)
  claim old @scheduler.holder is none or identical(world.processors, old world.processors)
  claim @scheduler.holder is not none or not @scheduler.has_spinner()

  (slot, core) = @scheduler.pass_lock() else return
  id = @id_of(slot)
  prove (old self).place(id) == :running(core) and world.processors.copies(id) == 1
  proof world.processors.find_copies(id)
  prove world.processors.fiber(core) == id
  ticks = @fiber(slot).section?.ticks else never
  world.record(@id, :locked(id))
  world.processors.execute(core, id, world.now, ticks)
}

fn App.ask_for_cores(edit self, edit kernel: Kernel, edit world: World) {
  proved require kernel.controls(world) and kernel.has_app(@id)
  proved require @agrees(kernel, world.processors, kernel.untold(@id), none)
  claim kernel.controls(world) and kernel.only_served(old kernel, @id)
  claim @agrees(kernel, world.processors, kernel.untold(@id), none) and @has_asked()
  claim if (old self).has_asked() { stays_out_of_kernel() }

  usable = Size(min(@scheduler.runnable, @machine_cores))
  if usable <= @asked { return }
  @asked = usable
  kernel.request(edit world, @id, usable)
}

fn App.add_fiber(
  edit self,
  edit world: World,
  state: Handle,
  kernel: ProofOnly<Kernel>,
) -> FiberId {
  proved require @agrees(kernel, world.processors, kernel.untold(@id), none)
  claim @agrees(kernel, world.processors, kernel.untold(@id), none)
  claim @scheduler.only_moved(old @scheduler, result.slot, :arriving)
    and @live_fibers == old @live_fibers + 1

  slot = @scheduler.spawn()
  id = fiber_id(@id, @spawned, slot)
  if slot == @fibers.size { @fibers.push(none) }
  @fibers[slot] = Fiber { number: @spawned, state }
  @spawned += 1
  @live_fibers += 1
  world.record(@id, :spawned(id))
  id
}

fn App.id_of(self, slot: Slot) -> FiberId {
  require slot < @fibers.size and @fibers[slot] is not none

  fiber_id(@id, @fiber(slot).number, slot)
}

fn App.fiber(self, slot: Slot) -> edit Fiber {
  require slot < @fibers.size and @fibers[slot] is not none

  @fibers[slot] else never
}
