// An app's runtime: it handles upcalls, carries out its fibers' steps, and keeps its cores busy.

import ./events { Upcall }
import ./ids { AppId, Core, CoreCount, FiberId, Slot, Ticks, Time, fiber_id }
import ./kernel { Kernel }
import ./scheduler { Ending, Scheduler }
import ./world { World }

// What a fiber does next. Every step takes time, so a fiber that polls can't stop the clock.
pub type Step<State: Owned> =
  // Uses a core for this long. The kernel may preempt it partway.
  | compute(Ticks)
  // Makes a blocking call that lasts this long, during which its core runs other fibers.
  | block(Ticks)
  // Waits for the scheduler's lock, and then computes for this long while holding it.
  | critical(Ticks)
  // Adds a fiber to the same app, and carries on.
  | spawn(State)
  // Goes to the back of the ready queue.
  | yield
  | exit

// Work that's done with the scheduler's lock held. If there's a child, it's spawned at the end.
type Section<State: Owned> { ticks: Ticks, ending: Ending = :carry_on, child: State? = none }

type Fiber<State: Owned> {
  id: FiberId,
  state: State,
  // What remains of a step that was preempted, until the fiber runs again.
  ticks_left: Time = 0,
  // The section that it's in, or is waiting to begin.
  section: Section<State>? = none,
}

pub type App<State: Owned> {
  id: AppId,
  machine_cores: CoreCount,
  switch_ticks: Ticks,
  scheduler: Scheduler = Scheduler.new(),
  // By slot.
  fibers: List<Fiber<State>?> = [],
  spawned: Size = 0,
  pub readonly live_fibers: Size = 0,
  // The cores whose contexts have no fiber, and are waiting for the lock in order to get one.
  idle: List<Core> = [],
  // The kernel knows that the app can use at least this many cores.
  asked: Size = 0,
}

pub fn App.new(id: AppId, machine_cores: CoreCount, switch_ticks: Ticks) -> App<State> {
  App { id, machine_cores, switch_ticks }
}

// Adds a fiber from outside the app, which may have no core to run its scheduler on.
pub fn App.spawn(edit self, edit kernel: Kernel, edit world: World, take state: State) -> FiberId {
  id = @add_fiber(edit world, state)
  @ask_for_cores(edit kernel, edit world)
  id
}

pub fn App.handle_upcall(edit self, edit kernel: Kernel, edit world: World, upcall: Upcall) {
  var is_recovering = false
  for notice in upcall.notices {
    match notice {
      :gained_core(_) => @asked = max(@asked, upcall.granted)
      :lost_core(core) => @forget_idle(core)
      :blocked(fiber) => @scheduler.block(fiber.slot)
      :woke(fiber) => @scheduler.wake(fiber.slot)
      :preempted(saved) => if @scheduler.preempt(saved.fiber.slot, upcall.core) {
        is_recovering = true
        world.record(@id, :recovered(saved.fiber, upcall.core))
        world.processors.execute(upcall.core, saved.fiber, world.now, saved.ticks_left)
      } else {
        @fiber(saved.fiber.slot).ticks_left = saved.ticks_left
      }
    }
  }

  // The upcall may have replaced an idle context.
  @forget_idle(upcall.core)
  if not is_recovering { @idle.push(upcall.core) }
  @schedule(edit kernel, edit world)
}

pub fn App.state(self, fiber: FiberId) -> edit State { @fiber(fiber.slot).state }

pub fn App.holds_lock(self, fiber: FiberId) -> Bool { @scheduler.holder == fiber.slot }

pub fn App.begin_step(
  edit self,
  edit kernel: Kernel,
  edit world: World,
  core: Core,
  fiber: FiberId,
  take step: Step<State>,
) {
  section: Section<State> = match take step {
    :compute(ticks) => return world.processors.execute(core, fiber, world.now, ticks)
    :block(ticks) => {
      upcall = kernel.block(edit world, core, ticks)
      return @handle_upcall(edit kernel, edit world, upcall)
    }
    :critical(ticks) => Section { ticks }
    :spawn(child) => Section { ticks: @switch_ticks, child }
    :yield => Section { ticks: @switch_ticks, ending: :yield }
    :exit => Section { ticks: @switch_ticks, ending: :exit }
  }

  @fiber(fiber.slot).section = section
  @scheduler.ask_for_lock(fiber.slot)
  world.processors.spin(core, fiber)
  @switch_fibers(edit world)
}

pub fn App.end_section(
  edit self,
  edit kernel: Kernel,
  edit world: World,
  core: Core,
  fiber: FiberId,
) {
  section = @fiber(fiber.slot).section.take() else panic("the lock's holder is in a section")
  if take section.child is some(child) { _ = @add_fiber(edit world, child) }
  @scheduler.unlock(fiber.slot, section.ending)
  world.record(@id, :unlocked(fiber))
  match section.ending {
    :carry_on => world.processors.execute(core, fiber, world.now, 0)
    :yield => {
      world.record(@id, :yielded(fiber))
      @vacate(edit world, core)
    }
    :exit => {
      world.record(@id, :exited(fiber))
      @fibers[fiber.slot] = none
      @live_fibers -= 1
      @vacate(edit world, core)
    }
  }

  @schedule(edit kernel, edit world)
}

// Puts the app's cores to work, and then enters the kernel only if it has too many or too few.
fn App.schedule(edit self, edit kernel: Kernel, edit world: World) {
  @switch_fibers(edit world)
  if not @scheduler.has_queued_fibers() {
    while @idle.pop() is some(core) { @asked = kernel.release(edit world, core) }
  }

  @ask_for_cores(edit kernel, edit world)
}

// Does all that was waiting for the lock, if it's free. This has no way to reach the kernel.
fn App.switch_fibers(edit self, edit world: World) {
  while @scheduler.admit() is some(slot) { world.record(@id, :readied(@fiber(slot).id)) }

  // The newest idle core is served first, so that a core whose fiber yields always gets another.
  while @idle.last() is some(core) and @scheduler.dispatch(core) is some(slot) {
    _ = @idle.pop()
    edit fiber = @fiber(slot)
    world.record(fiber.id.app, :dispatched(fiber.id, core))
    if fiber.section is none {
      world.processors.execute(core, fiber.id, world.now, replace(edit fiber.ticks_left, 0))
    } else {
      world.processors.spin(core, fiber.id)
    }
  }

  // This comes last, or a run of sections could keep woken fibers out of the queue forever.
  (slot, core) = @scheduler.pass_lock() else return
  fiber = @fiber(slot)
  ticks = fiber.section?.ticks else panic("a fiber only waits for the lock to begin a section")
  world.record(@id, :locked(fiber.id))
  world.processors.execute(core, fiber.id, world.now, ticks)
}

fn App.ask_for_cores(edit self, edit kernel: Kernel, edit world: World) {
  usable = Size(min(@scheduler.runnable, @machine_cores))
  if usable <= @asked { return }
  @asked = usable
  kernel.request(edit world, @id, usable)
}

fn App.add_fiber(edit self, edit world: World, take state: State) -> FiberId {
  slot = @scheduler.spawn()
  id = fiber_id(@id, @spawned, slot)
  if slot == @fibers.size { @fibers.push(none) }
  @fibers[slot] = Fiber { id, state }
  @spawned += 1
  @live_fibers += 1
  world.record(@id, :spawned(id))
  id
}

fn App.vacate(edit self, edit world: World, core: Core) {
  _ = world.processors.halt(core, world.now)
  @idle.push(core)
}

fn App.forget_idle(edit self, core: Core) {
  if @idle.find(core) is some(at) { _ = @idle.remove(at) }
}

fn App.fiber(self, slot: Slot) -> edit Fiber<State> {
  @fibers[slot] else panic("the scheduler only names live fibers")
}
