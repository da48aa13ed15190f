// An app's runtime: it handles upcalls, carries out its fibers' steps, and keeps its cores busy.
// This file has its table of fibers, and each of its jobs has a part in app/.
//
// Its proofs keep `App.agrees` true, which app/agreement.stet defines. A helper that mustn't call
// the kernel gets it as a ProofOnly, which only claims can read.

part app/agreement, app/cancel, app/notices, app/steps, app/switching, app/waits

import ./events { Notice, Upcall, blocks, counts_after, is_for, losses, preemptions, wakes }
import ./idle { IdleCores }
import ./ids {
  AppId, Core, CoreCount, Deadline, FiberId, Gift, Handle, LimitId, SemaphoreId, Slot, Ticks, Time,
  deadline, fiber_id,
}
import ./kernel { Kernel }
import ./processors { Processors, Registers }
import ./scheduler { Ending, Place, Scheduler }
import ./semaphores { Semaphores }
import ./turns { Outcome, Step, Turn, Waiting }
import ./world { World }

type Standing =
  | active
  // It has been cancelled, and has yet to begin another step.
  | stopping
  // It has begun a step since then, and such steps run as usual.
  | cleaning_up

type Fiber {
  // The rest of its id is its app and its slot.
  number: Size,
  state: Handle,
  // What remains of a step that was preempted, until the fiber runs again.
  ticks_left: Time = 0,
  // The section that it's in, or is waiting to begin.
  section: Section? = none,
  standing: Standing = :active,
  // The rest are about its latest step. Its next turn is told the first two.
  outcome: Outcome? = none,
  was_dropped: Bool = false,
  was_recovered: Bool = false,
}

fn Fiber.forget_step(edit self) {
  @outcome = none
  @was_dropped = false
  @was_recovered = false
  if @standing is :stopping { @standing = :cleaning_up }
}

pub type App {
  pub readonly id: AppId,
  pub readonly machine_cores: CoreCount,
  switch_ticks: Ticks,
  pub readonly scheduler: Scheduler = Scheduler.new(),
  pub readonly semaphores: Semaphores = Semaphores.new(),
  // By slot.
  fibers: List<Fiber?> = [],
  spawned: Size = 0,
  pub readonly live_fibers: Size = 0,
  // The cores whose contexts have no fiber, and are waiting for the lock in order to get one.
  idle: IdleCores = IdleCores.new(),
  // The kernel knows that the app can use at least this many cores.
  asked: Size = 0,
}
  // Until a section ends, nothing else gets the lock or touches the ready queue.
  claim every method except [end_section, unlock, fiber] {
    @scheduler.keeps_section(old @scheduler)
  }
  // Nothing but a wait, a signal, a gift, a timeout or a cancellation changes a semaphore.
  claim every method except [
    give_permits,
    end_section,
    begin_wait,
    set_limit,
    signal,
    leave_line,
    time_out,
    cancel,
    unlock,
    fiber,
  ] { identical(@semaphores, old @semaphores) }
  // Only `cancel` makes a fiber cancelled, and it stays so until it exits.
  claim every method except [cancel, end_section, unlock, fiber] { @keeps_cancellations(old self) }

pub fn App.new(id: AppId, machine_cores: CoreCount, switch_ticks: Ticks) -> App {
  App { id, machine_cores, switch_ticks }
}

// Adds a fiber from outside the app, which may have no core to run its scheduler on.
internal fn App.spawn(edit self, edit kernel: Kernel, edit world: World, state: Handle) -> FiberId {
  proved require kernel.controls(world) and @is_settled(kernel, world.processors)
  claim kernel.controls(world) and @is_settled(kernel, world.processors)
  claim kernel.only_served(old kernel, @id)
  claim @live_fibers == old @live_fibers + 1

  id = @add_fiber(edit world, state, proof_only(kernel))
  @ask_for_cores(edit kernel, edit world)
  id
}

internal fn App.state(self, fiber: FiberId) -> Handle {
  proved require @is_live(fiber)

  @fiber(fiber.slot).state
}

internal fn App.turn(self, id: FiberId, now: Time, core: Core) -> Turn {
  proved require @is_live(id)
  claim result.is_cancelled == @is_cancelled(id)

  fiber = @fiber(id.slot)
  Turn {
    fiber: id,
    now,
    core,
    outcome: fiber.outcome,
    is_cancelled: fiber.standing is not :active,
    was_dropped: fiber.was_dropped,
  }
}

pub fn App.holds_lock(self, fiber: FiberId) -> Bool { @scheduler.holder == fiber.slot }

fn App.add_fiber(
  edit self,
  edit world: World,
  state: Handle,
  kernel: ProofOnly<Kernel>,
) -> FiberId {
  proved require @agrees(kernel, world.processors, kernel.untold(@id), none)
  claim @agrees(kernel, world.processors, kernel.untold(@id), none)
  claim @scheduler.only_moved(old @scheduler, result.slot, :arriving)
    and @live_fibers == old @live_fibers + 1

  slot = @scheduler.spawn()
  id = fiber_id(@id, @spawned, slot)
  if slot == @fibers.size { @fibers.push(none) }
  @fibers[slot] = Fiber { number: @spawned, state }
  @spawned += 1
  @live_fibers += 1
  world.record(@id, :spawned(id))
  id
}

fn App.id_of(self, slot: Slot) -> FiberId {
  require slot < @fibers.size and @fibers[slot] is not none

  fiber_id(@id, @fiber(slot).number, slot)
}

fn App.fiber(self, slot: Slot) -> edit Fiber {
  require slot < @fibers.size and @fibers[slot] is not none

  @fibers[slot] else never
}
