// How a fiber's step begins, and how one that needs the scheduler's lock ends.

part of app

// Work that's done with the scheduler's lock held. Its effect comes as it ends.
type Section { ticks: Ticks, effect: Effect }

type Effect =
  | nothing
  | spawn(Handle)
  | wait(SemaphoreId, Time?)
  | signal(SemaphoreId)
  | yield
  | exit

internal fn App.begin_step(
  edit self,
  edit kernel: Kernel,
  edit world: World,
  core: Core,
  fiber: FiberId,
  step: Step<Handle>,
) {
  proved require @is_due(kernel, world, core, fiber) and not @holds_lock(fiber)
  claim kernel.controls(world) and @is_settled(kernel, world.processors)
  claim kernel.only_served(old kernel, @id) and world.processors.only_ran(old world.processors, @id)

  // The step that begins is the one that the fiber asked for, even if it has been cancelled.
  claim step is :block(_) or not @is_stopping(fiber.slot)
  claim match step {
    :compute(ticks) => world.processors.fiber(core) == fiber
      and world.processors.ends(core) is some(ends)
      and ends == world.now + ticks
    :block(_) => kernel.asleep(fiber) == 1
    :critical(_) => @effect(fiber.slot) == :nothing
    :spawn(child) => @effect(fiber.slot) == :spawn(child)
    :wait(semaphore) => @effect(fiber.slot) == :wait(semaphore, none)
    :timed_wait(semaphore, limit) => @effect(fiber.slot) == :wait(semaphore, limit)
    :signal(semaphore) => @effect(fiber.slot) == :signal(semaphore)
    :yield => @effect(fiber.slot) == :yield
    :exit => @effect(fiber.slot) == :exit
  }

  // Only a blocking call enters the kernel.
  claim if step is not :block(_) { stays_out_of_kernel() }

  prove @place(fiber) == :running(core) and @id_at(fiber.slot) == fiber
  @fiber(fiber.slot).forget_step()
  effect: Effect = match step {
    :compute(ticks) => return world.processors.execute(core, fiber, world.now, ticks)
    :block(ticks) => {
      upcall = kernel.block(edit world, core, ticks)
      return @handle_upcall(edit kernel, edit world, upcall)
    }
    :critical(_) => :nothing
    :spawn(child) => :spawn(child)
    :wait(semaphore) => :wait(semaphore, none)
    :timed_wait(semaphore, limit) => :wait(semaphore, limit)
    :signal(semaphore) => :signal(semaphore)
    :yield => :yield
    :exit => :exit
  }

  ticks = if step is :critical(length) { length } else { @switch_ticks }
  @fiber(fiber.slot).section = Section { ticks, effect }
  @scheduler.ask_for_lock(fiber.slot)
  world.processors.spin(core, fiber)
  @switch_fibers(edit world, proof_only(kernel))
}

internal fn App.end_section(
  edit self,
  edit kernel: Kernel,
  edit world: World,
  core: Core,
  fiber: FiberId,
) {
  proved require @is_due(kernel, world, core, fiber) and @holds_lock(fiber)
  claim kernel.controls(world) and @is_settled(kernel, world.processors)
  claim kernel.only_served(old kernel, @id) and world.processors.only_ran(old world.processors, @id)

  // The section is over, and the fiber has ended just if it asked to exit.
  claim @effect(fiber.slot) is none
  claim @is_live(fiber) == ((old self).effect(fiber.slot) != :exit)
  claim every other: FiberId {
    @is_cancelled(other) == ((old self).is_cancelled(other) and @is_live(other))
  }

  // The fibers that arrived during the section go to the ready queue now.
  claim @scheduler.inbox_size() == 0

  // A signal gives exactly one permit, and a wait takes at most one.
  claim match (old self).effect(fiber.slot) {
    some(:signal(semaphore)) => @has_signaled(old self, semaphore, 1)
    some(:wait(semaphore, limit)) => @has_waited(old self, fiber.slot, semaphore, limit)
    else => identical(@semaphores, old @semaphores)
  }

  // It only enters the kernel if it has made a fiber runnable, left a core with no fiber, or put
  // its fiber in line with a limit.
  claim if (old self).needs_no_kernel(fiber.slot) { stays_out_of_kernel() }
  claim Kernel.block never called

  effect = @fiber(fiber.slot).section?.effect else never
  ending: Ending = match effect {
    :nothing => :carry_on
    :spawn(child) => {
      _ = @add_fiber(edit world, child, proof_only(kernel))
      :carry_on
    }
    :wait(semaphore, limit) => @begin_wait(edit world, fiber, semaphore, limit, proof_only(kernel))
    :signal(semaphore) => {
      world.record(@id, :signaled(fiber, semaphore))
      @signal(edit kernel, edit world, semaphore, 1)
      :carry_on
    }
    :yield => :yield
    :exit => :exit
  }

  @unlock(edit world, core, fiber, ending, proof_only(kernel))
  if ending is :wait(_) and effect is :wait(_, some(limit)) {
    @set_limit(edit kernel, edit world, fiber, limit)
  }

  prove if effect is :wait(semaphore, limit) { @has_waited(old self, fiber.slot, semaphore, limit) }
  @schedule(edit kernel, edit world)
}

// This is inline because every switch goes through it.
inline fn App.unlock(
  edit self,
  edit world: World,
  core: Core,
  fiber: FiberId,
  ending: Ending,
  kernel: ProofOnly<Kernel>,
) {
  proved require kernel.controls(world) and @agrees(kernel, world.processors, [], none)
  proved require world.processors.fiber(core) == fiber and fiber.app == @id and @holds_lock(fiber)
  proved require if ending is :wait(semaphore) { @semaphores.permit_count(semaphore) == 0 }
  claim kernel.controls(world) and @agrees(kernel, world.processors, [], none)
  claim world.processors.only_ran(old world.processors, @id)
  claim @scheduler.holder is none and @scheduler.runnable <= old @scheduler.runnable
  claim @idle.size == old @idle.size + Int(ending is not :carry_on)
    and @queued() == (old self).queued() + Int(ending is :yield)
    and @live_fibers == old @live_fibers - Int(ending is :exit)
    and @is_live(fiber) == (ending is not :exit)
  claim ending is :exit or @keeps_outcomes(old self)
  claim every slot: Slot {
    @cancelled_at(slot)
      == if slot == fiber.slot and ending is :exit { none } else { (old self).cancelled_at(slot) }
  }

  claim if ending is :wait(semaphore) {
    @semaphores.has_joined(old @semaphores, fiber.slot, semaphore) and @waits_forever(fiber)
  } else {
    identical(@semaphores, old @semaphores)
  }

  @fiber(fiber.slot).section = none
  @scheduler.unlock(fiber.slot, ending)
  world.record(@id, :unlocked(fiber))
  match ending {
    :carry_on => return world.processors.execute(core, fiber, world.now, 0)
    :yield => world.record(@id, :yielded(fiber))
    :wait(semaphore) => {
      world.record(@id, :joined_line(fiber, semaphore))
      @semaphores.join(fiber.slot, semaphore)
    }
    :exit => {
      world.record(@id, :exited(fiber))
      @fibers[fiber.slot] = none
      @live_fibers -= 1
    }
  }

  _ = world.processors.halt(core, world.now)
  @idle.push(core)
}
