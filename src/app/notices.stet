// How an app handles an upcall: it acts on each notice, and then puts the upcall's core to work.

part of app

internal fn App.handle_upcall(edit self, edit kernel: Kernel, edit world: World, upcall: Upcall) {
  proved require kernel.controls(world) and kernel.can_start(world, upcall) and upcall.app == @id
  proved require @agrees(kernel, world.processors, upcall.notices, upcall.core)
  claim kernel.controls(world) and @is_settled(kernel, world.processors)
  claim kernel.only_served(old kernel, @id) and world.processors.only_ran(old world.processors, @id)

  // The fibers that it's told of go to the ready queue at once, unless the lock is held.
  claim old @scheduler.holder is not none or @scheduler.inbox_size() == 0

  // If it is, the upcall doesn't leave a fiber that it interrupted waiting on an idle core.
  claim gave_core_back(upcall, old @scheduler.holder, world.processors)

  var is_core_taken = false
  for at, notice in upcall.notices {
    invariant kernel.controls(world) and world.processors.only_ran(old world.processors, @id)
    invariant @agrees(kernel, world.processors, upcall.notices[at..], upcall.core)
    invariant @scheduler.keeps_section(old @scheduler)
      and @scheduler.holder == old @scheduler.holder
    invariant if world.processors.fiber(upcall.core) is some(fiber) {
      is_core_taken and (@scheduler.holder == fiber.slot or at == upcall.notices.size)
    } else {
      not is_core_taken
    }

    invariant at < upcall.notices.size
      or gave_core_back(upcall, @scheduler.holder, world.processors)

    // If the upcall interrupted a fiber on its core, that's its last notice.
    may_have_core = not is_core_taken and at == upcall.notices.size - 1
    rest: ProofOnly<List<Notice>> = proof_only(upcall.notices[at + 1..])
    if @act_on(edit world, upcall, notice, may_have_core, proof_only(kernel), rest) {
      is_core_taken = true
    }
  }

  // The upcall may have replaced an idle context.
  @idle.remove(upcall.core)
  if not is_core_taken { @idle.push(upcall.core) }
  @schedule(edit kernel, edit world)
}

// Returns true if the notice put a fiber on the upcall's core. `rest` is the later notices.
fn App.act_on(
  edit self,
  edit world: World,
  upcall: Upcall,
  notice: Notice,
  may_have_core: Bool,
  kernel: ProofOnly<Kernel>,
  rest: ProofOnly<List<Notice>>,
) -> Bool {
  proved require kernel.controls(world) and kernel.owner(upcall.core) == @id
  proved require is_for(notice, @id) and upcall.granted <= kernel.demand(@id)
  proved require @agrees(kernel, world.processors, [notice] + rest, upcall.core)
  proved require if world.processors.fiber(upcall.core) is some(fiber) {
    @scheduler.holder == fiber.slot and not may_have_core
  }

  claim kernel.controls(world) and world.processors.only_ran(old world.processors, @id)
  claim @agrees(kernel, world.processors, rest, upcall.core)
  claim @scheduler.holder == old @scheduler.holder
  claim if notice is :woke(fiber) {
    (old self).place(fiber) is :blocked and @place(fiber) is :arriving
  }

  claim if notice is :preempted(saved) and @scheduler.holder == saved.fiber.slot {
    result
      and world.processors.fiber(upcall.core) == saved.fiber
      and world.processors.ends(upcall.core) == deadline(world.now, saved.ticks_left)
  } else if notice is :preempted(saved) and may_have_core and @scheduler.holder is not none {
    result and world.processors.fiber(upcall.core) == saved.fiber
  } else {
    not result and identical(world.processors, old world.processors)
  }

  proof {
    counts_after(notice, rest)
    if notice is :preempted(saved) {
      prove preemptions([notice] + rest, saved.fiber) > 0
      prove @place(saved.fiber) is :running(_) and world.processors.copies(saved.fiber) == 0
      world.processors.find_copies(saved.fiber)
    }

    if notice is :blocked(fiber) {
      prove blocks([notice] + rest, fiber) > 0
      prove @place(fiber) is :running(_) and world.processors.copies(fiber) == 0
      world.processors.find_copies(fiber)
    }

    if notice is :woke(fiber) {
      prove wakes([notice] + rest, fiber) > 0
      prove @place(fiber) is :blocked
    }
  }

  match notice {
    :gained_core(_) => @asked = max(@asked, upcall.granted)
    :lost_core(core) => @idle.remove(core)
    :blocked(fiber) => @scheduler.block(fiber.slot)
    :woke(fiber) => @scheduler.wake(fiber.slot)
    :preempted(saved) => if @scheduler.preempt(saved.fiber.slot, upcall.core, may_have_core) {
      @resume(edit world, upcall.core, saved)
      return true
    } else {
      @fiber(saved.fiber.slot).ticks_left = @ticks_to_resume(saved)
    }
  }

  false
}

// Puts a preempted fiber straight back on a core, doing what it was when it stopped.
fn App.resume(edit self, edit world: World, core: Core, saved: Registers) {
  proved require core < world.processors.fibers.size and @is_live(saved.fiber)

  fiber = saved.fiber
  is_holder = @holds_lock(fiber)
  if is_holder { @fiber(fiber.slot).was_recovered = true }
  world.record(@id, if is_holder { :recovered(fiber, core) } else { :resumed(fiber, core) })
  if is_holder or @fiber(fiber.slot).section is none {
    world.processors.execute(core, fiber, world.now, @ticks_to_resume(saved))
  } else {
    world.processors.spin(core, fiber)
  }
}

// A fiber may have been cancelled since the kernel saved its registers.
fn App.ticks_to_resume(self, saved: Registers) -> Time {
  proved require @is_live(saved.fiber)
  claim @is_cancelled(saved.fiber) or result == saved.ticks_left

  is_dropped = @fiber(saved.fiber.slot).standing is :stopping and not @holds_lock(saved.fiber)
  if is_dropped { 0 } else { saved.ticks_left }
}

// Whether a core that was interrupted during a section has its fiber again, or else the holder.
spec fn gave_core_back(upcall: Upcall, holder: Slot?, processors: Processors) -> Bool {
  if holder is not none and upcall.notices.last() is some(:preempted(saved)) {
    processors.fiber(upcall.core) is some(fiber) and (fiber == saved.fiber or holder == fiber.slot)
  }
}
