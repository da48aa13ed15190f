// How an app keeps its cores busy: it switches fibers by itself, and only enters the kernel to ask
// for a core or give one back.

part of app

// Puts the app's cores to work, and then enters the kernel only if it has too many or too few.
fn App.schedule(edit self, edit kernel: Kernel, edit world: World) {
  proved require kernel.controls(world) and kernel.has_app(@id) and kernel.untold(@id) == []
  proved require @agrees(kernel, world.processors, [], none)
  claim kernel.controls(world) and @is_settled(kernel, world.processors)
  claim kernel.only_served(old kernel, @id) and world.processors.only_ran(old world.processors, @id)
  claim old @scheduler.holder is none or identical(world.processors, old world.processors)
  claim @keeps_fibers(old self) and @keeps_outcomes(old self)
  claim old @scheduler.holder is not none or @scheduler.inbox_size() == 0
  claim if old @scheduler.holder is none
      and old @idle.size <= (old self).queued()
      and (old self).has_asked() {
    stays_out_of_kernel()
  }

  @switch_fibers(edit world, proof_only(kernel))
  @release_spare_cores(edit kernel, edit world)
  @ask_for_cores(edit kernel, edit world)
}

// Keeps one idle core for each queued fiber, and gives back the rest.
fn App.release_spare_cores(edit self, edit kernel: Kernel, edit world: World) {
  proved require kernel.controls(world) and kernel.untold(@id) == []
  proved require @agrees(kernel, world.processors, [], none)
  claim kernel.controls(world) and @agrees(kernel, world.processors, [], none)
  claim kernel.only_served(old kernel, @id) and @idle.size == min(old @idle.size, @queued())
  claim if old @idle.size <= @queued() { stays_out_of_kernel() and @asked == old @asked }

  while @idle.size > @scheduler.queued_fibers() and @idle.newest() is some(core) {
    invariant kernel.controls(world) and @agrees(kernel, world.processors, [], none)
    invariant kernel.only_served(old kernel, @id)
    invariant if old @idle.size <= @queued() {
      @idle.size == old @idle.size and stays_out_of_kernel() and @asked == old @asked
    }

    @idle.remove(core)
    @asked = kernel.release(edit world, core)
  }
}

// Does all that was waiting for the lock, if it's free. This has no way to reach the kernel.
fn App.switch_fibers(edit self, edit world: World, kernel: ProofOnly<Kernel>) {
  proved require kernel.controls(world) and @agrees(kernel, world.processors, [], none)
  claim kernel.controls(world) and @agrees(kernel, world.processors, [], none)
  claim world.processors.only_ran(old world.processors, @id)
  claim old @scheduler.holder is none or identical(world.processors, old world.processors)
  claim @keeps_fibers(old self) and @keeps_outcomes(old self)
  claim @scheduler.runnable == old @scheduler.runnable
  claim @scheduler.holder is not none or not @scheduler.has_spinner()
  claim if old @scheduler.holder is none {
    @scheduler.inbox_size() == 0
      and (@idle.size == 0 or @queued() == 0)
      and @idle.size - @queued() == old @idle.size - (old self).queued()
      and @idle.size <= old @idle.size
  }

  @admit_fibers(edit world, kernel)
  @dispatch_fibers(edit world, kernel)

  // This comes last, or a run of sections could keep woken fibers out of the queue forever.
  @pass_lock(edit world, kernel)
}

fn App.admit_fibers(edit self, edit world: World, kernel: ProofOnly<Kernel>) {
  proved require @agrees(kernel, world.processors, [], none)
  claim @agrees(kernel, world.processors, [], none)
  claim @scheduler.runnable == old @scheduler.runnable and @queued() == (old self).queued()
  claim @scheduler.holder is not none or @scheduler.inbox_size() == 0

  while @scheduler.admit() is some(slot) {
    invariant @scheduler.runnable == old @scheduler.runnable and @queued() == (old self).queued()
    decreases @scheduler.inbox_size()

    world.record(@id, :readied(@id_of(slot)))
  }
}

fn App.dispatch_fibers(edit self, edit world: World, kernel: ProofOnly<Kernel>) {
  proved require kernel.controls(world) and @agrees(kernel, world.processors, [], none)
  claim kernel.controls(world) and @agrees(kernel, world.processors, [], none)
  claim world.processors.only_ran(old world.processors, @id)
  claim old @scheduler.holder is none or identical(world.processors, old world.processors)
  claim @keeps_fibers(old self) and @keeps_outcomes(old self)
  claim @scheduler.runnable == old @scheduler.runnable
  claim @idle.size - @queued() == old @idle.size - (old self).queued()
    and @idle.size <= old @idle.size
  claim @scheduler.holder is not none or @idle.size == 0 or @scheduler.ready_size() == 0

  // The newest idle core is served first, so that a core whose fiber yields always gets another.
  while @idle.newest() is some(core) and @scheduler.dispatch(core) is some(slot) {
    invariant kernel.controls(world) and @agrees(kernel, world.processors, [], none)
    invariant world.processors.only_ran(old world.processors, @id)
    invariant old @scheduler.holder is none or identical(world.processors, old world.processors)
    invariant @keeps_fibers(old self) and @keeps_outcomes(old self)
    invariant @scheduler.runnable == old @scheduler.runnable
      and @scheduler.keeps_section(old @scheduler)
    invariant @idle.size - @queued() == old @idle.size - (old self).queued()
      and @idle.size <= old @idle.size

    prove @idle_copies(core) > 0
    prove kernel.owner(core) == @id and world.processors.fiber(core) is none
    @idle.remove(core)
    id = @id_of(slot)
    world.record(@id, :dispatched(id, core))
    edit fiber = @fiber(slot)
    if fiber.section is none {
      world.processors.execute(core, id, world.now, replace(edit fiber.ticks_left, 0))
    } else {
      world.processors.spin(core, id)
    }
  }
}

fn App.pass_lock(edit self, edit world: World, kernel: ProofOnly<Kernel>) {
  proved require kernel.controls(world) and @agrees(kernel, world.processors, [], none)
  claim kernel.controls(world) and @agrees(kernel, world.processors, [], none)
  claim world.processors.only_ran(old world.processors, @id)
  claim old @scheduler.holder is none or identical(world.processors, old world.processors)
  claim @scheduler.holder is not none or not @scheduler.has_spinner()

  (slot, core) = @scheduler.pass_lock() else return
  id = @id_of(slot)
  prove (old self).place(id) == :running(core) and world.processors.copies(id) == 1
  proof world.processors.find_copies(id)
  prove world.processors.fiber(core) == id
  ticks = @fiber(slot).section?.ticks else never
  world.record(@id, :locked(id))
  world.processors.execute(core, id, world.now, ticks)
}

fn App.ask_for_cores(edit self, edit kernel: Kernel, edit world: World) {
  proved require kernel.controls(world) and kernel.has_app(@id)
  proved require @agrees(kernel, world.processors, kernel.untold(@id), none)
  claim kernel.controls(world) and kernel.only_served(old kernel, @id)
  claim @agrees(kernel, world.processors, kernel.untold(@id), none) and @has_asked()
  claim if (old self).has_asked() { stays_out_of_kernel() }

  usable = Size(min(@scheduler.runnable, @machine_cores))
  if usable <= @asked { return }
  @asked = usable
  kernel.request(edit world, @id, usable)
}
