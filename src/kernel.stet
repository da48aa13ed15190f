// The kernel: it grants cores, serves blocking calls, and tells each app what happened by upcalls.
// It knows nothing of an app's ready queue or its lock.

import ./allocator { Allocator, Move }
import ./cores { Cores }
import ./events { Notice, Upcall }
import ./ids { AppId, Context, Core, CoreCount, Deadline, FiberId, Ticks, deadline, earlier }
import ./world { World }

type BlockedCall { ends: Deadline, number: Int, fiber: FiberId }

pub type Kernel {
  pub readonly cores: Cores,
  allocator: Allocator,
  // By app: what it hasn't been told yet.
  pending: List<List<Notice>> = [],
  // The apps that may have pending notices.
  uninformed: Deque<AppId> = Deque(),
  calls: Heap<BlockedCall> = Heap(),
  calls_made: Int = 0,
}

pub fn Kernel.new(cores: CoreCount, quantum: Ticks) -> Kernel {
  Kernel { cores: Cores.new(cores), allocator: Allocator.new(cores, quantum) }
}

pub fn Kernel.add_app(edit self) -> AppId {
  @pending.push([])
  @allocator.add_app()
}

// A system call: the app can use this many cores in all.
pub fn Kernel.request(edit self, edit world: World, app: AppId, wanted: Size) {
  world.record(app, :requested(wanted))
  @allocator.request(app, wanted)
}

// A system call: the context on this core has nothing to run. Returns how many cores its app keeps.
pub fn Kernel.release(edit self, edit world: World, core: Core) -> Size {
  grant = @cores.revoke(core)
  world.record(grant.app, :released(core))
  world.record(grant.app, :recycled(grant.context))
  @allocator.release(grant.app, core, world.now)
  @allocator.cores_of(grant.app).size
}

// A system call: the fiber on this core blocks. Its app keeps the core, and gets an upcall on it.
pub fn Kernel.block(edit self, edit world: World, core: Core, ticks: Ticks) -> Upcall {
  registers = world.processors.halt(core, world.now) else panic("only a fiber can block")
  fiber = registers.fiber
  @calls_made += 1
  @calls.push(
    BlockedCall { ends: deadline(world.now, ticks), number: @calls_made, fiber },
    ends_first,
  )
  world.record(fiber.app, :blocked(fiber))
  @post(fiber.app, :blocked(fiber))
  @upcall_in_place(edit world, core)
}

// Returns when the kernel next has work to do, once `next_upcall` has returned none.
pub fn Kernel.next_deadline(self) -> Deadline? {
  earlier(@calls.peek()?.ends, @allocator.next_deadline())
}

// Does the work that's due, as far as its next upcall. Call this until it returns none before any
// fiber runs, since until then an app may be wrong about which of its fibers are running.
pub fn Kernel.next_upcall(edit self, edit world: World) -> Upcall? {
  @wake_fibers(edit world)

  // Moves come first, because a new core carries its app's notices without interrupting another.
  if @allocator.next_move(world.now) is some(move) { return @move_core(edit world, move) }

  while @uninformed.pop_front() is some(app) {
    if @pending[Int(app)].is_empty() { continue }

    // An app with no core is told when it next gets one.
    core = @allocator.cores_of(app).last() else continue
    @preempt(edit world, core)
    return @upcall_in_place(edit world, core)
  }

  none
}

fn Kernel.wake_fibers(edit self, edit world: World) {
  while @calls.peek()?.ends is some(ends) and ends <= u64(world.now) {
    call = @calls.pop(ends_first) else panic("the heap has a first call")
    app = call.fiber.app
    world.record(app, :woke(call.fiber))
    @post(app, :woke(call.fiber))

    // The app can't ask for a core to run this fiber, since it may have no core to ask from.
    @allocator.request(app, @allocator.cores_of(app).size + 1)
  }
}

fn Kernel.move_core(edit self, edit world: World, move: Move) -> Upcall {
  Move { core, from, to } = move
  if from is some(loser) {
    @preempt(edit world, core)
    grant = @cores.revoke(core)
    world.record(loser, :revoked(core))
    world.record(loser, :recycled(grant.context))
    @post(loser, :lost_core(core))
  }

  context = @cores.grant(core, to)
  world.record(to, :granted(core))
  @post(to, :gained_core(core))
  @deliver(edit world, to, core, context)
}

// Halts a core. If its context was between fibers, there's nothing to tell the app.
fn Kernel.preempt(edit self, edit world: World, core: Core) {
  registers = world.processors.halt(core, world.now) else return
  world.record(registers.fiber.app, :preempted(registers.fiber))
  @post(registers.fiber.app, :preempted(registers))
}

// Makes an upcall on a halted core that its app keeps.
fn Kernel.upcall_in_place(edit self, edit world: World, core: Core) -> Upcall {
  stopped = @cores.grants[core] else panic("the core is granted")
  context = @cores.refresh(core)
  world.record(stopped.app, :recycled(stopped.context))
  @deliver(edit world, stopped.app, core, context)
}

fn Kernel.post(edit self, app: AppId, notice: Notice) {
  edit notices = @pending[Int(app)]
  if notices.is_empty() { @uninformed.push_back(app) }
  notices.push(notice)
}

fn Kernel.deliver(
  edit self,
  edit world: World,
  app: AppId,
  core: Core,
  context: Context,
) -> Upcall {
  notices = replace(edit @pending[Int(app)], [])
  upcall = Upcall { app, core, context, granted: @allocator.cores_of(app).size, notices }
  world.record(app, :upcall(upcall))
  upcall
}

fn ends_first(a: BlockedCall, b: BlockedCall) -> Bool { (a.ends, a.number) < (b.ends, b.number) }
