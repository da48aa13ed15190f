import ./ids { fiber_id }
import ./processors { Registers }

const first = AppId(0)
const second = AppId(1)

data Rig { kernel: Kernel, world: World }

// The first app has every core, and its fiber n has 100 ticks of work to do on core n.
fn Rig.new(cores: CoreCount) -> Rig {
  var rig = Rig { kernel: Kernel.new(cores, 10), world: World.new(cores, false) }
  for _ in 0..2 { _ = rig.kernel.add_app() }
  rig.kernel.request(edit rig.world, first, cores)
  _ = rig.upcalls_at(0)
  for core in 0..cores { rig.world.processors.execute(core, fiber(core), 0, 100) }
  rig
}

fn Rig.upcalls_at(edit self, now: Time) -> List<(AppId, List<Notice>)> {
  @world.now = now
  while @kernel.expire_limit(now) is not none {}
  var upcalls = List<(AppId, List<Notice>)>()
  while @kernel.next_upcall(edit @world) is some(upcall) {
    upcalls.push((upcall.app, upcall.notices))
  }

  upcalls
}

fn fiber(number: Size) -> FiberId { fiber_id(first, number, number) }

fn preempted(number: Size, ticks_left: Time) -> Notice {
  :preempted(Registers { fiber: fiber(number), ticks_left })
}

test "a blocking call gives the core back on a fresh context, and its wake interrupts that" {
  var rig = Rig.new(1)
  expect rig.kernel.block(edit rig.world, 0, 5)
    == Upcall { app: first, core: 0, context: 1, granted: 1, notices: [:blocked(fiber(0))] }
  rig.world.processors.execute(0, fiber(1), 0, 100)
  expect rig.upcalls_at(4) == []
  expect rig.upcalls_at(5) == [(first, [:woke(fiber(0)), preempted(1, 95)])]
  expect rig.upcalls_at(6) == []
}

test "a wake comes on a free core if there is one, and interrupts nothing" {
  var rig = Rig.new(2)
  _ = rig.kernel.block(edit rig.world, 0, 5)
  expect rig.kernel.release(edit rig.world, 0) == 1
  expect rig.upcalls_at(5) == [(first, [:woke(fiber(0)), :gained_core(0)])]
}

test "an app hears of a lost core on one that it keeps" {
  var rig = Rig.new(2)
  rig.kernel.request(edit rig.world, second, 1)
  expect rig.upcalls_at(3)
    == [(second, [:gained_core(1)]), (first, [preempted(1, 97), :lost_core(1), preempted(0, 97)])]
}

test "an app that loses its last core hears of it on its next one" {
  var rig = Rig.new(1)
  rig.kernel.request(edit rig.world, second, 1)
  expect rig.kernel.next_deadline() == 10
  expect rig.upcalls_at(10) == [(second, [:gained_core(0)])]
  expect rig.kernel.cores.running_contexts(first) == 0
  expect rig.upcalls_at(20) == [(first, [preempted(0, 90), :lost_core(0), :gained_core(0)])]
}

test "limits and calls that end together wake in the order that they were set" {
  var rig = Rig.new(1)
  _ = rig.kernel.set_limit(edit rig.world, fiber(2), 5)
  _ = rig.kernel.block(edit rig.world, 0, 5)
  _ = rig.kernel.set_limit(edit rig.world, fiber(1), 5)
  expect rig.upcalls_at(4) == []
  expect rig.upcalls_at(5) == [(first, [:woke(fiber(2)), :woke(fiber(0)), :woke(fiber(1))])]
}

test "a limit that's called off wakes nobody, and its id is reused" {
  var rig = Rig.new(1)
  sooner = rig.kernel.set_limit(edit rig.world, fiber(1), 5)
  later = rig.kernel.set_limit(edit rig.world, fiber(2), 9)
  expect rig.kernel.next_deadline() == 5
  rig.kernel.call_off(edit rig.world, sooner)
  expect rig.kernel.next_deadline() == 9 and rig.upcalls_at(5) == []
  rig.kernel.call_off(edit rig.world, later)
  expect rig.kernel.next_deadline() is none
  expect rig.kernel.set_limit(edit rig.world, fiber(3), 1) == later
}
