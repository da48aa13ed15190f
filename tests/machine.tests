import upcalls { AppId, Machine, OutOfTime, Step }
import ./scripts { Script, Stop, add_app, exits, follow, machine_with }

test "a blocking call doesn't hold up the other fibers, even on one core" {
  var machine = machine_with(1, [[[:block(100)], [:compute(10)], [:compute(10)]]])
  machine.run(follow)
  expect exits(machine.take_events()) == [(1, 11), (2, 22), (0, 101)]
}

test "thousands of fibers can be blocked at once, with two contexts for each core" {
  var machine = machine_with(2, [List.filled(5000, [:block(1_000_000)])])
  machine.run_until(0, follow)
  expect machine.granted_cores(AppId(0)) == 0 and machine.live_fibers(AppId(0)) == 5000
  machine.run(follow)
  expect machine.now() == 1_005_000 and machine.stats().wakes == 5000
  for event in machine.take_events() {
    if event.kind is :upcall(upcall) { expect upcall.context < 4 }
  }
}

test "switches never enter the kernel" {
  var machine = machine_with(each(1, 4), [List.filled(each(1, 3, 50), List.filled(2000, :yield))])
  machine.run_until(0, follow)
  before = machine.stats()
  machine.run_until(1000, follow)
  expect machine.stats() == upcalls.Stats { ..before, switches: before.switches + 1000 }
}

test "the stats count what one blocking call costs" {
  var machine = machine_with(1, [[[:block(5)], [:compute(10)]]])
  machine.run(follow)

  // The app asks for a core, blocks and gives the core back. The wake interrupts the other fiber.
  expect machine.stats()
    == upcalls.Stats { upcalls: 3, kernel_calls: 3, preemptions: 1, wakes: 1, switches: 4 }
}

test "a spawn, a yield and an exit each hold the lock for switch_ticks" {
  switch_ticks = each(1, 7)
  steps: List<Step<Script>> = [:spawn(Script { steps: [] }), :yield]
  var machine = machine_with(1, [[steps]], 1000, switch_ticks)
  machine.run(follow)
  expect exits(machine.take_events()) == [(1, 3 * switch_ticks), (0, 4 * switch_ticks)]
}

test "a new app gets its share at once, and the first gets the cores back later" {
  var machine = machine_with(4, [List.filled(4, [:compute(100)])])
  machine.run_until(10, follow)
  second = add_app(edit machine, List.filled(4, [:compute(10)]))
  machine.run_until(10, follow)
  expect machine.running_contexts(AppId(0)) == 2 and machine.running_contexts(second) == 2
  machine.run_until(50, follow)
  expect machine.running_contexts(AppId(0)) == 4 and machine.running_contexts(second) == 0
}

test "a fiber that polls lets the clock reach the fiber that it's waiting for" {
  var machine = Machine<Text>.new(1), is_done = false
  app = machine.add_app()
  for role in ["poller", "sleeper"] { machine.spawn(app, role) }
  machine.run((edit role, turn) => {
    if role == "poller" {
      return if is_done { :exit } else { :yield }
    }

    if turn.now < 50 { return :block(50) }
    is_done = true
    :exit
  })

  expect machine.now() == 53
}

test "a run that a fiber stops can be resumed" {
  var machine = machine_with(1, [[[:compute(5), :compute(5)]]])
  expect machine.run((edit script, turn) => {
    if turn.now == 5 { fail Stop {} }
    follow(edit script, turn)
  }) fails Stop {}

  machine.run(follow)
  expect machine.now() == 11
}

test "a step that outlasts the clock is reported, after the other fibers have finished" {
  last = Int.max_value()
  var machine =
    machine_with(2, [[[:compute(1), each(:block(last), :compute(last))], [:compute(7)]]])
  expect machine.run(follow) fails OutOfTime {}
  expect exits(machine.take_events()) == [(1, 8)]
}

test "a machine with no fibers has nothing to do" {
  var machine = machine_with(2, List.filled(each(0, 1), []))
  machine.run(follow)
  expect machine.now() == 0 and machine.take_events() == []
}
