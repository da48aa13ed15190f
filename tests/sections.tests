import upcalls { AppId, Event, Machine, Options, Stats, Step }
import ./scripts { Script, add_app, exits, follow, machine_with }

// What happened to the first app's lock.
fn lock_history(events: [Event]) -> List<Text> {
  events.filter(event => event.app == AppId(0)).filter_map(event => match event.kind {
    :locked(fiber) => some("{fiber.number} locks at {event.time}")
    :recovered(fiber, _) => some("{fiber.number} is recovered at {event.time}")
    :unlocked(fiber) => some("{fiber.number} unlocks at {event.time}")
    else => none
  })
}

test "a holder whose core is taken finishes on the core of the fiber that was waiting for it" {
  var machine = machine_with(2, [[[:compute(1), :critical(5)], [:critical(20)]]])
  machine.run_until(10, follow)
  _ = add_app(edit machine, [[:compute(100)]])
  machine.run_until(21, follow)

  // Fiber 1 then has the only core, and takes the lock once more in order to exit.
  expect lock_history(machine.take_events()) == [
    "1 locks at 0",
    "1 is recovered at 10",
    "1 unlocks at 20",
    "1 locks at 20",
    "1 unlocks at 21",
    "0 locks at 21",
  ]
}

test "a holder on an app's last core is the first to run when the app gets one back" {
  var machine = machine_with(1, [[[:block(12)], [:critical(15)]], [[:compute(100)]]], quantum: 10)
  machine.run_until(25, follow)
  expect lock_history(machine.take_events())
    == ["1 locks at 0", "1 is recovered at 20", "1 unlocks at 25", "1 locks at 25"]
}

test "a wake that interrupts a section is queued once, when the section ends" {
  var machine = machine_with(1, [[[:block(each(1..=20))], [:critical(20)]]])
  machine.run_until(0, follow)
  _ = machine.take_events()
  machine.run(follow)
  readied = machine.take_events().filter(event => event.kind is :readied(_))
  expect readied.map(event => Int(event.time)) == [20]
  expect machine.stats().recoveries == 1
}

test "fibers that spawn fibers spread over the cores" {
  var machine = Machine<Int>.new(4, Options { switch_ticks: 3 }), leaves = 0, cores = Set<Int>()
  machine.spawn(machine.add_app(), 10)
  machine.run((edit depth, turn) => {
    cores.add(turn.core)
    if depth == 0 {
      leaves += 1
      return :exit
    }

    depth -= 1
    :spawn(depth)
  })

  expect leaves == 1024 and cores.size == 4
  expect machine.now() == 3 * (1023 + 1024)
}

test "an app whose lock is held keeps one core for a queued fiber, and gives back the rest" {
  sleepers: List<List<Step<Script>>> = List.filled(3, [:compute(1), :block(5000)])
  var machine = machine_with(8, [])
  first = add_app(edit machine, [[:critical(1000)]] + sleepers + [[:compute(1)]])
  second = add_app(edit machine, List.filled(8, [:compute(5000)]))
  machine.run_until(each(1, 999), follow)
  expect machine.granted_cores(first) == 2 and machine.granted_cores(second) == 6
}

test "a yield doesn't enter the kernel, even if other fibers blocked during it" {
  sleepers: List<List<Step<Script>>> = List.filled(3, [:compute(1), :block(5000)])
  var machine = machine_with(4, [], switch_ticks: 5)
  _ = add_app(edit machine, [[:yield, :compute(9)]] + sleepers + [[:compute(9)]])
  machine.run_until(4, follow)
  before = machine.stats()
  machine.run_until(5, follow)
  expect machine.stats() == Stats { ..before, switches: before.switches + 2 }
}

test "a wake during one fiber's section doesn't freeze another that's computing" {
  holder: List<Step<Script>> = [:compute(1), :critical(1_000_000)]
  var machine = machine_with(2, [[holder, [:block(each(2..=10))], [:compute(10)]]])
  var turns = List<Int>()
  machine.run((edit script, turn) => {
    if turn.fiber.number == 2 { turns.push(turn.now) }
    follow(edit script, turn)
  })

  expect turns == [0, 10]
}

test "losing one core during a section stops just one fiber" {
  var machine = machine_with(3, [[[:critical(1000)], [:compute(10)], [:compute(10)]]])
  machine.run_until(5, follow)
  _ = add_app(edit machine, [[:compute(1000)]])
  var finished = List<Int>()
  machine.run_until(10, (edit script, turn) => {
    if turn.now == 10 { finished.push(turn.fiber.number) }
    follow(edit script, turn)
  })

  expect finished == [1]
}

test "repeated long sections can keep a queued fiber from running until they stop" {
  var machine = machine_with(3, [
    List.filled(2, [:compute(1_000_000)]),
    [List.filled(50, :critical(2000)), [:compute(10)]],
  ])

  var turns = List<Int>()
  machine.run((edit script, turn) => {
    if turn.fiber.app == AppId(1) and turn.fiber.number == 1 { turns.push(turn.now) }
    follow(edit script, turn)
  })

  expect turns.first() == 100_001 and machine.now() == 1_050_001
  expect exits(machine.take_events(), AppId(1)).first() == (0, 100_001)
}
