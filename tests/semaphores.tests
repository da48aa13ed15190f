import upcalls { AppId, Step }
import ./scripts { Script, Stop, follow, machine_with, repeated, run_for_outcomes }

const app = AppId(0)

const hand_over: List<List<Step<Script>>> = [
  [:wait(7), :compute(10)],
  [:compute(100), :signal(7), :compute(20)],
]

test "on one core, a wait and its signal never enter the kernel" {
  var machine = machine_with(1, [hand_over])
  expect run_for_outcomes(edit machine) == [(0, 123, :got_permit)]
  expect machine.now() == 134 and machine.stats().upcalls == 1 and machine.stats().kernel_calls == 2
}

test "a waiting fiber is live but has no core, and gets one back with its permit" {
  var machine = machine_with(2, [hand_over])
  machine.run_until(50, follow)
  expect machine.granted_cores(app) == 1 and machine.live_fibers(app) == 2
  expect machine.waiters(app, 7) == 1
  expect run_for_outcomes(edit machine) == [(0, 101, :got_permit)]
  expect machine.now() == 122
}

test "a signaler can't take back the permit that it gave to the line" {
  round: List<Step<Script>> = [:wait(1), :block(100), :signal(1)]
  var machine = machine_with(1, [List.filled(3, repeated(round, 2))])
  machine.give_permits(app, 1)
  machine.run(follow)
  calls = machine.take_events().filter_map(event => {
    if event.kind is :blocked(fiber) { (Int(fiber.number), Int(event.time)) } else { none }
  })

  expect calls == [(0, 1), (1, 103), (2, 205), (0, 307), (1, 409), (2, 511)]
  expect machine.now() == 613 and machine.permits(app, 1) == 1
}

test "a thousand requests share ten connections, and use no core while they wait" {
  var machine = machine_with(4, [List.filled(1000, [:wait(1), :block(5000), :signal(1)])])
  machine.give_permits(app, 1, 10)
  machine.run(follow)
  var calls = 0, cores = 0, core_ticks = 0, now = 0
  for event in machine.take_events() {
    core_ticks += cores * (event.time - replace(edit now, event.time))
    calls += Int(event.kind is :blocked(_)) - Int(event.kind is :woke(_))
    cores += Int(event.kind is :granted(_)) - Int(event.kind is :released(_) | :revoked(_))
    expect calls <= 10
  }

  expect 500_000 <= machine.now() <= 503_000 and machine.permits(app, 1) == 10
  expect core_ticks <= 12_000
}

test "a signal that's preempted takes effect once its section is recovered and ends" {
  var machine = machine_with(
    1,
    [[[:wait(7)], [:compute(85), :signal(7)]], [[:compute(1000)]]],
    quantum: 100,
    switch_ticks: 10,
  )

  machine.run_until(150, follow)
  expect machine.waiters(app, 7) == 1
  expect machine.take_events().any(event => event.time == 100 and event.kind is :preempted(_))
  expect run_for_outcomes(edit machine) == [(0, 215, :got_permit)]
  events = machine.take_events()
  expect events.first_where(event => event.kind is :recovered(_, _))?.time == 200
  expect events.first_where(event => event.kind is :unlocked(_))?.time == 205
  expect machine.now() == 1135
}

test "permits that are given go to the line in order, and the rest are kept" {
  var machine = machine_with(1, [List.filled(3, [:wait(7)])])
  machine.run_until(10, follow)
  machine.give_permits(app, 7, 2)
  expect machine.permits(app, 7) == 0 and machine.waiters(app, 7) == 1
  machine.give_permits(app, 7, Int.max_value())
  expect machine.permits(app, 7) == Int.max_value() - 1 and machine.waiters(app, 7) == 0
  expect run_for_outcomes(edit machine)
    == [(0, 10, :got_permit), (1, 11, :got_permit), (2, 12, :got_permit)]
}

test "only the turn after a wait has an outcome, and it keeps it if the run is stopped there" {
  var machine = machine_with(1, [[[:wait(7), :compute(5), :yield]]])
  machine.give_permits(app, 7)
  expect machine.run((edit script, turn) => {
    if turn.outcome is not none { fail Stop {} }
    follow(edit script, turn)
  }) fails Stop {}

  expect run_for_outcomes(edit machine) == [(0, 1, :got_permit)]
}

test "a permit that's given during a section is taken at once, and its fiber runs afterward" {
  var machine = machine_with(2, [[[:wait(7), :compute(10)], [:compute(5), :critical(100)]]])
  machine.run_until(50, follow)
  machine.give_permits(app, 7)
  machine.run_until(50, follow)
  expect machine.permits(app, 7) == 0 and machine.waiters(app, 7) == 0
  expect machine.granted_cores(app) == 2
  expect run_for_outcomes(edit machine) == [(0, 105, :got_permit)] and machine.now() == 116
}

test "a parent waits once for each of its children, which overlap" {
  child = Script { steps: [:compute(100), :signal(0)] }
  var machine = machine_with(4, [[repeated([:spawn(child)], 3) + repeated([:wait(0)], 3)]])
  expect run_for_outcomes(edit machine).last() == (0, 108, :got_permit)
}
