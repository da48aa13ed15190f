import upcalls { AppId, Machine, OutOfTime, Step, Stuck }
import ./scripts { Script, follow, machine_with }
import ./support { run_or_stick }

// Runs a machine that should get stuck. Returns each fiber's app, number and semaphore.
fn stuck_fibers(edit machine: Machine<Script>) -> List<(Int, Int, Int)> {
  run_or_stick(edit machine, follow)
    .map(each => (Int(each.fiber.app), Int(each.fiber.number), each.semaphore))
}

test "a deadlock is reported once the other work has ended, and permits get it going again" {
  var machine = machine_with(3, [
    [[:wait(1), :compute(10), :wait(2)], [:wait(2), :compute(10), :wait(1)]],
    [[:compute(500)]],
  ])

  for semaphore in [1, 2] { machine.give_permits(AppId(0), semaphore) }
  expect stuck_fibers(edit machine) == [(0, 0, 2), (0, 1, 1)]
  expect machine.now() == 501
  expect machine.granted_cores(AppId(0)) == 0 and machine.granted_cores(AppId(1)) == 0

  for semaphore in [1, 2] { machine.give_permits(AppId(0), semaphore) }
  machine.run(follow)
  expect machine.now() == 503
}

test "stuck fibers are listed by app and then in order of spawning, though slots are reused" {
  var machine = machine_with(1, [[[], [:block(50), :wait(-5)]], [[:wait(9)]]])
  machine.run_until(10, follow)
  machine.spawn(AppId(0), Script { steps: [:wait(3)] })
  expect stuck_fibers(edit machine) == [(0, 1, -5), (0, 2, 3), (1, 0, 9)]
}

test "the error's text names each fiber and its semaphore" {
  var machine = machine_with(1, [[[:wait(4)], [:wait(5)]]]), text = ""
  machine.run(follow) catch Stuck(stuck) { text = "{stuck}" }
  expect text
    == "no fiber can move: fiber 0 of app 0 waits on semaphore 4, fiber 1 of app 0 waits on semaphore 5"
}

test "a run until a given time isn't stuck, and a stuck run leaves the clock alone" {
  var machine = machine_with(1, [[[:wait(7)]]])
  machine.run_until(100, follow)
  for _ in 0..2 {
    expect stuck_fibers(edit machine) == [(0, 0, 7)] and machine.now() == 100
  }
}

test "a fiber that outlasts the clock is reported ahead of one that waits" {
  last = Int.max_value()
  var machine = machine_with(2, [[[:wait(7)], [:compute(1), each(:block(last), :compute(last))]]])
  expect machine.run(follow) fails OutOfTime {}
}

test "fibers that are stuck at the last tick are out of time" {
  var machine = machine_with(1, [[[:wait(7)]]])
  machine.run_until(Int.max_value() - 1, follow)
  expect stuck_fibers(edit machine) == [(0, 0, 7)]
  machine.run_until(Int.max_value(), follow)
  expect machine.run(follow) fails OutOfTime {}
}
