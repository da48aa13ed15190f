import upcalls { AppId, Machine, OutOfTime, Time }
import ./scripts { Script, follow, machine_with, run_for_outcomes }

const app = AppId(0)

// On two cores, one fiber waits with a limit, and another computes and then signals.
fn race(limit: Time, work: Int) -> Machine<Script> {
  machine_with(2, [[[:timed_wait(7, limit)], [:compute(work), :signal(7)]]])
}

test "a permit that comes in time calls the limit off" {
  var machine = race(each(100, 1_000_000, Int.max_value()), 99)
  expect run_for_outcomes(edit machine) == [(0, 100, :got_permit)]
  expect machine.now() == 102 and machine.stats().wakes == 0 and machine.permits(app, 7) == 0
}

test "a limit beats a signal in the same tick" {
  var machine = race(100, 100)
  expect run_for_outcomes(edit machine) == [(0, 101, :timed_out)]
  expect machine.now() == 103 and machine.stats().wakes == 1 and machine.permits(app, 7) == 1
}

test "with a limit of zero, a fiber that finds no permit carries on" {
  var machine = race(0, 99)
  expect run_for_outcomes(edit machine) == [(0, 1, :timed_out)]
  expect machine.now() == 101 and machine.stats().wakes == 0 and machine.permits(app, 7) == 1
}

test "a limit beats a permit though its app has no core, and hasn't been told" {
  var machine = machine_with(1, [[[:timed_wait(7, 50)]], [[:compute(5000)]]])
  machine.run_until(each(51, 100), follow)
  expect machine.waiters(app, 7) == 0
  machine.give_permits(app, 7)
  expect machine.permits(app, 7) == 1 and machine.waiters(app, 7) == 0
  expect machine.permits(AppId(1), 7) == 0 and machine.waiters(AppId(1), 7) == 0
  expect run_for_outcomes(edit machine) == [(0, 1001, :timed_out)]
  expect machine.now() == 5003 and machine.permits(app, 7) == 1
}

test "the permit that a fiber was too late for goes to the next in line" {
  var machine = machine_with(1, [[[:timed_wait(7, 50)], [:wait(7)]], [[:compute(5000)]]])
  machine.run_until(100, follow)
  machine.give_permits(app, 7)
  expect machine.permits(app, 7) == 0 and machine.waiters(app, 7) == 0
  expect run_for_outcomes(edit machine) == [(1, 1002, :got_permit), (0, 1003, :timed_out)]
}

test "setting a limit is one kernel call, and so is calling it off" {
  // Every run asks for its core, and gives it back.
  (limit, permits, calls) = each((100, 0, 4), (100, 1, 2), (0, 0, 2), (1, 0, 3))
  var machine = machine_with(1, [[[:timed_wait(7, limit)], [:compute(10), :signal(7)]]])
  if permits > 0 { machine.give_permits(app, 7, permits) }
  machine.run(follow)
  expect machine.stats().kernel_calls == calls
}

test "a limit that outlasts the clock is out of time, until a permit calls it off" {
  var machine = machine_with(1, [[[:timed_wait(7, Int.max_value())], [:wait(7)]]])
  expect machine.run(follow) fails OutOfTime {}
  machine.give_permits(app, 7, 2)
  machine.run(follow)
  expect machine.now() == 4
}

test "the trace shows each permit, each fiber that joins a line, and each timeout" {
  var machine = machine_with(1, [[[:timed_wait(7, 2)], [:wait(7)], [:compute(5), :signal(7)]]])
  machine.give_permits(app, 8, 3)
  machine.run(follow)
  history = machine.take_events().filter_map(event => match event.kind {
    :given(semaphore, count) => some("{event.time}: {count} given to {semaphore}")
    :signaled(fiber, semaphore) => some("{event.time}: {fiber.number} signals {semaphore}")
    :took_permit(fiber, semaphore) => some("{event.time}: {fiber.number} takes from {semaphore}")
    :joined_line(fiber, semaphore) => some("{event.time}: {fiber.number} joins {semaphore}")
    :timed_out(fiber, semaphore) => some("{event.time}: {fiber.number} gives up on {semaphore}")
    else => none
  })

  expect history == [
    "0: 3 given to 8",
    "1: 0 joins 7",
    "2: 1 joins 7",
    "3: 0 gives up on 7",
    "8: 2 signals 7",
    "8: 1 takes from 7",
  ]
}
