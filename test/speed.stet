// Loads that have to be about as quick as a plainer twin, whatever other fibers have been through.

import upcalls { AppId, FiberId, Machine, Step, Turn, Waiting }
import /tests/support { check, run_or_stick }

const first = AppId(0)
const second = AppId(1)
const million = 1_000_000

// The fibers are all the first app's, and each one's value counts its steps.
fn two_apps(cores: Size, fibers: Size) -> (Machine<Int>, List<FiberId>) {
  var machine = Machine<Int>.new(cores)
  for _ in 0..2 { _ = machine.add_app() }
  ids = List.filled_by(fibers, _ => machine.spawn(first, 0))
  (machine, ids)
}

fn time<E>(work: fn() fails E) -> Duration fails E {
  start = Clock.monotonic()
  work()
  Clock.monotonic() - start
}

// Another script may be hogging the machine, so a load gets three tries.
fn is_about_as_quick<E>(name: Str, load: fn(Bool) -> Duration fails E) -> Bool fails E {
  for _ in 0..3 {
    (plain, troubled) = (load(false), load(true))
    Log.line("{name}: {troubled.ms()} ms, against {plain.ms()} ms")
    if troubled <= plain * 3 { return true }
  }

  false
}

fn always_wait(edit _steps: Int, _turn: Turn) -> Step<Int> { :wait(1) }

fn stuck_runs(after_exits: Bool) -> Duration {
  exits = if after_exits { million } else { 0 }
  var machine = two_apps(1, exits).0
  machine.run((edit _, _) => :exit)
  waiting = [Waiting { fiber: machine.spawn(first, 0), semaphore: 1 }]
  check("the first run is stuck", run_or_stick(edit machine, always_wait) == waiting)
  took = time(() => {
    for _ in 0..10_000 {
      machine.give_permits(first, 1)
      check("each run lists just the one fiber", run_or_stick(edit machine, always_wait) == waiting)
    }
  })

  check("each round takes a tick", machine.now() == exits + 10_001)
  took
}

fn sections(has_rival: Bool) -> Duration {
  var machine = two_apps(10_000, 10_000).0
  took = time(() => {
    machine.run_until(0, section_step)
    for _ in 0..if has_rival { 5000 } else { 0 } { machine.spawn(second, 0) }
    machine.run(section_step)
  })

  check(
    "the sections end on time",
    machine.now() == if has_rival { 1_000_005_000 } else { 5_010_000 },
  )
  took
}

fn section_step(edit steps: Int, turn: Turn) -> Step<Int> {
  steps += 1
  if turn.fiber.app == second {
    return if steps == 1 { :compute(1_000_000_000) } else { :exit }
  }

  if steps <= 500 { :critical(1) } else { :exit }
}

fn blocking_calls(are_cancelled: Bool) -> Duration {
  var (machine, fibers) = two_apps(10_000, 10_000)
  took = time(() => {
    machine.run_until(0, blocking_step)
    for _ in 0..5000 { machine.spawn(second, 0) }
    machine.run_until(10_000, blocking_step)
    if are_cancelled {
      for fiber in fibers { machine.cancel(fiber) }
    }

    machine.run(blocking_step)
  })

  check("each call wakes", machine.stats().wakes == 10 * million)
  took
}

fn blocking_step(edit steps: Int, turn: Turn) -> Step<Int> {
  steps = max(steps + 1, if turn.is_cancelled { 3 } else { 1 })
  if turn.fiber.app == second {
    return if steps == 1 { :compute(20_000) } else { :exit }
  }

  match steps {
    1 => :critical(1)
    2 => :compute(20_000)
    3..=1002 => :block(100_000)
    else => :exit
  }
}

fn calls_on_a_million_cores(during_section: Bool) -> Duration {
  var machine = two_apps(million, 2 * million).0
  took = time(() => machine.run((edit steps, turn) => {
    steps += 1
    if steps > 1 { return :exit }
    if turn.fiber.number > 0 { return :block(100) }
    if during_section { :yield } else { :compute(1) }
  }))

  check("the calls end on time", machine.now() == 2_000_099 and machine.stats().wakes == 1_999_999)
  took
}

fn main() {
  verdicts = [
    is_about_as_quick("stuck runs after a million exits", stuck_runs),
    is_about_as_quick("sections beside preempted waiters", sections),
    is_about_as_quick("blocking calls after cancelled waiters", blocking_calls),
    is_about_as_quick("blocking calls during a section", calls_on_a_million_cores),
  ]

  check("each load is about as quick as its twin", not verdicts.has(false))
}
