import random { Rng }
import upcalls { AppId, FiberId, Machine, Step, Time, Turn }
import ./auditor { Auditor }
import ./scripts { Script, Stop, follow, machine_with, random_fiber, random_semaphore, repeated }
import ./support { run_or_stick }

// Events can't be taken during a run. So it's stopped before each step, for the auditor to catch
// up, and then has to resume with the same turn.
fn run_audited(edit machine: Machine<Script>, edit auditor: Auditor, end: Time) {
  var stopped_at: Turn? = none
  loop {
    _ = machine.run_until(end, (edit script, turn) => {
      expected = stopped_at.take() else {
        stopped_at = turn
        fail Stop {}
      }

      expect turn == expected
      step = follow(edit script, turn)
      auditor.see_step(turn, step)
      step
    }) catch Stop {} {}

    for event in machine.take_events() { auditor.see_event(event) }
    if stopped_at is none { return }
  }
}

fn give(
  edit machine: Machine<Script>,
  edit auditor: Auditor,
  app: AppId,
  semaphore: Int,
  count: Int,
) {
  machine.give_permits(app, semaphore, count)
  auditor.gifts.push((app, semaphore, count))
}

// Cancels a live fiber, or one that has been cancelled before and may be gone.
fn cancel_any(edit machine: Machine<Script>, edit auditor: Auditor, edit rng: Rng) {
  for event in machine.take_events() { auditor.see_event(event) }
  fibers = if rng.chance(0.9) { auditor.fibers.keys() } else { auditor.cancelled.keys() }
  fiber = rng.choice(fibers) else return
  is_expected = auditor.can_cancel(fiber)
  expect machine.cancel(fiber) == is_expected
  events = machine.take_events()
  expect if is_expected { events[0].kind == :cancelled(fiber) } else { events == [] }
  for at, event in events {
    expect at == 0 or event.kind == :called_off(fiber) or event.kind is :requested(_)
    auditor.see_event(event)
  }
}

test "every rule holds at every tick, as apps compete for the cores" (seed: u64) {
  audit_random_run(seed, has_semaphores: false)
}

test "every rule holds at every tick, as fibers wait for each other" (seed: u64) {
  audit_random_run(seed, has_semaphores: true)
}

test "every rule holds at every tick, as fibers are cancelled" (seed: u64) {
  audit_random_run(seed, has_semaphores: each(false, true), has_cancellations: true)
}

fn audit_random_run(seed: u64, has_semaphores: Bool, has_cancellations: Bool = false) {
  var rng = random.new(seed)
  (cores, apps, quantum) = (1 + rng.below(6), 1 + rng.below(4), 1 + rng.below(8))
  switch_ticks = 1 + rng.below(3)
  var machine = machine_with(cores, List.filled(apps, []), quantum, switch_ticks)
  var auditor = Auditor { cores, quantum, switch_ticks }

  for tick in 0..10_000 {
    // A run that fails leaves the machine in the middle of a tick.
    if has_cancellations and rng.chance(0.05) {
      _ = machine.run_until(tick, (edit _, _) => fail Stop {}) catch Stop {} {}
      cancel_any(edit machine, edit auditor, edit rng)
    }

    run_audited(edit machine, edit auditor, tick)
    while tick < 40 and rng.chance(0.25) {
      machine.spawn(AppId(rng.below(apps)), Script {
        steps: random_fiber(edit rng, has_semaphores),
      })
    }

    if has_semaphores and rng.chance(0.04) {
      (app, semaphore) = (AppId(rng.below(apps)), random_semaphore(edit rng))
      give(edit machine, edit auditor, app, semaphore, 1 + rng.below(3))
    }

    while has_cancellations and rng.chance(0.15) {
      cancel_any(edit machine, edit auditor, edit rng)
    }

    run_audited(edit machine, edit auditor, tick)
    if auditor.stuck_fibers() is some(stuck) and stuck.first() is some(first) {
      expect run_or_stick(edit machine, follow) == stuck and machine.now() == tick
      give(edit machine, edit auditor, first.fiber.app, first.semaphore, 1)
      run_audited(edit machine, edit auditor, tick)
    }

    auditor.end_tick(machine)
    if tick >= 40 and auditor.fibers.is_empty() { break }
  }

  expect auditor.fibers.is_empty() and auditor.owners.is_empty()
}

// A fiber that repeats a few steps for at least this many ticks. An unfair choice can even out by
// luck, unless it's made again and again.
fn repeating(edit rng: Rng, quantum: Int, ticks: Size, has_semaphores: Bool) -> Script {
  round = List.filled_by(1 + rng.below(4), _ => {
    length = 1 + rng.below(if rng.chance(0.5) { 2 } else { 2 * quantum })
    if has_semaphores and rng.chance(0.6) {
      return if rng.chance(0.6) { Step<Script>.timed_wait(0, length) } else { :signal(0) }
    }

    if rng.chance(0.6) { Step<Script>.block(length) } else { :compute(length) }
  })

  Script { steps: repeated(round, ticks) }
}

test "every rule holds in a long run, as busy apps compete with ones that come and go" (seed: u64) {
  audit_long_run(seed, has_semaphores: false)
}

test "every rule holds in a long run, as busy apps compete with ones that wait" (seed: u64) {
  audit_long_run(seed, has_semaphores: true)
}

test "every rule holds in a long run, as apps that all block compete" (seed: u64) {
  audit_long_run(seed, has_semaphores: false, busy_apps: 0)
}

fn audit_long_run(seed: u64, has_semaphores: Bool, busy_apps: Size = 2) {
  var rng = random.new(seed)
  (cores, apps, quantum, ticks) = (1 + rng.below(7), 3 + rng.below(4), 2 + rng.below(5), 500)
  var machine = machine_with(cores, List.filled(apps, []), quantum)
  var auditor = Auditor { cores, quantum, switch_ticks: 1 }

  // The first few apps are busy. Each of the others has some fibers of one kind, and may start
  // late.
  starts = List.filled_by(apps, app => if app < busy_apps or rng.chance(0.7) {
    0
  } else {
    rng.below(ticks)
  })

  for tick in 0..ticks {
    run_audited(edit machine, edit auditor, tick)
    for app in 0..apps {
      if starts[app] != tick { continue }
      is_steady = app < busy_apps or rng.chance(0.25)
      for _ in 0..if app < busy_apps { cores + 1 } else { 1 + rng.below(3) } {
        script = if is_steady {
          Script { steps: [:compute(ticks)] }
        } else {
          repeating(edit rng, quantum, ticks, has_semaphores)
        }

        machine.spawn(AppId(app), script)
      }
    }

    run_audited(edit machine, edit auditor, tick)
    auditor.end_tick(machine)
  }
}

test "jumping from one deadline to the next gives the same run as visiting every tick" (seed: u64) {
  var rng = random.new(seed)
  has_semaphores = each(false, true)
  apps = List.filled_by(3, _ => List.filled_by(3, _ => random_fiber(edit rng, has_semaphores)))
  var jumping = machine_with(1 + rng.below(5), apps, 1 + rng.below(8))
  var ticking = copy jumping
  stuck = run_or_stick(edit jumping, follow)
  expect has_semaphores or stuck == []

  // Nothing more happens after a run has stopped, even if it's stuck.
  for tick in 0..=jumping.now() + 50 { ticking.run_until(tick, follow) }
  events = jumping.take_events()
  expect events == ticking.take_events() and events.last()?.time == jumping.now()
}
