import random { Rng }
import upcalls { AppId, Machine, Step, Time, Turn }
import ./auditor { Auditor }
import ./scripts { Script, follow, machine_with, random_steps }

data Paused {}

// Events can't be taken during a run. So it's stopped before each step, for the auditor to catch
// up, and then has to resume with the same turn.
fn run_audited(edit machine: Machine<Script>, edit auditor: Auditor, end: Time) {
  var paused_at: Turn? = none
  loop {
    _ = machine.run_until(end, (edit script, turn) => {
      expected = paused_at.take() else {
        paused_at = turn
        fail Paused {}
      }

      expect turn == expected
      step = follow(edit script, turn)
      auditor.see_step(turn, step)
      step
    }) catch Paused {} {}

    for event in machine.take_events() { auditor.see_event(event) }
    if paused_at is none { return }
  }
}

test "every rule holds at every tick, as apps compete for the cores" (seed: u64) {
  var rng = random.new(seed)
  (cores, apps, quantum) = (1 + rng.below(6), 1 + rng.below(4), 1 + rng.below(8))
  switch_ticks = 1 + rng.below(3)
  var machine = machine_with(cores, List.filled(apps, []), quantum, switch_ticks)
  var auditor = Auditor { cores, quantum, switch_ticks }

  for tick in 0..10_000 {
    run_audited(edit machine, edit auditor, tick)
    while tick < 40 and rng.chance(0.25) {
      machine.spawn(AppId(rng.below(apps)), Script { steps: random_steps(edit rng) })
    }

    run_audited(edit machine, edit auditor, tick)
    auditor.end_tick(machine)
    if tick >= 40 and auditor.fibers.is_empty() { break }
  }

  expect auditor.fibers.is_empty() and auditor.owners.is_empty()
}

// A fiber that repeats a few steps for at least this many ticks. An unfair choice can even out by
// luck, unless it's made again and again.
fn repeating(edit rng: Rng, quantum: Int, ticks: Size) -> Script {
  round = List.filled_by(1 + rng.below(4), _ => {
    length = 1 + rng.below(if rng.chance(0.5) { 2 } else { 2 * quantum })
    if rng.chance(0.6) { Step<Script>.block(length) } else { :compute(length) }
  })

  Script { steps: List.filled(ticks, round).flat_map(steps => steps) }
}

test "every rule holds in a long run, as busy apps compete with ones that come and go" (seed: u64) {
  var rng = random.new(seed)
  (cores, apps, quantum, ticks) = (1 + rng.below(7), 3 + rng.below(4), 2 + rng.below(5), 500)
  var machine = machine_with(cores, List.filled(apps, []), quantum)
  var auditor = Auditor { cores, quantum, switch_ticks: 1 }

  // The first two apps are busy. Each of the others has some fibers of one kind, and may start
  // late.
  starts =
    List.filled_by(apps, app => if app < 2 or rng.chance(0.7) { 0 } else { rng.below(ticks) })
  for tick in 0..ticks {
    run_audited(edit machine, edit auditor, tick)
    for app in 0..apps {
      if starts[app] != tick { continue }
      is_steady = app < 2 or rng.chance(0.25)
      for _ in 0..if app < 2 { cores + 1 } else { 1 + rng.below(3) } {
        script = if is_steady {
          Script { steps: [:compute(ticks)] }
        } else {
          repeating(edit rng, quantum, ticks)
        }

        machine.spawn(AppId(app), script)
      }
    }

    run_audited(edit machine, edit auditor, tick)
    auditor.end_tick(machine)
  }
}

test "jumping from one deadline to the next gives the same run as visiting every tick" (seed: u64) {
  var rng = random.new(seed)
  apps = List.filled_by(3, _ => List.filled_by(3, _ => random_steps(edit rng)))
  var jumping = machine_with(1 + rng.below(5), apps, 1 + rng.below(8))
  var ticking = copy jumping
  jumping.run(follow)
  for tick in 0..=jumping.now() { ticking.run_until(tick, follow) }
  expect jumping.take_events() == ticking.take_events()
}
