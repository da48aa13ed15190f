// Fibers that follow a fixed list of steps, and then exit.

import random { Rng }
import upcalls { AppId, Event, FiberId, Machine, Options, Outcome, Step, Ticks, CoreCount, Turn }

pub data Script { steps: List<Step<Script>>, done: Size = 0 }

// A fiber's code fails with this in order to stop a run at its turn.
pub data Stop {}

pub fn follow(edit script: Script, _turn: Turn) -> Step<Script> {
  step = script.steps.get(script.done) else return :exit
  script.done += 1
  step
}

pub fn repeated(round: List<Step<Script>>, times: Size) -> List<Step<Script>> {
  List.filled(times, round).flat_map(steps => steps)
}

// Each app is a list of fibers, and each fiber is a list of steps.
pub fn machine_with(
  cores: CoreCount,
  apps: [List<List<Step<Script>>>],
  quantum: Ticks = 1000,
  switch_ticks: Ticks = 1,
) -> Machine<Script> {
  var machine = Machine<Script>.new(cores, Options { quantum, switch_ticks, is_tracing: true })
  for fibers in apps { _ = add_app(edit machine, fibers) }
  machine
}

pub fn add_app(edit machine: Machine<Script>, fibers: [List<Step<Script>>]) -> AppId {
  app = machine.add_app()
  for steps in fibers { machine.spawn(app, Script { steps }) }
  app
}

pub fn spawned_fibers(events: [Event]) -> List<FiberId> {
  events.filter_map(event => if event.kind is :spawned(fiber) { fiber } else { none })
}

// Returns the number of each of an app's fibers that exited, and when it did.
pub fn exits(events: [Event], app: AppId = AppId(0)) -> List<(Int, Int)> {
  events.filter_map(event => {
    if event.app == app and event.kind is :exited(fiber) {
      (Int(fiber.number), Int(event.time))
    } else {
      none
    }
  })
}

// The steps are short, so that many things happen in the same tick.
fn random_steps(edit rng: Rng, generations: Size = 2) -> List<Step<Script>> {
  List.filled_by(rng.below(8), _ => match rng.below(9) {
    0 | 1 => Step<Script>.compute(1 + rng.below(9))
    2 | 3 | 4 => :block(1 + rng.below(12))
    5 | 6 => :critical(1 + rng.below(5))
    7 if generations > 0 => :spawn(Script { steps: random_steps(edit rng, generations - 1) })
    else => :yield
  })
}

pub fn random_fiber(edit rng: Rng, has_semaphores: Bool) -> List<Step<Script>> {
  steps = random_steps(edit rng)
  if has_semaphores { with_semaphores(edit rng, steps) } else { steps }
}

// Puts waits and signals in among some steps, and among their children's.
fn with_semaphores(edit rng: Rng, steps: [Step<Script>]) -> List<Step<Script>> {
  var mixed = steps.map(step => match step {
    :spawn(child) => Step<Script>.spawn(Script { steps: with_semaphores(edit rng, child.steps) })
    else => step
  })

  for _ in 0..rng.below(6) {
    semaphore = random_semaphore(edit rng)
    step: Step<Script> = match rng.below(5) {
      0 => :wait(semaphore)
      1 | 2 => :timed_wait(semaphore, rng.below(if rng.chance(0.5) { 4 } else { 30 }))
      else => :signal(semaphore)
    }

    mixed.insert(rng.below(mixed.size + 1), step)
  }

  mixed
}

pub const semaphore_ids: List<Int> = [-1, 0]

pub fn random_semaphore(edit rng: Rng) -> Int { semaphore_ids[rng.below(semaphore_ids.size)] }

// Runs to the end. For each turn that says how a wait ended, returns the fiber's number, the time
// and what it says.
pub fn run_for_outcomes(edit machine: Machine<Script>) -> List<(Int, Int, Outcome)> {
  var outcomes = List<(Int, Int, Outcome)>()
  machine.run((edit script, turn) => {
    if turn.outcome is some(outcome) { outcomes.push((turn.fiber.number, turn.now, outcome)) }
    follow(edit script, turn)
  })

  outcomes
}
