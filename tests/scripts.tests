// Fibers that follow a fixed list of steps, and then exit.

import random { Rng }
import upcalls { AppId, Event, Machine, Options, Outcome, Step, Ticks, CoreCount, Turn }

pub data Script { steps: List<Step<Script>>, done: Size = 0 }

pub fn follow(edit script: Script, _turn: Turn) -> Step<Script> {
  step = script.steps.get(script.done) else return :exit
  script.done += 1
  step
}

// Each app is a list of fibers, and each fiber is a list of steps.
pub fn machine_with(
  cores: CoreCount,
  apps: [List<List<Step<Script>>>],
  quantum: Ticks = 1000,
  switch_ticks: Ticks = 1,
) -> Machine<Script> {
  var machine = Machine<Script>.new(cores, Options { quantum, switch_ticks, is_tracing: true })
  for fibers in apps { _ = add_app(edit machine, fibers) }
  machine
}

pub fn add_app(edit machine: Machine<Script>, fibers: [List<Step<Script>>]) -> AppId {
  app = machine.add_app()
  for steps in fibers { machine.spawn(app, Script { steps }) }
  app
}

// Returns the number of each of an app's fibers that exited, and when it did.
pub fn exits(events: [Event], app: AppId = AppId(0)) -> List<(Int, Int)> {
  events.filter_map(event => {
    if event.app == app and event.kind is :exited(fiber) {
      (Int(fiber.number), Int(event.time))
    } else {
      none
    }
  })
}

// The steps are short, so that many things happen in the same tick.
pub fn random_steps(edit rng: Rng, generations: Size = 2) -> List<Step<Script>> {
  List.filled_by(rng.below(8), _ => match rng.below(9) {
    0 | 1 => Step<Script>.compute(1 + rng.below(9))
    2 | 3 | 4 => :block(1 + rng.below(12))
    5 | 6 => :critical(1 + rng.below(5))
    7 if generations > 0 => :spawn(Script { steps: random_steps(edit rng, generations - 1) })
    else => :yield
  })
}

// Runs to the end. For each turn that says how a wait ended, returns the fiber's number, the time
// and what it says.
pub fn run_for_outcomes(edit machine: Machine<Script>) -> List<(Int, Int, Outcome)> {
  var outcomes = List<(Int, Int, Outcome)>()
  machine.run((edit script, turn) => {
    if turn.outcome is some(outcome) { outcomes.push((turn.fiber.number, turn.now, outcome)) }
    follow(edit script, turn)
  })

  outcomes
}
