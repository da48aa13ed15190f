// Helpers for these tests and the programs in test/, which can't import a .tests file.

import upcalls { Machine, OutOfTime, Step, Stuck, Turn, Waiting }

pub data Failed { check: Text }

pub fn check(name: Str, holds: Bool) {
  if not holds { fail Failed { check: name } }
}

// Runs until every fiber has exited, or else until those that are left are stuck, and returns
// those.
pub fn run_or_stick<State: Owned>(
  edit machine: Machine<State>,
  next_step: fn(edit State, Turn) -> Step<State>,
) -> List<Waiting> fails OutOfTime {
  machine.run((edit state, turn) => next_step(edit state, turn)) catch Stuck(stuck) {
    return stuck.waiting
  }

  []
}
