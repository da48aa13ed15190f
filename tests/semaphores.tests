import upcalls { AppId, Machine, Step }
import ./scripts { Script, exits, follow, machine_with, run_for_outcomes }

const app = AppId(0)

test "permits that are given go to the line in order, and the rest are kept" {
  var machine = machine_with(1, [List.filled(3, [:wait(7)])])
  machine.run_until(10, follow)
  machine.give_permits(app, 7, 2)
  expect machine.permits(app, 7) == 0 and machine.waiters(app, 7) == 1
  machine.give_permits(app, 7, Int.max_value())
  expect machine.permits(app, 7) == Int.max_value() - 1 and machine.waiters(app, 7) == 0
  expect run_for_outcomes(edit machine)
    == [(0, 10, :got_permit), (1, 11, :got_permit), (2, 12, :got_permit)]
}

test "only the turn after a wait has an outcome, and it keeps it if the run is stopped there" {
  var machine = machine_with(1, [[[:wait(7), :compute(5), :yield]]])
  machine.give_permits(app, 7)
  expect machine.run((edit script, turn) => {
    if turn.outcome is not none { fail Stop {} }
    follow(edit script, turn)
  }) fails Stop {}

  expect run_for_outcomes(edit machine) == [(0, 1, :got_permit)]
}

data Stop {}
