// How much time apps get when they compete for cores, with the default options.

import upcalls { AppId, CoreCount, Machine, Step, Ticks, Time }
import ./scripts { Script, add_app, exits, follow, machine_with, repeated }

fn long_fibers(count: Size) -> List<List<Step<Script>>> {
  List.filled(count, [:compute(100_000_000)])
}

// Some busy apps, and then a small one whose only fiber repeats a round of steps.
fn busy_and_small(
  cores: CoreCount,
  busy: Size,
  round: List<Step<Script>>,
  rounds: Size = 3000,
) -> Machine<Script> {
  var machine = machine_with(cores, List.filled(busy, long_fibers(8)))
  _ = add_app(edit machine, [repeated(round, rounds)])
  machine
}

// Runs until `end`, and returns the core-ticks that each of the first few apps has on the way.
fn core_ticks(edit machine: Machine<Script>, apps: Size, end: Time) -> List<Int> {
  _ = machine.take_events()
  var totals =
    List.filled_by(apps, app => machine.granted_cores(AppId(app)) * (end - machine.now()))
  machine.run_until(end, follow)
  for event in machine.take_events() {
    app = Int(event.app)
    if app < apps and event.kind is :granted(_) { totals[app] += end - event.time }
    if app < apps and event.kind is :revoked(_) | :released(_) { totals[app] -= end - event.time }
  }

  totals
}

fn widest_gap(totals: [Int]) -> Int { (totals.max() else 0) - (totals.min() else 0) }

const reads_and_writes: List<Step<Script>> = [:block(100), :compute(5), :block(700), :compute(5)]

test "two busy apps get equal time beside a small one that reads and writes" {
  var machine = busy_and_small(3, 2, reads_and_writes)
  expect widest_gap(core_ticks(edit machine, 2, 900_000)) <= 6000
}

test "the small app never waits for a core" {
  var machine = busy_and_small(3, 2, reads_and_writes, rounds: 100)
  machine.run_until(900_000, follow)
  expect exits(machine.take_events(), AppId(2)) == [(0, 81_001)]
}

test "an app that takes a core for no time at all doesn't tilt the shares" {
  var machine = busy_and_small(3, 2, [:block(1), :block(899)])
  totals = core_ticks(edit machine, 2, 900_000)
  expect totals.sum() == 2_700_000
  expect widest_gap(totals) <= 6000
}

test "two busy apps take turns to lose a core, when the cores divide evenly" {
  var machine = busy_and_small(4, 2, [:block(5), :compute(300), :block(5), :compute(5)])
  expect widest_gap(core_ticks(edit machine, 2, 900_000)) <= 6000
}

test "three busy apps get equal time beside a small one" {
  var machine = busy_and_small(4, 3, [:block(5), :block(1500)])
  expect widest_gap(core_ticks(edit machine, 3, 900_000)) <= 8000
}

test "an app earns nothing for cores that it didn't want, and spare ones cost it nothing" {
  var machine = machine_with(4, [long_fibers(1), long_fibers(8), []])
  expect core_ticks(edit machine, 3, 50_000) == [50_000, 150_000, 0]
  for steps in long_fibers(7) { machine.spawn(AppId(0), Script { steps }) }
  for steps in long_fibers(8) { machine.spawn(AppId(2), Script { steps }) }
  totals = core_ticks(edit machine, 3, 140_000)
  expect totals.sum() == 360_000
  expect widest_gap(totals) <= 6000
}

test "apps that can each use just one core take turns" {
  var machine = machine_with(2, List.filled(3, long_fibers(1)))
  for total in core_ticks(edit machine, 3, 90_000) { expect 57_000 <= total <= 63_000 }
}

test "an app is repaid even if the odd core is all that it lacks" {
  var machine = machine_with(3, [long_fibers(2), long_fibers(each(2, 8))])
  _ = add_app(edit machine, [repeated(reads_and_writes, 1000)])
  expect widest_gap(core_ticks(edit machine, 2, 800_000)) <= 6000
}

// Each wake and each block changes which apps have odd cores, so that mustn't visit them all.
test "ten thousand busy apps share the cost of one that keeps waking" {
  var machine = machine_with(20_000, List.filled(10_000, long_fibers(3)))
  _ = add_app(edit machine, [repeated([:block(1), :compute(1)], 10_000)])
  expect widest_gap(core_ticks(edit machine, 100, 20_000)) <= 2000
}

// One fiber that computes and then blocks, again and again until `end`.
fn blocking_fiber(computes: Ticks, blocks: Ticks, end: Time) -> List<Step<Script>> {
  repeated([:compute(computes), :block(blocks)], end / computes + 1)
}

test "three identical apps that block briefly get equal time on two cores" {
  (blocks, end) = (each(1, 10), each(900_000, 9_000_000))
  var machine = machine_with(2, List.filled(3, [blocking_fiber(1000, blocks, end)]))
  expect widest_gap(core_ticks(edit machine, 3, end)) <= 6000
}

test "five identical apps that block get equal time on four cores" {
  var machine = machine_with(4, List.filled(5, [blocking_fiber(1000, 100, 900_000)]))
  expect widest_gap(core_ticks(edit machine, 5, 900_000)) <= 10_000
}

test "an app saves nothing up while it's asleep" {
  busy: List<Step<Script>> = [:compute(1_000_000)]
  var machine = machine_with(2, [[busy], [busy], [[:block(500_000), :compute(1_000_000)]]])
  machine.run_until(501_000, follow)
  totals = core_ticks(edit machine, 3, 591_000)
  expect totals.sum() == 180_000
  expect widest_gap(totals) <= 6000
}

test "on one core, an app that blocks waits a quantum to get the core again" {
  var machine = machine_with(1, [[blocking_fiber(10, 1, 900_000)], [[:compute(1_000_000)]]])
  expect core_ticks(edit machine, 2, 900_000) == [8920, 891_080]
}

// README.md warns of this.
test "identical apps that often give cores back can still drift apart" {
  var machine = machine_with(8, List.filled(5, List.filled(3, blocking_fiber(200, 100, 900_000))))
  totals = core_ticks(edit machine, 5, 900_000)
  expect (totals.min(), totals.max()) == (1_349_200, 1_500_300)
}

test "a request stands though it's no longer needed, and its core is given back in the same tick" {
  var machine = machine_with(3, [List.filled(2, [:compute(10_000)]), []])
  machine.run_until(0, follow)
  machine.spawn(AppId(1), Script { steps: [:block(20_000)] })
  machine.spawn(AppId(1), Script { steps: [:compute(10_000)] })
  machine.run(follow)
  moves = machine.take_events().filter(event => {
    event.time == 1000 and event.kind is :granted(_) | :revoked(_) | :released(_)
  })

  expect moves.map(event => (Int(event.app), event.kind))
    == [(0, :revoked(1)), (1, :granted(1)), (1, :released(1)), (0, :granted(1))]
  expect machine.now() == 20_001 and machine.stats().preemptions == 1
}
