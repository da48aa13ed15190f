// No fiber may slow the steps of the rest, whether it has exited, been preempted or been cancelled.
// So this draws loads with a crowd of fibers, and expects each stage of each to take time in
// proportion to the crowd. An argument sets how many loads are drawn.

import random { Rng }
import upcalls { AppId, FiberId, Machine, Options, Step, Turn, Waiting }
import /tests/support { run_or_stick }

type Action =
  | compute
  | long_compute
  | block
  | long_block
  | critical
  | spawn
  | wait
  | timed_wait
  | signal
  | yield

data Load {
  has_many_cores: Bool,
  has_many_apps: Bool,
  has_many_semaphores: Bool,
  fibers_per_core: Size,
  // Whether the first fiber holds the lock while the others begin.
  has_long_section: Bool,
  // What each fiber in the crowd does before it exits.
  actions: List<Action>,
  // Whether another app takes half of the cores once the crowd has begun.
  has_rival: Bool,
  is_cancelled: Bool,
}

// A fiber in the crowd counts its steps.
type Role = crowd(Size) | holder | rival | waiter | done

data TooSlow { loads: List<Int> }

const small = 1000
const large = 100_000

// The large crowd doesn't fit in the caches, and has deeper heaps. A search would cost it a hundred
// times as much for each step.
const allowed_factor = 10

// Half are the plainest ways to use the kernel and the lock.
fn draw_action(edit rng: Rng) -> Action {
  match rng.below(4) {
    0 => :long_block
    1 => :critical
    else => Action.all[rng.below(Action.all.size)]
  }
}

fn draw_load(edit rng: Rng) -> Load {
  has_many_cores = rng.chance(0.9)
  var actions = List.filled_by(2, _ => draw_action(edit rng))

  // Fibers that linger on their cores keep any preempted ones waiting.
  if rng.chance(0.5) { actions.insert(1, :long_compute) }
  Load {
    has_many_cores,
    has_many_apps: rng.chance(0.15),
    has_many_semaphores: rng.chance(0.5),
    fibers_per_core: 1 + rng.below(2),
    has_long_section: rng.chance(0.3),
    actions,
    has_rival: has_many_cores and rng.chance(0.7),
    is_cancelled: rng.chance(0.6),
  }
}

fn next_step(load: Load, size: Size, edit role: Role, turn: Turn) -> Step<Role> {
  done = match replace(edit role, :done) {
    :crowd(done) => done
    :holder => return :critical(size)
    :rival => return :compute(50 * size)
    :waiter => {
      role = :waiter
      return :wait(-1)
    }
    :done => return :exit
  }

  role = :crowd(done + 1)
  semaphore = if load.has_many_semaphores { turn.fiber.number } else { 0 }
  action = load.actions.get(done) else return :exit
  match action {
    :compute => :compute(1)
    :long_compute => :compute(4 * size)
    :block => :block(1)
    :long_block => :block(4 * size)
    :critical => :critical(1)
    :spawn => :spawn(:done)
    :wait => :wait(semaphore)
    :timed_wait => :timed_wait(semaphore, size)
    :signal => :signal(semaphore)
    :yield => :yield
  }
}

// Returns the fibers that are left stuck.
fn run(load: Load, size: Size, edit machine: Machine<Role>) -> List<Waiting> {
  run_or_stick(edit machine, (edit role, turn) => next_step(load, size, edit role, turn))
}

// Returns how long each stage took. Every length of time grows with the size, so the number of
// events for each fiber stays the same.
fn time_stages(load: Load, size: Size) -> List<Duration> {
  cores = if load.has_many_cores { size } else { 1 }
  var machine = Machine<Role>.new(cores, Options { quantum: 100 * size })
  (app, rival) = (machine.add_app(), machine.add_app())
  var times: List<MonotonicTime> = [Clock.monotonic()]

  if load.has_long_section { machine.spawn(app, :holder) }
  crowd = List.filled_by(load.fibers_per_core * size, _ => {
    machine.spawn(if load.has_many_apps { machine.add_app() } else { app }, :crowd(0))
  })

  times.push(Clock.monotonic())
  machine.run_until(0, (edit role, turn) => next_step(load, size, edit role, turn))
  times.push(Clock.monotonic())

  for _ in 0..if load.has_rival { size / 2 } else { 0 } { machine.spawn(rival, :rival) }
  machine.run_until(2 * size, (edit role, turn) => next_step(load, size, edit role, turn))
  times.push(Clock.monotonic())

  if load.is_cancelled {
    for fiber in crowd { machine.cancel(fiber) }
  }

  loop {
    stuck = run(load, size, edit machine)
    if stuck.is_empty() { break }
    for each in stuck { machine.give_permits(each.fiber.app, each.semaphore) }
  }

  times.push(Clock.monotonic())

  // The crowd has gone, and one fiber is driven a step at a time.
  machine.spawn(app, :waiter)
  for _ in 0..size / 50 {
    machine.give_permits(app, -1)
    _ = run(load, size, edit machine)
  }

  times.push(Clock.monotonic())
  List.filled_by(times.size - 1, stage => times[stage + 1] - times[stage])
}

// Another script may be hogging the machine, so a load gets three tries.
fn slow_stages(load: Load) -> List<Int> {
  var slow: List<Int> = [0, 1, 2, 3, 4]
  for _ in 0..3 {
    (few, many) = (time_stages(load, small), time_stages(load, large))
    slow.retain(stage => many[stage] > few[stage] * (large / small) * allowed_factor + 5ms)
    if slow.is_empty() { break }
  }

  slow
}

fn main() {
  count = if Env.args() is [arg] and arg.to_int() is some(number) { number } else { 40 }
  var too_slow = List<Int>()
  for seed in 0..count {
    var rng = random.new(seed)
    load = draw_load(edit rng)
    stages = slow_stages(load)
    if stages.is_empty() { continue }
    Console.print("load {seed} is too slow in stages {stages}: {load}")
    too_slow.push(seed)
  }

  if not too_slow.is_empty() { fail TooSlow { loads: too_slow } }
}
