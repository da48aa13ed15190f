// Times the simulator on workloads that each strain a different part of it.

import random
import upcalls { CoreCount, Machine }

type Work = yielding | blocking | mixed | waiting

data Load { work: Work, cores: CoreCount, apps: Size, fibers_per_app: Size, steps_per_fiber: Size }

// Returns how many steps were taken, counting each fiber's exit.
fn simulate_load(load: Load) -> Int {
  var machine = Machine<Int>.new(load.cores), rng = random.new(1), steps = 0
  for _ in 0..load.apps {
    app = machine.add_app()
    for _ in 0..load.fibers_per_app { machine.spawn(app, load.steps_per_fiber) }
  }

  machine.run((edit steps_left, _) => {
    steps += 1
    if steps_left == 0 { return :exit }
    steps_left -= 1
    match load.work {
      :yielding => :yield
      :blocking => :block(rng.between(1, 100_000))
      :mixed => match rng.below(4) {
        0 => :compute(rng.between(1, 2000))
        1 => :block(rng.between(1, 100_000))
        2 => :critical(rng.between(1, 20))
        else => :yield
      }
      :waiting => if rng.chance(0.6) {
        :timed_wait(rng.below(100), rng.between(1, 100_000_000))
      } else {
        :signal(rng.below(100))
      }
    }
  })

  steps
}

fn report(work: Work, cores: CoreCount, apps: Size, fibers: Size) {
  load = Load {
    work,
    cores,
    apps,
    fibers_per_app: fibers / apps,
    steps_per_fiber: 10_000_000 / fibers,
  }

  start = Clock.monotonic()
  steps = simulate_load(load)
  nanoseconds = (Clock.monotonic() - start).micros() * 1000 / steps
  Console.print("{work}: cores {cores}, apps {apps}, fibers {fibers}: {nanoseconds} ns a step")
}

fn main() {
  report(:yielding, 1, 1, 10_000)
  report(:yielding, 1024, 1, 10_000)
  report(:blocking, 8, 1, 10_000)
  report(:mixed, 8, 5, 10_000)
  report(:mixed, 1024, 1, 10_000)
  report(:mixed, 1024, 10_000, 100_000)
  report(:mixed, 64, 10, 1_000_000)
  report(:waiting, 8, 1, 10_000)
  report(:waiting, 8, 1, 1_000_000)
}
