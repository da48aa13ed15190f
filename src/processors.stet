// The simulated hardware: which fiber each core is executing, and when its current work ends.
//
// An app loads its fibers here by itself. The kernel only finds out which one a core was executing
// when it halts that core, as a real kernel does from the registers that it saves.

import ./ids { Core, CoreCount, Deadline, FiberId, Time, deadline }
import ./ranking { Entry, Ranking }

// What it takes to resume a fiber. One that was between steps, or spinning, has no ticks left.
pub data Registers { fiber: FiberId, ticks_left: Time }

pub type Processors { fibers: List<FiberId?>, timers: Ranking }

pub fn Processors.new(count: CoreCount) -> Processors {
  Processors { fibers: List.filled(count, none), timers: Ranking.new() }
}

// Has a core execute a fiber for some ticks, after which the core is due.
pub fn Processors.execute(edit self, core: Core, fiber: FiberId, now: Time, ticks: Time) {
  @fibers[core] = fiber
  @timers.put(Entry { key: core, major: deadline(now, ticks), minor: core })
}

// Has a core hold a fiber that's waiting for a lock, and so makes no progress.
pub fn Processors.spin(edit self, core: Core, fiber: FiberId) {
  @fibers[core] = fiber
  @timers.remove(core)
}

// Takes a core's fiber off it, if it has one.
pub fn Processors.halt(edit self, core: Core, now: Time) -> Registers? {
  fiber = try @fibers[core].take()
  timer = @timers.get(core) else return Registers { fiber, ticks_left: 0 }
  @timers.remove(core)
  Registers { fiber, ticks_left: Time(timer.major - u64(now)) }
}

pub fn Processors.next_deadline(self) -> Deadline? { @timers.first()?.major }

// Returns the lowest core whose work has ended, and its fiber. The core stays due until it's given
// something else to do.
pub fn Processors.first_due(self, now: Time) -> (Core, FiberId)? {
  timer = try @timers.first()
  if timer.major > u64(now) { return none }
  (timer.key, @fibers[timer.key] else panic("a core with a timer has a fiber"))
}
