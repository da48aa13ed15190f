// The simulated hardware: which fiber each core is executing, and when its current work ends.
//
// An app loads its fibers here by itself. The kernel only finds out which one a core was executing
// when it halts that core, as a real kernel does from the registers that it saves.

import ./ids { AppId, Core, CoreCount, Deadline, FiberId, Time, deadline }
import ./ranking { Entry, Ranking }

// What it takes to resume a fiber. One that was between steps, or spinning, has no ticks left.
pub data Registers { fiber: FiberId, ticks_left: Time }

pub type Processors { pub readonly fibers: List<FiberId?>, timers: Ranking }
  claim every core: Core {
    if @timers.entry(core) is some(timer) {
      core < @fibers.size and @fibers[core] is not none and timer.minor == core
    }
  }

pub fn Processors.new(count: CoreCount) -> Processors {
  claim result.fibers.size == count
  claim every core: Core { result.fiber(core) is none and result.ends(core) is none }

  Processors { fibers: List.filled(count, none), timers: Ranking.new() }
}

// Has a core execute a fiber for some ticks, after which the core is due.
internal fn Processors.execute(edit self, core: Core, fiber: FiberId, now: Time, ticks: Time) {
  proved require core < @fibers.size
  claim @fiber(core) == fiber and @ends(core) == deadline(now, ticks)
  claim @only_changed(old self, core)

  @fibers[core] = fiber
  @timers.put(Entry { key: core, major: deadline(now, ticks), minor: core })
}

// Has a core hold a fiber that's waiting for a lock, and so makes no progress.
internal fn Processors.spin(edit self, core: Core, fiber: FiberId) {
  proved require core < @fibers.size
  claim @fiber(core) == fiber and @ends(core) is none
  claim @only_changed(old self, core)

  @fibers[core] = fiber
  @timers.remove(core)
}

// Takes a core's fiber off it, if it has one. This is inline because every switch goes through it.
internal inline fn Processors.halt(edit self, core: Core, now: Time) -> Registers? {
  proved require core < @fibers.size and @is_on_time(now)
  claim result?.fiber == (old self).fiber(core)
  claim if result is some(saved) {
    now + saved.ticks_left == ((old self).ends(core) else u64(now))
  }

  claim @fiber(core) is none and @ends(core) is none
  claim @only_changed(old self, core)

  fiber = try @fibers[core].take()
  timer = @timers.get(core) else return Registers { fiber, ticks_left: 0 }
  @timers.remove(core)
  Registers { fiber, ticks_left: Time(timer.major - u64(now)) }
}

pub fn Processors.next_deadline(self) -> Deadline? {
  claim every core: Core {
    if @ends(core) is some(ends) { result is some(next) and next <= ends }
  }

  claim if result is some(next) {
    any core: Core { @ends(core) == next }
  }

  @timers.first()?.major
}

// Returns the lowest core whose work has ended, and its fiber. The core stays due until it's given
// something else to do.
pub fn Processors.first_due(self, now: Time) -> (Core, FiberId)? {
  claim if result is some((core, fiber)) {
    @fiber(core) == fiber and @ends(core) is some(ends) and ends <= now
  } else {
    every core: Core {
      if @ends(core) is some(ends) { ends > now }
    }
  }

  timer = try @timers.first()
  if timer.major > u64(now) { return none }
  (timer.key, @fibers[timer.key] else never)
}

pub spec fn Processors.fiber(self, core: Core) -> FiberId? { @fibers.get(core) else none }

// How many cores have a fiber on them.
pub spec fn Processors.copies(self, fiber: FiberId) -> Int { @fibers.count(each => each == fiber) }

pub proof fn Processors.find_copies(self, fiber: FiberId) {
  claim if @copies(fiber) > 0 {
    any core: Core { @fiber(core) == fiber }
  } else {
    every core: Core { @fiber(core) != fiber }
  }
}

// When a core's work ends. It's none if the core is halted or spinning.
pub spec fn Processors.ends(self, core: Core) -> Deadline? { @timers.entry(core)?.major }

// Whether the clock has passed no deadline, and all the work that's left is a Time.
pub spec fn Processors.is_on_time(self, now: Time) -> Bool {
  every core: Core {
    if @ends(core) is some(ends) { 0 <= ends - now <= Int.max_value() }
  }
}

pub spec fn Processors.only_changed(self, before: Processors, core: Core) -> Bool {
  @fibers.size == before.fibers.size
    and (every other: Core {
      other == core or (@fiber(other) == before.fiber(other) and @ends(other) == before.ends(other))
    })
    and every fiber: FiberId {
      @copies(fiber) - Int(@fiber(core) == fiber)
        == before.copies(fiber) - Int(before.fiber(core) == fiber)
    }
}

// Whether all the changes since `before` are to one app's fibers.
pub spec fn Processors.only_ran(self, before: Processors, app: AppId) -> Bool {
  @fibers.size == before.fibers.size
    and (every fiber: FiberId { fiber.app == app or @copies(fiber) == before.copies(fiber) })
    and every core: Core {
      (@fiber(core) == before.fiber(core) and @ends(core) == before.ends(core))
        or ((@fiber(core)?.app else app) == app and (before.fiber(core)?.app else app) == app)
    }
}
