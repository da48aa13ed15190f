// What the kernel tells an app, and the record of all that happens on a machine.

import ./ids { AppId, Context, Core, FiberId, Gift, SemaphoreId, Ticks, Time }
import ./processors { Registers }

pub type Notice =
  | gained_core(Core)
  | lost_core(Core)
  | blocked(FiberId)
  | woke(FiberId)
  | preempted(Registers)

// These count the notices of each kind about one core or fiber.
pub spec fn gains(notices: [Notice], core: Core) -> Int {
  notices.count(notice => notice == :gained_core(core))
}

pub spec fn losses(notices: [Notice], core: Core) -> Int {
  notices.count(notice => notice == :lost_core(core))
}

pub spec fn blocks(notices: [Notice], fiber: FiberId) -> Int {
  notices.count(notice => notice == :blocked(fiber))
}

pub spec fn wakes(notices: [Notice], fiber: FiberId) -> Int {
  notices.count(notice => notice == :woke(fiber))
}

pub spec fn preemptions(notices: [Notice], fiber: FiberId) -> Int {
  notices.count(notice => notice is :preempted(saved) and saved.fiber == fiber)
}

pub proof fn counts_after(first: Notice, rest: [Notice]) {
  claim every core: Core {
    losses([first] + rest, core) == Int(first == :lost_core(core)) + losses(rest, core)
  }

  claim every fiber: FiberId {
    blocks([first] + rest, fiber) == Int(first == :blocked(fiber)) + blocks(rest, fiber)
      and wakes([first] + rest, fiber) == Int(first == :woke(fiber)) + wakes(rest, fiber)
      and preemptions([first] + rest, fiber)
        == Int(first is :preempted(saved) and saved.fiber == fiber) + preemptions(rest, fiber)
  }
}

// Whether a notice names no fiber of another app's.
pub spec fn is_for(notice: Notice, app: AppId) -> Bool {
  match notice {
    :gained_core(_) | :lost_core(_) => true
    :blocked(fiber) | :woke(fiber) => fiber.app == app
    :preempted(saved) => saved.fiber.app == app
  }
}

// A fresh context that starts on a core, with all that its app hasn't yet been told, oldest first.
// `granted` is how many cores the app now has.
pub data Upcall { app: AppId, core: Core, context: Context, granted: Size, notices: List<Notice> }

pub type EventKind =
  // The kernel does these.
  | granted(Core)
  | revoked(Core)
  | upcall(Upcall)
  | recycled(Context)
  | preempted(FiberId)
  | woke(FiberId)
  // An app enters the kernel for these.
  | requested(Size)
  | released(Core)
  | blocked(FiberId)
  | set_limit(FiberId, Ticks)
  | called_off(FiberId)
  // An app's scheduler does these by itself.
  | spawned(FiberId)
  | readied(FiberId)
  | dispatched(FiberId, Core)
  | locked(FiberId)
  // A fiber that was preempted with the lock carries on, on the upcall's core.
  | recovered(FiberId, Core)
  // So does one that the upcall interrupted during another fiber's section.
  | resumed(FiberId, Core)
  | unlocked(FiberId)
  | yielded(FiberId)
  | exited(FiberId)
  | cancelled(FiberId)
  // These are about its semaphores. Permits are `given` from outside, before a run or between two.
  | given(SemaphoreId, Gift)
  | signaled(FiberId, SemaphoreId)
  | took_permit(FiberId, SemaphoreId)
  | joined_line(FiberId, SemaphoreId)
  | timed_out(FiberId, SemaphoreId)

pub data Event { time: Time, app: AppId, kind: EventKind }

pub data Stats {
  upcalls: Int = 0,
  // Blocking calls, requests for cores, cores that were given back, and time limits that were set
  // or called off.
  kernel_calls: Int = 0,
  preemptions: Int = 0,
  wakes: Int = 0,
  // Fibers that were taken from a ready queue and run.
  switches: Int = 0,
  recoveries: Int = 0,
}

// Counts every event, and keeps them too if it's tracing.
pub type Journal {
  is_tracing: Bool,
  events: List<Event> = [],
  pub readonly stats: Stats = Stats {},
}

pub fn Journal.new(is_tracing: Bool) -> Journal { Journal { is_tracing } }

// This is inline so that each call's match folds down to one addition.
pub inline fn Journal.record(edit self, time: Time, app: AppId, kind: EventKind) {
  match kind {
    :upcall(_) => @stats.upcalls += 1
    :requested(_) | :released(_) | :blocked(_) => @stats.kernel_calls += 1
    :set_limit(_, _) | :called_off(_) => @stats.kernel_calls += 1
    :preempted(_) => @stats.preemptions += 1
    :woke(_) => @stats.wakes += 1
    :dispatched(_, _) => @stats.switches += 1
    :recovered(_, _) => @stats.recoveries += 1
    :granted(_) | :revoked(_) | :recycled(_) | :resumed(_, _) => {}
    :spawned(_) | :readied(_) | :locked(_) | :unlocked(_) | :yielded(_) | :exited(_) => {}
    :given(_, _) | :signaled(_, _) | :took_permit(_, _) | :joined_line(_, _) => {}
    :timed_out(_, _) | :cancelled(_) => {}
  }

  if @is_tracing { @events.push(Event { time, app, kind }) }
}

pub fn Journal.take_events(edit self) -> List<Event> { replace(edit @events, []) }
