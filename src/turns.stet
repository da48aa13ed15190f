// What a fiber's code is told at each turn, and the steps that it can answer with.

import ./ids { Core, FiberId, SemaphoreId, Ticks, Time }

// What a fiber does next. Every step takes time, so a fiber that polls can't stop the clock.
pub type Step<State: Owned> =
  // Uses a core for this long. The kernel may preempt it partway.
  | compute(Ticks)
  // Makes a blocking call that lasts this long, during which its core runs other fibers.
  | block(Ticks)
  // Waits for the scheduler's lock, and then computes for this long while holding it.
  | critical(Ticks)
  // Adds a fiber to the same app, and carries on.
  | spawn(State)
  // Takes one of a semaphore's permits. If it has none, waits in line for one, with no core.
  | wait(SemaphoreId)
  // The same, but gives up after this many ticks in line. With zero, it never joins the line.
  | timed_wait(SemaphoreId, Time)
  // Gives a permit to the first fiber in line, or else to the semaphore, and carries on.
  | signal(SemaphoreId)
  // Goes to the back of the ready queue.
  | yield
  | exit

// How a wait ended.
pub type Outcome = got_permit | timed_out | cancelled

// Which fiber is being asked for its next step, and when and where. It has an outcome just if
// its last step was a wait.
pub data Turn {
  fiber: FiberId,
  now: Time,
  core: Core,
  outcome: Outcome? = none,
  is_cancelled: Bool = false,
  // Whether its last step was a spawn or a signal that had no effect, because it was cancelled.
  was_dropped: Bool = false,
}

// A fiber that has no more turns until it leaves a semaphore's line.
pub data Waiting { fiber: FiberId, semaphore: SemaphoreId }
