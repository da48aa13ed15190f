// The names and units that the kernel and the apps share.

// Apps, cores and contexts are each numbered from 0.
pub type AppId = distinct Int where it >= 0
pub type Core = Size
pub type Context = Size

// Where a fiber is kept in its app's tables. A slot is reused once its fiber has exited.
pub type Slot = Size

// Where a fiber's state is kept. A handle is reused too.
pub type Handle = Size

// The kernel's name for a time limit, which is reused once that has run out or been called off.
pub type LimitId = Size

// `number` counts an app's fibers from 0 and is never reused, so no two fibers have the same id.
pub type FiberId { pub readonly app: AppId, pub readonly number: Size, internal slot: Slot }

// With a field hidden, users need this line to compare ids, or the turns and events that hold them.
FiberId is Equal

pub fn fiber_id(app: AppId, number: Size, slot: Slot) -> FiberId { FiberId { app, number, slot } }

// Any whole number names a semaphore, and each app has its own.
pub type SemaphoreId = Int

// How many permits are given at once, and how many a semaphore has. The second is wider, since one
// gift can fill an Int.
pub type Gift = Int where it >= 1
pub type Permits = i128 where it >= 0

pub type CoreCount = Size where it >= 1

// Time is simulated, and counted in ticks from 0. A tick can stand for any unit.
pub type Time = Int where it >= 0
pub type Ticks = Int where it >= 1

// This is wider than a Time, so that the sum always fits. A deadline after the last Time never
// comes.
pub type Deadline = u64

pub fn deadline(start: Time, length: Time) -> Deadline { u64(start) + u64(length) }

pub fn earlier(a: Deadline?, b: Deadline?) -> Deadline? {
  if a is some(x) and b is some(y) { min(x, y) } else { a else b }
}
