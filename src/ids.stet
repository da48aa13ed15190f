// The names and units that the kernel and the apps share.

// Apps, cores and contexts are each numbered from 0.
pub type AppId = distinct Int where it >= 0
pub type Core = Size
pub type Context = Size

pub type CoreCount = Size where it >= 1

// Time is simulated, and counted in ticks from 0. A tick can stand for any unit.
pub type Time = Int where it >= 0
pub type Ticks = Int where it >= 1

// This is wider than a Time, so that the sum always fits. A deadline after the last Time never
// comes.
pub type Deadline = u64

pub fn deadline(start: Time, length: Time) -> Deadline { u64(start) + u64(length) }
