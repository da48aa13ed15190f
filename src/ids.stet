// The names and units that the kernel and the apps share.

// Apps, cores and contexts are each numbered from 0.
pub type AppId = distinct Size
pub type Core = Size
pub type Context = Size

pub type CoreCount = Size where it >= 1
