// The part of a machine that both the kernel and the apps act on.

import ./events { EventKind, Journal }
import ./ids { AppId, CoreCount, Time }
import ./processors { Processors }

pub data World { now: Time, processors: Processors, journal: Journal }

pub fn World.new(cores: CoreCount, is_tracing: Bool) -> World {
  World { now: 0, processors: Processors.new(cores), journal: Journal.new(is_tracing) }
}

pub inline fn World.record(edit self, app: AppId, kind: EventKind) {
  @journal.record(@now, app, kind)
}
