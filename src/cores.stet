// The kernel's record of which app has each core, and of the context that runs there.
//
// A context that stops keeps nothing, so it goes straight back to the pool. That's why the pool's
// size depends on the cores alone, however many fibers are blocked.

import ./ids { AppId, Context, Core, CoreCount }

pub data Grant { app: AppId, context: Context }
pub data Seat { app: AppId, core: Core }

pub type Cores {
  // By core. A free core has none.
  pub readonly grants: List<Grant?>,
  // By context. One that's in the pool has none.
  pub readonly seats: List<Seat?>,
  // The context that stopped longest ago is first.
  pool: Deque<Context>,
}
  // An app has exactly as many running contexts as granted cores.
  claim every app: AppId {
    @seats.count(seat => seat?.app == app) == @grants.count(grant => grant?.app == app)
  }
  // A core's context belongs to the core's app, and runs on no other core.
  claim every core, entry in @grants {
    if entry is some(grant) {
      grant.context < @seats.size
        and @seats[grant.context] is some(seat)
        and seat.app == grant.app
        and seat.core == core
    }
  }
  // There are two contexts for each core, and each is either running or in the pool, once.
  claim @seats.size == 2 * @grants.size
  claim @pool.size + @grants.count(grant => grant is not none) == @seats.size
  claim every context in @pool.items() { context < @seats.size and @seats[context] is none }
  claim every i in 0..@pool.size {
    every j in 0..i { @pool.items()[i] != @pool.items()[j] }
  }

pub fn Cores.new(count: CoreCount) -> Cores {
  claim result.grants.size == count and every grant in result.grants { grant is none }

  Cores {
    grants: List.filled(count, none),
    seats: List.filled(2 * count, none),
    pool: Deque.of(List.filled_by(2 * count, context => Context(context))),
  }
}

// Gives a free core to an app, and returns the fresh context that starts on it.
pub fn Cores.grant(edit self, core: Core, app: AppId) -> Context {
  require core < @grants.size and @grants[core] is none
  claim never panics
  claim result < @seats.size and (old @seats)[result] is none
  claim result == (old self).next_context() and @grants[core] == Grant { app, context: result }
  claim only_changed(core, old @grants, @grants)

  context = @pool.pop_front() else never
  @seats[context] = Seat { app, core }
  @grants[core] = Grant { app, context }
  context
}

// Takes a core from its app, and recycles the context that ran on it.
pub fn Cores.revoke(edit self, core: Core) -> Grant {
  require core < @grants.size and @grants[core] is not none
  claim never panics
  claim (old @grants)[core] == result and @grants[core] is none
  claim @next_context() is some(next) and (old @seats).get(next) is some(none)
  claim only_changed(core, old @grants, @grants)

  grant = @grants[core] else never
  @grants[core] = none
  @seats[grant.context] = none
  @pool.push_back(grant.context)
  grant
}

// Replaces a core's context with a fresh one for the same app, which it returns.
pub fn Cores.refresh(edit self, core: Core) -> Context {
  require core < @grants.size and @grants[core] is not none
  claim never panics
  claim result < @seats.size and (old @seats)[result] is none
  claim @grants[core]?.context == result and @grants[core]?.app == (old @grants)[core]?.app
  claim only_changed(core, old @grants, @grants)

  Grant { app, context: stopped } = @grants[core] else never
  context = @pool.pop_front() else never
  @seats[stopped] = none
  @seats[context] = Seat { app, core }
  @grants[core] = Grant { app, context }
  @pool.push_back(stopped)
  context
}

pub fn Cores.granted_cores(self, app: AppId) -> Int { @grants.count(grant => grant?.app == app) }

pub fn Cores.running_contexts(self, app: AppId) -> Int {
  claim result == @granted_cores(app)

  @seats.count(seat => seat?.app == app)
}

pub spec fn Cores.next_context(self) -> Context? { @pool.items().first() }

spec fn only_changed(core: Int, before: [Grant?], after: [Grant?]) -> Bool {
  after.size == before.size
    and every other, grant in before { other == core or after[other] == grant }
}
