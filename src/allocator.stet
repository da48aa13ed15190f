// The kernel's policy for sharing cores.
//
// An app is hungry if it wants more cores than it has. Cores go to the hungry app with the fewest,
// from the free list or else from the app with the most. If those two apps are only one core apart,
// a move just swaps their places, so the richer one keeps its cores for a quantum first.

import ./ids { AppId, Core, CoreCount, Deadline, Ticks, Time, deadline }
import ./ranking { Entry, Ranking }

// `from` is none if the core was free.
pub data Move { core: Core, from: AppId?, to: AppId }

// `since` is when the app last gained or lost a core.
type Share { wanted: Size = 0, cores: List<Core> = [], since: Time = 0 }

pub type Allocator {
  quantum: Ticks,
  // By app.
  shares: List<Share> = [],
  free: List<Core>,
  // By core: where it is in its app's list.
  positions: List<Size>,
  // The fewest cores first, and then in order of arrival.
  hungry: Ranking = Ranking.new(),
  // The most cores first, and then in order of arrival.
  holders: Ranking = Ranking.new(),
  // Numbers the arrivals in both. Their times could tie, and the same app would lose every tie.
  arrivals: Int = 0,
  // By core: whose list it's in.
  pub readonly owners: ProofOnly<List<AppId?>>,
}
  claim every pub method { @is_valid() }

pub fn Allocator.new(cores: CoreCount, quantum: Ticks) -> Allocator {
  claim result.is_valid() and result.app_count() == 0
  claim result.owners.size == cores and every owner in result.owners { owner is none }

  var free = List<Core>()
  for next in reverse 0..cores {
    invariant every core: Core {
      free.count(each => each == core) == Int(next <= core < cores)
    }

    free.push(next)
  }

  Allocator {
    quantum,
    free,
    positions: List.filled(cores, 0),
    owners: proof_only(List.filled(cores, none)),
  }
}

internal fn Allocator.add_app(edit self) -> AppId {
  proved require @is_valid()
  claim Int(result) == (old self).app_count() and @app_count() == (old self).app_count() + 1
  claim @owners == old @owners and @keeps_demands(old self)

  @shares.push(Share {})
  AppId(@shares.size - 1)
}

internal fn Allocator.cores_of(self, app: AppId) -> [Core] {
  proved require @has_app(app)
  claim result.size == @held(app)
  claim if @is_valid() {
    result.size <= @demand(app)
      and every core in result { core < @owners.size and @owners[core] == app }
  }

  @shares[Int(app)].cores
}

// Notes that an app can use at least this many cores. Only `release` lowers the number.
internal fn Allocator.request(edit self, app: AppId, wanted: Size) {
  proved require @is_valid() and @has_app(app)
  claim @owners == old @owners and @app_count() == (old self).app_count()
  claim @only_demands(old self, app, max((old self).demand(app), wanted))

  edit share = @shares[Int(app)]
  if wanted <= share.wanted { return }

  // An app that's already in line mustn't lose its place by asking for more.
  was_hungry = share.wanted > share.cores.size
  share.wanted = wanted
  if not was_hungry { @line_up(app) }
}

// Takes back a core that its app has no use for, which also withdraws the app's request for more.
internal fn Allocator.release(edit self, app: AppId, core: Core, now: Time) {
  proved require @is_valid() and core < @owners.size and @owners[core] == app
  claim @owners == (old @owners).with_item_at(core, none) and @app_count() == (old self).app_count()
  claim @has_app(app) and @only_demands(old self, app, @held(app))

  @shares[Int(app)].wanted = @cores_of(app).size - 1
  @remove_core(app, core, now)
  @free.push(core)
}

// Returns when a core should next move, if nothing else changes. That may be in the past.
internal fn Allocator.next_deadline(self) -> Deadline? {
  proved require @is_valid()
  claim result == 0 or @is_fair()
  claim result is none or any app: AppId { @held(app) < @demand(app) }
  claim if result is not none {
    @hungry.first() is some(poorest)
      and (not @free.is_empty()
        or (@holders.first() is some(richest)
          and @held(AppId(richest.key)) > @held(AppId(poorest.key))))
  }

  poorest = try @hungry.first()
  if not @free.is_empty() { return 0 }

  richest = @shares[@richest().key]
  match richest.cores.size - @shares[poorest.key].cores.size {
    0 => none
    1 => deadline(richest.since, @quantum)
    else => 0
  }
}

// Makes one move, if one is due.
internal fn Allocator.next_move(edit self, now: Time) -> Move? {
  proved require @is_valid()
  claim @app_count() == (old self).app_count() and @keeps_demands(old self)
  claim if result is some(Move { core, from, to }) {
    core < @owners.size
      and (old @owners).get(core) == some(from)
      and @owners == (old @owners).with_item_at(core, to)
      and @has_app(to)
      and if from is some(loser) {
        @has_app(loser) and (old self).held(loser) > (old self).held(to)
      }
  } else {
    identical(self, old self) and @is_fair() and if @next_deadline() is some(next) { next > now }
  }

  if try @next_deadline() > u64(now) { return none }

  poorest = @hungry.first() else never
  to = AppId(poorest.key)
  if @free.pop() is some(core) {
    @add_core(to, core, now)
    return Move { core, from: none, to }
  }

  from = AppId(@richest().key)
  core = @cores_of(from).last() else never
  @remove_core(from, core, now)
  @add_core(to, core, now)
  Move { core, from, to }
}

fn Allocator.richest(self) -> Entry {
  proved require @is_valid() and @free.is_empty()
  claim @holders.first() == result and result.key < @shares.size
  claim every app: AppId { @held(app) <= @held(AppId(result.key)) }

  @holders.first() else never
}

fn Allocator.add_core(edit self, app: AppId, core: Core, now: Time) {
  proved require @has_lists() and @is_ranked() and @has_app(app)
  proved require core < @owners.size and @owners[core] is none and @held(app) < @demand(app)
  claim @has_lists() and @is_ranked() and @keeps_demands(old self)
  claim @owners == (old @owners).with_item_at(core, app) and @shares.size == old @shares.size

  edit cores = @shares[Int(app)].cores
  @positions[core] = cores.size
  cores.push(core)
  @owners = proof_only(@owners.with_item_at(core, app))
  @rerank(app, now)
}

fn Allocator.remove_core(edit self, app: AppId, core: Core, now: Time) {
  proved require @has_lists()
    and @is_ranked_except(app)
    and core < @owners.size
    and @owners[core] == app
  proved require @held(app) - 1 <= @demand(app)
  claim @has_lists() and @is_ranked() and @keeps_demands(old self)
  claim @owners == (old @owners).with_item_at(core, none) and @shares.size == old @shares.size

  edit cores = @shares[Int(app)].cores
  at = @positions[core]
  _ = cores.swap_remove(at)
  if at < cores.size { @positions[cores[at]] = at }
  @owners = proof_only(@owners.with_item_at(core, none))
  @rerank(app, now)
}

// Brings both rankings up to date after an app has gained or lost a core.
fn Allocator.rerank(edit self, app: AppId, now: Time) {
  proved require @has_lists()
    and @has_app(app)
    and @is_ranked_except(app)
    and @held(app) <= @demand(app)
  claim @has_lists()
    and @is_ranked()
    and @keeps_demands(old self)
    and @shares.size == old @shares.size

  key = Size(app)
  held = @cores_of(app).size
  @shares[key].since = now
  if @shares[key].wanted > held { @line_up(app) } else { @hungry.remove(key) }
  if held > 0 {
    @holders.put(Entry { key, major: u64(@positions.size - held), minor: @next_arrival() })
  } else {
    @holders.remove(key)
  }
}

// Puts an app behind the hungry apps that have as many cores as it does.
fn Allocator.line_up(edit self, app: AppId) {
  proved require @has_app(app)
  claim @hungry.entry(Size(app))?.major == u64(@held(app))
  claim every key: Size {
    key == Int(app) or @hungry.entry(key) == (old @hungry).entry(key)
  }

  @hungry.put(Entry { key: Size(app), major: u64(@cores_of(app).size), minor: @next_arrival() })
}

fn Allocator.next_arrival(edit self) -> Int {
  @arrivals += 1
  @arrivals
}

pub spec fn Allocator.app_count(self) -> Int { @shares.size }

pub spec fn Allocator.has_app(self, app: AppId) -> Bool { Int(app) < @app_count() }

// How many cores are in an app's list.
pub spec fn Allocator.held(self, app: AppId) -> Int {
  if @has_app(app) { @shares[Int(app)].cores.size } else { 0 }
}

// How many cores an app is known to be able to use.
pub spec fn Allocator.demand(self, app: AppId) -> Int {
  if @has_app(app) { @shares[Int(app)].wanted } else { 0 }
}

// Whether an app only goes short if no core is free, and no app has two more than it.
pub spec fn Allocator.is_fair(self) -> Bool {
  every app: AppId {
    if @held(app) < @demand(app) {
      (every owner in @owners { owner is not none })
        and every other: AppId { @held(other) <= @held(app) + 1 }
    }
  }
}

pub spec fn Allocator.keeps_demands(self, before: Allocator) -> Bool {
  every app: AppId { @demand(app) == before.demand(app) }
}

pub spec fn Allocator.only_demands(self, before: Allocator, app: AppId, wanted: Int) -> Bool {
  @demand(app) == wanted
    and every other: AppId { other == app or @demand(other) == before.demand(other) }
}

pub spec fn Allocator.is_valid(self) -> Bool {
  @has_lists() and @is_ranked() and every core: Core {
    @free.count(each => each == core) == Int(core < @owners.size and @owners[core] is none)
  }
}

// Whether each app's list has just the cores that it owns, each where `positions` says.
spec fn Allocator.has_lists(self) -> Bool {
  @owners.size == @positions.size >= 1
    and (every app: AppId { @held(app) == @owners.count(owner => owner == app) })
    and (every key, share in @shares {
      every at, core in share.cores {
        core < @owners.size and @owners[core] == AppId(key) and @positions[core] == at
      }
    })
    and every core, owner in @owners {
      if owner is some(app) {
        @has_app(app) and @shares[Int(app)].cores.get(@positions[core]) == core
      }
    }
}

spec fn Allocator.is_ranked(self) -> Bool { @is_ranked_except(none) }

// Whether the rankings are up to date, except perhaps for one app.
spec fn Allocator.is_ranked_except(self, stale: AppId?) -> Bool {
  (every key: Size {
    key < @shares.size or (@hungry.entry(key) is none and @holders.entry(key) is none)
  })
    and every key, share in @shares {
      held = share.cores.size
      stale == AppId(key)
        or (held <= share.wanted
          and (if @hungry.entry(key) is some(entry) {
            held < share.wanted and entry.major == held
          } else {
            held == share.wanted
          })
          and (if @holders.entry(key) is some(entry) {
            held > 0 and entry.major == @positions.size - held
          } else {
            held == 0
          }))
    }
}
