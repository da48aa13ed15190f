// The kernel's policy for sharing cores.
//
// An app is hungry if it wants more cores than it has, and otherwise it's content. Cores go to the
// hungry app with the fewest, from the free list or else from the app with the most. If those two
// apps are only one core apart, the richer one has an odd core, and a move just swaps their places.
//
// An app's usage is how long it has had an odd core. Among apps with as many cores as each other,
// the least usage gains first and the most loses first. An odd core moves once its app has gained
// no core for a quantum, and has caught up with the poorer app's usage. So no hungry app's usage
// gets more than a quantum ahead of another's.

part accounts

import ./ids { AppId, Core, CoreCount, Deadline, Ticks, Time, deadline }
import ./ranking { Entry, Ranking, is_before }

// `from` is none if the core was free.
pub data Move { core: Core, from: AppId?, to: AppId }

type Share {
  wanted: Size = 0,
  cores: List<Core> = [],
  gained_at: Time = 0,
  // Its `usage` and its `standing` are kept as offsets from clocks, so that one addition charges
  // many apps and leaves them in order.
  usage_offset: Int = 0,
  standing_offset: Int = 0,
}

pub type Allocator {
  pub readonly quantum: Ticks,
  // By app.
  shares: List<Share> = [],
  free: List<Core>,
  // By core: where it is in its app's list.
  positions: List<Size>,
  // The fewest cores first, and then the least usage.
  hungry: Ranking = Ranking.new(),
  // The most cores first, and then the highest standing. There are two, since a content app's
  // standing can rise while a hungry one's doesn't.
  hungry_holders: Ranking = Ranking.new(),
  content_holders: Ranking = Ranking.new(),
  // Numbers the arrivals in all three. Their times could tie, and the same app would lose every
  // tie.
  arrivals: Int = 0,
  // By number of cores: how long the apps with that many have had odd ones.
  clocks: List<Time>,
  // How long any app has had one.
  total_clock: Time = 0,
  // When the clocks were last brought up to date.
  charged_at: Time = 0,
  // The usage that a newcomer starts with. No hungry app has more, and it's fixed within a tick.
  back_of_line: Time = 0,
  // What `find_deadline` last returned, since the engine asks for it at every step.
  due: Deadline? = none,
  // By core: whose list it's in.
  pub readonly owners: ProofOnly<List<AppId?>>,
}
  claim every pub method { @is_valid() }

pub fn Allocator.new(cores: CoreCount, quantum: Ticks) -> Allocator {
  claim result.is_valid() and result.app_count() == 0 and result.is_on_time(0)
  claim result.owners.size == cores and every owner in result.owners { owner is none }

  var free = List<Core>()
  for next in reverse 0..cores {
    invariant every core: Core {
      free.count(each => each == core) == Int(next <= core < cores)
    }

    free.push(next)
  }

  Allocator {
    quantum,
    free,
    positions: List.filled(cores, 0),
    clocks: List.filled(cores + 1, 0),
    owners: proof_only(List.filled(cores, none)),
  }
}

internal fn Allocator.add_app(edit self) -> AppId {
  proved require @is_valid()
  claim Int(result) == (old self).app_count() and @app_count() == (old self).app_count() + 1
  claim @owners == old @owners and @keeps_demands(old self)

  @shares.push(Share {})
  AppId(@shares.size - 1)
}

internal fn Allocator.cores_of(self, app: AppId) -> [Core] {
  proved require @has_app(app)
  claim result.size == @held(app)
  claim if @is_valid() {
    result.size <= @demand(app)
      and every core in result { core < @owners.size and @owners[core] == app }
  }

  @shares[Int(app)].cores
}

// Notes that an app can use at least this many cores. Only `release` lowers the number.
internal fn Allocator.request(edit self, app: AppId, wanted: Size, now: Time) {
  proved require @is_valid() and @has_app(app) and @is_on_time(now)
  claim @owners == old @owners and @app_count() == (old self).app_count() and @is_on_time(now)
  claim @only_demands(old self, app, max((old self).demand(app), wanted))
  claim @keeps_leads(old self, now)

  if wanted <= @shares[Int(app)].wanted { return }

  // An app that's already in line mustn't lose its place by asking for more.
  if @is_hungry(app) {
    @shares[Int(app)].wanted = wanted
    proof @deadline_stands(old self)
    return
  }

  // Nor must one of the richest, which may have been short all along and only just told. Any other
  // starts at the back, so that it has neither credit nor debt.
  @charge(now)
  spec charged = self
  is_richest = @richest() is some(richest) and @cores_of(richest).size == @cores_of(app).size
  usage = if is_richest { @kept_usage(app) } else { @back_of_line }
  @shares[Int(app)].wanted = wanted
  @rerank(app, usage)
  proof {
    @level_after_joining(charged, app, usage)
    charged.standing_is_earned(now)
  }

  @due = @find_deadline()
  proof @leads_after_change(charged, old self, now)
}

// Takes back a core that its app has no use for, which also withdraws the app's request for more.
internal fn Allocator.release(edit self, app: AppId, core: Core, now: Time) {
  proved require @is_valid() and @is_on_time(now) and core < @owners.size and @owners[core] == app
  claim @is_on_time(now) and @keeps_leads(old self, now)
  claim @owners == (old @owners).with_item_at(core, none) and @app_count() == (old self).app_count()
  claim @has_app(app) and @only_demands(old self, app, @held(app))

  @charge(now)
  spec charged = self
  usage = @kept_usage(app)
  @shares[Int(app)].wanted = @cores_of(app).size - 1
  @remove_core(app, core, usage)
  @free.push(core)
  proof {
    @level_after_loss(charged, app)
    charged.standing_is_earned(now)
  }

  @due = @find_deadline()
  proof @leads_after_change(charged, old self, now)
}

// Returns when a core should next move, if nothing else changes. That may be in the past.
internal fn Allocator.next_deadline(self) -> Deadline? {
  proved require @is_valid()
  claim result == 0 or @is_fair()
  claim result is none or any app: AppId { @held(app) < @demand(app) }

  @due
}

// Makes one move, if one is due.
internal fn Allocator.next_move(edit self, now: Time) -> Move? {
  proved require @is_valid() and @is_on_time(now)
  claim @app_count() == (old self).app_count() and @keeps_demands(old self) and @is_on_time(now)
  claim @keeps_leads(old self, now)
  claim if result is some(Move { core, from, to }) {
    core < @owners.size
      and (old @owners).get(core) == some(from)
      and @owners == (old @owners).with_item_at(core, to)
      and @has_app(to)
      and if from is some(loser) {
        @has_app(loser) and (old self).held(loser) > (old self).held(to)
      }
  } else {
    identical(self, old self) and @is_fair() and if @next_deadline() is some(next) { next > now }
  }

  if try @next_deadline() > u64(now) { return none }

  @charge(now)
  spec charged = self
  to = @poorest() else never
  var from: AppId? = none
  core = @free.pop() else {
    loser = @richest() else never
    last = @cores_of(loser).last() else never
    prove @held(loser) > @held(to)
    prove @held(loser) > @held(to) + 1 or @standing_of(loser) >= @usage_of(to)
    @remove_core(loser, last, @kept_usage(loser))
    proof @level_after_loss(charged, loser)
    from = loser
    last
  }

  @add_core(to, core, now)
  @due = @find_deadline()
  proof @leads_after_change(charged, old self, now)
  Move { core, from, to }
}

fn Allocator.find_deadline(self) -> Deadline? {
  proved require @has_lists() and @is_ranked() and @has_free_list() and @is_level()
  claim @is_deadline(result)

  poorest = try @poorest()
  if not @free.is_empty() { return 0 }

  richest = @richest() else never
  match @cores_of(richest).size - @cores_of(poorest).size {
    0 => none
    1 => {
      behind = max(@usage(poorest) - @standing(richest), 0)
      turn_ends = deadline(@shares[Int(richest)].gained_at, @quantum)
      if behind == 0 { turn_ends } else { max(turn_ends, deadline(@charged_at, behind)) }
    }
    else => 0
  }
}

// The next app to gain a core.
fn Allocator.poorest(self) -> AppId? {
  proved require @has_lists() and @is_ranked()
  claim if result is some(app) {
    @is_poorest(app)
  } else {
    every app: AppId { not @wants_more(app) }
  }

  AppId((try @hungry.first()).key)
}

// The next app to lose one.
fn Allocator.richest(self) -> AppId? {
  proved require @has_lists() and @is_ranked()
  claim if result is some(app) {
    @is_richest(app)
  } else {
    every app: AppId { @held(app) == 0 }
  }

  hungry = @hungry_holders.first() else return AppId((try @content_holders.first()).key)
  content = @content_holders.first() else return AppId(hungry.key)
  first = if is_before(@by_standing(hungry), @by_standing(content)) { hungry } else { content }
  AppId(first.key)
}

fn Allocator.by_standing(self, holder: Entry) -> Entry {
  proved require @has_account(AppId(holder.key))

  Entry { ..holder, minor: -@standing(AppId(holder.key)) }
}

fn Allocator.is_hungry(self, app: AppId) -> Bool {
  proved require @has_app(app)

  @shares[Int(app)].wanted > @cores_of(app).size
}

fn Allocator.usage(self, app: AppId) -> Time {
  proved require @has_account(app)
  claim result == @usage_of(app)

  @shares[Int(app)].usage_offset + @clocks[@cores_of(app).size]
}

// How soon an app should lose a core. For a hungry app that's its usage. A content app's rises
// whenever any app has an odd core, or it would fall behind the rest and so save up credit.
fn Allocator.standing(self, app: AppId) -> Time {
  proved require @has_account(app)
  claim result == @standing_of(app)

  if @is_hungry(app) { @usage(app) } else { @shares[Int(app)].standing_offset + @total_clock }
}

// The usage that an app goes on with. A standing that it didn't earn is no debt, so this stops at
// the back of the line.
fn Allocator.kept_usage(self, app: AppId) -> Time {
  proved require @has_account(app)

  min(@standing(app), @back_of_line)
}

// Charges the apps that have odd cores for the time until now. This comes before any change.
fn Allocator.charge(edit self, now: Time) {
  proved require @is_valid() and @is_on_time(now)
  claim @is_ranked() and @is_level() and @charged_at == now and @keeps_leads(old self, now)
  claim if old @due is some(due) and due <= now { @has_caught_up(0) }

  elapsed = now - replace(edit @charged_at, now)

  // On one core no turn is cut short, so there's nothing to repay, and apps go in order of arrival.
  if elapsed == 0 or @positions.size == 1 { return }
  poorest = @poorest() else return
  richest = @richest() else return
  most = @cores_of(richest).size
  if most == @cores_of(poorest).size { return }

  @clocks[most] += elapsed
  @total_clock += elapsed
  @extend_line(@hungry_holders.first())
  @extend_line(@content_holders.first())
}

// Moves the back of the line as far as a holder's usage.
fn Allocator.extend_line(edit self, holder: Entry?) {
  proved require if holder is some(entry) { @has_account(AppId(entry.key)) }

  if holder is some(entry) { @back_of_line = max(@back_of_line, @usage(AppId(entry.key))) }
}

fn Allocator.add_core(edit self, app: AppId, core: Core, now: Time) {
  proved require @has_lists() and @is_ranked() and @has_app(app)
  proved require core < @owners.size and @owners[core] is none and @held(app) < @demand(app)
  claim @has_lists() and @is_ranked() and @keeps_demands(old self)
  claim @owners == (old @owners).with_item_at(core, app) and @shares.size == old @shares.size
  claim @only_reranked(old self, app, (old self).usage_of(app))
  claim @held(app) == (old self).held(app) + 1 and @gained_at(app) == now

  usage = @usage(app)
  edit share = @shares[Int(app)]
  share.gained_at = now
  @positions[core] = share.cores.size
  share.cores.push(core)
  @owners = proof_only(@owners.with_item_at(core, app))
  @rerank(app, usage)
}

fn Allocator.remove_core(edit self, app: AppId, core: Core, usage: Time) {
  proved require @has_lists()
    and @is_ranked_except(app)
    and core < @owners.size
    and @owners[core] == app
  proved require @held(app) - 1 <= @demand(app) and usage <= @total_clock
  claim @has_lists() and @is_ranked() and @keeps_demands(old self)
  claim @owners == (old @owners).with_item_at(core, none) and @shares.size == old @shares.size
  claim @only_reranked(old self, app, usage)
  claim @held(app) == (old self).held(app) - 1 and @gained_at(app) == (old self).gained_at(app)

  edit cores = @shares[Int(app)].cores
  at = @positions[core]
  _ = cores.swap_remove(at)
  if at < cores.size { @positions[cores[at]] = at }
  @owners = proof_only(@owners.with_item_at(core, none))
  @rerank(app, usage)
}

// Sets an app's usage and its place in each ranking, after its cores or its wants have changed.
fn Allocator.rerank(edit self, app: AppId, usage: Time) {
  proved require @has_lists() and @has_app(app) and @is_ranked_except(app)
  proved require @held(app) <= @demand(app) and usage <= @total_clock
  claim @has_lists()
    and @is_ranked()
    and @keeps_demands(old self)
    and @shares.size == old @shares.size
  claim @only_reranked(old self, app, usage)
  claim @held(app) == (old self).held(app) and @gained_at(app) == (old self).gained_at(app)

  (key, held, arrival) = (Size(app), @cores_of(app).size, @next_arrival())
  (usage_offset, standing_offset) = (usage - @clocks[held], usage - @total_clock)
  @shares[key].usage_offset = usage_offset
  @shares[key].standing_offset = standing_offset

  (is_hungry, major) = (@is_hungry(app), u64(@positions.size - held))
  @hungry.set(Entry { key, major: u64(held), minor: usage_offset, arrival }, is_hungry)
  @hungry_holders.set(Entry { key, major, minor: -usage_offset, arrival }, held > 0 and is_hungry)
  @content_holders.set(
    Entry { key, major, minor: -standing_offset, arrival },
    held > 0 and not is_hungry,
  )
}

fn Allocator.next_arrival(edit self) -> Int {
  @arrivals += 1
  @arrivals
}

pub spec fn Allocator.app_count(self) -> Int { @shares.size }

pub spec fn Allocator.has_app(self, app: AppId) -> Bool { Int(app) < @app_count() }

// How many cores are in an app's list.
pub spec fn Allocator.held(self, app: AppId) -> Int {
  if @has_app(app) { @shares[Int(app)].cores.size } else { 0 }
}

// How many cores an app is known to be able to use.
pub spec fn Allocator.demand(self, app: AppId) -> Int {
  if @has_app(app) { @shares[Int(app)].wanted } else { 0 }
}

// Whether an app only goes short if no core is free, and no app has two more than it.
pub spec fn Allocator.is_fair(self) -> Bool {
  every app: AppId {
    if @held(app) < @demand(app) {
      (every owner in @owners { owner is not none })
        and every other: AppId { @held(other) <= @held(app) + 1 }
    }
  }
}

pub spec fn Allocator.keeps_demands(self, before: Allocator) -> Bool {
  every app: AppId { @demand(app) == before.demand(app) }
}

pub spec fn Allocator.only_demands(self, before: Allocator, app: AppId, wanted: Int) -> Bool {
  @demand(app) == wanted
    and every other: AppId { other == app or @demand(other) == before.demand(other) }
}

// How far one app's usage is ahead of another's. Between calls, it changes just as the difference
// in their core-ticks does.
pub spec fn Allocator.lead(self, app: AppId, other: AppId, now: Int) -> Int {
  opaque
  @usage_of(app) - @usage_of(other) + (@held(app) - @held(other)) * (now - @charged_at)
}

// Whether no app that's competing for cores has had its lead over another changed.
pub spec fn Allocator.keeps_leads(self, before: Allocator, now: Int) -> Bool {
  opaque
  every app: AppId {
    every other: AppId {
      if @owners.size > 1 and before.is_competing(app, now) and before.is_competing(other, now) {
        @lead(app, other, now) == before.lead(app, other, now)
      }
    }
  }
}

pub proof fn Allocator.lead_is_small(self, app: AppId, other: AppId, now: Int) {
  require @is_valid() and @is_on_time(now) and @owners.size > 1
  require @held(app) < @demand(app) and @held(other) < @demand(other)
  claim -@quantum <= @lead(app, other, now) <= @quantum
}

// Whether the clock hasn't gone back, or moved on past a deadline.
pub spec fn Allocator.is_on_time(self, now: Int) -> Bool {
  @charged_at == now or (@charged_at < now and if @due is some(due) { now <= due })
}

pub spec fn Allocator.is_valid(self) -> Bool {
  @has_lists() and @is_ranked() and @has_free_list() and @is_level() and @is_deadline(@due)
}

spec fn Allocator.has_free_list(self) -> Bool {
  every core: Core {
    @free.count(each => each == core) == Int(core < @owners.size and @owners[core] is none)
  }
}

// Whether each app's list has just the cores that it owns, each where `positions` says.
spec fn Allocator.has_lists(self) -> Bool {
  @owners.size == @positions.size >= 1
    and (every app: AppId { @held(app) == @owners.count(owner => owner == app) })
    and (every key, share in @shares {
      every at, core in share.cores {
        core < @owners.size and @owners[core] == AppId(key) and @positions[core] == at
      }
    })
    and every core, owner in @owners {
      if owner is some(app) {
        @has_app(app) and @shares[Int(app)].cores.get(@positions[core]) == core
      }
    }
}
