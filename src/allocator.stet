// The kernel's policy for sharing cores.
//
// An app is hungry if it wants more cores than it has. Cores go to the hungry app with the fewest,
// from the free list or else from the app with the most. If those two apps are only one core apart,
// a move just swaps their places, so the richer one keeps its cores for a quantum first.

import ./ids { AppId, Core, CoreCount, Deadline, Ticks, Time, deadline }
import ./ranking { Entry, Ranking }

// `from` is none if the core was free.
pub data Move { core: Core, from: AppId?, to: AppId }

// `since` is when the app last gained or lost a core.
type Share { wanted: Size = 0, cores: List<Core> = [], since: Time = 0 }

pub type Allocator {
  quantum: Ticks,
  // By app.
  shares: List<Share> = [],
  free: List<Core>,
  // By core: where it is in its app's list.
  positions: List<Size>,
  // The fewest cores first, and then in order of arrival.
  hungry: Ranking = Ranking.new(),
  // The most cores first, and then in order of arrival.
  holders: Ranking = Ranking.new(),
  // Numbers the arrivals in both. Their times could tie, and the same app would lose every tie.
  arrivals: Int = 0,
}

pub fn Allocator.new(cores: CoreCount, quantum: Ticks) -> Allocator {
  Allocator {
    quantum,
    free: List.filled_by(cores, n => Core(cores - 1 - n)),
    positions: List.filled(cores, 0),
  }
}

pub fn Allocator.add_app(edit self) -> AppId {
  @shares.push(Share {})
  AppId(@shares.size - 1)
}

pub fn Allocator.cores_of(self, app: AppId) -> [Core] { @shares[Int(app)].cores }

pub fn Allocator.wanted(self, app: AppId) -> Size { @shares[Int(app)].wanted }

// Notes that an app can use at least this many cores. Only `release` lowers the number.
pub fn Allocator.request(edit self, app: AppId, wanted: Size) {
  edit share = @shares[Int(app)]
  if wanted <= share.wanted { return }

  // An app that's already in line mustn't lose its place by asking for more.
  was_hungry = share.wanted > share.cores.size
  share.wanted = wanted
  if not was_hungry { @line_up(app) }
}

// Takes back a core that its app has no use for, which also withdraws the app's request for more.
pub fn Allocator.release(edit self, app: AppId, core: Core, now: Time) {
  @shares[Int(app)].wanted = @cores_of(app).size - 1
  @remove_core(app, core, now)
  @free.push(core)
}

// Returns when a core should next move, if nothing else changes. That may be in the past.
pub fn Allocator.next_deadline(self) -> Deadline? {
  poorest = try @hungry.first()
  if not @free.is_empty() { return 0 }

  richest = @shares[@richest().key]
  match richest.cores.size - @shares[poorest.key].cores.size {
    0 => none
    1 => deadline(richest.since, @quantum)
    else => 0
  }
}

// Makes one move, if one is due.
pub fn Allocator.next_move(edit self, now: Time) -> Move? {
  if try @next_deadline() > u64(now) { return none }

  poorest = @hungry.first() else panic("a move is only due for a hungry app")
  to = AppId(poorest.key)
  if @free.pop() is some(core) {
    @add_core(to, core, now)
    return Move { core, from: none, to }
  }

  from = AppId(@richest().key)
  core = @cores_of(from).last() else panic("a holder has a core")
  @remove_core(from, core, now)
  @add_core(to, core, now)
  Move { core, from, to }
}

fn Allocator.richest(self) -> Entry { @holders.first() else panic("a core is either free or held") }

fn Allocator.add_core(edit self, app: AppId, core: Core, now: Time) {
  edit cores = @shares[Int(app)].cores
  @positions[core] = cores.size
  cores.push(core)
  @rerank(app, now)
}

fn Allocator.remove_core(edit self, app: AppId, core: Core, now: Time) {
  edit cores = @shares[Int(app)].cores
  at = @positions[core]
  _ = cores.swap_remove(at)
  if at < cores.size { @positions[cores[at]] = at }
  @rerank(app, now)
}

// Brings both rankings up to date after an app has gained or lost a core.
fn Allocator.rerank(edit self, app: AppId, now: Time) {
  key = Size(app)
  held = @cores_of(app).size
  @shares[key].since = now
  if @wanted(app) > held { @line_up(app) } else { @hungry.remove(key) }
  if held > 0 {
    @holders.put(Entry { key, major: u64(@positions.size - held), minor: @next_arrival() })
  } else {
    @holders.remove(key)
  }
}

// Puts an app behind the hungry apps that have as many cores as it does.
fn Allocator.line_up(edit self, app: AppId) {
  @hungry.put(Entry { key: Size(app), major: u64(@cores_of(app).size), minor: @next_arrival() })
}

fn Allocator.next_arrival(edit self) -> Int {
  @arrivals += 1
  @arrivals
}
