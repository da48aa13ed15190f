// What the allocator's proofs say of its clocks, its rankings and its apps' usage.

part of allocator

spec fn Allocator.wants_more(self, app: AppId) -> Bool { @held(app) < @demand(app) }

spec fn Allocator.gained_at(self, app: AppId) -> Int {
  if @has_app(app) { @shares[Int(app)].gained_at } else { 0 }
}

spec fn Allocator.line_at_joining(self, app: AppId) -> Int {
  if @has_app(app) { @shares[Int(app)].line_at_joining } else { 0 }
}

spec fn Allocator.has_richer(self, app: AppId) -> Bool {
  any other: AppId { @held(other) > @held(app) }
}

spec fn Allocator.has_odd_core(self, app: AppId) -> Bool {
  any other: AppId { @wants_more(other) and @held(other) < @held(app) }
}

// One of the richest apps may have been short all along and only just told, so it doesn't join
// anew.
spec fn Allocator.line_for(self, app: AppId) -> Int {
  if @has_richer(app) { @back_of_line } else { @line_at_joining(app) }
}

spec fn Allocator.uncapped_usage_of(self, app: AppId) -> Int {
  if @has_app(app) { @uncapped_usage_in(@shares[Int(app)]) } else { @back_of_line }
}

spec fn Allocator.uncapped_usage_in(self, share: Share) -> Int {
  held = share.cores.size
  share.usage_offset
    + if held < share.wanted {
      @clocks.get(held) else 0
    } else {
      @back_of_line + (@repaid.get(held) else 0)
    }
}

spec fn Allocator.usage_of(self, app: AppId) -> Int {
  max(@uncapped_usage_of(app), @back_of_line - @quantum)
}

spec fn Allocator.owed(self, app: AppId) -> Int { @back_of_line - @usage_of(app) }

spec fn Allocator.is_usage(self, usage: Int) -> Bool {
  @back_of_line - @quantum <= usage <= @back_of_line
}

// Whether the clocks for a number of cores have counted no more time than has passed.
spec fn Allocator.has_clock(self, held: Int) -> Bool {
  0 <= held < @clocks.size
    and held < @repaid.size
    and @clocks[held] <= @charged_at
    and @back_of_line + @repaid[held] <= @charged_at
}

// Whether an app is in the line. Only a hungry one can have fallen more than a quantum behind.
spec fn Allocator.has_account(self, app: AppId) -> Bool {
  @has_app(app)
    and @has_clock(@held(app))
    and 0 <= @uncapped_usage_of(app) <= @back_of_line
    and (@wants_more(app) or @is_usage(@uncapped_usage_of(app)))
}

// How many apps have fallen more than a quantum behind.
spec fn Allocator.excess_count(self) -> Int {
  @shares.count(share => @uncapped_usage_in(share) < @back_of_line - @quantum)
}

// Whether none of those could be charged, which would repay it more than a quantum.
spec fn Allocator.is_written_off(self) -> Bool {
  every app: AppId {
    @held(app) == 0 or @has_richer(app) or @uncapped_usage_of(app) == @usage_of(app)
  }
}

spec fn Allocator.is_poorest(self, app: AppId) -> Bool {
  @wants_more(app) and every other: AppId {
    if @wants_more(other) {
      @held(app) < @held(other)
        or (@held(app) == @held(other) and @usage_of(app) <= @usage_of(other))
    }
  }
}

spec fn Allocator.is_richest(self, app: AppId) -> Bool {
  @held(app) > 0 and every other: AppId {
    @held(app) > @held(other) or (@held(app) == @held(other) and @usage_of(app) >= @usage_of(other))
  }
}

// Whether a richer app has only got ahead of a hungry one since it gained a core, apart from the
// time that the hungry one carried into the line. So by the time that it's a quantum ahead, it can
// be made to give one up.
spec fn Allocator.is_level(self) -> Bool {
  opaque
  (@positions.size > 1 or @back_of_line == 0) and every app: AppId {
    age = @charged_at - @gained_at(app)
    age >= 0 and every other: AppId {
      if @wants_more(other) and @held(app) > @held(other) {
        @usage_of(app) <= @usage_of(other) + @carried(other) + age
      }
    }
  }
}

// Whether each app is owed what it was, whatever it has asked for, gained or given back. Only time
// changes that: an app earns while it's hungry, and is repaid while it has an odd core.
spec fn Allocator.keeps_credit(self, before: Allocator, now: Int) -> Bool {
  opaque
  elapsed = now - before.charged_at
  every app: AppId {
    earned = @owed(app) - before.owed(app)
    0 <= @owed(app) <= @quantum
      and earned <= (if before.wants_more(app) { elapsed } else { 0 })
      and -earned <= (if before.has_odd_core(app) { elapsed } else { 0 })
  }
}

// Whether no hungry app has had its lead over another changed, except by losing time that it
// carried into the line, and that would have left it owed more than a quantum.
spec fn Allocator.keeps_leads(self, before: Allocator, now: Int) -> Bool {
  opaque
  every app: AppId {
    (@line_at_joining(app) == before.line_at_joining(app)
        or (not before.wants_more(app)
          and before.has_richer(app)
          and @line_at_joining(app) == @back_of_line))
      and every other: AppId {
        if @owners.size > 1 and before.wants_more(app) and before.wants_more(other) {
          @lead(app, other, now) <= before.lead(app, other, now)
            or (@owed(app) == @quantum and @usage_of(app) <= before.line_at_joining(app))
        }
      }
  }
}

// Whether a deadline is at once if the shares are unfair, and none just if there's no core to move.
// For an odd core, it's after the richest app has caught up, and before any is a quantum ahead.
spec fn Allocator.is_deadline(self, due: Deadline?) -> Bool {
  opaque
  if due is some(time) {
    (time == 0 or @is_fair())
      and (any app: AppId {
        @wants_more(app)
          and (not @free.is_empty() or any other: AppId { @held(other) > @held(app) })
      })
      and @has_caught_up(max(time - @charged_at, 0))
      and (time <= @charged_at or @stays_level(time - @charged_at))
  } else {
    @is_fair() and every app: AppId {
      every other: AppId { not @wants_more(app) or @held(other) <= @held(app) }
    }
  }
}

// Whether an odd core's app will have caught up with the poorest, after this many more ticks.
spec fn Allocator.has_caught_up(self, ticks: Int) -> Bool {
  every rich: AppId {
    every poor: AppId {
      if @free.is_empty()
          and @is_richest(rich)
          and @is_poorest(poor)
          and @held(rich) == @held(poor) + 1 {
        @usage_of(rich) + ticks >= @usage_of(poor)
      }
    }
  }
}

// Whether every app with an odd core can keep it for this many more ticks.
spec fn Allocator.stays_level(self, ticks: Int) -> Bool {
  every rich: AppId {
    every poor: AppId {
      if @wants_more(poor) and @held(rich) > @held(poor) {
        @usage_of(rich) + ticks <= @usage_of(poor) + @carried(poor) + @quantum
      }
    }
  }
}

// Whether one app has been given this usage, and the others are as they were.
spec fn Allocator.only_reranked(self, before: Allocator, app: AppId, usage: Int) -> Bool {
  @has_app(app)
    and @usage_of(app) == usage
    and @line_at_joining(app) == before.line_at_joining(app)
    and @keeps_line(before)
    and every other: AppId { other == app or @keeps_share(before, other) }
}

// Whether every app has the cores, the wants and the usage that it had.
spec fn Allocator.only_reordered(self, before: Allocator) -> Bool {
  @keeps_line(before) and every app: AppId { @keeps_share(before, app) }
}

spec fn Allocator.keeps_line(self, before: Allocator) -> Bool {
  @app_count() == before.app_count()
    and @positions.size == before.positions.size
    and @quantum == before.quantum
    and @charged_at == before.charged_at
    and @back_of_line == before.back_of_line
}

spec fn Allocator.keeps_share(self, before: Allocator, app: AppId) -> Bool {
  @held(app) == before.held(app)
    and @demand(app) == before.demand(app)
    and @gained_at(app) == before.gained_at(app)
    and @usage_of(app) == before.usage_of(app)
    and @line_at_joining(app) == before.line_at_joining(app)
}

spec fn Allocator.is_ranked(self) -> Bool { @is_ranked_except(none) }

// Whether the accounts and the rankings are up to date, except perhaps for one app.
spec fn Allocator.is_ranked_except(self, stale: AppId?) -> Bool {
  @clocks.size == @positions.size + 1
    and (every held in 0..@clocks.size { @has_clock(held) })
    and @repaid.get(0) == 0
    and (every key: Size {
      key < @shares.size
        or (@hungry.entry(key) is none
          and @hungry_holders.entry(key) is none
          and @content_holders.entry(key) is none
          and @creditors.entry(key) is none)
    })
    and every key, share in @shares {
      (held, is_hungry) = (share.cores.size, share.cores.size < share.wanted)
      (major, offset) = (@positions.size - held, share.usage_offset)
      stale == AppId(key)
        or (held <= share.wanted
          and @has_account(AppId(key))
          and is_listed(@hungry.entry(key), is_hungry, held, offset)
          and is_listed(@hungry_holders.entry(key), held > 0 and is_hungry, major, -offset)
          and is_listed(@content_holders.entry(key), held > 0 and not is_hungry, major, -offset)
          and is_listed(@creditors.entry(key), held > 0 and is_hungry, major, offset))
    }
}

spec fn is_listed(entry: Entry?, belongs: Bool, major: Int, minor: Int) -> Bool {
  if entry is some(listed) {
    belongs and listed.major == major and listed.minor == minor
  } else {
    not belongs
  }
}

// Once the apps have been charged, their accounts only change if their usage does.
proof fn Allocator.accounts_after_change(self, charged: Allocator, before: Allocator, now: Int) {
  require charged.keeps_accounts(before, now) and @owners.size == charged.owners.size
  require @keeps_line(charged) and @charged_at == now
  require every app: AppId {
    @usage_of(app) == charged.usage_of(app)
      and (@line_at_joining(app) == charged.line_at_joining(app)
        or (not before.wants_more(app)
          and before.has_richer(app)
          and @line_at_joining(app) == @back_of_line))
  }

  claim @keeps_accounts(before, now)
}

// An app that asks for more when it's already hungry changes nobody's place.
proof fn Allocator.deadline_stands(self, before: Allocator) {
  require before.is_deadline(@due)
    and @charged_at == before.charged_at
    and @quantum == before.quantum
  require @free == before.free and @owners == before.owners
  require every app: AppId {
    @held(app) == before.held(app)
      and @wants_more(app) == before.wants_more(app)
      and @usage_of(app) == before.usage_of(app)
      and @line_at_joining(app) == before.line_at_joining(app)
  }

  claim @is_deadline(@due)
}
