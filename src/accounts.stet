// What the allocator's proofs say of its clocks, its rankings and its apps' usage.

part of allocator

spec fn Allocator.wants_more(self, app: AppId) -> Bool { @held(app) < @demand(app) }

spec fn Allocator.gained_at(self, app: AppId) -> Int {
  if @has_app(app) { @shares[Int(app)].gained_at } else { 0 }
}

// An app that has only just caught up with the richest may be about to ask for more.
spec fn Allocator.is_competing(self, app: AppId, now: Int) -> Bool {
  @wants_more(app)
    or (@held(app) > 0
      and @gained_at(app) == now
      and every other: AppId { @held(other) <= @held(app) })
}

spec fn Allocator.usage_of(self, app: AppId) -> Int {
  if @has_app(app) and @held(app) < @clocks.size {
    @shares[Int(app)].usage_offset + @clocks[@held(app)]
  } else {
    0
  }
}

spec fn Allocator.standing_of(self, app: AppId) -> Int {
  if @has_app(app) and not @wants_more(app) {
    @shares[Int(app)].standing_offset + @total_clock
  } else {
    @usage_of(app)
  }
}

// Whether no app has been charged for more time than has passed.
spec fn Allocator.has_account(self, app: AppId) -> Bool {
  @has_app(app)
    and @held(app) < @clocks.size
    and 0 <= @usage_of(app) <= @standing_of(app) <= @total_clock
}

spec fn Allocator.is_poorest(self, app: AppId) -> Bool {
  @wants_more(app) and every other: AppId {
    if @wants_more(other) {
      @held(app) < @held(other)
        or (@held(app) == @held(other) and @usage_of(app) <= @usage_of(other))
    }
  }
}

spec fn Allocator.is_richest(self, app: AppId) -> Bool {
  @held(app) > 0 and every other: AppId {
    @held(app) > @held(other)
      or (@held(app) == @held(other) and @standing_of(app) >= @standing_of(other))
  }
}

// Whether no app is more than a quantum ahead of another. A richer one only gets ahead after it has
// gained a core, so by the time that it's a quantum ahead, it can be made to give one up.
spec fn Allocator.is_level(self) -> Bool {
  opaque
  (@positions.size > 1 or @total_clock == 0) and every app: AppId {
    (usage, standing, age) = (@usage_of(app), @standing_of(app), @charged_at - @gained_at(app))
    if @has_app(app) {
      age >= 0
        and @back_of_line - @quantum <= standing <= min(usage, @back_of_line) + age
        and usage <= @back_of_line + if @wants_more(app) { 0 } else { @quantum }
        and every other: AppId {
          if @has_app(other) {
            gap = if @wants_more(other) { @held(app) - @held(other) } else { 0 }
            usage <= @standing_of(other) + @quantum
              and (gap < 1 or standing <= @usage_of(other) + age)
              // One that's two cores behind has only just joined the line.
              and (gap < 2 or @usage_of(other) == @back_of_line)
          }
        }
    }
  }
}

// Whether a deadline is at once if the shares are unfair, and none just if there's no core to move.
// For an odd core, it's after the richest app has caught up, and before any is a quantum ahead.
spec fn Allocator.is_deadline(self, due: Deadline?) -> Bool {
  opaque
  if due is some(time) {
    (time == 0 or @is_fair())
      and (any app: AppId {
        @wants_more(app)
          and (not @free.is_empty() or any other: AppId { @held(other) > @held(app) })
      })
      and @has_caught_up(max(time - @charged_at, 0))
      and (time <= @charged_at or @stays_level(time - @charged_at))
  } else {
    @is_fair() and every app: AppId {
      every other: AppId { not @wants_more(app) or @held(other) <= @held(app) }
    }
  }
}

// Whether an odd core's app will have caught up with the poorest, after this many more ticks.
spec fn Allocator.has_caught_up(self, ticks: Int) -> Bool {
  every rich: AppId {
    every poor: AppId {
      if @free.is_empty()
          and @is_richest(rich)
          and @is_poorest(poor)
          and @held(rich) == @held(poor) + 1 {
        @standing_of(rich) + ticks >= @usage_of(poor)
      }
    }
  }
}

// Whether every app with an odd core can keep it for this many more ticks.
spec fn Allocator.stays_level(self, ticks: Int) -> Bool {
  every rich: AppId {
    every poor: AppId {
      if @wants_more(poor) and @held(rich) > @held(poor) {
        @standing_of(rich) + ticks <= @usage_of(poor) + @quantum
      }
    }
  }
}

// Whether one app has been given this usage, and the others are as they were.
spec fn Allocator.only_reranked(self, before: Allocator, app: AppId, usage: Int) -> Bool {
  @has_app(app)
    and @usage_of(app) == usage
    and @standing_of(app) == usage
    and @app_count() == before.app_count()
    and @positions.size == before.positions.size
    and @quantum == before.quantum
    and @total_clock == before.total_clock
    and @charged_at == before.charged_at
    and @back_of_line == before.back_of_line
    and every other: AppId {
      other == app
        or (@held(other) == before.held(other)
          and @demand(other) == before.demand(other)
          and @gained_at(other) == before.gained_at(other)
          and @usage_of(other) == before.usage_of(other)
          and @standing_of(other) == before.standing_of(other))
    }
}

spec fn Allocator.is_ranked(self) -> Bool { @is_ranked_except(none) }

// Whether the accounts and the rankings are up to date, except perhaps for one app.
spec fn Allocator.is_ranked_except(self, stale: AppId?) -> Bool {
  @clocks.size == @positions.size + 1
    and (every clock in @clocks { clock <= @total_clock })
    and @clocks[0] == 0
    and @back_of_line <= @total_clock <= @charged_at
    and (every key: Size {
      key < @shares.size
        or (@hungry.entry(key) is none
          and @hungry_holders.entry(key) is none
          and @content_holders.entry(key) is none)
    })
    and every key, share in @shares {
      (held, is_hungry) = (share.cores.size, share.cores.size < share.wanted)
      major = @positions.size - held
      stale == AppId(key)
        or (held <= share.wanted
          and @has_account(AppId(key))
          and is_listed(@hungry.entry(key), is_hungry, held, share.usage_offset)
          and is_listed(
            @hungry_holders.entry(key),
            held > 0 and is_hungry,
            major,
            -share.usage_offset,
          )
          and is_listed(
            @content_holders.entry(key),
            held > 0 and not is_hungry,
            major,
            -share.standing_offset,
          ))
    }
}

spec fn is_listed(entry: Entry?, belongs: Bool, major: Int, minor: Int) -> Bool {
  if entry is some(listed) {
    belongs and listed.major == major and listed.minor == minor
  } else {
    not belongs
  }
}

// An app that becomes hungry starts at the back, unless it's one of the richest.
proof fn Allocator.level_after_joining(self, before: Allocator, app: AppId, usage: Int) {
  require before.is_level() and before.has_account(app) and @only_reranked(before, app, usage)
  require @held(app) == before.held(app) and @gained_at(app) == before.gained_at(app)
  require if every other: AppId { before.held(other) <= before.held(app) } {
    usage == min(before.standing_of(app), @back_of_line)
      or (usage == @back_of_line and @held(app) == 0)
  } else {
    usage == @back_of_line
  }

  claim @is_level()
}

// An app that's left hungry by losing a core has to have been the richest.
proof fn Allocator.level_after_loss(self, before: Allocator, app: AppId) {
  require before.is_level() and before.has_account(app)
  require @only_reranked(before, app, min(before.standing_of(app), @back_of_line))
  require @held(app) == before.held(app) - 1 and @gained_at(app) == before.gained_at(app)
  require not @wants_more(app) or before.is_richest(app)
  claim @is_level()
}

// Once the apps have been charged, their leads only change if their usage does.
proof fn Allocator.leads_after_change(self, charged: Allocator, before: Allocator, now: Int) {
  require charged.keeps_leads(before, now) and @owners.size == charged.owners.size
  require @charged_at == now and charged.charged_at == now
  require every app: AppId {
    if before.is_competing(app, now) { @usage_of(app) == charged.usage_of(app) }
  }

  claim @keeps_leads(before, now)
}

// A competing app has earned all of its standing, so it keeps just its usage.
proof fn Allocator.standing_is_earned(self, now: Int) {
  require @is_level() and @is_ranked() and @charged_at == now
  claim every app: AppId {
    if @is_competing(app, now) { @standing_of(app) == @usage_of(app) <= @back_of_line }
  }
}

// An app that asks for more when it's already hungry changes nobody's place.
proof fn Allocator.deadline_stands(self, before: Allocator) {
  require before.is_deadline(@due)
    and @charged_at == before.charged_at
    and @quantum == before.quantum
  require @free == before.free and @owners == before.owners
  require every app: AppId {
    @held(app) == before.held(app)
      and @wants_more(app) == before.wants_more(app)
      and @usage_of(app) == before.usage_of(app)
      and @standing_of(app) == before.standing_of(app)
  }

  claim @is_deadline(@due)
}
