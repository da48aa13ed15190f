// What the allocator's proofs say of its rankings, and of the time that its apps are owed.

part of allocator

spec fn Allocator.wants_more(self, app: AppId) -> Bool { @held(app) < @demand(app) }

spec fn Allocator.gained_at(self, app: AppId) -> Int {
  if @has_app(app) { @shares[Int(app)].gained_at } else { 0 }
}

spec fn Allocator.earned_at_joining(self, app: AppId) -> Int {
  if @has_app(app) { @shares[Int(app)].earned_at_joining } else { 0 }
}

spec fn Allocator.has_richer(self, app: AppId) -> Bool {
  any other: AppId { @held(other) > @held(app) }
}

spec fn Allocator.has_odd_core(self, app: AppId) -> Bool {
  any other: AppId { @wants_more(other) and @held(other) < @held(app) }
}

// One of the richest apps may have been short all along and only just told, so it doesn't join
// anew.
spec fn Allocator.earned_if_joining(self, app: AppId) -> Int {
  if @has_richer(app) { @earned } else { @earned_at_joining(app) }
}

spec fn Allocator.uncapped_owed_to(self, app: AppId) -> Int {
  if @has_app(app) { @uncapped_owed_in(@shares[Int(app)]) } else { 0 }
}

spec fn Allocator.uncapped_owed_in(self, share: Share) -> Int {
  held = share.cores.size
  odd_time = @odd_times.get(held) else OddTime {}
  earned = if held < share.wanted { @earned - odd_time.unearned } else { 0 }
  share.owed_offset + earned - odd_time.repaid
}

spec fn Allocator.owed_to(self, app: AppId) -> Int { min(@uncapped_owed_to(app), @quantum) }

spec fn Allocator.can_owe(self, ticks: Int) -> Bool { 0 <= ticks <= min(@quantum, @earned) }

// Whether no more time has been counted for a number of cores than has passed.
spec fn Allocator.has_odd_time(self, held: Int) -> Bool {
  0 <= held < @odd_times.size
    and @odd_times[held].unearned <= @earned
    and @earned + @odd_times[held].repaid <= @counted_at
}

// Whether an app is owed no more than it could have earned. Only a hungry one can be over the cap.
spec fn Allocator.has_account(self, app: AppId) -> Bool {
  @has_app(app)
    and @has_odd_time(@held(app))
    and 0 <= @uncapped_owed_to(app) <= @earned
    and (@wants_more(app) or @uncapped_owed_to(app) <= @quantum)
}

// How many apps are over the cap.
spec fn Allocator.excess_count(self) -> Int {
  @shares.count(share => @uncapped_owed_in(share) > @quantum)
}

// Whether none of those is among the richest, where it could be repaid more than a quantum.
spec fn Allocator.is_written_off(self) -> Bool {
  every app: AppId {
    @held(app) == 0 or @has_richer(app) or @uncapped_owed_to(app) == @owed_to(app)
  }
}

spec fn Allocator.is_poorest(self, app: AppId) -> Bool {
  @wants_more(app) and every other: AppId {
    if @wants_more(other) {
      @held(app) < @held(other) or (@held(app) == @held(other) and @owed_to(app) >= @owed_to(other))
    }
  }
}

spec fn Allocator.is_richest(self, app: AppId) -> Bool {
  @held(app) > 0 and every other: AppId {
    @held(app) > @held(other) or (@held(app) == @held(other) and @owed_to(app) <= @owed_to(other))
  }
}

// Whether a richer app has only got ahead of a hungry one since it gained a core, apart from the
// time that the hungry one carried into the line. So by the time that it's a quantum ahead, it can
// be made to give one up.
spec fn Allocator.are_leads_recent(self) -> Bool {
  opaque
  (@core_count() > 1 or @earned == 0) and every app: AppId {
    age = @counted_at - @gained_at(app)
    age >= 0 and every other: AppId {
      if @wants_more(other) and @held(app) > @held(other) {
        @owed_to(other) - @owed_to(app) <= @carried(other) + age
      }
    }
  }
}

// Whether each app is owed what it was, whatever it has asked for, gained or given back. Only time
// changes that: an app earns while it's hungry, and is repaid while it has an odd core.
spec fn Allocator.keeps_owed(self, before: Allocator, now: Int) -> Bool {
  opaque
  elapsed = now - before.counted_at
  every app: AppId {
    change = @owed_to(app) - before.owed_to(app)
    0 <= @owed_to(app) <= @quantum
      and change <= (if before.wants_more(app) { elapsed } else { 0 })
      and -change <= (if before.has_odd_core(app) { elapsed } else { 0 })
  }
}

// Whether no hungry app has had its lead over another changed, except by losing time that it
// carried into the line, and that would have left it owed more than a quantum.
spec fn Allocator.keeps_leads(self, before: Allocator, now: Int) -> Bool {
  opaque
  every app: AppId {
    (@earned_at_joining(app) == before.earned_at_joining(app)
        or (not before.wants_more(app)
          and before.has_richer(app)
          and @earned_at_joining(app) == @earned))
      and every other: AppId {
        if @owners.size > 1 and before.wants_more(app) and before.wants_more(other) {
          @lead(app, other, now) <= before.lead(app, other, now)
            or (@owed_to(app) == @quantum and @earned - before.earned_at_joining(app) <= @quantum)
        }
      }
  }
}

// Whether a deadline is at once if the shares are unfair, and none just if there's no core to move.
// For an odd core, it's after the richest app has caught up, and before any is a quantum ahead.
spec fn Allocator.is_deadline(self, due: Deadline?) -> Bool {
  opaque
  if due is some(time) {
    (time == 0 or @is_fair())
      and (any app: AppId {
        @wants_more(app)
          and (not @free.is_empty() or any other: AppId { @held(other) > @held(app) })
      })
      and @has_caught_up(max(time - @counted_at, 0))
      and (time <= @counted_at or @leads_stay_small(time - @counted_at))
  } else {
    @is_fair() and every app: AppId {
      every other: AppId { not @wants_more(app) or @held(other) <= @held(app) }
    }
  }
}

// Whether an odd core's app will have caught up with the poorest, after this many more ticks.
spec fn Allocator.has_caught_up(self, ticks: Int) -> Bool {
  every rich: AppId {
    every poor: AppId {
      if @free.is_empty()
          and @is_richest(rich)
          and @is_poorest(poor)
          and @held(rich) == @held(poor) + 1 {
        @owed_to(rich) - ticks <= @owed_to(poor)
      }
    }
  }
}

// Whether every app with an odd core can keep it for this many more ticks.
spec fn Allocator.leads_stay_small(self, ticks: Int) -> Bool {
  every rich: AppId {
    every poor: AppId {
      if @wants_more(poor) and @held(rich) > @held(poor) {
        @owed_to(poor) - @owed_to(rich) + ticks <= @carried(poor) + @quantum
      }
    }
  }
}

// Whether one app is now owed this much, and the others are as they were.
spec fn Allocator.only_reranked(self, before: Allocator, app: AppId, owed: Int) -> Bool {
  @has_app(app)
    and @owed_to(app) == owed
    and @earned_at_joining(app) == before.earned_at_joining(app)
    and @keeps_totals(before)
    and every other: AppId { other == app or @keeps_share(before, other) }
}

// Whether every app has the cores, the wants and the time owed that it had.
spec fn Allocator.only_reordered(self, before: Allocator) -> Bool {
  @keeps_totals(before) and every app: AppId { @keeps_share(before, app) }
}

// Whether the machine has the same size and quantum, and no more time has been counted.
spec fn Allocator.keeps_totals(self, before: Allocator) -> Bool {
  @app_count() == before.app_count()
    and @core_count() == before.core_count()
    and @quantum == before.quantum
    and @counted_at == before.counted_at
    and @earned == before.earned
}

spec fn Allocator.keeps_share(self, before: Allocator, app: AppId) -> Bool {
  @held(app) == before.held(app)
    and @demand(app) == before.demand(app)
    and @gained_at(app) == before.gained_at(app)
    and @owed_to(app) == before.owed_to(app)
    and @earned_at_joining(app) == before.earned_at_joining(app)
}

spec fn Allocator.is_ranked(self) -> Bool { @is_ranked_except(none) }

// Whether the accounts and the rankings are up to date, except perhaps for one app.
spec fn Allocator.is_ranked_except(self, stale: AppId?) -> Bool {
  @odd_times.size == @core_count() + 1
    and (every held in 0..@odd_times.size { @has_odd_time(held) })
    and @odd_times[0].repaid == 0
    and (every key: Size {
      key < @shares.size
        or (@hungry.entry(key) is none
          and @hungry_holders.entry(key) is none
          and @content_holders.entry(key) is none
          and @most_owed_holders.entry(key) is none)
    })
    and every key, share in @shares {
      (held, is_hungry) = (share.cores.size, share.cores.size < share.wanted)
      (is_hungry_holder, is_content_holder) = (held > 0 and is_hungry, held > 0 and not is_hungry)
      (fewest_cores, most_cores) = (held, u64.max_value() - held)
      (least_owed, most_owed) = (share.owed_offset, -share.owed_offset)
      stale == AppId(key)
        or (held <= share.wanted
          and @has_account(AppId(key))
          and is_listed(@hungry.entry(key), is_hungry, fewest_cores, most_owed)
          and is_listed(@hungry_holders.entry(key), is_hungry_holder, most_cores, least_owed)
          and is_listed(@content_holders.entry(key), is_content_holder, most_cores, least_owed)
          and is_listed(@most_owed_holders.entry(key), is_hungry_holder, most_cores, most_owed))
    }
}

spec fn is_listed(entry: Entry?, belongs: Bool, major: Int, minor: Int) -> Bool {
  if entry is some(listed) {
    belongs and listed.major == major and listed.minor == minor
  } else {
    not belongs
  }
}

// Once the time has been counted, the accounts only change if what's owed does.
proof fn Allocator.accounts_after_change(self, counted: Allocator, before: Allocator, now: Int) {
  require counted.keeps_accounts(before, now) and @owners.size == counted.owners.size
  require @keeps_totals(counted) and @counted_at == now
  require every app: AppId {
    @owed_to(app) == counted.owed_to(app)
      and (@earned_at_joining(app) == counted.earned_at_joining(app)
        or (not before.wants_more(app)
          and before.has_richer(app)
          and @earned_at_joining(app) == @earned))
  }

  claim @keeps_accounts(before, now)
}

// An app that asks for more when it's already hungry changes nobody's place.
proof fn Allocator.deadline_stands(self, before: Allocator) {
  require before.is_deadline(@due)
    and @counted_at == before.counted_at
    and @quantum == before.quantum
  require @free == before.free and @owners == before.owners and @earned == before.earned
  require every app: AppId {
    @held(app) == before.held(app)
      and @wants_more(app) == before.wants_more(app)
      and @owed_to(app) == before.owed_to(app)
      and @earned_at_joining(app) == before.earned_at_joining(app)
  }

  claim @is_deadline(@due)
}
