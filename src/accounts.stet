// What the allocator's proofs say of its clocks, its rankings and its apps' usage.

part of allocator

spec fn Allocator.wants_more(self, app: AppId) -> Bool { @held(app) < @demand(app) }

spec fn Allocator.usage_of(self, app: AppId) -> Int {
  if @has_app(app) and @held(app) < @clocks.size {
    @shares[Int(app)].usage_offset + @clocks[@held(app)]
  } else {
    0
  }
}

spec fn Allocator.standing_of(self, app: AppId) -> Int {
  if @has_app(app) and not @wants_more(app) {
    @shares[Int(app)].standing_offset + @total_clock
  } else {
    @usage_of(app)
  }
}

// Whether no app has been charged for more time than has passed.
spec fn Allocator.has_account(self, app: AppId) -> Bool {
  @has_app(app)
    and @held(app) < @clocks.size
    and 0 <= @usage_of(app) <= @standing_of(app) <= @total_clock
}

spec fn Allocator.is_poorest(self, app: AppId) -> Bool {
  @wants_more(app) and every other: AppId {
    if @wants_more(other) {
      @held(app) < @held(other)
        or (@held(app) == @held(other) and @usage_of(app) <= @usage_of(other))
    }
  }
}

spec fn Allocator.is_richest(self, app: AppId) -> Bool {
  @held(app) > 0 and every other: AppId {
    @held(app) > @held(other)
      or (@held(app) == @held(other) and @standing_of(app) >= @standing_of(other))
  }
}

// Whether a deadline is at once if the shares are unfair, and none just if there's no core to move.
spec fn Allocator.is_deadline(self, due: Deadline?) -> Bool {
  (due == 0 or @is_fair())
    and (due is none or any app: AppId {
      @wants_more(app) and (not @free.is_empty() or any other: AppId { @held(other) > @held(app) })
    })
}

spec fn Allocator.is_ranked(self) -> Bool { @is_ranked_except(none) }

// Whether the accounts and the rankings are up to date, except perhaps for one app.
spec fn Allocator.is_ranked_except(self, stale: AppId?) -> Bool {
  @clocks.size == @positions.size + 1
    and (every clock in @clocks { clock <= @total_clock })
    and @clocks[0] == 0
    and @back_of_line <= @total_clock <= @charged_at
    and (every key: Size {
      key < @shares.size
        or (@hungry.entry(key) is none
          and @hungry_holders.entry(key) is none
          and @content_holders.entry(key) is none)
    })
    and every key, share in @shares {
      (held, is_hungry) = (share.cores.size, share.cores.size < share.wanted)
      major = @positions.size - held
      stale == AppId(key)
        or (held <= share.wanted
          and @has_account(AppId(key))
          and is_listed(@hungry.entry(key), is_hungry, held, share.usage_offset)
          and is_listed(
            @hungry_holders.entry(key),
            held > 0 and is_hungry,
            major,
            -share.usage_offset,
          )
          and is_listed(
            @content_holders.entry(key),
            held > 0 and not is_hungry,
            major,
            -share.standing_offset,
          ))
    }
}

spec fn is_listed(entry: Entry?, belongs: Bool, major: Int, minor: Int) -> Bool {
  if entry is some(listed) {
    belongs and listed.major == major and listed.minor == minor
  } else {
    not belongs
  }
}
