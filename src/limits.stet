// The kernel's time limits. They're kept apart from its blocking calls, since a limit has to be
// found again in order to call it off.

import ./ids { Deadline, FiberId, LimitId }
import ./ranking { Entry, Ranking }

// `number` orders the limits and calls that end together.
pub data Limit { ends: Deadline, number: Int, fiber: FiberId }

pub type Limits {
  ranking: Ranking = Ranking.new(),
  // By id. One that isn't in the ranking is left over from an earlier limit.
  fibers: List<FiberId> = [],
  vacancies: List<LimitId> = [],
}
  claim every id: LimitId {
    Int(@ranking.entry(id) is not none) + @vacancies.count(each => each == id)
      == Int(id < @fibers.size)
  }

pub fn Limits.new() -> Limits {
  claim every id: LimitId { result.get(id) is none }

  Limits {}
}

pub fn Limits.add(edit self, limit: Limit) -> LimitId {
  claim (old self).get(result) is none and @only_changed(old self, result, limit)

  id = @vacancies.pop() else LimitId(@fibers.size)
  if id == @fibers.size { @fibers.push(limit.fiber) } else { @fibers[id] = limit.fiber }
  @ranking.put(Entry { key: id, major: limit.ends, minor: limit.number })
  id
}

internal fn Limits.remove(edit self, id: LimitId) -> Limit {
  proved require @get(id) is not none
  claim (old self).get(id) == result and @only_changed(old self, id, none)

  limit = @get(id) else never
  @ranking.remove(id)
  @vacancies.push(id)
  limit
}

// The limit that runs out first, and when.
pub fn Limits.first(self) -> (LimitId, Deadline)? {
  claim if result is some((first, ends)) { @get(first)?.ends == ends }
  claim every id: LimitId {
    if @get(id) is some(limit) { result is some((_, ends)) and ends <= limit.ends }
  }

  entry = try @ranking.first()
  (entry.key, entry.major)
}

pub fn Limits.get(self, id: LimitId) -> Limit? {
  entry = try @ranking.get(id)
  Limit { ends: entry.major, number: entry.minor, fiber: @fibers[id] }
}

pub spec fn Limits.only_changed(self, before: Limits, id: LimitId, to: Limit?) -> Bool {
  every other: LimitId {
    @get(other) == if other == id { to } else { before.get(other) }
  }
}
