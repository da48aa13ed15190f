// One app's semaphores: the permits that each has, or else its line of waiting fibers.
//
// A line is linked through its fibers' slots, so a fiber can leave from anywhere in constant time.

import ./ids { Gift, LimitId, Permits, SemaphoreId, Slot }

type Line { first: Slot, last: Slot, size: Size }

type Waiter {
  semaphore: SemaphoreId,
  // Numbers the app's waiters in the order that they joined, which is what the claims go by.
  arrival: Size,
  previous: Slot?,
  next: Slot? = none,
  limit: LimitId? = none,
}

pub type Semaphores {
  permits: Map<SemaphoreId, Permits> = Map(),
  lines: Map<SemaphoreId, Line> = Map(),
  // By slot.
  waiters: List<Waiter?> = [],
  arrivals: Size = 0,
}
  // Nobody is in line while a permit is left.
  claim every semaphore: SemaphoreId { not (@permits.has(semaphore) and @lines.has(semaphore)) }
  // A semaphore has no entry unless it has permits or waiters.
  claim every _, count in @permits { count > 0 }
  claim every semaphore, line in @lines { has_ends(@waiters, semaphore, line) }
  // Each line has just its semaphore's waiters, in the order that they joined.
  claim every semaphore: SemaphoreId {
    (@lines.get(semaphore)?.size else 0) == @waiters.count(each => each?.semaphore == semaphore)
  }
  claim every slot: Slot {
    if waiter_at(@waiters, slot) is some(waiter) {
      waiter.arrival < @arrivals
        and @lines.get(waiter.semaphore) is some(line)
        and is_linked(@waiters, slot, waiter, line)
    }
  }
  claim is_ordered(@waiters)

pub fn Semaphores.new() -> Semaphores {
  claim every slot: Slot { result.awaited(slot) is none }
  claim every semaphore: SemaphoreId { result.permit_count(semaphore) == 0 }

  Semaphores {}
}

pub fn Semaphores.permit_count(self, semaphore: SemaphoreId) -> Permits {
  @permits.get(semaphore) else 0
}

pub fn Semaphores.waiter_count(self, semaphore: SemaphoreId) -> Size {
  claim result == 0 or @permit_count(semaphore) == 0

  @lines.get(semaphore)?.size else 0
}

// The semaphore whose line a fiber is in.
pub fn Semaphores.awaited(self, slot: Slot) -> SemaphoreId? {
  (try try @waiters.get(slot)).semaphore
}

// The time limit of a fiber that's in line, if it has one.
pub fn Semaphores.limit(self, slot: Slot) -> LimitId? { (try try @waiters.get(slot)).limit }

pub fn Semaphores.first_in_line(self, semaphore: SemaphoreId) -> Slot? {
  claim (result is none) == (@waiter_count(semaphore) == 0)
  claim if result is some(first) { @awaited(first) == semaphore }
  claim every other: Slot {
    if @awaited(other) == semaphore {
      result is some(first) and (first == other or @arrival(first) < @arrival(other))
    }
  }

  @lines.get(semaphore)?.first
}

// Every fiber that's in a line. This follows the lines, since most slots may be vacant.
pub fn Semaphores.waiting_slots(self) -> List<Slot> {
  claim every slot in result { @awaited(slot) is not none }

  var slots = List<Slot>()
  for _, line in @lines {
    var next: Slot? = line.first
    while next is some(slot) {
      invariant if next is some(at) { @awaited(at) is not none }
      decreases if next is some(at) { @arrivals - @arrival(at) } else { 0 }

      slots.push(slot)
      next = @waiters[slot]?.next
    }
  }

  slots
}

internal fn Semaphores.add_permits(edit self, semaphore: SemaphoreId, count: Gift) {
  proved require @waiter_count(semaphore) == 0
  claim @added_permits(old self, semaphore, count)

  @permits[semaphore] = @permit_count(semaphore) + count
}

// Returns false if there's none to take.
pub fn Semaphores.take_permit(edit self, semaphore: SemaphoreId) -> Bool {
  claim result == ((old self).permit_count(semaphore) > 0)
  claim result or identical(self, old self)
  claim @added_permits(old self, semaphore, -Int(result))

  edit count = @permits.get(semaphore) else return false
  if count > 1 { count -= 1 } else { @permits.swap_remove(semaphore) }
  true
}

// Puts a fiber at the back of a line.
internal fn Semaphores.join(edit self, slot: Slot, semaphore: SemaphoreId) {
  proved require @awaited(slot) is none and @permit_count(semaphore) == 0
  claim @has_joined(old self, slot, semaphore) and @limit(slot) is none

  var previous: Slot? = none
  if edit @lines.get(semaphore) is some(line) {
    previous = line.last
    waiter(edit @waiters, line.last).next = slot
    line.last = slot
    line.size += 1
  } else {
    @lines[semaphore] = Line { first: slot, last: slot, size: 1 }
  }

  if slot >= @waiters.size { @waiters.grow_to(slot + 1, none) }
  @waiters[slot] = Waiter { semaphore, arrival: @arrivals, previous }
  @arrivals += 1
}

internal fn Semaphores.set_limit(edit self, slot: Slot, limit: LimitId) {
  proved require @awaited(slot) is not none
  claim @limit(slot) == limit and @only_limited(old self, slot)

  waiter(edit @waiters, slot).limit = limit
}

internal fn Semaphores.leave(edit self, slot: Slot) {
  proved require @awaited(slot) is not none
  claim @has_left(old self, slot)

  Waiter { semaphore, previous, next, .. } = @waiters[slot].take() else never
  if previous is none and next is none {
    @lines.swap_remove(semaphore)
    return
  }

  edit line = @lines.get(semaphore) else never
  line.size -= 1
  if previous is some(ahead) {
    waiter(edit @waiters, ahead).next = next
    if next is none { line.last = ahead }
  }

  if next is some(behind) {
    waiter(edit @waiters, behind).previous = previous
    if previous is none { line.first = behind }
  }
}

fn waiter(edit waiters: List<Waiter?>, slot: Slot) -> edit Waiter {
  require slot < waiters.size and waiters[slot] is not none

  waiters[slot] else never
}

// Of two fibers in a line, the one with the lower number is ahead.
pub spec fn Semaphores.arrival(self, slot: Slot) -> Int {
  waiter_at(@waiters, slot)?.arrival else 0
}

// Whether one semaphore has this many more permits, and the rest have as many as they had.
pub spec fn Semaphores.added_permits(
  self,
  before: Semaphores,
  to: SemaphoreId,
  count: Int,
) -> Bool {
  every semaphore: SemaphoreId {
    @permit_count(semaphore) - before.permit_count(semaphore)
      == if semaphore == to { count } else { 0 }
  }
}

// The same, for waiters.
pub spec fn Semaphores.added_waiters(
  self,
  before: Semaphores,
  to: SemaphoreId,
  count: Int,
) -> Bool {
  every semaphore: SemaphoreId {
    @waiter_count(semaphore) - before.waiter_count(semaphore)
      == if semaphore == to { count } else { 0 }
  }
}

// Whether one fiber has joined the back of a line, and nothing else has changed.
pub spec fn Semaphores.has_joined(
  self,
  before: Semaphores,
  slot: Slot,
  semaphore: SemaphoreId,
) -> Bool {
  @awaited(slot) == semaphore
    and @keeps_other_waiters(before, slot)
    and @added_waiters(before, semaphore, 1)
    and @added_permits(before, semaphore, 0)
    and every other: Slot {
      before.awaited(other) is none or @arrival(other) < @arrival(slot)
    }
}

// Whether one fiber has left its line, and nothing else has changed.
pub spec fn Semaphores.has_left(self, before: Semaphores, slot: Slot) -> Bool {
  before.awaited(slot) is some(semaphore)
    and @awaited(slot) is none
    and @keeps_other_waiters(before, slot)
    and @added_waiters(before, semaphore, -1)
    and @added_permits(before, semaphore, 0)
}

// Whether nothing has changed but one fiber's limit.
pub spec fn Semaphores.only_limited(self, before: Semaphores, slot: Slot) -> Bool {
  identical(@permits, before.permits)
    and identical(@lines, before.lines)
    and @awaited(slot) == before.awaited(slot)
    and @arrival(slot) == before.arrival(slot)
    and @keeps_other_waiters(before, slot)
}

// Whether every fiber but one has the place in line and the limit that it had.
pub spec fn Semaphores.keeps_other_waiters(self, before: Semaphores, slot: Slot) -> Bool {
  every other: Slot {
    other == slot
      or (@awaited(other) == before.awaited(other)
        and @arrival(other) == before.arrival(other)
        and @limit(other) == before.limit(other))
  }
}

spec fn waiter_at(waiters: [Waiter?], slot: Slot) -> Waiter? { waiters.get(slot) else none }

// Whether a line's ends are waiters of its semaphore, with nobody beyond them.
spec fn has_ends(waiters: [Waiter?], semaphore: SemaphoreId, line: Line) -> Bool {
  waiter_at(waiters, line.first) is some(first)
    and first.semaphore == semaphore
    and first.previous is none
    and waiter_at(waiters, line.last) is some(last)
    and last.semaphore == semaphore
    and last.next is none
}

// Whether a waiter's neighbors point back at it. If it lacks one, it's that end of its line.
spec fn is_linked(waiters: [Waiter?], slot: Slot, waiter: Waiter, line: Line) -> Bool {
  (if waiter.previous is some(at) {
    waiter_at(waiters, at) is some(ahead) and ahead.next == slot and is_ahead(ahead, waiter)
  } else {
    line.first == slot
  })
    and if waiter.next is some(at) {
      waiter_at(waiters, at) is some(behind)
        and behind.previous == slot
        and is_ahead(waiter, behind)
    } else {
      line.last == slot
    }
}

// Whether no link skips a waiter.
spec fn is_ordered(waiters: [Waiter?]) -> Bool {
  every a: Slot {
    every b: Slot {
      if a != b
          and waiter_at(waiters, a) is some(one)
          and waiter_at(waiters, b) is some(other)
          and one.semaphore == other.semaphore
          and one.arrival <= other.arrival {
        other.previous is some(at)
          and waiter_at(waiters, at) is some(ahead)
          and one.arrival <= ahead.arrival
          and one.arrival < other.arrival
          and one.next is not none
      }
    }
  }
}

spec fn is_ahead(one: Waiter, other: Waiter) -> Bool {
  one.semaphore == other.semaphore and one.arrival < other.arrival
}
