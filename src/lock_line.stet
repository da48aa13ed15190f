// The line of fibers that are waiting for a scheduler's lock, which goes to the one that has waited
// longest of those that are running.
//
// A fiber takes a numbered ticket as it joins, and each ticket comes to the front of the queue just
// once. If its fiber has been preempted by then, it's passed over, and goes ahead of the queue once
// it runs again. So no search meets the same preempted or cancelled fiber twice.

import ./ids { Slot }
import ./ranking { Entry, Ranking }

// A waiter spins while it has a core.
type Waiter { ticket: Size, is_spinning: Bool }

pub type LockLine {
  // By slot.
  waiters: List<Waiter?> = [],
  next_ticket: Size = 0,
  // Who took each ticket that has yet to come up, oldest first. Some may have left the line.
  queue: Deque<Slot> = Deque(),
  // The waiters that were passed over and are spinning again, by ticket.
  passed_over: Ranking = Ranking.new(),
}
  // Each spinning waiter can be found, in the queue or else among those that were passed over.
  claim every slot in @queue.items() { slot < @waiters.size }
  claim @queue.size <= @next_ticket and every slot: Slot {
    if @ticket(slot) is some(ticket) and ticket >= @front_ticket() {
      @queue.items().get(ticket - @front_ticket()) == slot
    }
  }
  claim every slot: Slot {
    @passed_over.entry(slot)
      == if @is_spinning(slot) and @ticket(slot) is some(ticket) and ticket < @front_ticket() {
        by_ticket(slot, ticket)
      } else {
        none
      }
  }

pub fn LockLine.new() -> LockLine {
  claim result.slot_count() == 0 and every slot: Slot { result.ticket(slot) is none }

  LockLine {}
}

pub fn LockLine.add_slot(edit self) {
  claim @slot_count() == (old self).slot_count() + 1 and @keeps_waiters(old self, none)

  @waiters.push(none)
}

// Puts a running fiber at the back of the line.
internal fn LockLine.join(edit self, slot: Slot) {
  proved require slot < @slot_count() and @ticket(slot) is none
  claim @is_spinning(slot) and @keeps_waiters(old self, slot)
  claim @ticket(slot) is some(ticket) and every other: Slot {
    if (old self).ticket(other) is some(earlier) { earlier < ticket }
  }

  @waiters[slot] = Waiter { ticket: @next_ticket, is_spinning: true }
  @next_ticket += 1
  @queue.push_back(slot)
}

// There may be a waiter for every core, so this doesn't search the queue for the fiber's ticket.
internal fn LockLine.leave(edit self, slot: Slot) {
  proved require slot < @slot_count()
  claim @ticket(slot) is none and @keeps_waiters(old self, slot)

  @waiters[slot] = none
  @passed_over.remove(slot)
}

// Notes that a fiber has lost its core. If it's in line it keeps its place, but can't get the lock.
internal fn LockLine.suspend(edit self, slot: Slot) {
  proved require slot < @slot_count()
  claim @ticket(slot) == (old self).ticket(slot) and @keeps_waiters(old self, slot)
  claim not @is_spinning(slot)

  edit waiter = @waiters[slot] else return
  waiter.is_spinning = false
  @passed_over.remove(slot)
}

// Notes that a fiber has a core again.
internal fn LockLine.resume(edit self, slot: Slot) {
  proved require slot < @slot_count()
  claim @ticket(slot) == (old self).ticket(slot) and @keeps_waiters(old self, slot)
  claim @is_spinning(slot) == (@ticket(slot) is not none)

  front = @front_ticket()
  edit waiter = @waiters[slot] else return
  waiter.is_spinning = true
  if waiter.ticket < front { @passed_over.put(by_ticket(slot, waiter.ticket)) }
}

// Takes out the spinning fiber that has waited longest.
pub fn LockLine.take_next(edit self) -> Slot? {
  claim @keeps_waiters(old self, result)
  claim if result is some(slot) {
    (old self).is_first_spinner(slot) and @ticket(slot) is none
  } else {
    @only_dequeued(old self) and every slot: Slot { not @is_spinning(slot) }
  }

  if @passed_over.first()?.key is some(slot) {
    @leave(slot)
    return slot
  }

  loop {
    decreases @queue.size

    front = @front_ticket()
    slot = try @queue.pop_front()

    // A fiber that left and joined again has a later ticket.
    if @waiters[slot] is some(waiter) and waiter.ticket == front and waiter.is_spinning {
      @waiters[slot] = none
      return slot
    }
  }
}

// The next ticket to come up. Any earlier one that's still held was passed over.
fn LockLine.front_ticket(self) -> Int { @next_ticket - @queue.size }

fn by_ticket(slot: Slot, ticket: Size) -> Entry {
  Entry { key: slot, major: u64(ticket), minor: 0 }
}

pub spec fn LockLine.slot_count(self) -> Int { @waiters.size }

spec fn LockLine.waiter(self, slot: Slot) -> Waiter? { @waiters.get(slot) else none }

// A fiber's place in line, if it has one.
pub spec fn LockLine.ticket(self, slot: Slot) -> Size? { @waiter(slot)?.ticket }

pub spec fn LockLine.is_spinning(self, slot: Slot) -> Bool { @waiter(slot)?.is_spinning else false }

pub spec fn LockLine.is_first_spinner(self, slot: Slot) -> Bool {
  @is_spinning(slot) and every other: Slot {
    if @is_spinning(other) { (@ticket(slot) else 0) <= (@ticket(other) else 0) }
  }
}

// Whether every fiber, except perhaps one, has the ticket that it had, and spins just if it did.
pub spec fn LockLine.keeps_waiters(self, before: LockLine, changed: Slot?) -> Bool {
  every slot: Slot { changed == slot or @waiter(slot) == before.waiter(slot) }
}

// Whether nothing has changed but which tickets have come up.
pub spec fn LockLine.only_dequeued(self, before: LockLine) -> Bool {
  identical(self, LockLine { ..before, queue: @queue })
}
