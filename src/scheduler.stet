// One app's scheduler: where each of its fibers is, its ready queue, and the lock that guards it.
//
// An upcall can come while the lock is held. So a fiber that becomes runnable first goes in an
// inbox, which needs no lock, and is admitted to the ready queue once the lock is free.

import ./ids { Core, SemaphoreId, Slot }
import ./lock_line { LockLine }

pub type Place =
  | vacant
  // In the inbox, on its way to the back of the ready queue.
  | arriving
  // In the inbox, on its way to the front, so that a preemption never costs a fiber its turn.
  | preempted
  | ready
  | running(Core)
  // In a blocking call, or in a semaphore's line.
  | blocked

// What a fiber does as it lets go of the lock.
pub type Ending = carry_on | yield | wait(SemaphoreId) | exit

pub type Scheduler {
  // By slot.
  pub readonly places: List<Place> = [],
  vacancies: List<Slot> = [],
  inbox: Deque<Slot> = Deque(),
  ready: Deque<Slot> = Deque(),
  pub readonly holder: Slot? = none,
  lock_line: LockLine = LockLine.new(),
  pub readonly runnable: Int = 0,
}
  // A fiber is queued exactly once, where its place says, or else not at all.
  claim every slot: Slot { copies(@ready.items(), slot) == Int(@place(slot) is :ready) }
  claim every slot: Slot {
    copies(@inbox.items(), slot) == Int(@place(slot) is :arriving | :preempted)
  }
  claim every slot: Slot {
    copies(@vacancies, slot) == Int(slot < @places.size and @place(slot) is :vacant)
  }
  claim @runnable == @places.count(place => place is not :vacant and place is not :blocked)
  // The lock's holder is never left in a queue, where it would wait for its own lock.
  claim if @holder is some(slot) { @place(slot) is :running(_) }
  // A fiber is only in line for the lock while it's runnable and doesn't have it.
  claim @lock_line.slot_count() == @places.size and every slot: Slot {
    if @is_waiting(slot) {
      @place(slot) is not :vacant and @place(slot) is not :blocked and @holder != slot
    }
  }
  // That line knows which of its fibers are running.
  claim every slot: Slot { @lock_line.is_spinning(slot) == @is_spinning(slot) }
  // A fiber keeps its place in that line until it gets the lock or withdraws.
  claim every pub method except [withdraw, pass_lock] {
    every slot: Slot {
      not (old self).is_waiting(slot) or @ticket(slot) == (old self).ticket(slot)
    }
  }
  // Until a section ends, nothing else gets the lock or touches the ready queue.
  claim every pub method except [unlock] { @keeps_section(old self) }
  // Only a wake gets a blocked fiber going again.
  claim every pub method except [wake] {
    every slot: Slot {
      if (old self).place(slot) is :blocked { @place(slot) is :blocked }
    }
  }

pub fn Scheduler.new() -> Scheduler { Scheduler {} }

pub fn Scheduler.spawn(edit self) -> Slot {
  claim (old self).place(result) is :vacant and @only_moved(old self, result, :arriving)
  claim result <= old @places.size and @places.size == max(old @places.size, result + 1)
  claim @runnable == old @runnable + 1

  slot = @vacancies.pop() else {
    @places.push(:vacant)
    @lock_line.add_slot()
    Slot(@places.size - 1)
  }

  @places[slot] = :arriving
  @inbox.push_back(slot)
  @runnable += 1
  slot
}

internal fn Scheduler.block(edit self, slot: Slot) {
  require @is_running(slot) and @holder != slot
  proved require not @is_waiting(slot)
  claim @only_moved(old self, slot, :blocked)

  @places[slot] = :blocked
  @runnable -= 1
}

pub fn Scheduler.wake(edit self, slot: Slot) {
  require slot < @places.size and @places[slot] is :blocked
  claim @only_moved(old self, slot, :arriving)
  claim copies(@inbox.items(), slot) == 1 and copies(@ready.items(), slot) == 0

  @places[slot] = :arriving
  @inbox.push_back(slot)
  @runnable += 1
}

// Takes back a fiber that the kernel stopped. Returns true if it carries on at once, on the core of
// the upcall that brought the news. The lock's holder always does. Another fiber does if it may
// have that core and the ready queue is locked, since it would wait there for the whole section.
pub fn Scheduler.preempt(edit self, slot: Slot, upcall_core: Core, may_have_core: Bool) -> Bool {
  require @is_running(slot)
  claim result == (@holder == slot or (may_have_core and @holder is not none))
  claim @only_moved(old self, slot, if result { :running(upcall_core) } else { :preempted })

  if @holder == slot or (may_have_core and @holder is not none) {
    @places[slot] = :running(upcall_core)
    return true
  }

  // It may be waiting for the lock, which mustn't go to a fiber that has no core.
  @lock_line.suspend(slot)
  @places[slot] = :preempted
  @inbox.push_back(slot)
  false
}

// Moves the inbox's oldest fiber to the ready queue, if the lock is free.
pub fn Scheduler.admit(edit self) -> Slot? {
  claim result == if @holder is none { (old @inbox.items()).first() } else { none }
  claim if result is some(slot) {
    @only_moved(old self, slot, :ready) and copies(old @ready.items(), slot) == 0
  } else {
    @places == old @places
  }

  claim if result is some(slot) {
    (old self).place(slot) is :arriving | :preempted
      and @inbox.items() == (old @inbox.items())[1..]
      and @ready.items()
        == if (old self).place(slot) is :preempted {
          [slot] + old @ready.items()
        } else {
          old @ready.items() + [slot]
        }
  }

  if @holder is not none { return none }
  slot = try @inbox.pop_front()
  if @places[slot] is :preempted { @ready.push_front(slot) } else { @ready.push_back(slot) }
  @places[slot] = :ready
  slot
}

// Gives the first ready fiber to a core, if the lock is free.
pub fn Scheduler.dispatch(edit self, core: Core) -> Slot? {
  claim result == if @holder is none { (old @ready.items()).first() } else { none }
  claim if result is some(slot) {
    @only_moved(old self, slot, :running(core))
  } else {
    @places == old @places
  }

  claim if result is some(slot) {
    (old self).place(slot) is :ready and @ready.items() == (old @ready.items())[1..]
  }

  claim every slot: Slot { @is_waiting(slot) == (old self).is_waiting(slot) }

  if @holder is not none { return none }
  slot = try @ready.pop_front()

  // If it was preempted as it waited for the lock, it can now have that again.
  @lock_line.resume(slot)
  @places[slot] = :running(core)
  slot
}

internal fn Scheduler.ask_for_lock(edit self, slot: Slot) {
  require @is_running(slot) and @holder != slot
  proved require not @is_waiting(slot)
  claim @ticket(slot) is some(ticket) and @keeps_tickets(old self, slot) and every other: Slot {
    if (old self).ticket(other) is some(earlier) { earlier < ticket }
  }

  @lock_line.join(slot)
}

// Takes a fiber out of the line for the lock.
pub fn Scheduler.withdraw(edit self, slot: Slot) {
  require slot < @places.size
  claim not @is_waiting(slot) and @keeps_tickets(old self, slot)

  @lock_line.leave(slot)
}

// If the lock is free, gives it to the running fiber that has waited longest, and returns that.
pub fn Scheduler.pass_lock(edit self) -> (Slot, Core)? {
  claim if result is some((slot, core)) {
    old @holder is none
      and @holder == slot
      and @place(slot) == :running(core)
      and (old @lock_line).is_first_spinner(slot)
      and not @is_waiting(slot)
      and @keeps_tickets(old self, slot)
  } else {
    identical(self, Scheduler { ..old self, lock_line: @lock_line })
      and @lock_line.only_dequeued(old @lock_line)
      and (@holder is not none or not @has_spinner())
  }

  if @holder is not none { return none }
  slot = try @lock_line.take_next()
  :running(core) = @places[slot] else never
  @holder = slot
  (slot, core)
}

pub fn Scheduler.unlock(edit self, slot: Slot, ending: Ending) {
  require @holder == slot
  claim @holder is none
  claim @only_moved(old self, slot, match ending {
    :carry_on => (old self).place(slot)
    :yield => :arriving
    :wait(_) => :blocked
    :exit => :vacant
  })

  claim every other: Slot { @is_waiting(other) == (old self).is_waiting(other) }

  @holder = none
  match ending {
    :carry_on => {}
    :yield => {
      @places[slot] = :arriving
      @inbox.push_back(slot)
    }
    :wait(_) => {
      @places[slot] = :blocked
      @runnable -= 1
    }
    :exit => {
      @places[slot] = :vacant
      @vacancies.push(slot)
      @runnable -= 1
    }
  }
}

pub fn Scheduler.queued_fibers(self) -> Int { @inbox.size + @ready.size }

pub fn Scheduler.is_running(self, slot: Slot) -> Bool {
  slot < @places.size and @places[slot] is :running(_)
}

pub spec fn Scheduler.place(self, slot: Slot) -> Place { @places.get(slot) else :vacant }

spec fn Scheduler.ticket(self, slot: Slot) -> Size? { @lock_line.ticket(slot) }

pub spec fn Scheduler.is_waiting(self, slot: Slot) -> Bool { @ticket(slot) is not none }

// Whether a fiber is using a core to wait for the lock.
spec fn Scheduler.is_spinning(self, slot: Slot) -> Bool {
  @is_waiting(slot) and @place(slot) is :running(_)
}

pub spec fn Scheduler.has_spinner(self) -> Bool {
  any slot: Slot { @is_spinning(slot) }
}

// Whether every fiber but one has the place in line for the lock that it had, if any.
spec fn Scheduler.keeps_tickets(self, before: Scheduler, slot: Slot) -> Bool {
  every other: Slot { other == slot or @ticket(other) == before.ticket(other) }
}

pub spec fn Scheduler.queued_copies(self, slot: Slot) -> Int {
  copies(@inbox.items(), slot) + copies(@ready.items(), slot)
}

pub spec fn Scheduler.inbox_size(self) -> Int { @inbox.size }

pub spec fn Scheduler.ready_size(self) -> Int { @ready.size }

// Whether a section that was under way still is, and the ready queue is as it was.
pub spec fn Scheduler.keeps_section(self, before: Scheduler) -> Bool {
  if before.holder is not none {
    @holder == before.holder and @ready.items() == before.ready.items()
  }
}

// Whether one fiber is now at a given place, and all the others are where they were.
pub spec fn Scheduler.only_moved(self, before: Scheduler, slot: Slot, to: Place) -> Bool {
  @place(slot) == to and every other: Slot { other == slot or @place(other) == before.place(other) }
}

spec fn copies<T: Exact + Equal>(queue: [T], item: T) -> Int { queue.count(each => each == item) }
