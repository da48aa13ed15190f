// Waiting, signaling, cancelling and calling off a limit have to stay fast with a million waiters.
// Each run here takes about a second, and would take hours if one of those searched a line or the
// limits.

import upcalls { AppId, CoreCount, Machine, Step, Turn }
import /tests/support { check, run_or_stick }

type Role = waiter(Int, Int?) | signaler(Int) | done

const app = AppId(0)
const far = 1_000_000_000
const million = 1_000_000

fn crowd_of(waiters: Size, waiter: fn(Int) -> Role) -> Machine<Role> {
  var machine = Machine<Role>.new(1)
  _ = machine.add_app()
  for number in 0..waiters { machine.spawn(app, waiter(number)) }
  machine
}

// A signaler counts down through the semaphores below its number.
fn next_step(edit role: Role, _turn: Turn) -> Step<Role> {
  match replace(edit role, :done) {
    :waiter(semaphore, some(limit)) => :timed_wait(semaphore, limit)
    :waiter(semaphore, none) => :wait(semaphore)
    :signaler(0) | :done => :exit
    :signaler(left) => {
      role = :signaler(left - 1)
      :signal(left - 1)
    }
  }
}

// Returns how many waits got a permit.
fn run(edit machine: Machine<Role>) -> Int {
  var permits = 0
  machine.run((edit role, turn) => {
    permits += Int(turn.outcome == :got_permit)
    next_step(edit role, turn)
  })

  permits
}

fn signal_each_in_reverse(waiters: Size) {
  var machine = crowd_of(waiters, number => :waiter(number, far))
  machine.spawn(app, :signaler(waiters))
  check("each gets its permit", run(edit machine) == waiters)
  check(
    "no limit wakes or prolongs",
    machine.stats().wakes == 0 and machine.now() == 3 * waiters + 1,
  )
}

// Every other fiber leaves from the middle of one line, the last one first.
fn time_out_of_one_line() {
  var machine = crowd_of(million, number => {
    :waiter(7, if number % 2 == 0 { far } else { 4 * million - 3 * number })
  })

  machine.run_until(5 * million, next_step)
  check("half time out", machine.stats().wakes == million / 2)
  for left in reverse 0..million / 2 {
    machine.give_permits(app, 7)
    check("a permit shortens the line", machine.waiters(app, 7) == left)
  }

  check("the rest get permits", run(edit machine) == million / 2)
}

fn get_stuck() {
  var machine = crowd_of(million, number => :waiter(number % 3, none))
  check("all are listed", run_or_stick(edit machine, next_step).size == million)
  for semaphore in 0..3 { machine.give_permits(app, semaphore, million) }
  check("all get permits", run(edit machine) == million)
}

fn cancel_stuck_in_reverse() {
  var machine = crowd_of(million, _ => :waiter(1, none))
  var waiting = run_or_stick(edit machine, next_step)
  check("all get stuck", waiting.size == million and machine.now() == million)
  for each in reverse waiting { check("each is cancelled", machine.cancel(each.fiber)) }
  machine.run((edit _, turn) => {
    check("turns go in order of cancelling", turn.fiber == waiting.pop()?.fiber)
    check("each turn says so", turn.is_cancelled and turn.outcome == :cancelled)
    :exit
  })

  check("all exit", waiting.is_empty() and machine.now() == 2 * million)
}

// Each fiber has a core, and all but the first are waiting for the lock.
fn cancel_spinners(cores: CoreCount) {
  var machine = Machine<Role>.new(cores)
  _ = machine.add_app()
  fibers = List.filled_by(cores, _ => machine.spawn(app, :done))
  machine.run_until(1, (edit _, _) => :critical(far))
  for fiber in reverse fibers { machine.cancel(fiber) }
  _ = run(edit machine)
  check("each only needs the lock to exit", machine.now() == 1 + cores)
}

fn main() {
  start = Clock.monotonic()
  signal_each_in_reverse(500_000)
  signal_each_in_reverse(million)
  time_out_of_one_line()
  get_stuck()
  cancel_stuck_in_reverse()
  cancel_spinners(million)
  check("it takes under a minute", Clock.monotonic() - start < 1m)
}
