import upcalls { AppId, CoreCount, FiberId, Machine, Step, Ticks, Time, Turn }
import ./scripts { Script, Stop, follow, machine_with, spawned_fibers }

// A machine, its fibers in order of spawning, and every turn that they've had.
data Rig {
  machine: Machine<Script>,
  fibers: List<FiberId>,
  turns: List<Turn> = [],
  // Whether a cancelled fiber takes the rest of its steps. Otherwise it exits.
  cleans_up: Bool = false,
}

const a = 0
const b = 1
const c = 2

fn Rig.new(
  cores: CoreCount,
  apps: [List<List<Step<Script>>>],
  quantum: Ticks = 1000,
  switch_ticks: Ticks = 1,
) -> Rig {
  var machine = machine_with(cores, apps, quantum, switch_ticks)
  Rig { fibers: spawned_fibers(machine.take_events()), machine }
}

fn Rig.cancel(edit self, fiber: Size) -> Bool { @machine.cancel(@fibers[fiber]) }

fn Rig.run_until(edit self, end: Time) {
  @machine.run_until(
    end,
    (edit script, turn) => take_turn(edit @turns, edit script, turn, @cleans_up),
  )
}

// Returns when the run ended.
fn Rig.run(edit self) -> Time {
  @machine.run((edit script, turn) => take_turn(edit @turns, edit script, turn, @cleans_up))
  @machine.now()
}

fn take_turn(
  edit turns: List<Turn>,
  edit script: Script,
  turn: Turn,
  cleans_up: Bool,
) -> Step<Script> {
  turns.push(turn)
  if turn.is_cancelled and not cleans_up { :exit } else { follow(edit script, turn) }
}

// The time of each of a fiber's turns, and all that it says.
fn Rig.turns_of(self, fiber: Size) -> List<Text> {
  @turns.filter(turn => turn.fiber == @fibers[fiber]).map(turn => {
    var text = "{turn.now}"
    if turn.is_cancelled { text += " cancelled" }
    if turn.outcome is some(outcome) { text += ", wait {outcome.name}" }
    if turn.was_dropped { text += ", dropped" }
    text
  })
}

test "a fiber on a core keeps it, and has its next turn in the same tick" {
  var rig = Rig.new(1, [[[:compute(1_000_000)], [:compute(10)]]])
  rig.run_until(100)
  expect rig.cancel(a) and rig.run() == 112
  expect rig.turns_of(a) == ["0", "100 cancelled"] and rig.turns_of(b) == ["101", "111"]
  expect rig.machine.stats().upcalls == 1 and rig.machine.stats().kernel_calls == 2
}

test "a queued fiber keeps its place" {
  var rig = Rig.new(1, [[[:compute(100)], [:compute(50)], [:compute(10)]]])
  expect rig.cancel(b) and rig.run() == 113
  expect rig.turns_of(b) == ["101 cancelled"] and rig.turns_of(c) == ["102", "112"]
}

test "a preempted step is dropped though its app hasn't been told, and the core's new fiber runs on" {
  var rig = Rig.new(1, [[[:compute(1000)]], [[:compute(1000)]]], quantum: 100)
  rig.run_until(150)
  expect rig.cancel(a) and rig.run() == 1102
  expect rig.turns_of(a) == ["0", "200 cancelled"] and rig.turns_of(b) == ["100", "1101"]
}

test "a preempted step is dropped from the ready queue too" {
  var rig = Rig.new(2, [[[:compute(50)], [:compute(1000)]], []])
  rig.run_until(10)
  rig.machine.spawn(AppId(1), Script { steps: [:compute(100)] })
  rig.run_until(20)
  expect rig.cancel(b) and rig.run() == 111
  expect rig.turns_of(a) == ["0", "50"] and rig.turns_of(b) == ["0", "51 cancelled"]
}

test "a fiber leaves its line at once with no permit, and its limit is called off" {
  var rig = Rig.new(1, [[[:wait(7)], [:timed_wait(7, 1_000_000)], [:wait(7)]]])
  rig.run_until(10)
  expect rig.cancel(b) and rig.machine.waiters(AppId(0), 7) == 2
  rig.machine.give_permits(AppId(0), 7, 2)
  expect rig.run() == 13
    and rig.machine.stats().wakes == 0
    and rig.machine.permits(AppId(0), 7) == 0
  expect rig.turns_of(b) == ["1", "10 cancelled, wait cancelled"]
  expect rig.turns_of(a) == ["0", "11, wait got_permit"]
  expect rig.turns_of(c) == ["2", "12, wait got_permit"]
}

test "a wait that has already ended keeps its outcome" {
  (limit, outcome) = each((50, "timed_out"), (500, "got_permit"))
  var rig = Rig.new(1, [[[:timed_wait(7, limit)]], [[:compute(5000)]]])
  rig.run_until(100)
  rig.machine.give_permits(AppId(0), 7)
  expect rig.cancel(a) and rig.run() == 5003
  expect rig.turns_of(a) == ["0", "1001 cancelled, wait {outcome}"]
}

test "cancelling only enters the kernel to call off a limit or ask for a core" {
  (step, limits, requests) = each(
    (Step<Script>.compute(50), 0, 0),
    (Step<Script>.block(50), 0, 0),
    (Step<Script>.critical(50), 0, 0),
    (Step<Script>.wait(7), 0, 1),
    (Step<Script>.timed_wait(7, 50), 1, 1),
  )

  has_core = each(false, true)
  var rig = Rig.new(1, [[[step], [:compute(if has_core { 100 } else { 1 })]]])
  rig.run_until(10)
  before = rig.machine.stats()
  kernel_calls = before.kernel_calls + limits + if has_core { 0 } else { requests }
  expect rig.cancel(a) and rig.machine.now() == 10
  expect rig.machine.stats() == upcalls.Stats { ..before, kernel_calls }
}

test "a blocking call isn't cut short, and every later turn says that it's cancelled" {
  var rig = Rig.new(1, [List.filled(2, [:wait(1), :block(100), :signal(1)])])
  rig.cleans_up = true
  rig.machine.give_permits(AppId(0), 1)
  rig.run_until(50)
  expect rig.cancel(a) and rig.run() == 205 and rig.machine.permits(AppId(0), 1) == 1
  expect rig.turns_of(a) == ["0", "1, wait got_permit", "101 cancelled", "102 cancelled"]
  expect rig.turns_of(b) == ["1", "103, wait got_permit", "203", "204"]
}

test "cancelling again does nothing, and doesn't cut the cleanup short" {
  var rig = Rig.new(1, [[[:compute(1000), :compute(20)]]])
  rig.cleans_up = true
  rig.run_until(100)
  expect rig.cancel(a)
  rig.run_until(110)
  expect not rig.cancel(a) and rig.run() == 121
  expect rig.turns_of(a) == ["0", "100 cancelled", "120 cancelled"]
  expect rig.machine.take_events().filter(event => event.kind is :cancelled(_))
    == [upcalls.Event { time: 100, app: AppId(0), kind: :cancelled(rig.fibers[a]) }]
}

test "a cleanup that's preempted still gets all its ticks" {
  var rig = Rig.new(1, [[[:compute(1000), :compute(20)]], [[:compute(50)]]], quantum: 100)
  rig.cleans_up = true
  rig.run_until(90)
  expect rig.cancel(a) and rig.run() == 162
  expect rig.turns_of(a) == ["0", "90 cancelled", "161 cancelled"]
}

test "cancelling a fiber that's gone does nothing to the one that has its slot" {
  var rig = Rig.new(1, [[[]]])
  expect rig.run() == 1 and not rig.cancel(a)
  rig.fibers.push(rig.machine.spawn(AppId(0), Script { steps: [:compute(100)] }))
  rig.run_until(50)
  expect not rig.cancel(a) and rig.run() == 102 and rig.turns_of(b) == ["1", "101"]
}

test "cancelling does nothing to a fiber that has asked to exit, with the lock or without" {
  var rig = Rig.new(2, [[[], []]], switch_ticks: 10)
  rig.run_until(5)
  expect not rig.cancel(each(a, b)) and rig.run() == 20 and rig.turns.size == 2
}

test "a turn that stopped a run says that it's cancelled when it's asked again" {
  var rig = Rig.new(1, [[[:compute(10)]]])
  expect rig.machine.run((edit _, _) => fail Stop {}) fails Stop {}
  expect rig.cancel(a) and rig.run() == 1 and rig.turns_of(a) == ["0 cancelled"]
}

// Each kind of step that needs the lock, and what the next turn says if it's dropped.
fn each_section() -> (Step<Script>, Text) {
  cases: List<(Step<Script>, Text)> = [
    (:critical(10), "cancelled"),
    (:yield, "cancelled"),
    (:spawn(Script { steps: [] }), "cancelled, dropped"),
    (:signal(7), "cancelled, dropped"),
    (:wait(7), "cancelled, wait cancelled"),
    (:timed_wait(8, 0), "cancelled, wait cancelled"),
    (:timed_wait(8, 99), "cancelled, wait cancelled"),
  ]

  cases[each(0..cases.size)]
}

test "a section that hasn't been preempted is cut short, and has no effect" {
  (step, says) = each_section()
  var rig = Rig.new(1, [[[step], []]], switch_ticks: 10)
  rig.machine.give_permits(AppId(0), 7)
  rig.run_until(5)
  expect rig.cancel(a) and rig.run() == 25 and rig.machine.permits(AppId(0), 7) == 1
  expect rig.turns_of(a) == ["0", "5 {says}"] and rig.turns_of(b) == ["15"]
}

test "a fiber stops waiting for the lock, and its holder isn't disturbed" {
  (step, says) = each_section()
  var rig = Rig.new(2, [[[:critical(100)], [step]]])
  rig.machine.give_permits(AppId(0), 7)
  rig.run_until(5)
  expect rig.cancel(b) and rig.run() == 102 and rig.machine.permits(AppId(0), 7) == 1
  expect rig.turns_of(a) == ["0", "100"] and rig.turns_of(b) == ["0", "5 {says}"]
}

test "a preempted holder finishes its section, if it's cancelled before or after it's recovered" {
  var rig = Rig.new(1, [[[:critical(150)]], [[:compute(1000)]]], quantum: 100)
  rig.run_until(each(100, 150, 200, 249))
  expect rig.cancel(a) and rig.run() == 1152 and rig.turns_of(a) == ["0", "250 cancelled"]
}

test "a preempted section has its effect, but puts no cancelled fiber in line" {
  (step, permits, says, permits_left) = each(
    (Step<Script>.signal(7), 0, "cancelled", 1),
    (Step<Script>.wait(7), 1, "cancelled, wait got_permit", 0),
    (Step<Script>.wait(7), 0, "cancelled, wait cancelled", 0),
    (Step<Script>.timed_wait(7, 5000), 0, "cancelled, wait cancelled", 0),
  )

  var rig = Rig.new(1, [[[step]], [[:compute(1000)]]], quantum: 100, switch_ticks: 150)
  if permits > 0 { rig.machine.give_permits(AppId(0), 7) }
  rig.run_until(150)
  expect rig.cancel(a) and rig.run() == 1450 and rig.turns_of(a) == ["0", "250 {says}"]
  expect rig.machine.permits(AppId(0), 7) == permits_left
}

test "an upcall's interruption protects just the section that it came in" {
  var rig = Rig.new(1, [[[:block(5)], [:critical(10), :critical(10)]]])
  (time, turns) = each((4, "0; 4 cancelled"), (5, "0; 10 cancelled"), (15, "0; 10; 15 cancelled"))
  rig.run_until(time)
  expect rig.cancel(b)
  _ = rig.run()
  expect rig.turns_of(b).join("; ") == turns
}

test "a cancelled fiber can lose its core to another app before it has its turn" {
  var rig = Rig.new(1, [[[:wait(1), :compute(5000)]], [[:compute(1_000_000)]]])
  rig.cleans_up = true
  rig.run_until(2000)
  expect rig.cancel(a) and rig.cancel(b) and rig.run() == 7002
  expect rig.turns_of(a) == ["0", "2000 cancelled, wait cancelled", "7001 cancelled"]
  expect rig.turns_of(b) == ["1", "3000 cancelled"]
}

test "a preempted spawn has its child, which isn't cancelled" {
  spawn: Step<Script> = :spawn(Script { steps: [] })
  var rig = Rig.new(1, [[[spawn]], [[:compute(1000)]]], quantum: 100, switch_ticks: 150)
  rig.run_until(150)
  expect rig.cancel(a) and rig.run() == 1600
  rig.fibers += spawned_fibers(rig.machine.take_events())
  expect rig.turns_of(a) == ["0", "250 cancelled"] and rig.turns_of(c) == ["600"]
}
