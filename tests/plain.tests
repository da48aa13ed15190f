// On one core, or with a core for every fiber, upcalls should make no difference to who runs when.
// So a run has to match a plain loop that has no kernel, contexts or lock.

import random
import upcalls { AppId, Step }
import ./scripts { Script, exits, follow, machine_with, random_fiber, spawned_fibers }
import ./support { run_or_stick }

// A semaphore's line is just the sleepers that await it, in the order that they fell asleep.
data Sleeper<T> { who: T, wakes_at: Int?, awaits: Int? = none }

data Thread { number: Int, script: Script }

// Returns each fiber's number and the time that it exits.
fn round_robin(scripts: [Script]) -> List<(Int, Int)> {
  var queue = List.filled_by(scripts.size, number => Thread { number, script: scripts[number] })
  var asleep = List<Sleeper<Thread>>(), permits = Map<Int, Int>()
  var finished = List<(Int, Int)>(), now = 0, spawned = Int(scripts.size)
  while not queue.is_empty() or asleep.any(sleeper => sleeper.wakes_at is not none) {
    if queue.is_empty() {
      now += 1
      wake(edit asleep, edit queue, now)
      continue
    }

    var thread = queue.remove(0)
    step = if thread.script.steps.is_empty() { :exit } else { thread.script.steps.remove(0) }
    now += match step {
      :compute(ticks) | :critical(ticks) => ticks
      :block(_) => 0
      :spawn(_) | :wait(_) | :timed_wait(_, _) | :signal(_) | :yield | :exit => 1
    }

    wake(edit asleep, edit queue, now)
    match step {
      :compute(_) | :critical(_) => queue.insert(0, thread)
      :block(ticks) => asleep.push(Sleeper { who: thread, wakes_at: now + ticks })
      :spawn(script) => {
        queue.insert(0, thread)
        queue.push(Thread { number: spawned, script })
        spawned += 1
      }
      :wait(semaphore) | :timed_wait(semaphore, _) => {
        if take_permit(edit permits, semaphore) or step is :timed_wait(_, 0) {
          queue.insert(0, thread)
        } else {
          asleep.push(Sleeper { who: thread, wakes_at: runs_out_at(step, now), awaits: semaphore })
        }
      }
      :signal(semaphore) => {
        queue.insert(0, thread)
        if asleep.find_where(sleeper => sleeper.awaits == semaphore) is some(at) {
          queue.push(asleep.remove(at).who)
        } else {
          permits.increment(semaphore)
        }
      }
      :yield => queue.push(thread)
      :exit => finished.push((thread.number, now))
    }
  }

  finished
}

fn wake(edit asleep: List<Sleeper<Thread>>, edit queue: List<Thread>, now: Int) {
  due = asleep.filter(sleeper => sleeper.wakes_at is some(time) and time <= now)
  queue.append(due.sorted_by(sleeper => sleeper.wakes_at else now).map(sleeper => sleeper.who))
  asleep.retain(sleeper => not (sleeper.wakes_at is some(time) and time <= now))
}

fn take_permit(edit permits: Map<Int, Int>, semaphore: Int) -> Bool {
  edit count = permits.get_or_insert(semaphore, 0)
  if count == 0 { return false }
  count -= 1
  true
}

fn runs_out_at(step: Step<Script>, now: Int) -> Int? {
  if step is :timed_wait(_, limit) { now + limit } else { none }
}

test "one app on one core runs as plain round robin would" (seed: u64) {
  var rng = random.new(seed)
  has_semaphores = each(false, true)
  fibers = List.filled_by(1 + rng.below(8), _ => random_fiber(edit rng, has_semaphores))
  var machine = machine_with(1, [fibers], quantum: 3)
  expect run_or_stick(edit machine, follow) == [] or has_semaphores
  expect exits(machine.take_events()) == round_robin(fibers.map(steps => Script { steps }))
}

// The first task in an app's queue is the one that's running, or that will be when the app next is.
data Task {
  app: Int,
  number: Int,
  script: Script,
  step: Step<Script>? = none,
  ticks_left: Int = 0,
  was_preempted: Bool = false,
  is_cancelled: Bool = false,
}

data Cancellation { time: Int, app: Int, number: Int }

data TimeSharing {
  quantum: Int,
  switch_ticks: Int,
  // By app.
  queues: List<List<Task>>,
  spawned: List<Int>,
  permits: List<Map<Int, Int>>,
  finished: List<List<(Int, Int)>>,
  // How many of its queue's last tasks have woken since it had the core.
  newly_woken: List<Int>,
  // The apps that have work. The first has had the core since `since`.
  line: List<Int> = [],
  since: Int = 0,
  asleep: List<Sleeper<Task>> = [],
}

// Apps take turns with one core, and each app's tasks take turns within that.
fn time_sharing(
  apps: [List<List<Step<Script>>>],
  quantum: Int,
  switch_ticks: Int,
  cancellations: [Cancellation],
) -> TimeSharing {
  var model = TimeSharing {
    quantum,
    switch_ticks,
    queues: List.filled(apps.size, []),
    spawned: List.filled(apps.size, 0),
    permits: List.filled(apps.size, Map()),
    finished: List.filled(apps.size, []),
    newly_woken: List.filled(apps.size, 0),
  }

  for app, fibers in apps {
    for steps in fibers { model.spawn(app, Script { steps }) }
  }

  var now = 0
  while not model.line.is_empty()
      or model.asleep.any(sleeper => sleeper.wakes_at is not none)
      or cancellations.any(each => each.time >= now) {
    model.settle(now)
    for cancellation in cancellations.filter(each => each.time == now) {
      model.cancel(cancellation.app, cancellation.number)
      model.settle(now)
    }

    if model.line.first() is some(app) { model.queues[app][0].ticks_left -= 1 }
    now += 1
  }

  model
}

// Does all that takes no time.
fn TimeSharing.settle(edit self, now: Int) {
  if @line.is_empty() { @since = now }
  for sleeper in @asleep.filter(sleeper => sleeper.wakes_at == now) {
    @enqueue(sleeper.who)
    @queues[sleeper.who.app][0].was_preempted = true
    @newly_woken[sleeper.who.app] += 1
  }

  @asleep.retain(sleeper => sleeper.wakes_at != now)
  if @line.size > 1 and now - @since >= @quantum {
    @queues[@line[0]][0].was_preempted = true
    @line.push(@line.remove(0))
    @since = now
  }

  while @line.first() is some(app) {
    @newly_woken[app] = 0
    if @queues[app].is_empty() {
      @line.remove(0)
      @since = now
    } else if @queues[app][0].ticks_left == 0 {
      @advance(@queues[app].remove(0), now)
    } else {
      return
    }
  }
}

fn TimeSharing.cancel(edit self, app: Int, number: Int) {
  if @asleep.find_where(each => each.who.app == app and each.who.number == number) is some(at) {
    if replace(edit @asleep[at].who.is_cancelled, true) or @asleep[at].awaits is none { return }
    @queues[app].insert(@queues[app].size - @newly_woken[app], @asleep.remove(at).who)
    @line.push_unique(app)
  } else if edit @queues[app].first_where(each => each.number == number) is some(task) {
    if replace(edit task.is_cancelled, true) or task.step is some(:exit) { return }
    if task.step is some(:compute(_)) or not task.was_preempted {
      task.step = none
      task.ticks_left = 0
    } else if task.step is some(:wait(semaphore) | :timed_wait(semaphore, _)) {
      task.step = :timed_wait(semaphore, 0)
    }
  }
}

// Ends a task's step, or else begins its next one.
fn TimeSharing.advance(edit self, take task: Task, now: Int) {
  if task.step.take() is some(ended) {
    if ended is :yield { return @enqueue(task) }
    if ended is :exit { return @finished[task.app].push((task.number, now)) }
    if ended is :spawn(script) { @spawn(task.app, script) }
    if ended is :signal(semaphore) { @signal(task.app, semaphore) }
    if ended is :wait(semaphore) | :timed_wait(semaphore, _)
        and not take_permit(edit @permits[task.app], semaphore)
        and ended is not :timed_wait(_, 0) {
      return @asleep.push(Sleeper {
        who: task,
        wakes_at: runs_out_at(ended, now),
        awaits: semaphore,
      })
    }
  }

  step = if task.script.steps.is_empty() { :exit } else { task.script.steps.remove(0) }
  task.ticks_left = match step {
    :block(ticks) => return @asleep.push(Sleeper { who: task, wakes_at: now + ticks })
    :compute(ticks) | :critical(ticks) => ticks
    :spawn(_) | :wait(_) | :timed_wait(_, _) | :signal(_) | :yield | :exit => @switch_ticks
  }

  @queues[task.app].insert(0, Task { ..task, step, was_preempted: false })
}

fn TimeSharing.spawn(edit self, app: Int, script: Script) {
  @enqueue(Task { app, number: @spawned[app], script })
  @spawned[app] += 1
}

fn TimeSharing.signal(edit self, app: Int, semaphore: Int) {
  at = @asleep.find_where(sleeper => sleeper.who.app == app and sleeper.awaits == semaphore)
    else return @permits[app].increment(semaphore)
  @enqueue(@asleep.remove(at).who)
}

fn TimeSharing.enqueue(edit self, task: Task) {
  @queues[task.app].push(task)
  @line.push_unique(task.app)
}

test "apps that share one core run as plain time sharing would" (seed: u64) {
  var rng = random.new(seed)
  has_semaphores = each(false, true)
  (quantum, switch_ticks) = (1 + rng.below(12), 1 + rng.below(3))
  apps = List.filled_by(
    1 + rng.below(4),
    _ => List.filled_by(rng.below(4), _ => random_fiber(edit rng, has_semaphores)),
  )
  var machine = machine_with(1, apps, quantum, switch_ticks)
  fibers = spawned_fibers(machine.take_events())
  var cancellations = List<Cancellation>()
  for _ in 0..each(0, 10) {
    fiber = rng.choice(fibers) else break
    machine.run_until(machine.now() + rng.below(20), follow)
    machine.cancel(fiber)
    cancellations.push(Cancellation {
      time: machine.now(),
      app: Int(fiber.app),
      number: fiber.number,
    })
  }

  expect run_or_stick(edit machine, follow) == [] or has_semaphores
  events = machine.take_events()
  expect List.filled_by(apps.size, app => exits(events, AppId(app)))
    == time_sharing(apps, quantum, switch_ticks, cancellations).finished
}

test "with a core for every fiber, no step waits for another fiber's" (seed: u64) {
  var rng = random.new(seed)
  apps = List.filled_by(1 + rng.below(4), _ => List.filled_by(1 + rng.below(4), _ => {
    List.filled_by(rng.below(8), _ => {
      if rng.chance(0.5) {
        Step<Script>.compute(1 + rng.below(9))
      } else {
        :block(1 + rng.below(9))
      }
    })
  }))

  // Each fiber's last step outlasts the test, so that nothing needs the lock.
  endless = apps.map(fibers => fibers.map(steps => steps + [:compute(1000)]))
  var machine = machine_with(apps.sum(fibers => fibers.size), endless, 1 + rng.below(8)), turns = 0
  machine.run_until(100, (edit script, turn) => {
    expect turn.now == script.steps[..script.done].sum(step => match step {
      :compute(ticks) | :block(ticks) => Int(ticks)
      else => 0
    })

    turns += 1
    follow(edit script, turn)
  })

  expect turns == endless.sum(fibers => fibers.sum(steps => steps.size))
}
