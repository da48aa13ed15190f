# upcalls
Two-level threading by scheduler activations, as a deterministic simulation. A kernel shares cores between apps, and each app schedules its own fibers on the cores that it has. When a fiber blocks, wakes or is preempted, or a core comes or goes, the kernel tells the app by an upcall on a fresh context. So one blocking call doesn't hold up the rest, and a switch between fibers never enters the kernel.

## Using it
Add the package to a program with `stet add DIR local/upcalls`, where DIR is this folder.

```stet
import local/upcalls { Machine }

type Job = fetch | parse | done

fn main() {
  var machine = Machine<Job>.new(2)  // Two cores.
  app = machine.add_app()
  for _ in 0..1000 { machine.spawn(app, :fetch) }

  machine.run((edit job, _turn) => match job {
    :fetch => {
      job = :parse
      :block(5000)
    }
    :parse => {
      job = :done
      :compute(9)
    }
    :done => :exit
  })

  // The thousand calls overlap, so this prints "10001 ticks".
  Console.print("{machine.now()} ticks")
}
```

A fiber is a value of your own type, in place of a stack. Its code is the function that you give to `run`, which gets that value and a `Turn` (the fiber's id, the time, the core, whether it's cancelled and, after a wait, its outcome), and returns the fiber's next step. The id is the one that `spawn` returned, and can be compared or used as a Map's key. Time is counted in ticks, and a step takes at least one.

| Step | What the fiber does |
|-|-|
| `:compute(ticks)` | Uses a core. The kernel may preempt it partway. |
| `:block(ticks)` | Makes a blocking call, while its core runs other fibers. |
| `:critical(ticks)` | Waits for its scheduler's lock, and computes while holding it. |
| `:spawn(state)` | Adds a fiber to its app, and carries on. |
| `:wait(semaphore)` | Takes a permit, or else gives up its core and waits in line for one. |
| `:timed_wait(semaphore, ticks)` | The same, but gives up after that long in line. With 0, it never joins the line. |
| `:signal(semaphore)` | Gives a permit to the first fiber in line, or else to the semaphore, and carries on. |
| `:yield` | Goes to the back of the ready queue. |
| `:exit` | Ends. |

Keep `:critical` steps short. The lock guards the ready queue, so a long one delays all of the app's queued and woken fibers until it ends, even if the app has idle cores.

| Call | What it does |
|-|-|
| `Machine<State>.new(cores, options)` | Makes a machine. The options can be left out. |
| `add_app()`, `spawn(app, state)` | Add an app or a fiber, before a run or between two. |
| `give_permits(app, semaphore, count)` | Gives permits before a run or between two, as so many signals that take no time. The count can be left out, and is then 1. |
| `cancel(fiber)` | Cancels a fiber before a run or between two. It returns false, and does nothing, if the fiber is already cancelled, has asked to exit or is gone. |
| `run(next_step)` | Runs until every fiber has exited, or else fails with `Stuck` or `OutOfTime`. It passes on a failure of `next_step`, and can then be called again. |
| `run_until(time, next_step)` | Runs up to and including a time. |
| `now()`, `live_fibers(app)`, `granted_cores(app)`, `running_contexts(app)` | Say how things stand. |
| `permits(app, semaphore)`, `waiters(app, semaphore)` | Count a semaphore's permits, and the fibers in its line. |
| `stats()` | Counts upcalls, kernel calls, preemptions, wakes, switches and recovered sections. |
| `take_events()` | Returns all that has happened since the last call, if the machine is tracing. |

| Field of `Options` | Default | Meaning |
|-|-|-|
| `quantum` | 1000 | When the cores don't divide evenly, apps take turns of at least this many ticks with the rest. It's also the most time that an app can be owed. |
| `switch_ticks` | 1 | How long a spawn, a wait, a signal, a yield or an exit holds the scheduler's lock. |
| `is_tracing` | false | Whether to keep events. src/events.stet lists their kinds. |

The demo prints each upcall as two apps compete for two cores:

    stet build demo/main.stet -o tmp/demo && tmp/demo

bench/main.stet is built in the same way. On a shared machine it measured 110 to 130 ns for a yield, 360 ns for a block with its wake, and 240 to 900 ns a step on mixed loads of up to 1,024 cores, 10,000 apps or a million fibers, in 180 MB at most. Waits with limits and their signals took 340 ns a step with 10,000 fibers, and 850 ns with a million, in 270 MB.

No step searches through the other fibers or cores. A waiter for the lock that's preempted or cancelled is passed over just once, and a run that ends as stuck only looks at the fibers that it lists. So 10,000 stuck runs took 4 ms after a million other fibers had exited, five million sections took 1 s beside 5,000 preempted waiters, and two million blocking calls took 2 s on a million cores, though half of them began during one section.

Two things cost more. While apps take turns with a core, every quantum is simulated, however long their steps are: two apps that each compute for 10^12 ticks on one core take minutes. And `granted_cores` and `running_contexts` look at every core.

## Waiting for other fibers
Any Int names a semaphore, and each app has its own. One starts with no permits, and takes no memory while it has no permits or waiters. A wait or a signal holds the scheduler's lock for `switch_ticks`, and takes effect as that section ends. A waiting fiber is live, but isn't runnable and uses no core. Permits go in order of line, and a fiber that's handed one goes to the back of the ready queue.

A connection pool is a semaphore with a permit for each connection:

```stet
import local/upcalls { Machine }

type Request = connect | query | disconnect | done

const pool = 1

fn main() {
  var machine = Machine<Request>.new(4), refused = 0
  app = machine.add_app()
  machine.give_permits(app, pool, 10)
  for _ in 0..1000 { machine.spawn(app, :connect) }

  machine.run((edit request, turn) => match request {
    :connect => {
      request = :query
      :timed_wait(pool, 402_000)
    }
    // A request that timed out has no permit, so it mustn't signal.
    :query if turn.outcome == :timed_out => {
      refused += 1
      :exit
    }
    :query => {
      request = :disconnect
      :block(5000)
    }
    :disconnect => {
      request = :done
      :signal(pool)
    }
    :done => :exit
  })

  // This prints "190 refused, 10 connections free".
  Console.print("{refused} refused, {machine.permits(app, pool)} connections free")
}
```

A parent waits once for each of its children, on a semaphore that they signal as they finish:

```stet
import local/upcalls { Machine }

type Job = parent(Int, Int) | child(Int) | report(Int) | done

fn main() {
  var machine = Machine<Job>.new(4)
  app = machine.add_app()
  machine.spawn(app, :parent(3, 0))  // It has three children to spawn, and none to wait for yet.

  machine.run((edit job, turn) => {
    // No two fibers of an app have the same number, so each can use that as its own semaphore.
    mine = turn.fiber.number
    match job {
      :parent(0, 0) => {
        // The children overlap, so this prints "all done at 108".
        Console.print("all done at {turn.now}")
        :exit
      }
      :parent(0, running) => {
        job = :parent(0, running - 1)
        :wait(mine)
      }
      :parent(unborn, running) => {
        job = :parent(unborn - 1, running + 1)
        :spawn(:child(mine))
      }
      :child(parent) => {
        job = :report(parent)
        :compute(100)
      }
      :report(parent) => {
        job = :done
        :signal(parent)
      }
      :done => :exit
    }
  })
}
```

- **Outcomes.** In the turn after a wait, `turn.outcome` is `:got_permit`, `:timed_out` or `:cancelled`. In any other, it's none.
- **Limits.** A limit is counted from when the fiber joins the line, and running out is a wake, as when a blocking call ends. It beats any signal in that tick or later, even if the app has no core. Setting a limit is one kernel call, and so is calling it off. Otherwise a wait or a signal only enters the kernel to ask for a core or give one back.
- **Getting stuck.** If every fiber that's left is waiting with no limit, `run` fails with `Stuck`, whose `waiting` lists each with its semaphore, by app and then in order of spawning. The clock stays where the last work ended, and you can give permits or cancel fibers, and run again. If time has run out too, it fails with `OutOfTime` instead. `run_until` never fails for being stuck.

## Cancelling a fiber
Cancelling takes no time, and is one `:cancelled` event in the trace. It doesn't end the fiber. Each of its later turns has `is_cancelled`, so that its own code can clean up and exit, and the steps that it asks for from then on run as usual.

```stet
import local/upcalls { Machine, Step, Turn }

type Request = connect | query | disconnect | done

const pool = 1

fn serve(edit request: Request, turn: Turn) -> Step<Request> {
  match request {
    :connect => {
      request = :query
      if turn.is_cancelled { :exit } else { :wait(pool) }
    }
    :query if turn.outcome != :got_permit => :exit
    :query if not turn.is_cancelled => {
      request = :disconnect
      :compute(1_000_000)
    }
    // A request that has a connection gives it back, even if it's cancelled.
    :query | :disconnect => {
      request = :done
      :signal(pool)
    }
    :done => if turn.was_dropped { :signal(pool) } else { :exit }
  }
}

fn main() {
  var machine = Machine<Request>.new(2)
  app = machine.add_app()
  machine.give_permits(app, pool)
  requests = [machine.spawn(app, :connect), machine.spawn(app, :connect)]

  // One is computing and the other is in line when their clients hang up.
  machine.run_until(100, serve)
  for fiber in requests { machine.cancel(fiber) }
  machine.run(serve)

  // This prints "103 ticks, 1 connection free".
  Console.print("{machine.now()} ticks, {machine.permits(app, pool)} connection free")
}
```

| If the fiber is | Then |
|-|-|
| On a core | The rest of its step is dropped. It keeps the core, and has its next turn in the same tick. |
| Queued or preempted | The rest of its step is dropped, and it keeps its place. |
| In a semaphore's line | It leaves with no permit and the outcome `:cancelled`, and goes to the back of the ready queue. Any limit is called off, and there's no wake. |
| In a blocking call | It wakes when it would have. |
| In a section that has been preempted | It finishes that section first, as every preempted holder of the lock does, even if it's back on a core. The step has its effect, except that a wait that finds no permit ends as `:cancelled`. |

A step that's dropped has no effect. If it was a `:signal` or a `:spawn`, the next turn has `was_dropped`, so that the fiber can ask again. If it was a wait, the outcome is `:cancelled`. A cancelled fiber whose outcome is `:got_permit` does have that permit.

## How cores are shared
An app's *core-ticks* are the cores that it's granted, added up over every tick. An app is *short* while it has more runnable fibers than cores.

**Over any stretch in which two apps are both short throughout, their core-ticks differ by at most two quanta for each app on the machine,** however long it lasts and whatever the others do. The policy below keeps them within two quanta in all. The bound doesn't cover an app while it's asleep, not yet started, or has a core for every runnable fiber.

**That doesn't make every app's share equal.** An app that gives a core back may wait a quantum for each other app to get one again, so one that often blocks can get far less than it could use. On one core, an app that repeats compute 10, block 1 gets 1% of the time beside one that only computes. Even identical apps can drift apart: on eight cores, five apps that each have three fibers that repeat compute 200, block 100 have between 1,349,200 and 1,500,300 core-ticks by tick 900,000.

An app has an *odd core* while it has more cores than another app that wants one. The kernel keeps how much time each app is *owed*, which is how far it has fallen behind in its turns with those. So cores that nobody else wanted cost nothing.

- **Earning.** An app starts with nothing owed. While an app that's owed nothing has an odd core, each app that wants a core and has no odd one earns a tick for each tick. At any other time, each app that has an odd core is repaid a tick for each tick.
- **Blocking.** Time that an app is owed survives its blocking calls. It earns none while it's asleep, or has all the cores that it has asked for. A request stands until the app gives a core back.
- **The cap.** No app is owed more than a quantum. So one that comes back with time owed, and then has to wait out another's new core, loses whatever would go over that.
- **Who gains.** The short app with the fewest cores does, and of those the one that's owed the most. So an app whose turn was cut short is repaid.
- **Who loses.** The app with the most cores does, and of those the one that's owed the least. Ties go in order of arrival, except that an app that would be owed more but for the cap gains first.
- **When.** A core moves at once if it's free, or if its app has two more than the short one. If it has just one more, the core moves once that app has gained none for a quantum, and is owed no more than the short one.
- **Waiting.** An app with a runnable fiber and no core waits at most one quantum for each other app. On a machine with one core no turn is cut short, so no app is ever owed anything, and they just go in order of arrival.

## What's proved
These hold for any number of cores, apps and fibers, and whatever steps the fibers take. Those about how things stand are claims on the whole machine (src/engine.stet), which src/rules.stet spells out. Those about what one upcall, step or move of a fiber does, such as Order and Switches, are claims on the function that does it. "After a run" means that `run` or `run_until` has returned without failing, and you haven't spawned, given permits or cancelled since.

The rules for a wait, a signal and an exit are proved for the step that the app has on record as the section ends. It's only tested that preempting or cancelling a fiber leaves the right step on record.

- **Contexts.** An app has exactly as many running contexts as granted cores, and those are the cores that the allocator has given it. A core only executes its own app's fibers. After a run, each granted core has one of them, or else a context that's waiting for the app's lock.
- **The pool.** An upcall starts on a context that wasn't running. The pool has two for each core, and never runs out.
- **Notices.** Each block, wake, preemption, gained core and lost core makes exactly one notice, which is delivered once. An app that has a core hears all of its notices before any fiber takes another step.
- **Fibers.** Until it exits, a fiber is in exactly one place: on a core, in a blocking call, in a semaphore's line, in a notice, or in its app's queue. A woken fiber joins the ready queue as soon as its app is told, or else when the section under way ends.
- **The lock.** Until a section ends, no other fiber gets the lock and the ready queue doesn't change. A preempted holder resumes on the upcall's core. After a run, if its app has a core, the holder is making progress on one.
- **Order.** A preempted fiber joins the ready queue at the front, and any other at the back. The lock goes to the running fiber that has waited longest.
- **Blocking.** After a run, each of an app's cores is making progress unless its lock is held, however many fibers are blocked. If it's held, a fiber that's interrupted for an upcall gets its core straight back, unless the holder needs that core.
- **Switches.** Of the steps, only `:block` enters the kernel as it begins. The end of a section only does if it has spawned a fiber, handed a permit to one in line or put its own in line with a limit, or if it leaves a core with no fiber to run. So a yield never does.
- **Sharing.** After a run, an app only has fewer cores than it can use if none is free, and no app has two more than it. It keeps at most one core waiting for each of its queued fibers.
- **Owed time.** What an app is owed only changes as time passes, by at most a tick for each tick, so giving a core back or asking for one changes nothing by itself. It only rises while the app wants more cores, and only falls while it has an odd core. It's never more than a quantum, and a new app is owed nothing.
- **Equal time.** On two or more cores, while two apps both want more, the gap between what they're owed changes just as the difference in their core-ticks does, apart from what the cap takes. The cap only takes from time that an app was already owed as it became short.
- **Permits.** Nobody is in line while a permit is left. A signal or a gift hands its permits to the fibers that have been in line longest, one each, and the semaphore keeps exactly the rest. A wait takes one permit if there is one. If there's none, it joins the back of the line, or times out at once if its limit is zero. Nothing else that an app does changes a count of permits.
- **Waits.** A wait can't both get a permit and time out. A fiber that's in line has no wake on its way and no limit that has run out, and the kernel keeps no limit for a fiber that has left its line.
- **Cancelling.** `cancel` changes nothing if the fiber is already cancelled, has asked to exit or is gone. Otherwise each of that fiber's later turns has `is_cancelled`, and no turn has it for any other reason. A fiber in a semaphore's line leaves at once, with no permit. One on a core stops work at once, unless it holds the lock.
- **Cancelling spares other fibers.** The call changes no other fiber's core, ticks left, section or place in a semaphore's line, and no count of permits. It only enters the kernel for a fiber that was in such a line.
- **Finishing.** If `run` succeeds, every fiber has exited. It can't stop early on a lost wake. It only fails with `Stuck` if fibers are left and every one is in line with no limit. It only fails with `OutOfTime` if a fiber is left that isn't waiting like that, or if any is left at the clock's last tick. A section ends its fiber just if the step was `:exit`.
- **Panics.** Every index and precondition inside the package is met, apart from those under "What's checked as it runs".

## What's only tested
- That a run comes to an end. Each upcall and step is proved to return, but the loops that make them aren't.
- That each step does what it says and gets exactly its ticks, even if it's preempted, that calls and limits wake on time and in order, and that the lowest core goes first.
- That the engine adds no kernel call of its own to a switch.
- That "Equal time" adds up to the bound on core-ticks over a whole stretch, and that the bound holds on one core.
- That an app earns and is repaid exactly as "Earning" says, and that cores move by what the apps are owed.
- That a new core is kept for a quantum, that an app with no core waits at most a quantum for each other app, and that ties go in order of arrival.
- That `next_step` is given the right fiber's value. That's the job of the generic code around the engine (upcalls.stet and src/states.stet), whose claims are proved for this project's own fibers.
- That a wait's outcome reaches the fiber's next `Turn` and no other, and that `Stuck` lists the right fibers in order.
- That cancelling lets a preempted holder of the lock finish its section, and cuts any other section short.
- That a dropped step has no effect, that a cancelled wait never joins a line, and that a wait that had already ended keeps its outcome.
- That a cancelled fiber keeps its place in the ready queue and loses the rest of a preempted step, and that its blocking call and its later steps aren't cut short.
- That `was_dropped` is right, and so is what `cancel` returns.
- That `stats()` and the events are right.
- That no step is slowed by other fibers.

An independent auditor (tests/auditor.tests) checks the rules, the order of every queue, every two short apps' core-ticks, what each app is owed, each `Turn` and the counts at every tick of random runs. Runs on one core are compared with plain round robin and time sharing, and runs with a core for every fiber with the sums of their steps. The auditor and the one-core models are each run with semaphores and without. The auditor and the time-sharing model are also run with cancellations. test/crowds.stet runs and cancels a million waiters. test/speed.stet times loads beside exited, preempted and cancelled fibers against the same loads without them, and test/scaling.stet expects drawn loads to take time in proportion to their size. test/user.sh releases a program that adds the package and runs the examples above, and test/outside.sh runs the tests in tests/ from such a program.

## What's checked as it runs
It's a panic to ask for less than one core or one tick, to give less than one permit or set a negative limit, to run until a time that has passed, or to name an app that the machine doesn't have, even by a fiber's id. A machine makes its tables for every core at the start, so it can't have more cores than fit in memory.

`stet add` also reports 2 panics and 22 guards. The panics are lookups of a fiber's value, which only a bug in the package could reach. The guards are on counters, which would take at least 2^56 events to overflow.
