# upcalls
This package simulates two-level threading by scheduler activations. You can use it to study how thousands of lightweight threads, called fibers, share a few cores without one blocking call freezing the rest.

A kernel shares the cores between apps, and each app runs its own fibers on the cores that it has. When a fiber blocks, wakes or is preempted, or a core comes or goes, the kernel tells the app by an *upcall*, which is a notice on a fresh execution context. A switch between fibers never enters the kernel. Time is counted in simulated ticks, so the same calls always give the same run.

## Running some fibers
In your own project, run `stet add DIR local/upcalls`, where DIR is this folder. Then save this as src/main.stet, and run `stet run src/main.stet`.

```stet
import local/upcalls { Machine }

type Job = fetch | parse | done

fn main() {
  var machine = Machine<Job>.new(2)  // Two cores.
  app = machine.add_app()
  for _ in 0..1000 { machine.spawn(app, :fetch) }

  machine.run((edit job, _turn) => match job {
    :fetch => {
      job = :parse
      :block(5000)
    }
    :parse => {
      job = :done
      :compute(9)
    }
    :done => :exit
  })

  // The thousand calls overlap, so this prints "10001 ticks".
  Console.print("{machine.now()} ticks")
}
```

A fiber is a value of your own type, in place of a stack. Its code is the function that you give to `run`, which gets that value and a `Turn`, and returns the fiber's next step. The turn has the fiber's id, the time and the core. An id can be compared, or used as a Map's key. Every step takes at least one tick.

| Step | What the fiber does |
|-|-|
| `:compute(ticks)` | Uses a core. The kernel may preempt it partway. |
| `:block(ticks)` | Makes a blocking call, while its core runs other fibers. |
| `:critical(ticks)` | Waits for its scheduler's lock, and computes while holding it. |
| `:spawn(state)` | Adds a fiber to its app, and carries on. |
| `:wait(semaphore)` | Takes a permit, or else gives up its core and waits in line for one. |
| `:timed_wait(semaphore, ticks)` | The same, but gives up after that long in line. With 0, it never joins the line. |
| `:signal(semaphore)` | Gives a permit to the first fiber in line, or else to the semaphore, and carries on. |
| `:yield` | Goes to the back of the ready queue. |
| `:exit` | Ends. |

Each app's scheduler has a lock that guards its ready queue, and the time that a fiber spends holding it is a *section*. Every step but `:compute` and `:block` is a section, and takes effect as that ends.

You can make any of these calls before a run or between two.

| Call | What it does |
|-|-|
| `Machine<State>.new(cores, options)` | Makes a machine. The options can be left out. |
| `add_app()`, `spawn(app, state)` | Add an app or a fiber, and return its id. |
| `give_permits(app, semaphore, count)` | Acts as `count` signals that take no time. The default is one. |
| `cancel(fiber)` | Cancels a fiber. It returns false, and does nothing, if the fiber is already cancelled, has asked to exit or is gone. |
| `run(next_step)` | Runs until every fiber has exited, or else fails with `Stuck` or `OutOfTime`. It passes on a failure of `next_step`, and can then be called again. |
| `run_until(time, next_step)` | Runs up to and including a time. It never fails for being stuck. |
| `now()`, `live_fibers(app)`, `granted_cores(app)`, `running_contexts(app)` | Say how things stand. |
| `permits(app, semaphore)`, `waiters(app, semaphore)` | Count a semaphore's permits, and the fibers in its line. |
| `stats()` | Counts upcalls, kernel calls, preemptions, wakes, switches and recovered sections. |
| `take_events()` | Returns all that has happened since the last call, if the machine is tracing. |

| Field of `Options` | Default | Meaning |
|-|-|-|
| `quantum` | 1000 | When the cores don't divide evenly, apps take turns of at least this many ticks with the rest. It's also the most time that an app can be owed. |
| `switch_ticks` | 1 | How long a spawn, a wait, a signal, a yield or an exit holds the scheduler's lock. |
| `is_tracing` | false | Whether to keep events. src/events.stet lists their kinds. |

To see each upcall as two apps compete for two cores, run `stet run demo/main.stet` in this folder.

## Waiting and cancelling
Any Int names a semaphore, and each app has its own. A semaphore starts with no permits, and takes no memory while it has no permits or waiters. In this connection pool, each permit stands for a connection:

```stet
import local/upcalls { Machine, Step, Turn }

type Request = connect | query | disconnect | done

const pool = 1

fn serve(edit request: Request, turn: Turn) -> Step<Request> {
  match request {
    :connect => {
      request = :query
      if turn.is_cancelled { :exit } else { :timed_wait(pool, 402_000) }
    }
    // A wait that timed out or was cancelled got no connection, so it mustn't signal.
    :query if turn.outcome != :got_permit => :exit
    :query if not turn.is_cancelled => {
      request = :disconnect
      :block(5000)
    }
    // A request that has a connection gives it back, even if it's cancelled.
    :query | :disconnect => {
      request = :done
      :signal(pool)
    }
    :done => if turn.was_dropped { :signal(pool) } else { :exit }
  }
}

fn main() {
  var machine = Machine<Request>.new(4)
  app = machine.add_app()
  machine.give_permits(app, pool, 10)
  requests = List.filled_by(1000, _ => machine.spawn(app, :connect))

  // One client hangs up while its request is still in line.
  machine.run_until(2000, serve)
  machine.cancel(requests[500])
  machine.run(serve)

  // This prints "10 connections free".
  Console.print("{machine.permits(app, pool)} connections free")
}
```

**Waiting.** A waiting fiber is live, but uses no core. Permits go in order of line, and a fiber that's handed one goes to the back of the ready queue. In the turn after a wait, `turn.outcome` is `:got_permit`, `:timed_out` or `:cancelled`, and in any other it's none. To wait for its children, a parent can wait once for each on a semaphore that they signal, such as its own `turn.fiber.number`.

**Time limits.** A limit is counted from when the fiber joins the line, and running out is a wake, as when a blocking call ends. It beats any signal in that tick or later, even if the app has no core. Setting a limit is one kernel call, and so is calling it off.

**Deadlock.** If every fiber that's left is waiting with no limit, `run` fails with `Stuck`. Its `waiting` lists each fiber with its semaphore, by app and then in order of spawning. The clock stays where the last work ended, and you can give permits or cancel fibers, and run again.

**Cancelling.** A cancel takes no time, is one event in the trace, and doesn't end the fiber. Each of its later turns has `is_cancelled`, so that its own code can clean up and exit, and its later steps run as usual.

| If the fiber is | Then |
|-|-|
| On a core | The rest of its step is dropped. It has its next turn in the same tick, unless the kernel first takes that core, as it may for another app. |
| Queued or preempted | The rest of its step is dropped, and it keeps its place. |
| In a semaphore's line | It leaves with no permit, and goes to the back of the ready queue. Any limit is called off, and there's no wake. |
| In a blocking call | It wakes when it would have. |
| In a section that has been preempted | It finishes that section, even if it's back on a core. The step has its effect, except that a wait that finds no permit ends as `:cancelled`. |

A step that's dropped has no effect. If it was a `:signal` or a `:spawn`, the next turn has `was_dropped`, so that the fiber can ask again. A wait that's dropped or taken out of line has the outcome `:cancelled`. A cancelled fiber whose outcome is `:got_permit` does have that permit.

## What to watch out for
- A fiber's id is only for its own machine. On another, it can cancel a different fiber.
- Keep `:critical` steps short. A section holds up its app's queued fibers even if the app has idle cores, and repeated long sections can keep one from running for as long as they go on.
- Another fiber's wake can interrupt a section. That counts as preempting it, so a cancel then can't cut it short.
- A limit of the largest Int reports a deadlock as `OutOfTime`, not `Stuck`. To wait forever, use `:wait`.
- It's a panic to ask for less than one core or one tick, to give less than one permit, to set a negative limit, to run until a time that has passed, or to name an app that the machine doesn't have.

## How cores are shared
An app's *core-ticks* are its cores added up over every tick, and it's *short* while it has more runnable fibers than cores. Over any stretch in which two apps are both short throughout, their core-ticks differ by at most two quanta for each app on the machine. The policy below keeps them within two quanta in all.

Apps have no weights, but that doesn't make their shares equal. An app with no core may wait up to a quantum for each other app, so one that often blocks can get far less than it could use. Even identical apps can drift apart.

An app has an *odd core* while it has more cores than another app that wants one. The kernel counts the time that each app is *owed* with those, which is at most a quantum and survives its blocking calls.

- While an app that's owed nothing has an odd core, each app that wants a core and has no odd one earns a tick for each tick. At any other time, each app with an odd core is repaid at that rate. On a machine with one core, nothing is ever owed.
- The next core goes to the app with the fewest that wants one, and of those to the one that's owed the most. If none is free, it comes from the app with the most, and of those from the one that's owed the least. Ties go in order of arrival, except that an app that would be owed more but for the cap gains first.
- A core moves at once if it's free, or if its app has two more than the other. If it has just one more, the core moves once that app has gained none for a quantum, and is owed no more than the other.

## Speed
A step takes between about 100 ns and 1 µs, with up to 1,024 cores, 10,000 apps or a million fibers, and a million fibers fit in 300 MB. To measure it, run `stet build bench/main.stet -o tmp/bench && tmp/bench`.

Two things cost more. While apps take turns with a core, every quantum is simulated, so two apps that each compute for 10^12 ticks on one core take minutes. And a machine keeps tables for every core, all of which `granted_cores` and `running_contexts` look at.

## What's proved
`stet prove --thorough` proves these for any number of cores, apps and fibers, whatever steps the fibers take. src/rules.stet spells out the main ones. "After a run" means that `run` or `run_until` has returned without failing, and you haven't spawned, given permits or cancelled since.

- **Contexts.** An app has exactly as many running contexts as granted cores, and a core only executes its own app's fibers. An upcall starts on a context that wasn't running, from a pool that has two for each core and never runs out.
- **Notices.** Each block, wake, preemption, gained core and lost core makes exactly one notice, which is delivered once. An app that has a core hears all of its notices before any fiber takes another step.
- **Fibers.** Until it exits, a fiber is in exactly one place, so it's never lost or queued twice. A woken fiber joins the ready queue as soon as its app is told, or else when the section under way ends. A preempted fiber joins at the front, and any other at the back.
- **The lock.** Until a section ends, no other fiber gets the lock and the ready queue doesn't change. A preempted holder resumes on the upcall's core. The lock goes to the running fiber that has waited longest.
- **Blocking.** After a run, each of an app's cores is making progress unless its lock is held, however many fibers are blocked. If it's held and the app has a core, the holder is making progress.
- **Switches.** Only `:block` enters the kernel as it begins. The end of a section only does if it has made a fiber runnable, set a limit or left a core with no fiber to run. So a yield never does.
- **Sharing.** After a run, an app only has fewer cores than it can use if none is free, and no app has two more than it. It keeps at most one core waiting for each of its queued fibers.
- **Owed time.** A new app is owed nothing, and no app is owed more than a quantum. The amount changes by at most a tick for each tick. It only rises while the app wants more cores, and only falls while it has an odd core. On two or more cores, the gap between what two apps are owed follows the difference in their core-ticks while both want more, apart from what the cap takes.
- **Permits.** Nobody is in line while a permit is left. A signal or a gift serves the fibers that have been in line longest, and the semaphore keeps exactly the rest. A wait takes one permit if there is one, and nothing else changes a count of permits. A wait can't both get a permit and time out.
- **Cancelling.** A turn has `is_cancelled` just if its fiber has been cancelled. A cancelled fiber leaves a semaphore's line at once, and one on a core stops work at once unless it holds the lock. The call changes no other fiber's core, ticks left, section or place in a semaphore's line, and only enters the kernel for a fiber that was in such a line.
- **Finishing.** If `run` succeeds, every fiber has exited. It only fails with `Stuck` if every fiber that's left is in line with no limit. It only fails with `OutOfTime` if a fiber is left that isn't waiting like that, or if any is left at the clock's last tick.
- **Panics.** Apart from the caller's mistakes listed above, the package can only panic at the 2 panics and 22 guards that `stet add` reports. The panics are lookups of a fiber's value, which only a bug in the package could reach. The guards are on counters, which would take at least 2^56 events to overflow.

## What's only tested
- A run comes to an end, and no step is slowed by other fibers.
- Each step does what it says and gets exactly its ticks. The proofs about waits, signals and exits go by the step that the app has on record, and it's only tested that preempting or cancelling a fiber leaves that record right.
- Calls and limits wake on time and in order, the lowest core goes first, and the engine adds no kernel call of its own to a switch.
- Apps earn, are repaid, and gain and lose cores exactly as "How cores are shared" says, within its bounds on core-ticks and on waiting.
- `next_step` gets the right fiber's value, and a wait's outcome reaches the fiber's next turn and no other.
- A cancel drops or finishes each step as the table above says, a dropped step has no effect, and a wait that had already ended keeps its outcome.
- `was_dropped`, `stats()`, the events, the list in `Stuck` and the result of `cancel` are right.

`stet test --thorough --scripts` runs all the tests. Besides worked examples, there are four kinds:

- An auditor that shares no code with the package (tests/auditor.tests) checks the rules at every tick of random runs.
- Random runs are compared with plain schedulers that have no upcalls (tests/plain.tests).
- The programs in test/ time large loads, of up to two million fibers.
- The shell scripts in test/ add the package to another project, and run the tests and this page's examples from there.
