# upcalls
Two-level threading by scheduler activations, as a deterministic simulation. A kernel shares cores between apps, and each app schedules its own fibers on the cores that it has. When a fiber blocks, wakes or is preempted, or a core comes or goes, the kernel tells the app by an upcall on a fresh context. So one blocking call doesn't hold up the rest, and a switch between fibers never enters the kernel.

## Using it
Add the package to a program with `stet add DIR local/upcalls`, where DIR is this folder.

```stet
import local/upcalls { Machine }

type Job = fetch | parse | done

fn main() {
  var machine = Machine<Job>.new(2)  // Two cores.
  app = machine.add_app()
  for _ in 0..1000 { machine.spawn(app, :fetch) }

  machine.run((edit job, _turn) => match job {
    :fetch => {
      job = :parse
      :block(5000)
    }
    :parse => {
      job = :done
      :compute(9)
    }
    :done => :exit
  })

  // The thousand calls overlap, so this prints "10001 ticks".
  Console.print("{machine.now()} ticks")
}
```

A fiber is a value of your own type, in place of a stack. Its code is the function that you give to `run`, which gets that value and a `Turn` (the fiber's id, the time and the core), and returns the fiber's next step. Time is counted in ticks, and a step takes at least one.

| Step | What the fiber does |
|-|-|
| `:compute(ticks)` | Uses a core. The kernel may preempt it partway. |
| `:block(ticks)` | Makes a blocking call, while its core runs other fibers. |
| `:critical(ticks)` | Waits for its scheduler's lock, and computes while holding it. |
| `:spawn(state)` | Adds a fiber to its app, and carries on. |
| `:yield` | Goes to the back of the ready queue. |
| `:exit` | Ends. |

| Call | What it does |
|-|-|
| `Machine<State>.new(cores, options)` | Makes a machine. The options can be left out. |
| `add_app()`, `spawn(app, state)` | Add an app or a fiber, before a run or between two. |
| `run(next_step)` | Runs until every fiber has exited. It passes on a failure of `next_step`, and can then be called again. |
| `run_until(time, next_step)` | Runs up to and including a time. |
| `now()`, `live_fibers(app)`, `granted_cores(app)`, `running_contexts(app)` | Say how things stand. |
| `stats()` | Counts upcalls, kernel calls, preemptions, wakes, switches and recovered sections. |
| `take_events()` | Returns all that has happened since the last call, if the machine is tracing. |

| Field of `Options` | Default | Meaning |
|-|-|-|
| `quantum` | 1000 | Apps get equal shares of the cores that they can use, and take turns of this many ticks with the rest. |
| `switch_ticks` | 1 | How long a spawn, a yield or an exit holds the scheduler's lock. |
| `is_tracing` | false | Whether to keep events. src/events.stet lists their kinds. |

The demo prints each upcall as two apps compete for two cores:

    stet build demo/main.stet -o tmp/demo && tmp/demo

bench/main.stet is built in the same way. It measured 70 to 90 ns for a yield, 250 ns for a block with its wake, and 180 to 710 ns a step on mixed loads of up to 1,024 cores, 10,000 apps or a million fibers, in 130 MB at most.

## What's proved
In the kernel's table of cores and contexts (src/cores.stet):
- An app has exactly as many running contexts as granted cores, and each of its cores runs a different one.
- A context that's started wasn't already running. The pool has two contexts for each core, and never runs out.

In an app's scheduler (src/scheduler.stet):
- Until the lock's holder lets go, no other fiber gets the lock and the ready queue doesn't change. A holder that's reported as preempted is given the upcall's core, and is never queued.
- A fiber is never in the ready queue twice. A blocked fiber stays out of it until it's reported as woken, and is then in line for it exactly once.

## What's only tested
- That the kernel reports each block, wake, preemption and change of cores once, and that the app acts on it: it really resumes the lock's holder, and moves each woken fiber to the ready queue.
- That a blocking call doesn't stop other fibers, that switches don't enter the kernel, and that each step gets exactly its ticks.
- That cores are shared evenly, no app starves, and no core is free while a fiber needs one.

An independent auditor (tests/auditor.tests) checks these at every tick of random runs, and runs on one core are compared with plain round robin.

## What's checked as it runs
It's a panic to ask for less than one core or one tick, to run until a time that has passed, or to name an app that the machine doesn't have. The scheduler also panics if it's told to wake a fiber that isn't blocked, or to unlock for a fiber that isn't the holder.
