# Reviews

## 2027-01-08, at 80bc49a (after "Let me cancel a fiber")
I found three bugs, all of speed. I saw no panic, and no run that breaks a rule in NOTES.md. Options are the defaults unless an input says otherwise. Times are from `stet build`, on a noisy machine.

### What I tried
All of it was from a program that adds the package.
- 300,000 random runs of a connection pool, with 3.5 million cancellations, up to 12 cores and 6 apps, every kind of step, and runs that fail in the middle of a tick. `cancel` and `is_cancelled` were always right, only cancelled steps ended early, every child that wasn't dropped ran, and every permit came back.
- Cancelling a million fibers, in order and scattered, on 4 cores and on a million, as they compute, block, wait, yield, spawn or need the lock. The slowest took 3.3 s.
- Cancelling after `OutOfTime` and at the clock's last two ticks, the README's examples, and the gaps that NOTES.md names for cancelling.

### Bugs, worst first
**1. Each run that ends as `Stuck` is slow if the app once had many fibers, though they're gone.**
- Input: One core and one app. Spawn 1,000,000 fibers that exit at once, and run. Spawn one fiber whose every step is `:wait(1)`. Then, 10,000 times, call `give_permits(app, 1)` and `run`, and catch `Stuck`.
- Right answer: Milliseconds. Each round is one step of the only live fiber, and lists just that one. Without the earlier fibers, the rounds take 4 ms in all. README.md offers this way of driving a machine ("give permits or cancel fibers, and run again"), and doesn't name the cost.
- What it did: The rounds took 49 s, and I stopped 100,000 of them after 9 minutes. It's as slow if each round spawns a fiber, gets stuck and cancels it (60 s). With `run_until` in place of the stuck run, that takes 0.3 s.

**2. Cancelled waiters for the lock go on slowing their app's blocking calls after they've all run again.**
- Input: N cores and two apps. Spawn N fibers in the first, and `run_until(0)` with every step `:critical(1)`. Spawn N / 2 in the second, and `run_until(N)` with every step `:compute(2 * N)`. Cancel all of the first app's fibers, and run. Each of them now makes K calls of `:block(10 * N)` and exits, and the second app's just exit.
- Right answer: As fast as the same steps with no cancelling, once every cancelled fiber has had a turn. README.md says that cancelled waiters only add a cost "until a preempted waiter runs again".
- What it did: Timed from that point, N = 10,000 and K = 1,000 took 101 s, against 3 s with no cancelling. N = 1,024 and K = 5,000 took 5.3 s, against 1 s.

**3. Blocking calls that begin during one section take time that grows with the square of the cores.** This only shows on very large machines, such as the million cores in test/crowds.stet.
- Input: N cores, and one app with 2 * N fibers. The first fiber does `:yield`, every other does `:block(100)`, and then each exits.
- Right answer: About as fast as when the first does `:compute(1)` instead, which ends at the same tick. Neither of the two costs in README.md applies, since no other app takes a core.
- What it did: 132 s on 1,000,000 cores, against 2 s, and 5.7 s on 250,000, against 0.8 s. On 1,024 there's no difference.

### For the owner to decide
These look deliberate, but could hurt a user. Each is on one core. The first two are the open questions in NOTES.md.

1. **Another fiber's wake can make a long section impossible to cut short.** B does `:block(5)`, and A does `:critical(1_000_000)`. Cancel A at 100. Its next turn is at 1,000,000, and B's at 1,000,001. If B blocks for 500 instead, A's turn is at 100. `cancel` returns true both times, so a caller can count neither on a section being finished nor on its being cut short.
2. **A dropped signal loses a connection.** In the ticket's case 5, cancel A at 101 instead of 50. Its code has asked to signal, but B never gets the permit, and the run fails as stuck at 102. Only code that reads `was_dropped` avoids that.
3. **Code that ignores the outcome `:cancelled` makes up a connection, and the README's first pool is such code.** Run that example until 2,000, cancel its 501st request, and run on. It prints "109 refused, 11 connections free" for a pool of 10, since it only tests for `:timed_out`. The ticket's case 5 also ends with two permits, if B is the one cancelled at 50.
4. **A cancelled fiber on a core can wait a quantum for its turn.** B, in one app, is in a semaphore's line, and computes 5,000 to clean up. A, in another, computes 1,000,000. Cancel both at 2,000. B's app takes the core, and A's turn is at 3,000. NOTES.md allows that, but the ticket and the README's table say that A keeps its core and has its turn in the same tick.
5. **An id from another machine can cancel one of this machine's fibers.** Spawn one fiber on each of two machines, and give the second's id to the first's `cancel`. It returns true, and cancels the first's own fiber. README.md doesn't warn of that.

## 2027-01-08, at 5159e67 (a second review, of all but cancelling)
I found one bug, in how cores are shared. I saw no panic on allowed input. Options are the defaults, and fibers are spawned at tick 0 in the order given, unless an input says otherwise.

### What I tried
All of it was from a program that adds the package.
- Identical apps side by side for 900,000 ticks, in 380,000 random mixes with other apps, on up to 8 cores. Those that never block, or have 8 fibers each, got equal time. The rest didn't always, which is the bug.
- The longest wait for a core, in 820,000 runs. It was never over a quantum for each other app.
- A million apps, a million wakes with tracing on, a million semaphores with spread or negative names, a million ids as a Map's keys, and a million short runs of a fiber with a large value. Each took 3 s at most. Ten million short-lived fibers leaked no memory.
- A release whose fibers' values are optional, unique, empty or recursive. Quanta, steps, limits and gifts of the largest Int. Zero cores, ticks or permits, a negative limit and a time that has passed, which panic as README.md says.

### Bug
**Identical apps that block briefly can get very unequal time, and the gap grows for as long as the run lasts.**
- Input A: Four cores and three apps. The first two each have three fibers that repeat `:compute(100)`, `:block(1)`. The third has one that repeats `:block(100)`, `:compute(1000)`.
- Input B: Two cores and three apps. Each has one fiber that repeats `:compute(1000)`, `:block(1)`.
- Right answer: By tick 900,000, about 1,391,000 core-ticks for each of A's first two apps, and 600,000 for each of B's. They get that if their `:block(1)` is left out. README.md and NOTES.md both say that apps get equal shares of the cores that they can use, and the owner has called such a growing gap wrong before ("two equally busy apps don't get equal time"). Rule 8's bound doesn't cover these, since the apps aren't short throughout.
- What it did: In A, the first app had 1,799,999 core-ticks and finished 17,998 computes, and the second had 981,900 and finished 9,818. In B, they had 674,551, 451,000 and 673,551. By tick 9,000,000, each gap was ten times as wide. I counted by `granted_cores` at every tick.
- It depends on the timing. Both are as uneven with `:block(10)` in place of `:block(1)`. Both even out if those fibers compute 50 or 500 instead, or if all computes vary at random by 10%.

### For the owner to decide
These follow from what README.md or NOTES.md says, but could hurt a user.

1. **A one-tick blocking call costs an app a whole quantum.** On one core, one app's fiber repeats `:compute(10)`, `:block(1)`, and another app's only computes. By 900,000 they've had 8,920 and 891,080 core-ticks. So an app that could use 91% of the core gets 1%, which a reader of "equal shares" wouldn't expect.
2. **Repeated sections can keep a fiber from ever running, while its app holds an idle core for it.** Three cores and two apps. The first has two fibers that only compute. In the second, A repeats `:critical(2000)` and B repeats `:compute(10)`. By 900,000, B has had no turn, though its app has had a second core for 450,000 ticks. With `:critical(1000)`, B has 45,000 turns. README.md only warns of a delay until a section ends.
3. **Preempted waiters for the lock slow every later section, so README.md's figures aren't the worst case.** On N cores, spawn N fibers in one app, and `run_until(0)` with every step `:critical(1)`. Then give a second app N / 2 fibers that compute 1,000,000,000, and have each of the first's do K more such sections. N = 1,024 and K = 4,999 took 2.8 s, and N = 10,000 and K = 499 took 22 s. Each takes 0.35 s without the second app's fibers. README.md says "3 ms for a run on 1,000".
4. **Long steps take minutes when apps share a core.** On one core, two apps each have one fiber that computes 1,000,000,000,000, which is 17 minutes if a tick is a nanosecond. The run took 215 s. README.md names this cost, but not its size.
5. **A limit of the largest Int hides a deadlock.** A lone fiber does `:timed_wait(1, Int.max_value())`, meaning "forever". The run fails at tick 1 with `OutOfTime`, which lists no fibers, and not with `Stuck`.
