# Notes

## Rules that always hold
1. My app has exactly as many running contexts as it has been granted cores.
2. If my fiber is preempted while it holds the scheduler's lock, it finishes that section before anything else gets the lock or touches the ready queue.
3. A fiber that the kernel wakes returns to my ready queue exactly once.
4. One blocking call never freezes my other fibers.
5. I'm told of every block, wake, preemption and change of cores, on a fresh context from a small pool that never runs out.
6. Switching from one of my fibers to another never enters the kernel.
7. Another app can't starve mine, no core is left free while I have a fiber to run, and a short app is never left two cores behind another. That's so even while an app is being repaid.
8. While my app and another are both short of cores, neither pulls ahead by more than two quanta of core-ticks for each app on the machine, whatever else is running.
9. No permit is lost or made up: those given equal those taken plus those left, and nobody is in line while one is left.
10. A wait ends at most once, by a permit, by its limit or by being cancelled, and permits go in order of line.
11. A run only says that it's stuck if no fiber could ever move again.
12. Every turn that a fiber has after I cancel it says so, and no other turn does.
13. Cancelling one fiber never cuts short another's step.
14. Fibers that have exited, been preempted or been cancelled don't slow the steps of the rest.
15. My app only earns time while its request for more cores stands, as it can after its fibers have blocked. Time that it's owed survives its blocking calls, up to a quantum, unless that would break rule 8, make an app wait more than a quantum for each other app to get a core, or take a new core away within a quantum.

## Other rules

### Cores
- An app gives a core back as soon as it has no fiber for it, and gets no notice of that. The kernel isn't told why, so owed time also survives a wait on a semaphore, or a spell with no fibers at all.
- A request stands until the app gives a core back, even if it's no longer needed. Meanwhile the app keeps its place in line and can earn up to a quantum, and the kernel may preempt another app for a core that's then given back in the same tick.
- A wake counts as a request for one more core. If the app can't have one, the kernel interrupts one of the app's cores to tell it, as it does to report a lost core.
- An app hears that it lost its last core when it gets its next one. A section that was preempted waits until then too.
- A stretch in which an app is short ends as soon as it has a core for every runnable fiber, even if it's short again within the tick.

### Fibers
- An app's fibers are cooperative: one keeps its turn until it blocks, yields, joins a semaphore's line or exits.
- A blocked fiber keeps no context. The kernel saves its registers, and recycles the context at once.
- A fiber's value is dropped as soon as it returns `:exit`, though it counts as live until it has had the lock.
- The scheduler's lock is a spin lock, so waiting for it uses a core.
- An upcall that comes while the lock is held on another core resumes the fiber that it interrupted, which doesn't count as a switch. If it interrupted none, it has to wait for the section to end before it can run a queued one.
- A fiber whose section was recovered keeps the upcall's core after the section.

### Time
- Within a tick the kernel acts first, and then the fibers, lowest core first. Calls and time limits that end together wake in the order that they were made or set.
- The clock stops at the largest Int. `run` does all that fits before then, and fails with `OutOfTime` if any work is left. A time limit that would run out later counts as work. Fibers that are stuck at that very last tick are out of time too, since no permit could let them finish.

### Semaphores
- A fiber leaves its line in the tick that its limit runs out, even if its app has no core. It only joins the ready queue once the app is told, so a fiber that I spawn, give a permit to or cancel out of a line in between goes ahead of it.
- A wait with a limit of zero has its timeout in the trace, but that isn't a wake.
- Permits that I give between runs take effect at once, even during a section. Each limit that they call off is a kernel call, and the trace shows the gift as one event with its count.
- A semaphore can hold more permits than fit in an Int, so they're counted in an i128.

### Cancelling
- When a cancel drops a section, a fiber that was waiting for the lock loses its place in that line, and one that held the lock lets go of it in the same tick, once I run again. The value of a child that wasn't spawned is dropped at once. A preempted section gets all its ticks instead, and its fiber keeps the core even if its wait then ends as cancelled.
- A wait that had ended before I cancelled its fiber keeps its outcome, and any permit.
