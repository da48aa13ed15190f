# Notes

## Open questions about the spec
- **Should an app earn time on a request that it no longer needs?** An app isn't meant to earn while it has all the cores that it can use. But a request stands until the app gives a core back, and the kernel only knows by that request that it's short. So an app whose fibers have since blocked can go on earning, up to a quantum, and that time now survives like any other. It's no more than it would have earned without blocking. To stop it, an app would have to tell the kernel when it needs fewer cores.

## Rules that always hold
1. My app has exactly as many running contexts as it has been granted cores.
2. If my fiber is preempted while it holds the scheduler's lock, it finishes that section before anything else gets the lock or touches the ready queue.
3. A fiber that the kernel wakes returns to my ready queue exactly once.
4. One blocking call never freezes my other fibers.
5. I'm told of every block, wake, preemption and change of cores, on a fresh context from a small pool that never runs out.
6. Switching from one of my fibers to another never enters the kernel.
7. Another app can't starve mine, and no core is left free while I have a fiber to run.
8. While my app and another are both short of cores, neither pulls ahead by more than two quanta of core-ticks for each app on the machine, whatever else is running.
9. Repaying one app never starves another, leaves a core free that someone could use, or leaves a short app two cores behind another.
10. No permit is lost or made up: those given equal those taken plus those left, and nobody is in line while one is left.
11. A wait ends at most once, by a permit, by its limit or by being cancelled, and permits go in order of line.
12. A run only says that it's stuck if no fiber could ever move again.
13. Every turn that a fiber has after I cancel it says so, and no other turn does.
14. Cancelling one fiber never cuts short another's step.
15. Blocking never earns my app time. Time that it's owed survives its blocking calls, up to a quantum, unless that would break rule 8, make an app wait more than a quantum for each other app to get a core, or take a new core away within a quantum.
16. Fibers that have exited, been preempted or been cancelled don't slow the steps of the rest.

## Other rules
- Apps have no weights. They aren't promised equal shares, beyond rules 8 and 15.
- The kernel isn't told why a core is given back, so owed time also survives a wait on a semaphore, or a spell with no fibers at all.
- A blocked fiber keeps no context. The kernel saves its registers, and recycles the context at once.
- An app hears that it lost its last core when it gets its next one. A section that was cut short waits until then too.
- An app's fibers are cooperative: one keeps its turn until it blocks, yields, joins a semaphore's line or exits. A preempted fiber goes to the front of the ready queue, and any other to the back.
- The scheduler's lock is a spin lock, so waiting for it uses a core. It goes to the running fiber that has waited longest.
- A section holds up its app's ready queue for as long as it lasts, even if the app has idle cores.
- An upcall that comes while the lock is held on another core resumes the fiber that it interrupted, which doesn't count as a switch. If it interrupted none, it has to wait for the section to end before it can run a queued one.
- A fiber whose section was recovered keeps the upcall's core after the section.
- A wake counts as a request for one more core. If the app can't have one, the kernel interrupts one of the app's cores to tell it, as it does to report a lost core.
- A request for cores stands until the app gives one back. So the kernel may preempt another app for a core that's no longer needed, which is then given back in the same tick.
- The kernel only knows that an app is short by its request. So an app whose request stands keeps its place in line, and can be owed up to a quantum, even if its fibers have since blocked.
- A stretch in which an app is short ends as soon as it has a core for every runnable fiber, even if it's short again within the tick.
- An app gives a core back as soon as it has no fiber for it, and gets no notice of that.
- Within a tick the kernel acts first, and then the fibers, lowest core first. Calls and time limits that end together wake in the order that they were made or set.
- A fiber's value is dropped as soon as it returns `:exit`, though it counts as live until it has had the lock.
- The clock stops at the largest Int. `run` does all that fits before then, and fails with `OutOfTime` if any work is left. A time limit that would run out later counts as work. Fibers that are stuck at that very last tick are out of time too, since no permit could let them finish.
- A fiber leaves its line in the tick that its limit runs out, even if its app has no core. It only joins the ready queue once the app is told, so a fiber that I spawn, give a permit to or cancel out of a line in between goes ahead of it.
- Permits that I give between runs take effect at once, even during a section. Each limit that they call off is a kernel call, and the trace shows the gift as one event with its count.
- A semaphore can hold more permits than fit in an Int, so they're counted in an i128.
- A wait with a limit of zero never joins the line. Its timeout is in the trace, but isn't a wake.
- A fiber that I cancel while it waits for the lock loses its place in that line. One whose section is cut short lets go of the lock in the same tick, once I run again. Neither step has its effect, and the value of a child that wasn't spawned is dropped at once.
- After a cancel, only a section that has been preempted is finished. Any other is cut short.
- A cancelled signal is dropped, like any other step, and the fiber's next turn says so. So a fiber that was returning a connection still has it, and has to signal again.
- A section counts as preempted even if it was only interrupted for an upcall, or is running again. If I cancel its fiber, it still has all its ticks and its effect, except that a wait that finds no permit ends as cancelled, and keeps its core.
- A wait that had ended before I cancelled its fiber keeps its outcome, and any permit.
- The kernel still acts first when I run again, so a cancelled fiber can lose its core to another app before it has its turn.
