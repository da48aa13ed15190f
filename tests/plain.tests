// On one core, upcalls should make no difference to who runs when. So a lone app has to match a
// plain round-robin loop that has no kernel, contexts or lock.

import random
import ./scripts { Script, exits, follow, machine_with, random_steps }

data Thread { number: Int, script: Script, wakes_at: Int = 0 }

// Returns each fiber's number and the time that it exits.
fn round_robin(scripts: [Script]) -> List<(Int, Int)> {
  var queue = List.filled_by(scripts.size, number => Thread { number, script: scripts[number] })
  var asleep = List<Thread>(), finished = List<(Int, Int)>(), now = 0, spawned = Int(scripts.size)
  while finished.size < spawned {
    if queue.is_empty() {
      now += 1
      wake(edit asleep, edit queue, now)
      continue
    }

    var thread = queue.remove(0)
    step = if thread.script.steps.is_empty() { :exit } else { thread.script.steps.remove(0) }
    now += match step {
      :compute(ticks) | :critical(ticks) => ticks
      :block(_) => 0
      :spawn(_) | :yield | :exit => 1
    }

    wake(edit asleep, edit queue, now)
    match step {
      :compute(_) | :critical(_) => queue.insert(0, thread)
      :block(ticks) => asleep.push(Thread { ..thread, wakes_at: now + ticks })
      :spawn(script) => {
        queue.insert(0, thread)
        queue.push(Thread { number: spawned, script })
        spawned += 1
      }
      :yield => queue.push(thread)
      :exit => finished.push((thread.number, now))
    }
  }

  finished
}

fn wake(edit asleep: List<Thread>, edit queue: List<Thread>, now: Int) {
  queue.append(asleep.filter(thread => thread.wakes_at <= now).sorted_by(thread => thread.wakes_at))
  asleep.retain(thread => thread.wakes_at > now)
}

test "one app on one core runs as plain round robin would" (seed: u64) {
  var rng = random.new(seed)
  fibers = List.filled_by(1 + rng.below(8), _ => random_steps(edit rng))
  var machine = machine_with(1, [fibers], quantum: 3)
  machine.run(follow)
  expect exits(machine.take_events()) == round_robin(fibers.map(steps => Script { steps }))
}
