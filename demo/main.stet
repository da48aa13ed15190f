// Two apps share two cores. A gallery downloads photos and makes thumbnails of them, with a fiber
// for each, while an encoder would use every core if it could.

import upcalls { Machine, Notice, Options, Step }

// A fiber's state says where it has got to.
type Job = download | resize | publish | encode | done

// By app, in the order that they're added.
const app_names: List<Text> = ["gallery", "encoder"]

fn next_step(edit job: Job) -> Step<Job> {
  (step, next) = match job {
    :download => (Step<Job>.block(500), Job.resize)
    :resize => (:compute(40), :publish)
    :publish => (:critical(10), :done)
    :encode => (:compute(2000), :done)
    :done => return :exit
  }

  job = next
  step
}

fn run_apps(photos: Size, options: Options) -> Machine<Job> {
  var machine = Machine<Job>.new(2, options)
  gallery = machine.add_app()
  for _ in 0..photos { machine.spawn(gallery, :download) }

  // The encoder arrives while one of the gallery's fibers has the scheduler's lock.
  machine.run_until(545, (edit job, _) => next_step(edit job))
  encoder = machine.add_app()
  for _ in 0..2 { machine.spawn(encoder, :encode) }
  machine.run((edit job, _) => next_step(edit job))
  machine
}

fn describe(notice: Notice) -> Text {
  match notice {
    :gained_core(core) => "gained core {core}"
    :lost_core(core) => "lost core {core}"
    :blocked(fiber) => "fiber {fiber.number} blocked"
    :woke(fiber) => "fiber {fiber.number} woke"
    :preempted(saved) => "fiber {saved.fiber.number} preempted"
  }
}

fn main() {
  Console.print("2 photos:")
  var small = run_apps(2, Options { is_tracing: true })
  for event in small.take_events() {
    line = match event.kind {
      :upcall(upcall) => {
        notices = upcall.notices.map(describe).join(", ")
        "upcall on context {upcall.context}: {notices}"
      }
      :recovered(fiber, core) =>
        "fiber {fiber.number} has the lock, so it carries on, on core {core}"
      :released(core) => "gives back core {core}"
      else => continue
    }

    time = "{event.time}".pad_start(5)
    Console.print("{time} {app_names[Int(event.app)]}  {line}")
  }

  large = run_apps(10_000, Options {})
  stats = large.stats()
  Console.print("10,000 photos:")
  Console.print("  {large.now()} ticks, {stats.switches} switches and {stats.upcalls} upcalls")
}
