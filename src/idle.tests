import random

test "it agrees with a List that's searched from the start" (seed: u32) {
  var rng = random.new(seed), idle = IdleCores.new(), model = List<Core>()
  (cores, pops) = (1 + rng.below(100), rng.float() / 2)
  for _ in 0..1000 {
    core = if rng.chance(pops) { model.last() else 0 } else { Core(rng.below(cores)) }
    idle.remove(core)
    model.retain(each => each != core)
    if rng.chance(0.7) {
      idle.push(core)
      model.push(core)
    }

    expect idle.newest() == model.last() and idle.size == model.size
    expect idle.stack.filter_map(each => each) == model and idle.stack.size <= 2 * model.size
  }
}
