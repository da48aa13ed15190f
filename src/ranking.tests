import random

test "it agrees with a Map that's searched from the start" (seed: u32) {
  var rng = random.new(seed), ranking = Ranking.new(), model = Map<Size, Entry>()
  for _ in 0..200 {
    key = Size(rng.below(20))
    if rng.below(3) == 0 {
      ranking.remove(key)
      _ = model.swap_remove(key)
    } else {
      entry = Entry { key, major: u64(rng.below(10)), minor: rng.below(3), arrival: -key }
      ranking.put(entry)
      model[key] = entry
    }

    expect ranking.get(key) == model.get(key)
    expect ranking.first()
      == model.values().min_by(entry => (entry.major, entry.minor, entry.arrival))
  }
}
