test "every step of every fiber is taken" {
  load = Load {
    work: each(Work.all),
    cores: each(1, 64),
    apps: 5,
    fibers_per_app: 1000,
    steps_per_fiber: 9,
  }

  expect simulate_load(load) == 50_000
}
