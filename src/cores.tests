test "a core that changes hands takes a running context with it" {
  var cores = Cores.new(2)
  for core in 0..2 { _ = cores.grant(core, AppId(0)) }
  expect cores.revoke(1) == Grant { app: AppId(0), context: 1 }
  expect cores.grant(1, AppId(1)) == 2
  expect cores.running_contexts(AppId(each(0, 1))) == 1
}

test "contexts are reused, oldest first" {
  var cores = Cores.new(2)
  expect cores.grant(0, AppId(0)) == 0
  for expected in [1, 2, 3, 0, 1] { expect cores.refresh(0) == expected }
}
