test "a child whose spawn is cancelled leaves no value behind" {
  var machine = Machine<Text>.new(1)
  parent = machine.spawn(machine.add_app(), "parent")
  machine.run_until(0, (edit _, _) => :spawn("child"))
  machine.cancel(parent)

  // The child's handle is free again.
  expect machine.states.add("another") == 1
}
