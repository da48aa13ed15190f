test "an exit frees a handle for the next spawn, and leaves the other states alone" {
  var states = States<Text>.new()
  (first, second) = (states.add("first"), states.add("second"))
  expect states.follow(first, :exit) is :exit
  expect states.values == [none, "second"]
  expect states.follow(second, :spawn("child")) == :spawn(first)
  expect states.get(first) == "child" and states.get(second) == "second"
}
