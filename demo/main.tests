import system { FakeLog, FakeStdout }

test "the demo shows a lock's holder being preempted and recovered" {
  var stdout = FakeStdout.new()
  code = with Console = edit stdout, Log = FakeLog.new() { main() }
  expect code == 0
  expect stdout.out.contains("545 gallery  upcall on context 3: fiber 1 preempted, lost core 0")
  expect stdout.out.contains("545 gallery  fiber 1 has the lock, so it carries on, on core 1\n")
}
