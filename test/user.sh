#!/bin/sh
# Adds the package to a new program and releases that, as a user would. A user's build checks the
# package's generic code again for its own types, and can refuse what passes here.
set -eu

package=$PWD
work=$(mktemp -d)
trap 'rm -rf "$work"' EXIT
cd "$work"
stet new . tool empty
rm -rf src/*.tests test
stet add "$package" local/upcalls

cat > src/main.stet <<'END'
import local/upcalls { AppId, Machine }

data Job { name: Text, visits: Map<Int, Int> = Map() }
data TooLate {}

fn main() {
  var machine = Machine<Job>.new(2)
  app = machine.add_app()
  fetcher = machine.spawn(app, Job { name: "fetch" })
  machine.run((edit job, turn) => {
    if turn.now > 100 { fail TooLate {} }
    if turn.fiber == fetcher { Console.print("{job.name} at {turn.now}") }
    job.visits.increment(turn.core)
    if turn.now == 0 { :block(5) } else { :exit }
  })

  stranger = AppId(Env.args().size)
  for call in Env.args() {
    if call == "spawn" { machine.spawn(stranger, Job { name: "lost" }) }
    if call == "live_fibers" { _ = machine.live_fibers(stranger) }
    if call == "granted_cores" { _ = machine.granted_cores(stranger) }
    if call == "running_contexts" { _ = machine.running_contexts(stranger) }
    if call == "give_permits" { machine.give_permits(stranger, 1) }
    if call == "permits" { _ = machine.permits(stranger, 1) }
    if call == "waiters" { _ = machine.waiters(stranger, 1) }
  }
}
END

stet release > release.log 2>&1 || { cat release.log; exit 1; }
test "$(out/main)" = "fetch at 0
fetch at 5"

# The release shouldn't have had to repeat any of the package's proofs.
if grep '^Proved' release.log; then exit 1; fi

# Naming an app that the machine doesn't have is a panic.
for call in spawn live_fibers granted_cores running_contexts give_permits permits waiters; do
  if out/main $call > panic.log 2>&1; then echo "$call took an unknown app"; exit 1; fi
  grep -q '^stopped: Requires' panic.log
done

# Each example in the README prints what its comment says.
mkdir examples
awk '/^```/ { file = /stet/ ? "examples/example" ++count ".stet" : ""; next } file { print > file }' \
  "$package/README.md"
for example in examples/*.stet; do
  expected=$(sed -n 's/.*his prints "\(.*\)"\.$/\1/p' "$example")
  printed=$(stet run "$example")
  if [ "$printed" != "$expected" ]; then echo "$example printed $printed"; exit 1; fi
done
