#!/bin/sh
# Code inside the package can do more with its types than a user can. So this runs the tests in
# tests/ from another project, along with one that uses each kind of value as a key.
set -eu

package=$PWD
work=$(mktemp -d)
trap 'rm -rf "$work"' EXIT
cd "$work"
stet new . tool empty
rm -rf src/*.tests test
stet add "$package" local/upcalls

mkdir tests
for file in "$package"/tests/*; do
  sed 's|^import upcalls|import local/upcalls|' "$file" > "tests/${file##*/}"
done

cat > tests/values.tests <<'END'
import local/upcalls { Machine, Options, Stuck }

fn use_as_key<T: Key + Copy + Owned>(value: T) {
  var seen = Map<T, Int>()
  seen[value] = 1
  expect seen.get(value) == 1
}

test "all that a machine gives out can be compared, and used as a key" {
  var machine = Machine<Int>.new(1, Options { is_tracing: true })
  app = machine.add_app()
  use_as_key(app)
  use_as_key(machine.spawn(app, 0))
  machine.run((edit _, turn) => {
    use_as_key(turn)
    :exit
  })

  machine.spawn(app, 0)
  machine.run((edit _, _) => :wait(1)) catch Stuck(stuck) { use_as_key(stuck) }
  use_as_key(machine.stats())
  for event in machine.take_events() { use_as_key(event) }
}
END

stet test
