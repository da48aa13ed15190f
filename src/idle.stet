// An app's idle cores, as a stack that a core can also leave from the middle.
//
// Every switch pushes and pops a core, so those hash nothing unless they have to. Cores are only
// indexed once an upcall needs to find one.

import ./ids { Core }

pub type IdleCores {
  // The newest is last. A core that leaves from the middle leaves a gap.
  stack: List<Core?> = [],
  pub readonly size: Size = 0,
  // Where the cores are that are in the first `indexed` places of the stack, which have all the
  // gaps.
  positions: Map<Core, Size> = Map(),
  indexed: Size = 0,
}
  claim @size == @stack.count(each => each is not none) and @stack.last() != some(none)
  claim every core: Core { @copies(core) <= 1 }
  claim is_indexed(@stack, @positions, @indexed)

pub fn IdleCores.new() -> IdleCores {
  claim result.size == 0 and every core: Core { result.copies(core) == 0 }

  IdleCores {}
}

pub fn IdleCores.newest(self) -> Core? {
  claim if result is some(core) {
    @size > 0 and @copies(core) == 1
  } else {
    @size == 0 and every core: Core { @copies(core) == 0 }
  }

  try @stack.last()
}

internal fn IdleCores.push(edit self, core: Core) {
  proved require @copies(core) == 0
  claim @size == old @size + 1 and @newest() == core
  claim every other: Core {
    @copies(other) == (old self).copies(other) + Int(other == core)
  }

  @stack.push(core)
  @size += 1
}

// This is inline because every switch goes through it.
pub inline fn IdleCores.remove(edit self, core: Core) {
  claim @only_removed(old self, core)

  newest = @newest() else return
  if newest != core or @indexed > 0 { return @remove_from_anywhere(core) }
  _ = @stack.pop()
  @size -= 1
}

fn IdleCores.remove_from_anywhere(edit self, core: Core) {
  claim @only_removed(old self, core)

  @index_all()
  at = @positions.swap_remove(core) else return
  @stack[at] = none
  @size -= 1
  while @stack.last() is some(none) { _ = @stack.pop() }
  @indexed = @stack.size

  // Or else a long section could pile up gaps without limit.
  if @stack.size > 2 * @size {
    @stack.retain(each => each is not none)
    @positions = Map()
    @indexed = 0
  }
}

fn IdleCores.index_all(edit self) {
  claim @indexed == @stack.size

  while @indexed < @stack.size {
    decreases @stack.size - @indexed

    core = @stack[@indexed] else never
    @positions[core] = @indexed
    @indexed += 1
  }
}

pub spec fn IdleCores.copies(self, core: Core) -> Int { @stack.count(each => each == core) }

spec fn IdleCores.only_removed(self, before: IdleCores, core: Core) -> Bool {
  @size == before.size - before.copies(core) and every other: Core {
    @copies(other) == if other == core { 0 } else { before.copies(other) }
  }
}

spec fn is_indexed(stack: [Core?], positions: Map<Core, Size>, indexed: Int) -> Bool {
  indexed <= stack.size
    and (every at in indexed..stack.size { stack[at] is not none })
    and (every core, at in positions { at < indexed and stack[at] == core })
    and every at in 0..indexed {
      if stack[at] is some(core) { positions.get(core) == at }
    }
}
