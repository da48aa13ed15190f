// A priority queue of small whole numbers, such as cores or apps, whose ranks can change. It's a
// binary heap with a table of positions, so a change takes logarithmic time and hashes nothing.

// The lowest major comes first. Minor breaks ties, and then arrival does.
pub data Entry { key: Size, major: u64, minor: Int, arrival: Int = 0 }

pub type Ranking { heap: List<Entry>, positions: List<Size?> }
  claim is_indexed(@heap, @positions)
  claim is_ordered(@heap)

pub fn Ranking.new() -> Ranking {
  claim every key: Size { result.entry(key) is none }

  Ranking { heap: [], positions: [] }
}

pub fn Ranking.first(self) -> Entry? {
  claim if result is some(first) {
    @entry(first.key) == first and every key: Size {
      if @entry(key) is some(other) { not is_before(other, first) }
    }
  } else {
    every key: Size { @entry(key) is none }
  }

  // This is by induction, from each entry's parent.
  prove every at in 0..@heap.size { not is_before(@heap[at], @heap[0]) }

  @heap.first()
}

pub fn Ranking.get(self, key: Size) -> Entry? {
  claim result == @entry(key)
  claim if result is some(entry) { entry.key == key }

  @heap[try @position(key)]
}

// Adds an entry, or replaces the one that has the same key.
pub fn Ranking.put(edit self, entry: Entry) {
  claim every key: Size {
    @entry(key) == if key == entry.key { entry } else { (old self).entry(key) }
  }

  if @position(entry.key) is some(at) { return settle(edit @heap, edit @positions, at, entry) }
  if entry.key >= @positions.size { @positions.grow_to(entry.key + 1, none) }
  @heap.push(entry)
  settle(edit @heap, edit @positions, @heap.size - 1, entry)
}

pub fn Ranking.remove(edit self, key: Size) {
  claim every other: Size {
    @entry(other) == if other == key { none } else { (old self).entry(other) }
  }

  at = @position(key) else return
  @positions[key] = none
  last = @heap.pop() else never
  if at < @heap.size { settle(edit @heap, edit @positions, at, last) }
}

// Puts an entry in if it belongs, and otherwise removes its key.
pub inline fn Ranking.set(edit self, entry: Entry, belongs: Bool) {
  if belongs { @put(entry) } else { @remove(entry.key) }
}

pub spec fn Ranking.entry(self, key: Size) -> Entry? {
  opaque
  lookup(@heap, @positions, key)
}

fn Ranking.position(self, key: Size) -> Size? { try @positions.get(key) }

// Moves a hole up or down the heap until the entry belongs there, and then fills it.
fn settle(edit heap: List<Entry>, edit positions: List<Size?>, start: Size, entry: Entry) {
  proved require has_hole(heap, positions, start, entry.key)
  claim is_indexed(heap, positions) and is_ordered(heap)
  claim every key: Size {
    lookup(heap, positions, key)
      == if key == entry.key { entry } else { lookup(old heap, old positions, key) }
  }

  var hole: Size = start
  while hole > 0 and is_before(entry, heap[(hole - 1) / 2]) {
    parent = (hole - 1) / 2
    store(edit heap, edit positions, hole, heap[parent])
    hole = parent
  }

  while 2 * hole + 1 < heap.size {
    invariant has_hole(heap, positions, hole, entry.key)

    invariant hole == 0 or not is_before(entry, heap[(hole - 1) / 2])

    var child = 2 * hole + 1
    if child + 1 < heap.size and is_before(heap[child + 1], heap[child]) { child += 1 }
    if not is_before(heap[child], entry) { break }
    store(edit heap, edit positions, hole, heap[child])
    hole = child
  }

  store(edit heap, edit positions, hole, entry)
}

fn store(edit heap: List<Entry>, edit positions: List<Size?>, at: Size, entry: Entry) {
  proved require at < heap.size and entry.key < positions.size

  heap[at] = entry
  positions[entry.key] = at
}

pub fn is_before(a: Entry, b: Entry) -> Bool {
  if a.major != b.major { return a.major < b.major }
  if a.minor != b.minor { a.minor < b.minor } else { a.arrival < b.arrival }
}

spec fn lookup(heap: [Entry], positions: [Size?], key: Int) -> Entry? {
  if positions.get(key) is some(some(at)) { heap.get(at) } else { none }
}

spec fn is_indexed(heap: [Entry], positions: [Size?]) -> Bool {
  (every at, entry in heap { entry.key < positions.size and positions[entry.key] == at })
    and every key, position in positions {
      if position is some(at) { at < heap.size and heap[at].key == key }
    }
}

spec fn is_ordered(heap: [Entry]) -> Bool {
  every at in 1..heap.size { not is_before(heap[at], heap[(at - 1) / 2]) }
}

// Whether all is in order apart from one place in the heap, and the key that's to fill it.
spec fn has_hole(heap: [Entry], positions: [Size?], hole: Int, missing: Int) -> Bool {
  0 <= hole < heap.size
    and 0 <= missing < positions.size
    and (every at, entry in heap {
      at == hole
        or (entry.key != missing and entry.key < positions.size and positions[entry.key] == at)
    })
    and (every key, position in positions {
      if key != missing and position is some(at) {
        at != hole and at < heap.size and heap[at].key == key
      }
    })
    and every at in 1..heap.size {
      parent = (at - 1) / 2
      if parent == hole {
        hole == 0 or not is_before(heap[at], heap[(hole - 1) / 2])
      } else {
        at == hole or not is_before(heap[at], heap[parent])
      }
    }
}
