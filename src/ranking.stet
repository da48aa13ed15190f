// A priority queue of small whole numbers, such as cores or apps, whose ranks can change. It's a
// binary heap with a table of positions, so a change takes logarithmic time and hashes nothing.

// The lowest major comes first, and minor breaks ties.
pub data Entry { key: Size, major: u64, minor: Int }

pub type Ranking { heap: List<Entry>, positions: List<Size?> }

pub fn Ranking.new() -> Ranking { Ranking { heap: [], positions: [] } }

pub fn Ranking.first(self) -> Entry? { @heap.first() }

pub fn Ranking.get(self, key: Size) -> Entry? { @heap[try @position(key)] }

// Adds an entry, or replaces the one that has the same key.
pub fn Ranking.put(edit self, entry: Entry) {
  if @position(entry.key) is some(at) { return @settle(at, entry) }
  if entry.key >= @positions.size { @positions.grow_to(entry.key + 1, none) }
  @heap.push(entry)
  @settle(@heap.size - 1, entry)
}

pub fn Ranking.remove(edit self, key: Size) {
  at = @position(key) else return
  @positions[key] = none
  last = @heap.pop() else panic("a key with a position is in the heap")
  if at < @heap.size { @settle(at, last) }
}

fn Ranking.position(self, key: Size) -> Size? { try @positions.get(key) }

// Moves a hole up or down the heap until the entry belongs there, and then fills it.
fn Ranking.settle(edit self, start: Size, entry: Entry) {
  var hole: Size = start
  while hole > 0 and is_before(entry, @heap[(hole - 1) / 2]) {
    parent = (hole - 1) / 2
    @store(hole, @heap[parent])
    hole = parent
  }

  while 2 * hole + 1 < @heap.size {
    var child = 2 * hole + 1
    if child + 1 < @heap.size and is_before(@heap[child + 1], @heap[child]) { child += 1 }
    if not is_before(@heap[child], entry) { break }
    @store(hole, @heap[child])
    hole = child
  }

  @store(hole, entry)
}

fn Ranking.store(edit self, at: Size, entry: Entry) {
  @heap[at] = entry
  @positions[entry.key] = at
}

fn is_before(a: Entry, b: Entry) -> Bool {
  a.major < b.major or (a.major == b.major and a.minor < b.minor)
}
