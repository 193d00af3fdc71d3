// The deadlines of waits or of timers, in a binary heap that knows where each one is. One that ends
// early takes its deadline out, so the heap never needs more room than one entry for each key.

import ./ticks { Ticks }

// `order` breaks ties, so that equal deadlines expire in the order that they were added.
type Entry { deadline: Ticks = 0, order: Int = 0, key: Size = 0 }

// Unlike `or` and `and`, `|` and `&` don't branch. Which of two children comes first is close to
// random, so the processor would often mispredict a branch in `sink`.
fn Entry.is_before(self, other: Entry) -> Bool {
  (@deadline < other.deadline) | ((@deadline == other.deadline) & (@order < other.order))
}

// The heap is entries[..size], and positions[key] is where that key is in it. It's a type of its
// own so that its methods can run while it has a hole, which the claims on Deadlines don't allow.
type Tree { entries: List<Entry>, positions: List<Int>, size: Size = 0 }

pub type Deadlines { tree: Tree, added: Int = 0 }
  claim @tree.is_heap()

  claim every method { @key_count() == (old self).key_count() }

const absent = -1

// The keys are the numbers below `key_count`.
pub fn Deadlines.new(key_count: Size) -> Deadlines {
  claim result.key_count() == key_count
  claim every key: Int { result.get(key) is none }

  entries = List.filled(key_count, Entry {})
  Deadlines { tree: Tree { entries, positions: List.filled(key_count, absent) } }
}

pub fn Deadlines.earliest(self) -> Ticks? {
  claim every key: Int {
    if @get(key) is some(deadline) { result is some(first) and first <= deadline }
  }

  claim if result is some(first) { @get(@first_key()) == first }

  prove every at in 0..@tree.size { @tree.entries[0].deadline <= @tree.entries[at].deadline }

  if @tree.size > 0 { @tree.entries[0].deadline } else { none }
}

pub fn Deadlines.add(edit self, key: Size, deadline: Ticks) {
  require @tree.positions[key] == absent
  claim @get(key) == deadline
  claim every other: Int { other == key or @get(other) == (old self).get(other) }

  proof has_room(@tree, key)
  @tree.size += 1
  @added = @added.checked_add(1) else overflow_order()
  @tree.sift_up(@tree.size - 1, Entry { deadline, order: @added, key })
}

// It would take centuries to get here, at a deadline each nanosecond.
fn overflow_order() -> never { panic("more than 2^63 deadlines were set") }

// Does nothing if the key has no deadline.
pub fn Deadlines.remove(edit self, key: Size) {
  proved require key < @key_count()
  claim never panics
  claim @get(key) is none and @size() == (old self).size() - Int((old self).get(key) is not none)
  claim every other: Int { other == key or @get(other) == (old self).get(other) }

  hole = replace(edit @tree.positions[key], absent)
  if hole == absent { return }
  @tree.size -= 1
  if hole == @tree.size { return }

  // The last entry fills the hole. It usually belongs near the bottom, so it takes fewer
  // comparisons to move the hole all the way down first.
  last = @tree.entries[@tree.size]
  bottom = @tree.sink(hole, proof_only(last.key))
  @tree.sift_up(bottom, last)
}

// Removes the earliest deadline and returns its key, if that deadline has been reached.
pub fn Deadlines.pop_expired(edit self, now: Ticks) -> Size? {
  claim if result is some(key) {
    (old self).get(key) is some(deadline) and deadline <= now and @get(key) is none
  } else {
    every key: Int {
      if @get(key) is some(deadline) { deadline > now }
    }
  }

  claim if result is some(key) { (old self).get(key) == (old self).earliest() }
  claim every other: Int { result == other or @get(other) == (old self).get(other) }
  claim @size() == (old self).size() - Int(result is not none)

  key = try @first_expired(now)
  @remove(key)
  key
}

// The key of the earliest deadline, if that has been reached.
pub fn Deadlines.first_expired(self, now: Ticks) -> Size? {
  claim if result is some(key) {
    key == @first_key() and @get(key) is some(first) and first <= now and @size() > 0
  }

  claim every other: Int {
    if @get(other) is some(deadline) {
      if result is some(key) {
        @get(key) is some(first) and first <= deadline
      } else {
        deadline > now
      }
    }
  }

  if (try @earliest()) > now { return none }
  @tree.entries[0].key
}

// Moves the hole down to a leaf, and returns where that is. `loose` is the key that will fill it.
fn Tree.sink(edit self, start: Size, loose: ProofOnly<Size>) -> Size {
  proved require @is_heap_around(start, loose)
  claim never panics
  claim @is_heap_around(result, loose) and 2 * result + 1 >= @size
  claim @keeps_others(old self, loose)

  var hole = start
  while 2 * hole + 1 < @size {
    invariant @is_heap_around(hole, loose) and @keeps_others(old self, loose)

    var child = 2 * hole + 1
    if child + 1 < @size { child += Int(@entries[child + 1].is_before(@entries[child])) }
    @place(hole, @entries[child])
    hole = child
  }

  hole
}

fn Tree.sift_up(edit self, start: Size, entry: Entry) {
  proved require @is_heap_around(start, entry.key) and 2 * start + 1 >= @size
  claim never panics
  claim @is_heap() and @get(entry.key) == entry.deadline
  claim @keeps_others(old self, entry.key)

  var hole = start
  while hole > 0 {
    invariant @is_heap_around(hole, entry.key) and @keeps_others(old self, entry.key)

    // The entry belongs above whatever is below the hole, so it fits wherever the hole stops.
    invariant every at in 1..@size {
      if parent_of(at) == hole { entry.deadline <= @entries[at].deadline }
    }

    parent = (hole - 1) / 2
    if not entry.is_before(@entries[parent]) { break }
    @place(hole, @entries[parent])
    hole = parent
  }

  @place(hole, entry)
}

fn Tree.place(edit self, position: Size, entry: Entry) {
  @entries[position] = entry
  @positions[entry.key] = position
}

// The terms that the claims use

pub spec fn Deadlines.key_count(self) -> Int { @tree.positions.size }

// The key's deadline, if it has one.
pub spec fn Deadlines.get(self, key: Int) -> Ticks? { @tree.get(key) }

// How many keys have a deadline.
pub spec fn Deadlines.size(self) -> Int { @tree.size }

pub spec fn Deadlines.first_key(self) -> Int { @tree.entries.first()?.key else absent }

spec fn Tree.get(self, key: Int) -> Ticks? { @entries.get(try @positions.get(key))?.deadline }

spec fn parent_of(at: Int) -> Int { (at - 1) / 2 }

spec fn Tree.is_heap(self) -> Bool {
  @is_indexed(absent, absent)
    and every at in 1..@size { @entries[parent_of(at)].deadline <= @entries[at].deadline }
}

// It's a heap, but for a hole that the `loose` key is going to fill.
spec fn Tree.is_heap_around(self, hole: Int, loose: Int) -> Bool {
  0 <= hole < @size
    and 0 <= loose < @positions.size
    and @is_indexed(hole, loose)
    and every at in 1..@size {
      if parent_of(at) == hole {
        hole == 0 or @entries[parent_of(hole)].deadline <= @entries[at].deadline
      } else {
        at == hole or @entries[parent_of(at)].deadline <= @entries[at].deadline
      }
    }
}

// The entries and the positions lead to each other, apart from one hole and one key.
spec fn Tree.is_indexed(self, hole: Int, loose: Int) -> Bool {
  @size <= @entries.size
    and @entries.size == @positions.size
    and (every at in 0..@size {
      at == hole or (@entries[at].key != loose and @positions.get(@entries[at].key) == at)
    })
    and every key, at in @positions {
      key == loose or at == absent or (0 <= at < @size and at != hole and @entries[at].key == key)
    }
}

spec fn Tree.keeps_others(self, before: Tree, loose: Int) -> Bool {
  @size == before.size
    and @positions.size == before.positions.size
    and every key in 0..@positions.size { key == loose or @get(key) == before.get(key) }
}

// No key is in the heap twice, so it has room for one that's absent.
proof fn has_room(tree: Tree, key: Size) {
  require tree.is_heap(), tree.positions.get(key) == absent
  claim tree.size < tree.entries.size

  keys = tree.entries[..tree.size].map(entry => Int(entry.key)) + [Int(key)]
  pigeonhole_in_range(keys, each => each, 0, tree.entries.size)
}
