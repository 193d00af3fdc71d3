// The deadlines of the waits in progress, in a binary heap that knows where each one is. A wait
// that ends early takes its deadline out, so the heap never needs more room than one entry for each
// key.

import ./ticks { Ticks }

// `order` breaks ties, so that equal deadlines expire in the order that they were added.
type Entry { deadline: Ticks = 0, order: Int = 0, key: Size = 0 }

fn Entry.is_before(self, other: Entry) -> Bool {
  (@deadline < other.deadline) | ((@deadline == other.deadline) & (@order < other.order))
}

// The heap is entries[..size], and positions[key] is where that key is in it.
pub type Deadlines { entries: List<Entry>, positions: List<Int>, size: Size = 0, added: Int = 0 }

const absent = -1

// The keys are the numbers below `key_count`.
pub fn Deadlines.new(key_count: Size) -> Deadlines {
  Deadlines { entries: List.filled(key_count, Entry {}), positions: List.filled(key_count, absent) }
}

pub fn Deadlines.earliest(self) -> Ticks? {
  if @size > 0 { @entries[0].deadline } else { none }
}

pub fn Deadlines.add(edit self, key: Size, deadline: Ticks) {
  require @positions[key] == absent

  @size += 1
  @added += 1
  @sift_up(@size - 1, Entry { deadline, order: @added, key })
}

// Does nothing if the key has no deadline.
pub fn Deadlines.remove(edit self, key: Size) {
  var hole = replace(edit @positions[key], absent)
  if hole == absent { return }
  @size -= 1
  if hole == @size { return }

  // The last entry fills the hole. It usually belongs near the bottom, so it takes fewer
  // comparisons to move the hole all the way down first.
  while 2 * hole + 1 < @size {
    var child = 2 * hole + 1
    if child + 1 < @size { child += Int(@entries[child + 1].is_before(@entries[child])) }
    @place(hole, @entries[child])
    hole = child
  }

  @sift_up(hole, @entries[@size])
}

// Removes the earliest deadline and returns its key, if that deadline has been reached.
pub fn Deadlines.pop_expired(edit self, now: Ticks) -> Size? {
  if (try @earliest()) > now { return none }
  key = @entries[0].key
  @remove(key)
  key
}

fn Deadlines.sift_up(edit self, start: Size, entry: Entry) {
  var hole = start
  while hole > 0 {
    parent = (hole - 1) / 2
    if not entry.is_before(@entries[parent]) { break }
    @place(hole, @entries[parent])
    hole = parent
  }

  @place(hole, entry)
}

fn Deadlines.place(edit self, position: Size, entry: Entry) {
  @entries[position] = entry
  @positions[entry.key] = position
}
