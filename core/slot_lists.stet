// A fixed number of lists of slots, which share one set of links. A slot is in at most one of them.
// Only `SlotLists.new` allocates, and every other call takes constant time.

// The links mean nothing while the slot isn't in a list.
type Link { previous: u32? = none, next: u32? = none }

type Ends { first: u32? = none, last: u32? = none }

pub type SlotLists { links: List<Link>, ends: List<Ends> }

pub fn SlotLists.new(list_count: u32, slot_count: u32) -> SlotLists {
  SlotLists { links: List.filled(slot_count, Link {}), ends: List.filled(list_count, Ends {}) }
}

// Adds a slot that's in no list to the end of this one.
pub fn SlotLists.add(edit self, list: u32, slot: u32) {
  edit ends = @ends[list]
  @links[slot] = Link { previous: ends.last }
  if ends.last is some(last) { @links[last].next = slot } else { ends.first = slot }
  ends.last = slot
}

// Takes a slot out of the list that it's in.
pub fn SlotLists.remove(edit self, list: u32, slot: u32) {
  edit ends = @ends[list]
  Link { previous, next } = @links[slot]
  if previous is some(before) { @links[before].next = next } else { ends.first = next }
  if next is some(after) { @links[after].previous = previous } else { ends.last = previous }
}

pub fn SlotLists.first(self, list: u32) -> u32? { @ends[list].first }

// The slot that follows this one in its list.
pub fn SlotLists.after(self, slot: u32) -> u32? { @links[slot].next }
