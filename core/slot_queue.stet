// A first-in, first-out queue of the numbers below a fixed limit, which holds each at most once. So
// it can't overflow. It's linked both ways, so that a number can leave before its turn.

// The links mean nothing while the slot isn't queued.
type Link { is_queued: Bool = false, previous: u32? = none, next: u32? = none }

pub type SlotQueue {
  links: List<Link>,
  first: u32? = none,
  last: u32? = none,

  // The slots that are in the queue, oldest first.
  pub readonly items: ProofOnly<List<u32>> = proof_only([]),
}
  claim @first == @items.first() and @last == @items.last()
  claim every i, slot in @items {
    slot < @links.size
      and @links[slot]
        == Link { is_queued: true, previous: @items.get(i - 1), next: @items.get(i + 1) }
  }

  claim every slot, link in @links {
    if link.is_queued {
      any item in @items { item == slot }
    }
  }

  claim every j in 0..@items.size {
    every i in 0..j { @items[i] != @items[j] }
  }

  claim every method { @limit() == (old self).limit() }

pub spec fn SlotQueue.limit(self) -> Int { @links.size }

pub spec fn SlotQueue.has(self, slot: Int) -> Bool {
  0 <= slot < @limit() and @links[slot].is_queued
}

pub fn SlotQueue.empty(limit: u32) -> SlotQueue {
  claim result.limit() == limit
  claim every slot: u32 { not result.has(slot) }

  SlotQueue { links: List.filled(limit, Link {}) }
}

pub fn SlotQueue.full(limit: u32) -> SlotQueue {
  claim result.limit() == limit
  claim every slot in 0..limit { result.has(slot) }

  var queue = SlotQueue.empty(limit)
  for slot in 0..limit { queue.add(slot) }
  queue
}

// A slot that's already in the queue keeps its place.
pub fn SlotQueue.add(edit self, slot: u32) {
  proved require slot < @limit()
  claim never panics
  claim @items == if (old self).has(slot) { old @items } else { old @items + [slot] }
  claim every other in 0..@limit() { @has(other) == (other == slot or (old self).has(other)) }

  if @links[slot].is_queued { return }
  @links[slot] = Link { is_queued: true, previous: @last }
  if @last is some(last) { @links[last].next = slot } else { @first = slot }
  @last = slot
  @items = proof_only(@items + [slot])
}

// Does nothing if the slot isn't in the queue.
pub fn SlotQueue.remove(edit self, slot: u32) {
  proved require slot < @limit()
  claim never panics
  claim @items
    == if (old @items).find(slot) is some(at) {
      (old @items)[..at] + (old @items)[at + 1..]
    } else {
      old @items
    }

  claim every other in 0..@limit() { @has(other) == (other != slot and (old self).has(other)) }

  Link { is_queued, previous, next } = @links[slot]
  if not is_queued { return }
  if previous is some(before) { @links[before].next = next } else { @first = next }
  if next is some(after) { @links[after].previous = previous } else { @last = previous }
  @links[slot].is_queued = false

  spec at = @items.find(slot) else 0
  @items = proof_only(@items[..at] + @items[at + 1..])
}

pub fn SlotQueue.pop(edit self) -> u32? {
  claim never panics
  claim if result is some(slot) {
    (old self).has(slot) and old @items == [slot] + @items
  } else {
    identical(self, old self) and every slot in 0..@limit() { not @has(slot) }
  }

  claim every other in 0..@limit() { @has(other) == (result != other and (old self).has(other)) }

  slot = try @first
  @remove(slot)
  slot
}
