// A first-in, first-out queue of the numbers below a fixed limit, which holds each at most once. So
// it can't overflow.

pub type SlotQueue {
  ring: List<u32>,
  is_queued: List<Bool>,
  start: Size = 0,
  size: Size = 0,

  // The slots that are in the queue, oldest first.
  pub readonly items: ProofOnly<List<u32>> = proof_only([]),
}
  claim @is_queued.size == @ring.size and (@start < @ring.size or @start == 0)
  claim @size == @items.size and @size == @is_queued.count(is_queued => is_queued)
  claim every i, slot in @items {
    slot < @ring.size and @is_queued[slot] and @ring.get(wrapped(@start + i, @ring.size)) == slot
  }

  claim every j in 0..@items.size {
    every i in 0..j { @items[i] != @items[j] }
  }

  claim every method { @limit() == (old self).limit() }

pub spec fn SlotQueue.limit(self) -> Int { @ring.size }

pub spec fn SlotQueue.has(self, slot: Int) -> Bool { 0 <= slot < @limit() and @is_queued[slot] }

spec fn wrapped(at: Int, limit: Int) -> Int {
  if at < limit { at } else { at - limit }
}

pub fn SlotQueue.empty(limit: u32) -> SlotQueue {
  claim result.limit() == limit
  claim every slot: u32 { not result.has(slot) }

  SlotQueue { ring: List.filled(limit, u32(0)), is_queued: List.filled(limit, false) }
}

pub fn SlotQueue.full(limit: u32) -> SlotQueue {
  claim result.limit() == limit
  claim every slot in 0..limit { result.has(slot) }

  var queue = SlotQueue.empty(limit)
  for slot in 0..limit { queue.add(slot) }
  queue
}

// A slot that's already in the queue keeps its place.
pub fn SlotQueue.add(edit self, slot: u32) {
  proved require slot < @limit()
  claim never panics
  claim @items == if (old self).has(slot) { old @items } else { old @items + [slot] }
  claim every other in 0..@limit() { @has(other) == (other == slot or (old self).has(other)) }

  if @is_queued[slot] { return }
  @ring[@position(@size)] = slot
  @is_queued[slot] = true
  @size += 1
  @items = proof_only(@items + [slot])
}

pub fn SlotQueue.pop(edit self) -> u32? {
  claim never panics
  claim if result is some(slot) {
    (old self).has(slot) and old @items == [slot] + @items
  } else {
    identical(self, old self) and every slot in 0..@limit() { not @has(slot) }
  }

  claim every other in 0..@limit() { @has(other) == (result != other and (old self).has(other)) }

  if @size == 0 { return none }
  slot = @ring[@start]
  @start = @position(1)
  @is_queued[slot] = false
  @size -= 1
  @items = proof_only(@items[1..])
  slot
}

fn SlotQueue.position(self, offset: Size) -> Size {
  at = @start + offset
  if at < @ring.size { at } else { at - @ring.size }
}
