// A first-in, first-out queue of the numbers below a fixed limit, which holds each at most once. So
// it can't overflow.

pub type SlotQueue { ring: List<u32>, is_queued: List<Bool>, start: Size = 0, size: Size = 0 }

pub fn SlotQueue.empty(limit: u32) -> SlotQueue {
  SlotQueue { ring: List.filled(limit, u32(0)), is_queued: List.filled(limit, false) }
}

pub fn SlotQueue.full(limit: u32) -> SlotQueue {
  var queue = SlotQueue.empty(limit)
  for slot in 0..limit { queue.add(slot) }
  queue
}

// A slot that's already in the queue keeps its place.
pub fn SlotQueue.add(edit self, slot: u32) {
  if @is_queued[slot] { return }
  @is_queued[slot] = true
  @ring[@position(@size)] = slot
  @size += 1
}

pub fn SlotQueue.pop(edit self) -> u32? {
  if @size == 0 { return none }
  slot = @ring[@start]
  @is_queued[slot] = false
  @start = @position(1)
  @size -= 1
  slot
}

fn SlotQueue.position(self, offset: Size) -> Size {
  at = @start + offset
  if at < @ring.size { at } else { at - @ring.size }
}
