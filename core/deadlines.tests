import random

test "the heap agrees with a list that's kept sorted" (seed: u32) {
  key_count = each(1, 7, 100)
  var rng = random.new(seed), heap = Deadlines.new(key_count), now = 0
  var sorted = List<(Int, Int)>()
  for _ in 0..500 {
    key = rng.below(key_count)
    heap.remove(key)
    sorted.retain(((other, _)) => other != key)

    if rng.chance(0.8) {
      deadline = now + rng.below(30)
      heap.add(key, deadline)
      sorted.insert(sorted.count(((_, other)) => other <= deadline), (key, deadline))
    }

    if rng.chance(0.1) {
      now += rng.below(5)
      while sorted.size > 0 and sorted[0].1 <= now {
        expect heap.pop_expired(now) == sorted[0].0
        sorted.remove(0)
      }

      expect heap.pop_expired(now) is none
    }

    expect heap.tree.size == sorted.size
    expect heap.earliest() == sorted.first().map(((_, deadline)) => deadline)
  }
}
