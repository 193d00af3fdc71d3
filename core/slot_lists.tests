import random

fn items(lists: SlotLists, list: u32) -> List<u32> {
  var slots = List<u32>(), next = lists.first(list)
  while next is some(slot) {
    slots.push(slot)
    next = lists.after(slot)
  }

  slots
}

test "the lists agree with plain ones" (seed: u32) {
  var rng = random.new(seed), lists = SlotLists.new(list_count: 3, slot_count: 8)
  var plain = List.filled(3, List<u32>())
  for _ in 0..100 {
    slot = u32(rng.below(8))
    if plain.find_where(slots => slots.has(slot)) is some(list) {
      lists.remove(u32(list), slot)
      plain[list].retain(other => other != slot)
    } else {
      list = rng.below(3)
      lists.add(u32(list), slot)
      plain[list].push(slot)
    }

    for list, slots in plain { expect items(lists, u32(list)) == slots }
  }
}
