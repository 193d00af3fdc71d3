// A fixed number of lists of slots, which share one set of links. A slot is in at most one of them.
// Only `SlotLists.new` allocates, and every other call takes constant time.

// The links mean nothing while the slot isn't in a list.
type Link { previous: u32? = none, next: u32? = none }

type Ends { first: u32? = none, last: u32? = none }

pub type SlotLists { links: List<Link>, ends: List<Ends>, order: ProofOnly<Order> }
  claim @order.places.size == @links.size
  claim every list, ends in @ends {
    are_neighbors(@links, ends, @order, list, none, ends.first)
      and are_neighbors(@links, ends, @order, list, ends.last, none)
  }

  claim every slot, link in @links {
    if @place(slot) is some(place) {
      0 <= place.list < @ends.size
        and place.turn < @turns()
        and are_neighbors(@links, @ends[place.list], @order, place.list, slot, link.next)
        and are_neighbors(@links, @ends[place.list], @order, place.list, link.previous, slot)
    }
  }

  claim every method {
    @list_count() == (old self).list_count() and @limit() == (old self).limit()
  }

pub fn SlotLists.new(list_count: u32, slot_count: u32) -> SlotLists {
  claim result.list_count() == list_count and result.limit() == slot_count
  claim every slot: Int { result.place(slot) is none }

  SlotLists {
    links: List.filled(slot_count, Link {}),
    ends: List.filled(list_count, Ends {}),
    order: proof_only(Order { places: range_list(0, slot_count).map(_ => nowhere()), turns: 0 }),
  }
}

// Adds a slot that's in no list to the end of this one.
pub fn SlotLists.add(edit self, list: u32, slot: u32) {
  proved require list < @list_count() and slot < @limit() and @place(slot) is none
  claim never panics
  claim @place(slot) == Place { list, turn: (old self).turns() }
  claim @turns() == (old self).turns() + 1
  claim every other: Int { other == slot or @place(other) == (old self).place(other) }

  spec places = @order.places.with_item_at(slot, Place { list, turn: @turns() })
  @order = proof_only(Order { places, turns: @turns() + 1 })

  edit ends = @ends[list]
  @links[slot] = Link { previous: ends.last }
  if ends.last is some(last) { @links[last].next = slot } else { ends.first = slot }
  ends.last = slot
}

// Takes a slot out of the list that it's in.
pub fn SlotLists.remove(edit self, list: u32, slot: u32) {
  proved require @place(slot)?.list == list
  claim never panics
  claim @place(slot) is none and @turns() == (old self).turns()
  claim every other: Int { other == slot or @place(other) == (old self).place(other) }

  @order = proof_only(Order { ..@order, places: @order.places.with_item_at(slot, none) })

  edit ends = @ends[list]
  Link { previous, next } = @links[slot]
  if previous is some(before) { @links[before].next = next } else { ends.first = next }
  if next is some(after) { @links[after].previous = previous } else { ends.last = previous }
}

pub fn SlotLists.first(self, list: u32) -> u32? {
  proved require list < @list_count()
  claim never panics
  claim is_next(@order, list, none, result)

  @ends[list].first
}

// The slot that follows this one in its list.
pub fn SlotLists.after(self, slot: u32) -> u32? {
  proved require @place(slot) is not none
  claim never panics
  claim @place(slot) is some(place) and is_next(@order, place.list, slot, result)

  @links[slot].next
}

// The terms that the claims use

// Each `add` takes the next turn, so a list is in the order of its slots' turns.
pub spec data Place { list: Int, turn: Int }

spec data Order { places: List<Place?>, turns: Int }

spec fn nowhere() -> Place? { none }

spec fn Order.place(self, slot: Int) -> Place? { try @places.get(slot) }

pub spec fn SlotLists.list_count(self) -> Int { @ends.size }

pub spec fn SlotLists.limit(self) -> Int { @links.size }

pub spec fn SlotLists.turns(self) -> Int { @order.turns }

// Where the slot is, if it's in a list.
pub spec fn SlotLists.place(self, slot: Int) -> Place? { @order.place(slot) }

// Whether `after` comes straight after `before` in the list. None stands for the list's edge.
spec fn is_next(order: Order, list: Int, before: Int?, after: Int?) -> Bool {
  low = order.place(before else -1)
  high = order.place(after else -1)
  (before is none or low?.list == list)
    and (after is none or high?.list == list)
    and (if low is some(a) and high is some(b) { a.turn < b.turn })
    and every slot in 0..order.places.size {
      if order.place(slot) is some(place) and place.list == list {
        before == slot
          or after == slot
          or (low is some(a) and place.turn < a.turn)
          or (high is some(b) and place.turn > b.turn)
      }
    }
}

// The two come in that order, and link to each other.
spec fn are_neighbors(
  links: [Link],
  ends: Ends,
  order: Order,
  list: Int,
  before: Int?,
  after: Int?,
) -> Bool {
  is_next(order, list, before, after)
    and after == (if before is some(slot) { links.get(slot)?.next } else { ends.first })
    and before == (if after is some(slot) { links.get(slot)?.previous } else { ends.last })
}
