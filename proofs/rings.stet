part of rings

// A list that has a ring's head, and whatever follows each of its items, has every member.
proof fn is_reached(slots: [Slot], owner: Index, ring: Ring, found: [Index], member: Index) {
  require are_linked(slots), is_in(slots, member, owner, ring)
  require found.has(slots[owner].heads[ring.head])
  require every i in found { i < slots.size and found.has(slots[i].links[ring.link].next) }
  decreases way_back(slots, member, ring)
  claim found.has(member)

  if member != slots[owner].heads[ring.head] {
    is_reached(slots, owner, ring, found, slots[member].links[ring.link].previous)
  }
}

// No member has a lower rank than the head.
proof fn head_is_ahead(slots: [Slot], owner: Index, ring: Ring, member: Index) {
  require are_linked(slots), is_in(slots, member, owner, ring)
  decreases way_back(slots, member, ring)

  spec head = slots[owner].heads[ring.head]
  claim member == head or rank_of(slots, head, ring) < rank_of(slots, member, ring)

  if member != head {
    head_is_ahead(slots, owner, ring, slots[member].links[ring.link].previous)
  }
}

// No two members share a rank, and none has a rank between those of two neighbors.
proof fn are_ranked(slots: [Slot], owner: Index, ring: Ring, early: Index, late: Index) {
  require are_linked(slots), is_in(slots, early, owner, ring), is_in(slots, late, owner, ring)
  require early != late and rank_of(slots, early, ring) <= rank_of(slots, late, ring)
  decreases way_back(slots, early, ring) + way_back(slots, late, ring)

  spec next = slots[early].links[ring.link].next
  claim next != slots[owner].heads[ring.head]
  claim next == late or rank_of(slots, next, ring) < rank_of(slots, late, ring)

  head_is_ahead(slots, owner, ring, early)
  previous = slots[late].links[ring.link].previous
  if previous != early {
    if rank_of(slots, early, ring) <= rank_of(slots, previous, ring) {
      are_ranked(slots, owner, ring, early, previous)
    } else {
      are_ranked(slots, owner, ring, previous, early)
    }
  }
}

// A step from a member to the next one passes no other.
proof fn all_are_ranked(slots: [Slot], owner: Index, ring: Ring, member: Index) {
  require are_linked(slots), is_in(slots, member, owner, ring)

  spec next = slots[member].links[ring.link].next
  claim every i: Index {
    if is_in(slots, i, owner, ring)
        and i != member
        and rank_of(slots, member, ring) <= rank_of(slots, i, ring) {
      next != slots[owner].heads[ring.head]
        and rank_of(slots, next, ring) <= rank_of(slots, i, ring)
    }
  } by {
    are_ranked(slots, owner, ring, member, i)
  }
}

// A member is its own neighbor exactly when the ring has no other.
pub proof fn is_alone(slots: [Slot], owner: Index, ring: Ring, member: Index) {
  require are_linked(slots), is_in(slots, member, owner, ring)
  claim (slots[member].links[ring.link].next == member) == every i in 0..slots.size {
    if is_in(slots, i, owner, ring) { i == member }
  }

  if slots[member].links[ring.link].next == member {
    prove every i: Index {
      if is_in(slots, i, owner, ring) { i == member }
    } by {
      if is_in(slots, i, owner, ring) { is_reached(slots, owner, ring, [member], i) }
    }
  }
}

// Putting a member between a ring's last and its head leaves every ring whole.
proof fn stay_linked_with(before: [Slot], after: [Slot], owner: Index, ring: Ring, member: Index) {
  require are_linked(before), can_own(before, owner, ring), after.size == before.size
  require nobody < member < before.size and before[member].links[ring.link].place is none

  spec head = before[owner].heads[ring.head]
  spec added = after[member].links[ring.link]

  require is_in(after, member, owner, ring) and head < before.size and added.previous < before.size
  require if head == nobody {
    added.previous == member and added.next == member and added.rank.value == 0
  } else {
    added.previous == before[head].links[ring.link].previous
      and added.next == head
      and added.rank.value == before[added.previous].links[ring.link].rank.value + 1
  }

  require every i in 0..before.size {
    every link in 0..link_count {
      was = before[i].links[link]
      now = after[i].links[link]
      is_here = link == ring.link
      (is_here and i == member)
        or (now.rank == was.rank
          and now.place == was.place
          and now.next == (if is_here and i == added.previous { member } else { was.next })
          and now.previous == (if is_here and i == added.next { member } else { was.previous }))
    }
  }

  require every i in 0..before.size {
    every at in 0..head_count {
      is_started = i == owner and at == ring.head and head == nobody
      after[i].heads[at] == if is_started { member } else { before[i].heads[at] }
    }
  }

  claim are_linked(after)

  head_is_member(before, owner, ring)
  prove is_linked(before, head, ring.link) and is_linked(before, added.previous, ring.link)
  prove every i in 0..after.size {
    every link in 0..link_count { is_linked(after, i, link) }
  } by {
    prove is_linked(before, i, link)
  }
}

// Joining a member's two neighbors leaves every ring whole.
proof fn stay_linked_without(
  before: [Slot],
  after: [Slot],
  owner: Index,
  ring: Ring,
  member: Index,
) {
  require are_linked(before), is_in(before, member, owner, ring), after.size == before.size

  spec gone = before[member].links[ring.link]

  require every i in 0..before.size {
    every link in 0..link_count {
      was = before[i].links[link]
      now = after[i].links[link]
      now.rank == was.rank
        and now.place == (if link == ring.link and i == member { none } else { was.place })
        and now.next
          == (if link == ring.link and i == gone.previous { gone.next } else { was.next })
        and now.previous
          == (if link == ring.link and i == gone.next { gone.previous } else { was.previous })
    }
  }

  require every i in 0..before.size {
    every head in 0..head_count {
      after[i].heads[head]
        == if i == owner and head == ring.head and before[i].heads[head] == member {
          if gone.next == member { nobody } else { gone.next }
        } else {
          before[i].heads[head]
        }
    }
  }

  claim are_linked(after)

  is_alone(before, owner, ring, member)
  prove is_linked(before, member, ring.link)
  prove every i in 0..after.size {
    every link in 0..link_count { is_linked(after, i, link) }
  } by {
    prove is_linked(before, i, link)
    if before[i].links[link].place is some(place) {
      prove if place.owner == owner and place.ring.head == ring.head { place.ring == ring }
    }
  }
}

// A head is a member, and is nobody only if there are none.
pub proof fn head_is_member(slots: [Slot], owner: Index, ring: Ring) {
  require are_linked(slots), can_own(slots, owner, ring)

  spec head = slots[owner].heads[ring.head]
  claim head == nobody or is_in(slots, head, owner, ring)
  claim if head == nobody {
    every i in 0..slots.size { not is_in(slots, i, owner, ring) }
  }
}

// A walk that starts at the head has passed no member.
pub proof fn none_is_ahead_of_head(slots: [Slot], owner: Index, ring: Ring) {
  require are_linked(slots), can_own(slots, owner, ring), slots.size <= 1 << 32
  claim every i in 0..slots.size {
    if is_in(slots, i, owner, ring) {
      not slots[i].is_ahead_of(slots, slots[owner].heads[ring.head], ring)
    }
  } by {
    head_is_ahead(slots, owner, ring, Index(i))
  }
}

// The rings don't depend on a slot's other fields, or on a link that isn't in one.
pub proof fn stay_linked(before: [Slot], after: [Slot]) {
  require are_linked(before), after.size == before.size
  require every i in 0..before.size {
    after[i].heads == before[i].heads and every link in 0..link_count {
      was = before[i].links[link]
      if was.place is none {
        after[i].links[link].place is none
      } else {
        identical(after[i].links[link], was)
      }
    }
  }

  claim are_linked(after)
}

// Making a ring's last member its head, with a rank below the old head's, leaves every ring whole.
proof fn stay_linked_rotated(before: [Slot], after: [Slot], owner: Index, ring: Ring, back: Index) {
  require are_linked(before), is_in(before, back, owner, ring), after.size == before.size
  require can_own(before, owner, ring)

  spec head = before[owner].heads[ring.head]

  require before[back].links[ring.link].next == head
  require rank_of(after, back, ring) < rank_of(before, head, ring)
  require every i in 0..before.size {
    every link in 0..link_count {
      was = before[i].links[link]
      now = after[i].links[link]
      now.place == was.place
        and now.next == was.next
        and now.previous == was.previous
        and (now.rank == was.rank or (i == back and link == ring.link))
    }
  }

  require every i in 0..before.size {
    every at in 0..head_count {
      after[i].heads[at] == if i == owner and at == ring.head { back } else { before[i].heads[at] }
    }
  }

  claim are_linked(after)
}
