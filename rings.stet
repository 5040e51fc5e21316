// The table's one array, and the lists that are threaded through it by index. Nothing here knows
// the rules about processes.

// A position in the array, which is also the number of the process or thread that's there.
pub type Index = u32

// Slot 0 is never handed out, so that 0 can mean "no slot".
pub const nobody: Index = 0

// A process's main thread shares its slot. Each of its other threads has a slot of its own.
pub type Kind = free | living | zombie | extra_thread

// What the thread in a slot is doing. A living process's slot has none if its main thread has
// ended.
pub type Activity = absent | running

// The lists that a slot can own. Each is circular and doubly linked, so adding at the back and
// removing from anywhere take constant time.
pub type Ring = children | zombies | extra_threads

pub data Link { previous: Index = nobody, next: Index = nobody }

pub data Slot {
  // How often this slot has been released. With 63 bits, it can't run out in centuries.
  generation: Int = 0,
  kind: Kind = :free,
  activity: Activity = :absent,
  // A process's parent, or the process that an extra thread belongs to.
  parent: Index = nobody,
  status: i32 = 0,
  is_volunteer: Bool = false,
  // The first member of each Ring that this slot owns.
  heads: [Index; 3] = [nobody; 3],
  // Its neighbors in the ring that it's a member of. A free slot keeps the next free one here.
  link: Link = Link {},
}

pub inline fn first(slots: [Slot], owner: Index, ring: Ring) -> Index {
  slots[owner].heads[Int(ring)]
}

pub inline fn push_back(edit slots: [Slot], owner: Index, ring: Ring, member: Index) {
  head = first(slots, owner, ring)
  if head == nobody {
    slots[member].link = Link { previous: member, next: member }
    slots[owner].heads[Int(ring)] = member
    return
  }

  last = slots[head].link.previous
  slots[member].link = Link { previous: last, next: head }
  slots[last].link.next = member
  slots[head].link.previous = member
}

// The member has to be in this ring.
pub inline fn remove(edit slots: [Slot], owner: Index, ring: Ring, member: Index) {
  Link { previous, next } = slots[member].link
  slots[previous].link.next = next
  slots[next].link.previous = previous
  if first(slots, owner, ring) == member {
    slots[owner].heads[Int(ring)] = if next == member { nobody } else { next }
  }
}

pub inline fn pop_front(edit slots: [Slot], owner: Index, ring: Ring) -> Index? {
  head = first(slots, owner, ring)
  if head == nobody { return none }
  remove(edit slots, owner, ring, head)
  head
}

// Returns a ring's members, from front to back.
pub fn members(slots: [Slot], owner: Index, ring: Ring) -> List<Index> {
  head = first(slots, owner, ring)
  var found = List<Index>(), member = head
  while member != nobody {
    found.push(member)
    member = slots[member].link.next
    if member == head { break }
  }

  found
}
