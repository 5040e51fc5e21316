// The table's one array, and the lists that are threaded through it by index. Nothing here knows
// the rules about processes.

// A position in the array, which is also the number of the process or thread that's there.
pub type Index = u32

// Slot 0 is never handed out, so that 0 can mean "no slot".
pub const nobody: Index = 0

// A slot can be in two rings at once: one of its parent's, and one that its thread is blocked in.
pub const family = 0
const queue = 1

// A process's main thread shares its slot. Each of its other threads has a slot of its own.
pub type Kind = free | living | zombie | extra_thread

// What the thread in a slot is doing. A living process's slot has none if its main thread has
// ended.
pub type Activity = absent | running | awaiting_any | awaiting_one | woken

// The lists that a slot can own. Each is circular and doubly linked, so adding at the back and
// removing from anywhere take constant time.
// The columns are positions in the owner's `heads` and in a member's `links`. Only slot 0 owns a
// `woken` ring, and it owns no other, so that one can share a head.
pub table Ring  | head: Int | link: Int {
  children      | 0         | family
  zombies       | 1         | family
  extra_threads | 2         | family
  any_waiters   | 3         | queue
  exit_waiters  | 4         | queue
  woken         | 0         | queue
}

pub data Link { previous: Index = nobody, next: Index = nobody }

pub data Slot {
  // How often this slot has been released. With 63 bits, it can't run out in centuries.
  generation: Int = 0,
  kind: Kind = :free,
  activity: Activity = :absent,
  // A process's parent, or the process that an extra thread belongs to.
  parent: Index = nobody,
  // The owner of the ring that this slot's thread is blocked in.
  queue_owner: Index = nobody,
  status: i32 = 0,
  is_volunteer: Bool = false,
  // Who would adopt this process's children. It's only valid if `adopter_epoch` is the table's
  // epoch.
  adopter: Index = nobody,
  adopter_epoch: Int = 0,
  // The first member of each Ring that this slot owns.
  heads: [Index; 5] = [nobody; 5],
  // Its neighbors in the rings that it's in. A free slot's family link has the next free one.
  links: [Link; 2] = [Link {}; 2],
}

pub inline fn first(slots: [Slot], owner: Index, ring: Ring) -> Index {
  slots[owner].heads[ring.head]
}

pub inline fn push_back(edit slots: [Slot], owner: Index, ring: Ring, member: Index) {
  head = first(slots, owner, ring)
  if head == nobody {
    slots[member].links[ring.link] = Link { previous: member, next: member }
    slots[owner].heads[ring.head] = member
    return
  }

  last = slots[head].links[ring.link].previous
  slots[member].links[ring.link] = Link { previous: last, next: head }
  slots[last].links[ring.link].next = member
  slots[head].links[ring.link].previous = member
}

// The member has to be in this ring.
pub inline fn remove(edit slots: [Slot], owner: Index, ring: Ring, member: Index) {
  Link { previous, next } = slots[member].links[ring.link]
  slots[previous].links[ring.link].next = next
  slots[next].links[ring.link].previous = previous
  if first(slots, owner, ring) == member {
    slots[owner].heads[ring.head] = if next == member { nobody } else { next }
  }
}

pub inline fn pop_front(edit slots: [Slot], owner: Index, ring: Ring) -> Index? {
  head = first(slots, owner, ring)
  if head == nobody { return none }
  remove(edit slots, owner, ring, head)
  head
}

// Returns a ring's members, from front to back.
pub fn members(slots: [Slot], owner: Index, ring: Ring) -> List<Index> {
  head = first(slots, owner, ring)
  var found = List<Index>(), member = head
  while member != nobody {
    found.push(member)
    member = slots[member].links[ring.link].next
    if member == head { break }
  }

  found
}
