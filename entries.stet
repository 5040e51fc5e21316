// The table's entries, each of which is filed in the rings that its fields name, or else is free.
// An exit takes several of these changes, so the rules about families are left to the table.

import ./rings { Activity, Index, Kind, Ring, Slot, family, nobody }

pub const first_number: Index = 1

pub type Entries {
  pub readonly slots: List<Slot>,
  // The free slots form a stack, so a new process gets memory that's likely to be in the cache.
  first_free: Index,
}

// Only the first process's entry is in use.
pub fn Entries.new(capacity: Int) -> Entries {
  require 1 <= capacity <= 0xffff_ffff

  var slots = List.filled(capacity + 1, Slot {})
  slots[first_number] = Slot { kind: :living, activity: :running }
  for number in first_number + 1..capacity { slots[number].links[family].next = u32(number + 1) }
  Entries { slots, first_free: if capacity == 1 { nobody } else { first_number + 1 } }
}

pub spec fn Entries.is_full(self) -> Bool { @first_free == nobody }

pub inline fn Entries.first(self, owner: Index, ring: Ring) -> Index {
  rings.first(@slots, owner, ring)
}

pub fn Entries.members(self, owner: Index, ring: Ring) -> List<Index> {
  rings.members(@slots, owner, ring)
}

pub fn Entries.has_children(self, parent: Index) -> Bool {
  @first(parent, :children) != nobody or @first(parent, :zombies) != nobody
}

pub fn Entries.has_one_thread(self, process: Index) -> Bool {
  extra = @first(process, :extra_threads)
  extra == nobody
    or (@slots[process].activity is :absent and @slots[extra].links[family].next == extra)
}

// Takes a free slot, starts a thread in it, and adds it to one of its parent's rings.
pub inline fn Entries.allocate(edit self, kind: Kind, parent: Index, ring: Ring) -> Index? {
  number = @first_free
  if number == nobody { return none }
  @first_free = @slots[number].links[family].next
  rings.push_back(edit @slots, parent, ring, number)
  @slots[number].kind = kind
  @slots[number].activity = :running
  @slots[number].parent = parent
  number
}

// Takes a slot out of its parent's ring, and frees it. The new generation makes its handles stale.
pub inline fn Entries.release(edit self, number: Index, ring: Ring) {
  rings.remove(edit @slots, @slots[number].parent, ring, number)
  @slots[number] = Slot { generation: @slots[number].generation + 1 }
  @slots[number].links[family].next = @first_free
  @first_free = number
}

// Moves a living process to the back of its parent's zombies.
pub inline fn Entries.make_zombie(edit self, process: Index, status: i32) {
  parent = @slots[process].parent
  rings.remove(edit @slots, parent, :children, process)
  rings.push_back(edit @slots, parent, :zombies, process)
  @slots[process].kind = :zombie
  @slots[process].status = status
}

// Moves one ring of orphans to the back of their adopter's.
pub inline fn Entries.hand_over(edit self, from: Index, adopter: Index, ring: Ring) {
  while rings.pop_front(edit @slots, from, ring) is some(orphan) {
    rings.push_back(edit @slots, adopter, ring, orphan)
    @slots[orphan].parent = adopter
  }
}

// Blocks a running thread in a ring.
pub inline fn Entries.enqueue(
  edit self,
  thread: Index,
  activity: Activity,
  owner: Index,
  ring: Ring,
) {
  rings.push_back(edit @slots, owner, ring, thread)
  @slots[thread].activity = activity
  @slots[thread].queue_owner = owner
}

// Takes a thread out of the ring that it's blocked in, if there is one, to run or to end.
pub inline fn Entries.dequeue(edit self, thread: Index, activity: Activity) {
  owner = @slots[thread].queue_owner
  match @slots[thread].activity {
    :absent | :running => {}
    :awaiting_any => rings.remove(edit @slots, owner, :any_waiters, thread)
    :awaiting_one => rings.remove(edit @slots, owner, :exit_waiters, thread)
    :woken => rings.remove(edit @slots, owner, :woken, thread)
  }

  @slots[thread].activity = activity
}

// Waking only one waiter would strand the rest if that one ended, or didn't repeat its wait.
pub inline fn Entries.wake_all(edit self, owner: Index, ring: Ring) {
  while rings.pop_front(edit @slots, owner, ring) is some(thread) {
    @slots[thread].activity = :running
    @enqueue(thread, :woken, nobody, :woken)
  }
}

pub fn Entries.set_volunteer(edit self, process: Index, is_volunteer: Bool) {
  @slots[process].is_volunteer = is_volunteer
}

pub fn Entries.remember_adopter(edit self, process: Index, adopter: Index, epoch: Int) {
  @slots[process].adopter = adopter
  @slots[process].adopter_epoch = epoch
}
