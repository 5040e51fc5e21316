// Which blocked threads are woken, and in what order.
//
// A blocked thread sleeps in a ring: the `exit_waiters` of the child that it named, or else its own
// process's `any_waiters`. A change that answers its wait moves it to the back of the line, which
// is the one `woken` ring, and next_woken takes it from the front. If its process is stopped by
// then, it's moved to that process's `held` ring, and the continue puts it back in line.

part of proctable

// Unblocks and returns the next thread that should repeat its wait, in the order that they were
// woken. It holds those whose process is stopped, until that's continued.
//
// Careful: if a thread's process is stopped after this has returned it, its wait is refused, and
// this won't return it again. The scheduler has to keep it, and run it once its process is
// continued.
pub fn Table.next_woken(edit self) -> Thread? {
  claim if result is some(thread) {
    (old self).is_ready(thread) and not @is_blocked(thread)
  } else {
    every thread: Thread { not @is_ready(thread) }
  }

  claim @keeps_waits_but(old self, result)
  claim never panics
  claim terminates
  claim never allocates

  spec before = (old self).entries.slots
  loop {
    invariant @entries.slots.size == before.size and every i, slot in before {
      now = @entries.slots[i]
      now.is_like(slot)
        or (slot.activity is :woken
          and now.is_like(Slot { ..slot, activity: :held, queue_owner: now.queue_owner }))
    }

    invariant are_sound(@entries.slots, @epoch) and @entries.free == (old self).entries.free
    decreases entries.ring_size(@entries.slots, nobody, :woken)

    spec earlier = @entries.slots
    number = try @entries.dequeue_first(nobody, :woken)
    proof thread_change_keeps_rules(earlier, @entries.slots, number, @epoch)
    process = @owner_of(number)
    if @entries.slots[process].stop is :not_stopped { return @thread_at(number) }
    @entries.enqueue(number, process, :held)
    proof {
      thread_change_keeps_rules(earlier, @entries.slots, number, @epoch)
      entries.ring_shrinks(earlier, @entries.slots, nobody, :woken, number)
    }
  }
}

// Unblocks a thread without an answer, as a signal or a timeout would. Returns whether it was
// blocked.
pub fn Table.cancel_wait(edit self, thread: Thread) -> Bool {
  claim result == (old self).is_blocked(thread) and not @is_blocked(thread)
  claim @keeps_waits_but(old self, thread)
  claim never panics
  claim terminates
  claim never allocates

  if not @is_blocked(thread) { return false }
  @entries.dequeue(thread.number, :running)
  proof thread_change_keeps_rules((old self).entries.slots, @entries.slots, thread.number, @epoch)
  true
}

// A thread is blocked until next_woken returns it, its wait is canceled or it ends.
pub fn Table.is_blocked(self, thread: Thread) -> Bool {
  claim never panics

  @process_of(thread) is not none and @entries.slots[thread.number].activity is not :running
}

// Puts a running thread to sleep. Its wait mustn't have an answer yet.
inline fn block(
  edit all: Entries,
  thread: Index,
  process: Index,
  target: Target,
  hears_stops: Bool,
) {
  proved require thread < all.slots.size and all.slots[thread].activity is :running
  proved require nobody < process < all.slots.size
  proved require if target is :child(child) { nobody < child.number < all.slots.size }
  spec before = (old all).slots
  claim entries.only_changed(
    before,
    all.slots,
    thread,
    asleep(before[thread], process, target, hears_stops),
  )
  claim all.free == (old all).free
  claim never panics

  awaited_group = if target is :group(group) { group.number } else { nobody }
  all.set_awaited(thread, awaited_group, hears_stops)
  match target {
    :any_child | :group(_) => all.enqueue(thread, process, :any_waiters)
    :child(child) => all.enqueue(thread, child.number, :exit_waiters)
  }
}

// If a child has anything to report, this wakes each of its parent's threads that waits for that.
inline fn announce(edit all: Entries, child: Index) {
  proved require nobody < child < all.slots.size
  proved require if has_news(all.slots[child], true) {
    nobody < all.slots[child].parent < all.slots.size
  }

  spec before = (old all).slots
  claim all.slots.size == before.size and every i, slot in before {
    all.slots[i].is_like(woken_if(answers(before[child], child, before[child].parent, slot), slot))
  }

  claim all.free == (old all).free
  claim never panics
  claim terminates

  Slot { kind, stop, parent, group, .. } = all.slots[child]
  has_exited = kind is :zombie
  if not has_exited and stop is not :unreported { return }

  // Threads that asked for this very child get to run before those that would take any.
  wake_where(edit all, child, :exit_waiters, waiter => has_exited or waiter.hears_stops)
  Slot { told_group, is_told_of_exit, .. } = all.slots[parent]
  if group != nobody and told_group == group and (is_told_of_exit or not has_exited) { return }
  wake_where(
    edit all,
    parent,
    :any_waiters,
    waiter => (has_exited or waiter.hears_stops) and is_for(waiter, group),
  )
  all.remember_told(parent, group, has_exited)
}

// Call this once a process has left one group for another. It wakes the waits that have no child
// left in the old group, and then those to which it brings an unreported stop.
inline fn announce_new_group(edit all: Entries, process: Index, left: Index) {
  proved require nobody < process < all.slots.size and all.slots[process].group != left
  proved require all.slots[process].parent < all.slots.size
  proved require all.slots[process].parent != nobody or not has_news(all.slots[process], true)
  spec before = (old all).slots
  spec moved = before[process]
  claim all.slots.size == before.size and every i, slot in before {
    is_answered = is_deserted(before, process, moved.parent, left, slot)
      or answers(moved, process, moved.parent, slot)
    all.slots[i].is_like(woken_if(is_answered, slot))
  }

  claim all.free == (old all).free
  claim never panics
  claim terminates

  parent = all.slots[process].parent
  if parent != nobody { wake_if_deserted(edit all, parent, left) }

  spec told = all.slots
  prove told.size == before.size and every i, slot in before {
    told[i].is_like(woken_if(is_deserted(before, process, parent, left, slot), slot))
  }

  announce(edit all, process)
}

// Call this once a process has been handed to another parent. It wakes the old parent's waits that
// have no child left, and then the new parent's that it answers.
inline fn announce_new_parent(edit all: Entries, process: Index, old_parent: Index) {
  proved require nobody < process < all.slots.size and nobody < old_parent < all.slots.size
  proved require nobody < all.slots[process].parent < all.slots.size
    and all.slots[process].parent != old_parent
  spec before = (old all).slots
  spec moved = before[process]
  claim all.slots.size == before.size and every i, slot in before {
    is_answered = is_left_without(before, process, old_parent, slot)
      or answers(moved, process, moved.parent, slot)
    all.slots[i].is_like(woken_if(is_answered, slot))
  }

  claim all.free == (old all).free
  claim never panics
  claim terminates

  // No thread is asleep in a wait that a zombie would answer, so none misses one that leaves.
  Slot { kind, group, .. } = all.slots[process]
  if kind is :living {
    wake_where(edit all, process, :exit_waiters, _ => true)
    spec named = all.slots
    prove named.size == before.size and every i, slot in before {
      named[i].is_like(woken_if(belongs(slot, process, :exit_waiters), slot))
    }

    if all.first(old_parent, :children) == nobody {
      wake_where(edit all, old_parent, :any_waiters, _ => true)
    } else {
      wake_if_deserted(edit all, old_parent, group)
    }
  }

  spec told = all.slots
  prove told.size == before.size and every i, slot in before {
    told[i].is_like(woken_if(is_left_without(before, process, old_parent, slot), slot))
  }

  announce(edit all, process)
}

// A parent's wait for a group is answered, by a refusal, once it has no living child left there.
// Its children are only searched if there is such a wait.
inline fn wake_if_deserted(edit all: Entries, parent: Index, group: Index) {
  proved require nobody < parent < all.slots.size
  spec before = (old all).slots
  spec is_empty = every slot in before {
    not belongs(slot, parent, :children) or slot.group != group
  }

  claim all.slots.size == before.size and every i, slot in before {
    is_waiting = belongs(slot, parent, :any_waiters) and slot.awaited_group == group
    all.slots[i].is_like(woken_if(is_empty and is_waiting, slot))
  }

  claim all.free == (old all).free
  claim never panics
  claim terminates

  if all.find(parent, :any_waiters, waiter => waiter.awaited_group == group) is not none
      and not has_child_in(all, parent, group) {
    wake_where(edit all, parent, :any_waiters, waiter => waiter.awaited_group == group)
  }
}

// Wakes each thread in a ring that has an answer. Waking only one would strand the rest if that one
// ended, or didn't repeat its wait.
inline fn wake_where(
  edit all: Entries,
  owner: Index,
  ring: Ring,
  is_answered: pure fn(Slot) -> Bool,
) {
  proved require nobody < owner < all.slots.size and ring is :any_waiters | :exit_waiters
  spec before = (old all).slots
  claim all.slots.size == before.size and every i, slot in before {
    all.slots[i].is_like(woken_if(belongs(slot, owner, ring) and is_answered(slot), slot))
  }

  claim all.free == (old all).free
  claim never panics
  claim terminates

  var thread = all.first(owner, ring)
  while thread != nobody {
    invariant thread == nobody or (thread < before.size and belongs(before[thread], owner, ring))
    invariant every i, slot in before {
      is_woken =
        belongs(slot, owner, ring) and is_answered(slot) and slot.is_ahead_of(before, thread, ring)
      all.slots[i].is_like(woken_if(is_woken, slot))
        and (is_woken or all.slots[i].rank(ring) == slot.rank(ring))
    }

    decreases rings.way_left(before, thread, ring)

    next = all.after(owner, ring, thread)
    if is_answered(all.slots[thread]) { put_in_line(edit all, thread, owner, ring) }
    thread = next
  }
}

// Moves a thread from the ring that it's blocked in to the back of the line.
inline fn put_in_line(edit all: Entries, thread: Index, owner: Index, ring: Ring) {
  proved require nobody < owner < all.slots.size and ring is :any_waiters | :exit_waiters | :held
  proved require thread < all.slots.size and belongs(all.slots[thread], owner, ring)

  all.dequeue_from(thread, owner, ring)
  all.enqueue(thread, nobody, :woken)
}

// Puts a process's held threads back in line, in the same order. They go to the back, unless that's
// behind another of its threads, which was woken later and could take their answers.
inline fn requeue_held(edit all: Entries, process: Index) {
  proved require nobody < process < all.slots.size
  spec before = (old all).slots
  claim all.slots.size == before.size and every i, slot in before {
    all.slots[i].is_like(woken_if(belongs(slot, process, :held), slot))
  }

  claim all.free == (old all).free
  claim never panics
  claim terminates

  if all.first(process, :held) == nobody { return }
  goes_first = has_thread_in_line(all, process)
  while all.first(process, :held) != nobody {
    invariant all.slots.size == before.size and every i, slot in before {
      all.slots[i].is_like(slot)
        or (belongs(slot, process, :held) and all.slots[i].is_like(woken_if(true, slot)))
    }

    decreases entries.ring_size(all.slots, process, :held)

    spec earlier = all.slots

    // At the front, each goes ahead of those that were moved before it, so the last is moved first.
    thread = if goes_first { all.last(process, :held) } else { all.first(process, :held) }
    put_in_line(edit all, thread, process, :held)
    if goes_first { all.rotate(nobody, :woken) }
    proof entries.ring_shrinks(earlier, all.slots, process, :held, thread)
  }
}

// Either the line or the process's threads may be long, so this walks both until one ends.
fn has_thread_in_line(all: Entries, process: Index) -> Bool {
  proved require nobody < process < all.slots.size
  claim never panics
  claim terminates

  if all.slots[process].activity is :woken { return true }
  var own = all.first(process, :extra_threads), woken = all.first(nobody, :woken)
  while own != nobody and woken != nobody {
    invariant own == nobody
      or (own < all.slots.size and belongs(all.slots[own], process, :extra_threads))
    invariant woken == nobody
      or (woken < all.slots.size and belongs(all.slots[woken], nobody, :woken))
    decreases rings.way_left(all.slots, own, :extra_threads)

    Slot { kind, parent, .. } = all.slots[woken]
    if all.slots[own].activity is :woken or (kind is :extra_thread and parent == process) {
      return true
    }

    own = all.after(process, :extra_threads, own)
    woken = all.after(nobody, :woken, woken)
  }

  false
}

// The claims are written in terms of these definitions, which are never compiled.

// What a thread is asleep for. This is none if it isn't blocked, or has been woken.
pub spec fn Table.awaited(self, thread: Thread) -> Target? {
  if @process_of(thread) is none { return none }
  slot = @entries.slots[thread.number]
  match slot.activity {
    :absent | :running | :woken | :held => none
    :awaiting_any => if slot.awaited_group == nobody {
      :any_child
    } else {
      :group(@group_at(slot.awaited_group))
    }
    :awaiting_one => :child(@process_at(slot.queue_owner))
  }
}

// Whether a thread is asleep in a wait that asked for stops.
pub spec fn Table.hears_stops(self, thread: Thread) -> Bool {
  @awaited(thread) is not none and @entries.slots[thread.number].hears_stops
}

pub spec fn Table.is_woken(self, thread: Thread) -> Bool {
  @is_blocked(thread) and @awaited(thread) is none
}

// Whether a thread is there for the scheduler to take.
pub spec fn Table.is_ready(self, thread: Thread) -> Bool {
  @is_woken(thread) and @process_of(thread) is some(process) and not @is_stopped(process)
}

// Every other thread has ended, has been woken, or is as it was.
spec fn Table.keeps_waits_but(self, before: Table, changed: Thread?) -> Bool {
  every other: Thread {
    changed == other
      or @process_of(other) is none
      or (@is_blocked(other) == before.is_blocked(other)
        and (@is_woken(other)
          or (@awaited(other) == before.awaited(other)
            and @hears_stops(other) == before.hears_stops(other))))
  }
}

// No thread is left asleep once its wait has an answer.
pub proof fn sleeper_has_to_wait(table: Table, thread: Thread) {
  claim if table.awaited(thread) is some(target) {
    table.process_of(thread) is some(process)
      and table.has_to_wait(process, target, table.hears_stops(thread))
  }

  if table.process_of(thread) is some(process) { matches_are_in_slots(table, process) }
}

spec fn woken_if(is_woken: Bool, slot: Slot) -> Slot {
  if is_woken { Slot { ..slot, activity: :woken, queue_owner: nobody } } else { slot }
}

// Whether a child has anything to report to a wait that's for it.
spec fn has_news(child: Slot, hears_stops: Bool) -> Bool {
  child.kind is :zombie or (hears_stops and child.stop is :unreported)
}

// Whether a child with this number and this parent has an answer for a sleeping thread.
spec fn answers(child: Slot, number: Int, parent: Int, waiter: Slot) -> Bool {
  has_news(child, waiter.hears_stops)
    and (belongs(waiter, number, :exit_waiters)
      or (belongs(waiter, parent, :any_waiters) and is_for(waiter, child.group)))
}

spec fn is_answered_by_orphan(
  slots: [Slot],
  waiter: Slot,
  from: Index,
  adopter: Index,
  ring: Ring,
) -> Bool {
  any i, child in slots {
    belongs(child, from, ring) and answers(child, i, adopter, waiter)
  }
}

// Whether a thread of this parent waits for this group, where that has no living child but
// `leaver`.
spec fn is_deserted(
  slots: [Slot],
  leaver: Index,
  parent: Index,
  group: Index,
  waiter: Slot,
) -> Bool {
  parent != nobody
    and belongs(waiter, parent, :any_waiters)
    and waiter.awaited_group == group
    and every i, slot in slots {
      i == leaver or not belongs(slot, parent, :children) or slot.group != group
    }
}

// Whether a thread has nothing left to wait for, once `leaver` has gone from this parent to
// another.
spec fn is_left_without(slots: [Slot], leaver: Index, parent: Index, waiter: Slot) -> Bool {
  require leaver < slots.size

  Slot { kind, group, .. } = slots[leaver]
  is_only_child = every i, slot in slots { i == leaver or not belongs(slot, parent, :children) }
  kind is :living
    and (belongs(waiter, leaver, :exit_waiters)
      or (is_only_child and belongs(waiter, parent, :any_waiters))
      or is_deserted(slots, leaver, parent, group, waiter))
}
