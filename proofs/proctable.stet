part of proctable

spec fn are_threads_sound(slots: [Slot]) -> Bool {
  every i in 0..slots.size { has_fitting_thread(slots, i) and sleeps_soundly(slots, i) }
}

spec fn has_fitting_thread(slots: [Slot], number: Int) -> Bool {
  require 0 <= number < slots.size

  is_absent = slots[number].activity is :absent
  match slots[number].kind {
    :free | :reserved | :zombie => is_absent
    :extra_thread => not is_absent
    :living => not is_absent or any slot in slots { belongs(slot, number, :extra_threads) }
  }
}

// A sleeping thread waits for its own process's children, which are all still living.
spec fn sleeps_soundly(slots: [Slot], number: Int) -> Bool {
  require 0 <= number < slots.size

  owner = slots[number].queue_owner
  process: Int = if slots[number].kind is :extra_thread { slots[number].parent } else { number }
  match slots[number].activity {
    :absent | :running | :woken => true
    :held => owner == process and owner < slots.size and slots[owner].stop is not :not_stopped
    :awaiting_one => adopters.is_descendant(slots, owner) and slots[owner].parent == process
    :awaiting_any => owner == process
      and (any slot in slots { belongs(slot, owner, :children) })
      and every slot in slots { not belongs(slot, owner, :zombies) }
  }
}

spec fn is_child_of(slot: Slot, parent: Int) -> Bool {
  slot.kind is :living | :zombie and slot.parent == parent
}

// What an exit does to each slot.
spec fn is_buried(
  before: [Slot],
  after: [Slot],
  process: Index,
  status: Status,
  adopter: Index,
) -> Bool {
  require process < before.size

  has_zombies = any slot in before { belongs(slot, process, :zombies) }
  after.size == before.size and every i, was in before {
    is_answered = belongs(was, process, :exit_waiters)
      or belongs(was, before[process].parent, :any_waiters)
      or (has_zombies and belongs(was, adopter, :any_waiters))
    parent = if is_child_of(was, process) { adopter } else { was.parent }
    if belongs(was, process, :extra_threads) {
      entries.is_released(was, after[i])
    } else if i == process {
      after[i].is_like(Slot { ..was, kind: :zombie, activity: :absent, status })
    } else {
      after[i].is_like(Slot { ..if is_answered { entries.woken(was) } else { was }, parent })
    }
  }
}

proof fn remembering_keeps_rules(before: [Slot], after: [Slot]) {
  require adopters.is_tree(before),
    are_threads_sound(before),
    adopters.only_remembered(before, after)
  claim adopters.is_tree(after), are_threads_sound(after)
}

proof fn exit_keeps_rules(
  before: [Slot],
  after: [Slot],
  process: Index,
  status: Status,
  adopter: Index,
  epoch: Int,
  next_epoch: Int,
) {
  require adopters.is_tree(before),
    are_threads_sound(before),
    adopters.are_remembered(before, epoch)
  require adopters.is_descendant(before, process),
    is_buried(before, after, process, status, adopter)
  require before[nobody].kind is :free
    and before[first_number].kind is :living
    and before[first_number].parent == nobody
  require (every slot in before { not is_child_of(slot, process) })
    or (adopter < before.size
      and before[adopter].kind is :living
      and adopters.adopts(before, adopter)
      and 0 <= before[adopter].depth.value() < before[process].depth.value()
      and before[process].adopter_epoch == epoch
      and before[process].adopter == adopter)
  require next_epoch >= epoch > 0
  require next_epoch > epoch
    or not before[process].is_volunteer
    or every slot in before { not belongs(slot, process, :children) }
  claim adopters.is_tree(after)
  claim adopters.are_remembered(after, next_epoch)
  claim are_threads_sound(after)
}

proof fn spawn_keeps_rules(before: [Slot], after: [Slot], number: Index, epoch: Int) {
  require adopters.is_tree(before),
    are_threads_sound(before),
    adopters.are_remembered(before, epoch)
  require first_number < number < before.size and before[number].kind is :free and epoch > 0
  require after.size == before.size and entries.only_changed(before, after, number, after[number])

  spec new = after[number]

  require new.kind is :living | :extra_thread
    and new.activity is :running
    and new.adopter_epoch == 0
  require nobody < new.parent < before.size and before[new.parent].kind is :living
  require 0 <= before[new.parent].depth.value() < new.depth.value()

  claim adopters.is_tree(after), adopters.are_remembered(after, epoch), are_threads_sound(after)
}

proof fn thread_change_keeps_rules(before: [Slot], after: [Slot], thread: Index, epoch: Int) {
  require adopters.is_tree(before),
    are_threads_sound(before),
    adopters.are_remembered(before, epoch)
  require thread < before.size and after.size == before.size

  spec now = after[thread]

  require entries.only_changed(before, after, thread, Slot {
    ..before[thread],
    activity: now.activity,
    queue_owner: now.queue_owner,
  })

  require before[thread].activity is not :absent and now.activity is not :absent
  require sleeps_soundly(after, thread)

  claim adopters.is_tree(after), adopters.are_remembered(after, epoch), are_threads_sound(after)
}

proof fn adopter_is_nearest(table: Table, process: Process) {
  require table.state(process) is :living and process.number != first_number
  decreases table.depth(process)
  claim table.adopter(process)
    == table.process_at(adopters.nearest(table.entries.slots, process.number))

  parent = table.process_at(table.entries.slots[process.number].parent)
  if not adopters.adopts(table.entries.slots, parent.number) { adopter_is_nearest(table, parent) }
}

proof fn last_thread_is_only_one(table: Table, thread: Thread, process: Process) {
  require table.process_of(thread) == process

  spec slots = table.entries.slots
  claim table.is_last_thread(thread) == every i, slot in slots {
    i == thread.number or not entries.is_thread_of(slot, i, process.number)
  }

  prove every i in 0..slots.size {
    entries.is_thread_of(slots[i], i, process.number)
      == (table.process_of(table.thread_at(u32(i))) == process)
  }
}

proof fn matches_are_in_slots(table: Table, parent: Process) {
  spec slots = table.entries.slots
  claim if table.state(parent) is :living {
    every i in 0..slots.size {
      is_child_of(slots[i], parent.number)
        == table.is_match(parent, :any_child, table.process_at(u32(i)))
    }
  }
}
