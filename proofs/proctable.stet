part of proctable

spec fn are_threads_sound(slots: [Slot]) -> Bool {
  every i in 0..slots.size { has_fitting_thread(slots, i) and sleeps_soundly(slots, i) }
}

spec fn has_fitting_thread(slots: [Slot], number: Int) -> Bool {
  require 0 <= number < slots.size

  is_absent = slots[number].activity is :absent
  match slots[number].kind {
    :free | :reserved | :zombie => is_absent
    :extra_thread => not is_absent
    :living => not is_absent or any slot in slots { belongs(slot, number, :extra_threads) }
  }
}

// A sleeping thread waits for its own process's children, and none of those has anything to tell
// it.
spec fn sleeps_soundly(slots: [Slot], number: Int) -> Bool {
  require 0 <= number < slots.size

  waiter = slots[number]
  owner = waiter.queue_owner
  process: Int = if slots[number].kind is :extra_thread { slots[number].parent } else { number }
  match slots[number].activity {
    :absent | :running | :woken => true
    :held => owner == process and owner < slots.size and slots[owner].stop is not :not_stopped
    :awaiting_one => adopters.is_living_child(slots, owner)
      and slots[owner].parent == process
      and not has_news(slots[owner], waiter.hears_stops)
    :awaiting_any => owner == process
      and (any slot in slots {
        belongs(slot, owner, :children) and is_for(waiter, slot.group)
      })
      and every slot in slots {
        not (is_child_of(slot, owner)
          and is_for(waiter, slot.group)
          and has_news(slot, waiter.hears_stops))
      }
  }
}

// Each process is in a group, whose number no thread has and no spawn can take. A number is only
// reserved while its group has a member.
spec fn are_grouped(slots: [Slot]) -> Bool {
  every i, slot in slots {
    match slot.kind {
      :living | :zombie =>
        nobody < slot.group < slots.size and slots[slot.group].kind is :living | :zombie | :reserved
      :free | :extra_thread => slot.group == nobody
      :reserved => slot.group == nobody and has_members(slots, i)
    }
  }
}

spec fn has_members(slots: [Slot], group: Int) -> Bool {
  any slot in slots { slot.group == group }
}

// The rules that a table keeps about its slots.
spec fn are_sound(slots: [Slot], epoch: Int) -> Bool {
  adopters.have_parents(slots)
    and slots[nobody].kind is :free
    and slots[first_number].kind is :living
    and slots[first_number].parent == nobody
    and epoch > 0
    and adopters.are_remembered(slots, epoch)
    and are_threads_sound(slots)
    and are_grouped(slots)
}

spec fn is_child_of(slot: Slot, parent: Int) -> Bool {
  slot.kind is :living | :zombie and slot.parent == parent
}

// What an exit does to each slot.
spec fn is_buried(
  before: [Slot],
  after: [Slot],
  process: Index,
  status: Status,
  adopter: Index,
) -> Bool {
  require process < before.size

  zombie = Slot { ..before[process], kind: :zombie, activity: :absent, status, stop: :not_stopped }
  after.size == before.size and every i, was in before {
    is_answered = answers(zombie, process, zombie.parent, was)
      or is_answered_by_orphan(before, was, process, adopter, :children)
      or is_answered_by_orphan(before, was, process, adopter, :zombies)
    parent = if is_child_of(was, process) { adopter } else { was.parent }
    if belongs(was, process, :extra_threads) {
      entries.has_freed_thread(was, after[i])
    } else if i == process {
      after[i].is_like(zombie)
    } else {
      after[i].is_like(Slot { ..woken_if(is_answered, was), parent })
    }
  }
}

proof fn remembering_keeps_rules(before: [Slot], after: [Slot]) {
  require adopters.have_parents(before),
    are_threads_sound(before),
    are_grouped(before),
    adopters.only_remembered(before, after)
  claim adopters.have_parents(after), are_threads_sound(after), are_grouped(after)
}

proof fn exit_keeps_rules(
  before: [Slot],
  after: [Slot],
  process: Index,
  status: Status,
  adopter: Index,
  epoch: Int,
  next_epoch: Int,
) {
  require are_sound(before, epoch)
  require adopters.is_living_child(before, process), before[process].parent != process
  require is_buried(before, after, process, status, adopter)
  require (every slot in before { not is_child_of(slot, process) })
    or (adopter < before.size
      and before[adopter].kind is :living
      and adopters.adopts(before, adopter)
      and adopter != process
      and before[process].adopter_epoch == epoch
      and before[process].adopter == adopter)
  require next_epoch >= epoch
  require next_epoch > epoch
    or not before[process].is_volunteer
    or every slot in before { not belongs(slot, process, :children) }
  claim adopters.have_parents(after)
  claim adopters.are_remembered(after, next_epoch)
  claim are_threads_sound(after)
  claim are_grouped(after)
}

proof fn spawn_keeps_rules(before: [Slot], after: [Slot], number: Index, epoch: Int) {
  require are_sound(before, epoch)
  require first_number < number < before.size and before[number].kind is :free
  require after.size == before.size and entries.only_changed(before, after, number, after[number])

  spec new = after[number]

  require new.kind is :living | :extra_thread
    and new.activity is :running
    and new.adopter_epoch == 0
    and new.stop is :not_stopped
  require nobody < new.parent < before.size and before[new.parent].kind is :living
  require new.group == if new.kind is :living { before[new.parent].group } else { nobody }

  claim are_sound(after, epoch)
}

// Nothing has changed but what one thread is doing, and that goes on living.
spec fn is_rethreaded(before: [Slot], after: [Slot], thread: Index) -> Bool {
  if thread >= before.size or after.size != before.size { return false }
  Slot { activity, queue_owner, awaited_group, hears_stops, .. } = after[thread]
  before[thread].activity is not :absent
    and activity is not :absent
    and entries.only_changed(before, after, thread, Slot {
      ..before[thread],
      activity,
      queue_owner,
      awaited_group,
      hears_stops,
    })
}

proof fn thread_change_keeps_rules(before: [Slot], after: [Slot], thread: Index, epoch: Int) {
  require are_sound(before, epoch),
    is_rethreaded(before, after, thread),
    sleeps_soundly(after, thread)
  claim are_sound(after, epoch)
}

// A change that only wakes or ends threads leaves the others waiting for what they were.
proof fn waking_keeps_waits(before: Table, after: Table) {
  spec slots = before.entries.slots

  require after.entries.slots.size == slots.size
  require every i, now in after.entries.slots {
    was = slots[i]
    (now.kind is not :living or now.generation == was.generation)
      and (now.group_generation == was.group_generation or not has_members(slots, i))
      and (now.activity is :absent
        or (now.generation == was.generation
          and now.hears_stops == was.hears_stops
          and now.awaited_group == was.awaited_group
          and if now.activity is :woken {
            was.activity is not :absent | :running
          } else {
            now.activity == was.activity and now.queue_owner == was.queue_owner
          }))
  }

  claim after.keeps_waits_but(before, none)
}

// A thread's slot, once it has blocked for one of its process's children.
spec fn asleep(slot: Slot, process: Index, target: Target, hears_stops: Bool) -> Slot {
  Slot {
    ..slot,
    activity: if target is :child(_) { :awaiting_one } else { :awaiting_any },
    queue_owner: if target is :child(child) { child.number } else { process },
    awaited_group: if target is :group(group) { group.number } else { nobody },
    hears_stops,
  }
}

proof fn blocking_keeps_rules(
  table: Table,
  after: [Slot],
  thread: Index,
  target: Target,
  hears_stops: Bool,
) {
  spec before = table.entries.slots

  require thread < before.size and before[thread].activity is :running and after.size == before.size

  spec process = table.process_at(table.owner_of(thread))
  spec waiter = after[thread]

  require table.has_to_wait(process, target, hears_stops)
  require entries.only_changed(
    before,
    after,
    thread,
    asleep(before[thread], process.number, target, hears_stops),
  )

  claim are_sound(after, table.epoch)

  prove every i in 0..before.size {
    if target is not :child(_) {
      table.is_match(process, target, table.process_at(u32(i)))
        == (is_child_of(before[i], process.number) and is_for(waiter, before[i].group))
    }
  }

  prove if target is not :child(_) {
    any slot in before {
      belongs(slot, process.number, :children) and is_for(waiter, slot.group)
    }
  }

  prove if target is not :child(_) {
    every slot in before {
      not (is_child_of(slot, process.number)
        and is_for(waiter, slot.group)
        and has_news(slot, hears_stops))
    }
  }

  prove sleeps_soundly(after, thread) by { cases target }
  thread_change_keeps_rules(before, after, thread, table.epoch)
}

proof fn ending_thread_keeps_rules(
  before: [Slot],
  after: [Slot],
  thread: Index,
  process: Index,
  epoch: Int,
) {
  require are_sound(before, epoch), after.size == before.size
  require thread < before.size
    and nobody < process < before.size
    and before[process].kind is :living
  require entries.is_thread_of(before[thread], thread, process)
  require any i, slot in before { i != thread and entries.is_thread_of(slot, i, process) }
  require entries.only_changed(before, after, thread, after[thread])
  require if thread == process {
    after[thread].is_like(Slot { ..before[thread], activity: :absent })
  } else {
    entries.has_freed_thread(before[thread], after[thread])
  }

  claim are_sound(after, epoch)
}

// What collecting a zombie does to each slot.
spec fn is_collected(before: [Slot], after: [Slot], zombie: Index) -> Bool {
  require zombie < before.size

  after.size == before.size and every i, was in before {
    rest = if i == zombie {
      Slot {
        ..entries.emptied(was),
        generation: after[i].generation,
        kind: :reserved,
        links: after[i].links,
      }
    } else {
      was
    }

    is_freed = (i == zombie or i == before[zombie].group)
      and rest.kind is :reserved
      and is_last_member(before, zombie, i)
    after[i].is_like(if is_freed { entries.emptied(rest) } else { rest })
      and after[i].generation == was.generation + Int(i == zombie)
  }
}

// Whether a group has no member but this process, if that.
spec fn is_last_member(slots: [Slot], process: Index, group: Int) -> Bool {
  every i, slot in slots { i == process or slot.group != group }
}

proof fn collecting_keeps_rules(before: [Slot], after: [Slot], zombie: Index, epoch: Int) {
  require are_sound(before, epoch), zombie < before.size and before[zombie].kind is :zombie
  require is_collected(before, after, zombie)
  claim are_sound(after, epoch)
}

// What moving a process to another group does to each slot.
spec fn is_regrouped(before: [Slot], after: [Slot], process: Index, group: Index) -> Bool {
  require process < before.size

  Slot { parent, group: left, .. } = before[process]
  after.size == before.size and every i, was in before {
    is_answered = is_deserted(before, process, parent, left, was)
      or answers(Slot { ..before[process], group }, process, parent, was)
    now = woken_if(is_answered, was)
    after[i].is_like(
      if i == process {
        Slot { ..now, group, links: after[i].links }
      } else if i == left and was.kind is :reserved and is_last_member(before, process, left) {
        entries.emptied(was)
      } else {
        now
      }
    )
  }
}

proof fn regrouping_keeps_rules(
  before: [Slot],
  after: [Slot],
  process: Index,
  group: Index,
  epoch: Int,
) {
  require are_sound(before, epoch), process < before.size and before[process].kind is :living
  require nobody < group < before.size and before[group].kind is :living | :zombie | :reserved
  require identical(after, before)
    or (group != before[process].group and is_regrouped(before, after, process, group))
  claim are_sound(after, epoch)
}

proof fn renewing_keeps_rules(before: [Slot], after: [Slot], number: Index, epoch: Int) {
  require are_sound(before, epoch), number < before.size and after.size == before.size
  require entries.only_changed(before, after, number, Slot {
    ..before[number],
    group_generation: after[number].group_generation,
  })

  claim are_sound(after, epoch)
}

// What each call on a group keeps true as it goes from member to member.
spec fn Table.is_walking(self, before: Table, group: Group, next: Index) -> Bool {
  keeps_members(before.entries.slots, @entries.slots)
    and (next == nobody
      or (next < @entries.slots.size and @entries.slots[next].group == group.number))
    and only_aged(before.entries.slots, @entries.slots)
    and @keeps_handles(before)
    and @keeps_waits_but(before, none)
}

// What a change of a process's stop does to each slot.
spec fn is_stop_set(before: [Slot], after: [Slot], process: Index, stop: Stop) -> Bool {
  require process < before.size

  changed = Slot { ..before[process], stop }
  after.size == before.size and every i, was in before {
    is_woken = answers(changed, process, changed.parent, was)
      or (stop is :not_stopped and belongs(was, process, :held))
    after[i].is_like(woken_if(is_woken, if i == process { changed } else { was }))
  }
}

proof fn stop_change_keeps_rules(
  before: [Slot],
  after: [Slot],
  process: Index,
  stop: Stop,
  epoch: Int,
) {
  require are_sound(before, epoch), process < before.size and before[process].kind is :living
  require is_stop_set(before, after, process, stop)
  claim are_sound(after, epoch)
}

// What handing a process to a different parent does to each slot.
spec fn is_reparented(before: [Slot], after: [Slot], process: Index, new_parent: Index) -> Bool {
  require process < before.size

  after.size == before.size and every i, was in before {
    is_answered = is_left_without(before, process, before[process].parent, was)
      or answers(before[process], process, new_parent, was)
    parent = if i == process { new_parent } else { was.parent }
    after[i].is_like(Slot { ..woken_if(is_answered, was), parent })
  }
}

proof fn reparenting_keeps_rules(
  before: [Slot],
  after: [Slot],
  process: Index,
  new_parent: Index,
  epoch: Int,
) {
  require are_sound(before, epoch)
  require first_number < process < before.size and before[process].kind is :living | :zombie
  require new_parent < before.size and before[new_parent].kind is :living
  require before[process].parent != new_parent and before[process].adopter_epoch != epoch
  require is_reparented(before, after, process, new_parent)
  claim adopters.have_parents(after)
  claim adopters.are_remembered(after, epoch)
  claim are_threads_sound(after)
  claim are_grouped(after)
}

proof fn reparenting_keeps_tree(
  table: Table,
  after: [Slot],
  depths: Depths,
  process: Index,
  new_parent: Index,
) {
  spec before = table.entries.slots

  require after.size == before.size, adopters.have_parents(after), process > first_number
  require new_parent < before.size and before[new_parent].kind is :living
  require not adopters.leads_up_to(before, table.depths, new_parent, process)
  require every i, was in before {
    after[i].kind == was.kind
      and after[i].parent == (if i == process { new_parent } else { was.parent })
      and depths.at(i) == table.depths.once_moved(before, process, new_parent, i)
  }

  claim adopters.is_tree(after, depths) and depths.at(first_number) == 0
}

proof fn ancestors_are_in_slots(table: Table, process: Process, top: Process) {
  require table.state(process) is :living and table.state(top) is not none
  decreases table.depth(process)
  claim table.is_at_or_below(process, top)
    == adopters.leads_up_to(table.entries.slots, table.depths, process.number, top.number)

  if table.parent(process) is some(parent) { ancestors_are_in_slots(table, parent, top) }
}

proof fn adopter_is_nearest(table: Table, process: Process) {
  require table.state(process) is :living and process.number != first_number
  decreases table.depth(process)
  claim table.adopter(process)
    == table.process_at(adopters.nearest(table.entries.slots, table.depths, process.number))

  parent = table.process_at(table.entries.slots[process.number].parent)
  if not adopters.adopts(table.entries.slots, parent.number) { adopter_is_nearest(table, parent) }
}

proof fn last_thread_is_only_one(table: Table, thread: Thread, process: Process) {
  require table.process_of(thread) == process

  spec slots = table.entries.slots
  claim table.is_last_thread(thread) == every i, slot in slots {
    i == thread.number or not entries.is_thread_of(slot, i, process.number)
  }

  prove every i in 0..slots.size {
    entries.is_thread_of(slots[i], i, process.number)
      == (table.process_of(table.thread_at(u32(i))) == process)
  }
}

proof fn matches_are_in_slots(table: Table, parent: Process) {
  spec slots = table.entries.slots
  claim if table.state(parent) is :living {
    every i in 0..slots.size {
      is_child_of(slots[i], parent.number)
        == table.is_match(parent, :any_child, table.process_at(u32(i)))
    }
  }
}
