// Finds who would adopt a process's children, and remembers the answer until the epoch advances.

part proofs/adopters

import ./entries { Entries, advance, first_number }
import ./rings { Index, Level, Slot, nobody }

// A process is deeper than its parent, so no chain of parents is a cycle. Only proofs have these
// numbers. They're kept outside the slots, so that a whole family's can change at no cost.
pub type Depths { levels: ProofOnly<List<Level>> }

Depths is Equal {
  fn equals(self, _other: Depths) -> Bool { true }
}

pub fn Depths.new() -> Depths { Depths { levels: proof_only([]) } }

pub spec fn Depths.at(self, process: Int) -> Int { @levels.get(process)?.value else 0 }

// Returns the depths once a new process has been put below its parent.
pub fn Depths.with_child(self, slots: [Slot], child: Index, parent: Index) -> Depths {
  claim every i in 0..slots.size {
    result.at(i) == if i == child { @at(parent) + 1 } else { @at(i) }
  }

  Depths {
    levels: proof_only(
      range_list(0, slots.size)
        .map(i => Level { value: if i == child { @at(parent) + 1 } else { @at(i) } })
    ),
  }
}

// Returns the depths once a process and its descendants have been put below a new parent.
pub fn Depths.with_moved(self, slots: [Slot], process: Index, new_parent: Index) -> Depths {
  proved require is_tree(slots, self)
  claim every i in 0..slots.size { result.at(i) == @once_moved(slots, process, new_parent, i) }

  Depths {
    levels: proof_only(
      range_list(0, slots.size)
        .map(i => Level { value: @once_moved(slots, process, new_parent, i) })
    ),
  }
}

pub spec fn Depths.once_moved(
  self,
  slots: [Slot],
  top: Index,
  new_parent: Index,
  process: Int,
) -> Int {
  require is_tree(slots, self)

  @at(process) + if leads_up_to(slots, self, process, top) { @at(new_parent) + 1 } else { 0 }
}

// Returns the nearest volunteer above a process, or else the first process. Every ancestor is
// living, since a process gives up its children as it exits. Those that the search passes remember
// the answer, or else ending a deep chain from the bottom up would take quadratic time.
pub fn find(edit entries: Entries, depths: Depths, epoch: Int, process: Index) -> Index {
  proved require is_tree(entries.slots, depths), is_living_child(entries.slots, process)
  proved require are_remembered(entries.slots, epoch)
  spec before = (old entries).slots
  claim result == nearest(before, depths, process)
  claim only_remembered(before, entries.slots) and entries.free == (old entries).free
  claim are_remembered(entries.slots, epoch)
  claim entries.slots[process].adopter_epoch == epoch and entries.slots[process].adopter == result
  claim never panics
  claim terminates

  proof all_remembered_are_nearest(before, depths, epoch)
  var top = process
  while entries.slots[top].adopter_epoch != epoch {
    invariant is_living_child(before, top)
      and nearest(before, depths, top) == nearest(before, depths, process)
    invariant search_end(before, depths, epoch, top) == search_end(before, depths, epoch, process)
    invariant are_right_so_far(before, depths, entries.slots, epoch, nobody)
    invariant entries.slots[top].adopter_epoch != epoch
      or search_end(before, depths, epoch, top) == top
    invariant entries.slots[top].adopter_epoch == epoch or identical(entries.slots, before)
    decreases (depths.at(top), Int(entries.slots[top].adopter_epoch != epoch))

    parent = entries.slots[top].parent
    if parent == first_number or entries.slots[parent].is_volunteer {
      entries.remember_adopter(top, parent, epoch)
    } else {
      top = parent
    }
  }

  adopter = entries.slots[top].adopter

  // This retraces the search's steps, so it meets `top` before any ancestor that adopts.
  var passed = process
  while passed != top {
    invariant is_living_child(before, passed) and nearest(before, depths, passed) == adopter
    invariant search_end(before, depths, epoch, passed) == top
    invariant are_right_so_far(before, depths, entries.slots, epoch, passed)
    invariant passed == process or entries.slots[process].adopter_epoch == epoch
    decreases depths.at(passed)

    entries.remember_adopter(passed, adopter, epoch)
    passed = entries.slots[passed].parent
  }

  proof right_is_remembered(before, depths, entries.slots, epoch, top)
  adopter
}

// Call this when a process becomes or ceases to be a living volunteer. Only that and a hand-over
// change anyone's adopter, since any other exit moves the orphans to the one that they already had.
pub fn forget_below(entries: Entries, edit epoch: Int, process: Index) {
  proved require nobody < process < entries.slots.size
  claim epoch >= old epoch
  claim epoch > old epoch
    or every slot in entries.slots { slot.kind is not :living or slot.parent != process }
  claim never panics except [advance]

  if entries.first(process, :children) != nobody { epoch = advance(epoch) }
}

// Call this when a process is handed to another parent. If it remembers no adopter, then none of
// its descendants remembers one from above it, so the rest of the table can keep what it knows.
pub fn forget_from(edit entries: Entries, edit epoch: Int, process: Index) {
  proved require have_parents(entries.slots), epoch > 0, are_remembered(entries.slots, epoch)
  proved require nobody < process < entries.slots.size
    and entries.slots[process].kind is :living | :zombie
  claim only_remembered((old entries).slots, entries.slots) and entries.free == (old entries).free
  claim epoch > 0 and are_remembered(entries.slots, epoch)
  claim entries.slots[process].adopter_epoch != epoch
  claim never panics except [advance]

  if entries.slots[process].adopter_epoch != epoch { return }
  forget_below(entries, edit epoch, process)
  entries.remember_adopter(process, nobody, 0)
}

// Whether a living process is `top` or one of its descendants.
pub fn is_at_or_below(entries: Entries, depths: Depths, process: Index, top: Index) -> Bool {
  proved require is_tree(entries.slots, depths), nobody < top < entries.slots.size
  proved require process < entries.slots.size and entries.slots[process].kind is :living
  spec slots = entries.slots
  claim result == leads_up_to(slots, depths, process, top)
  claim never panics
  claim terminates

  proof ancestor_has_child(entries.slots, depths, process, top)

  // This saves the walk for most processes, however deep the other one is.
  if entries.first(top, :children) == nobody { return process == top }

  var ancestor = process
  while ancestor != top and ancestor != first_number {
    invariant ancestor < slots.size and slots[ancestor].kind is :living
    invariant leads_up_to(slots, depths, ancestor, top) == leads_up_to(slots, depths, process, top)
    decreases depths.at(ancestor)

    ancestor = entries.slots[ancestor].parent
  }

  ancestor == top
}

// Whatever is in use has a living parent, apart from the first process.
pub spec fn have_parents(slots: [Slot]) -> Bool {
  first_number < slots.size <= 1 << 32 and every i in first_number + 1..slots.size {
    slot = slots[i]
    slot.kind is :free | :reserved
      or (nobody < slot.parent < slots.size and slots[slot.parent].kind is :living)
  }
}

// Each process's parent is less deep than it is, so every chain of parents ends at the first.
pub spec fn is_tree(slots: [Slot], depths: Depths) -> Bool {
  have_parents(slots) and every i in first_number + 1..slots.size {
    if slots[i].kind is :living | :zombie { 0 <= depths.at(slots[i].parent) < depths.at(i) }
  }
}

// Whether this is a living process that has a parent, as all but the first do.
pub spec fn is_living_child(slots: [Slot], number: Int) -> Bool {
  first_number < number < slots.size and slots[number].kind is :living
}

pub spec fn adopts(slots: [Slot], number: Int) -> Bool {
  number == first_number or (0 <= number < slots.size and slots[number].is_volunteer)
}

// Whether the chain of parents from a process has `top` in it, counting that process.
pub spec fn leads_up_to(slots: [Slot], depths: Depths, process: Int, top: Index) -> Bool {
  require is_tree(slots, depths)
  decreases depths.at(process)

  has_parent = first_number < process < slots.size and slots[process].kind is :living | :zombie
  process == top or (has_parent and leads_up_to(slots, depths, slots[process].parent, top))
}

// What `find` would return if nothing were remembered.
pub spec fn nearest(slots: [Slot], depths: Depths, process: Index) -> Index {
  require is_tree(slots, depths), is_living_child(slots, process)
  decreases depths.at(process)
  claim nobody < result < slots.size and slots[result].kind is :living and adopts(slots, result)
  claim 0 <= depths.at(result) < depths.at(process)

  parent = slots[process].parent
  if adopts(slots, parent) { parent } else { nearest(slots, depths, parent) }
}

// A remembered adopter is the process's parent, if that adopts, or else what the parent remembers.
pub spec fn are_remembered(slots: [Slot], epoch: Int) -> Bool {
  every i, slot in slots {
    slot.adopter_epoch <= epoch
      and if is_living_child(slots, i) and slot.adopter_epoch == epoch {
        if adopts(slots, slot.parent) {
          slot.adopter == slot.parent
        } else {
          slot.parent < slots.size
            and slots[slot.parent].adopter_epoch == epoch
            and slots[slot.parent].adopter == slot.adopter
        }
      }
  }
}

pub spec fn only_remembered(before: [Slot], after: [Slot]) -> Bool {
  after.size == before.size and every i, slot in after {
    slot.is_like(Slot { ..before[i], adopter: slot.adopter, adopter_epoch: slot.adopter_epoch })
  }
}
