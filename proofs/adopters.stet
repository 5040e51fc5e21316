part of adopters

// Where the walk up from a process ends.
spec fn search_end(slots: [Slot], depths: Depths, epoch: Int, process: Index) -> Index {
  require is_tree(slots, depths), is_living_child(slots, process)
  decreases depths.at(process)

  parent = slots[process].parent
  if slots[process].adopter_epoch == epoch or adopts(slots, parent) {
    process
  } else {
    search_end(slots, depths, epoch, parent)
  }
}

// Each remembered adopter is right, and so are those above it, unless `next` is about to remember.
spec fn are_right_so_far(
  before: [Slot],
  depths: Depths,
  after: [Slot],
  epoch: Int,
  next: Index,
) -> Bool {
  require is_tree(before, depths), after.size == before.size

  every i in 0..after.size {
    parent = before[i].parent
    after[i].adopter_epoch <= epoch
      and if is_living_child(before, i) and after[i].adopter_epoch == epoch {
        after[i].adopter == nearest(before, depths, u32(i))
          and (adopts(before, parent) or parent == next or after[parent].adopter_epoch == epoch)
      }
  }
}

proof fn remembered_is_nearest(slots: [Slot], depths: Depths, epoch: Int, process: Index) {
  require is_tree(slots, depths), are_remembered(slots, epoch), is_living_child(slots, process)
  require slots[process].adopter_epoch == epoch
  decreases depths.at(process)
  claim slots[process].adopter == nearest(slots, depths, process)

  parent = slots[process].parent
  if not adopts(slots, parent) { remembered_is_nearest(slots, depths, epoch, parent) }
}

proof fn all_remembered_are_nearest(slots: [Slot], depths: Depths, epoch: Int) {
  require is_tree(slots, depths), are_remembered(slots, epoch)
  claim are_right_so_far(slots, depths, slots, epoch, nobody)

  prove every i in 0..slots.size {
    if is_living_child(slots, i) and slots[i].adopter_epoch == epoch {
      slots[i].adopter == nearest(slots, depths, u32(i))
    }
  } by {
    if is_living_child(slots, i) and slots[i].adopter_epoch == epoch {
      remembered_is_nearest(slots, depths, epoch, u32(i))
    }
  }
}

proof fn right_is_remembered(
  before: [Slot],
  depths: Depths,
  after: [Slot],
  epoch: Int,
  top: Index,
) {
  require is_tree(before, depths), only_remembered(before, after)
  require are_right_so_far(before, depths, after, epoch, top),
    top < after.size and after[top].adopter_epoch == epoch
  claim are_remembered(after, epoch)
}

proof fn ancestor_has_child(slots: [Slot], depths: Depths, process: Index, top: Index) {
  require is_tree(slots, depths), process < slots.size and slots[process].kind is :living
  decreases depths.at(process)
  claim if process != top and leads_up_to(slots, depths, process, top) {
    any slot in slots { slot.kind is :living and slot.parent == top }
  }

  if is_living_child(slots, process) {
    ancestor_has_child(slots, depths, slots[process].parent, top)
  }
}
