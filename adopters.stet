// Finds who would adopt a process's children, and remembers the answer until the epoch advances.

import ./entries { Entries, first_number }
import ./rings { Index, nobody }

// Returns the nearest volunteer above a process, or else the first process. Every ancestor is
// living, since a process gives up its children as it exits. Those that the search passes remember
// the answer, or else ending a deep chain from the bottom up would take quadratic time.
pub fn find(edit entries: Entries, epoch: Int, process: Index) -> Index {
  var top = process
  while entries.slots[top].adopter_epoch != epoch {
    parent = entries.slots[top].parent
    if parent == first_number or entries.slots[parent].is_volunteer {
      entries.remember_adopter(top, parent, epoch)
    } else {
      top = parent
    }
  }

  adopter = entries.slots[top].adopter
  var passed = process
  while passed != top {
    entries.remember_adopter(passed, adopter, epoch)
    passed = entries.slots[passed].parent
  }

  adopter
}

// Call this when a process starts or stops being a living volunteer. Nothing else changes anyone's
// adopter, since any other exit moves the orphans to the one that they already had.
pub fn forget_below(entries: Entries, edit epoch: Int, process: Index) {
  if entries.first(process, :children) != nobody { epoch += 1 }
}
