// Handing a process to another parent, as a debugger or a supervisor's replacement needs.

part of proctable

// Moves a process, living or zombie, to the back of a living process's children or zombies. It
// brings its status or unreported stop, and keeps all else. Handing it to its current parent
// changes nothing, and handing it to itself or to one of its descendants is refused.
pub fn Table.hand_over(edit self, process: Process, new_parent: Process) fails Refusal {
  if @state(process) is none { fail :no_such_process }
  number = process.number
  if number == first_number { fail :first_process }
  @check_living(new_parent)
  if @entries.slots[number].parent == new_parent.number { return }

  // In a cycle of parents, an exit could search forever for its orphans' adopter.
  if adopters.is_at_or_below(@entries, new_parent.number, number) { fail :own_ancestor }

  adopters.forget_from(edit @entries, edit @epoch, number)
  reparent(edit @entries, number, new_parent.number)
}

// Moves a process to a different parent, and wakes the threads of both parents that this answers.
inline fn reparent(edit all: Entries, process: Index, new_parent: Index) {
  Slot { kind, parent, group, .. } = all.slots[process]
  if kind is :zombie {
    // No thread is asleep in a wait that a zombie would answer, so none misses it.
    all.adopt(process, new_parent, :zombies)
  } else {
    all.adopt(process, new_parent, :children)

    // A wait that has no child left is answered, by a refusal.
    all.wake_where(process, :exit_waiters, _ => true)
    if all.first(parent, :children) == nobody {
      all.wake_where(parent, :any_waiters, _ => true)
    } else {
      wake_if_deserted(edit all, parent, group)
    }
  }

  all.announce(process)
}
