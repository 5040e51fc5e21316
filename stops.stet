// Stopping and continuing processes. `continue` is a keyword, so those calls are named `resume`.

part of proctable

// Stops a living process, unless it's stopped already. Until it's continued, nothing can be spawned
// under it, it can't start a wait, and next_woken returns none of its threads.
pub fn Table.stop(edit self, process: Process) fails Refusal {
  @check_living(process)
  if process.number == first_number { fail :first_process }
  if @is_stopped(process) { return }
  @entries.set_stop(process.number, :unreported)
}

// Continues a living process, if it's stopped.
pub fn Table.resume(edit self, process: Process) fails Refusal {
  @check_living(process)
  @entries.set_stop(process.number, :not_stopped)
  @entries.wake_where(process.number, :held, _ => true)
}

// Stops each living member of a group, in the order that they joined.
pub fn Table.stop_group(edit self, group: Group) fails Refusal {
  @check_can_halt(group)
  var member = @entries.first(group.number, :members)
  while member != nobody {
    if @entries.slots[member].kind is :living { @stop(@process_at(member)) }
    member = @entries.after(group.number, :members, member)
  }
}

// Continues each living member of a group, in the order that they joined.
pub fn Table.resume_group(edit self, group: Group) fails Refusal {
  if not @has_group(group) { fail :no_such_group }
  var member = @entries.first(group.number, :members)
  while member != nobody {
    if @entries.slots[member].kind is :living { @resume(@process_at(member)) }
    member = @entries.after(group.number, :members, member)
  }
}

pub fn Table.is_stopped(self, process: Process) -> Bool {
  claim never panics

  @state(process) is :living and @entries.slots[process.number].stop is not :not_stopped
}
