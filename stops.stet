// Stopping and continuing processes. `continue` is a keyword, so those calls are named `resume`.

part of proctable

// Stops a living process, unless it's stopped already. Until it's continued, nothing can be spawned
// under it, it can't start a wait, and next_woken returns none of its threads.
pub fn Table.stop(edit self, process: Process) fails Refusal {
  @check_living(process)
  if process.number == first_number { fail :first_process }
  if @is_stopped(process) { return }
  @entries.set_stop(process.number, :unreported)
  @entries.announce(process.number)
}

// Continues a living process, if it's stopped. A stop that hasn't been reported is dropped.
pub fn Table.resume(edit self, process: Process) fails Refusal {
  @check_living(process)
  @entries.set_stop(process.number, :not_stopped)
  @entries.wake_where(process.number, :held, _ => true)
}

// Stops each living member of a group, in the order that they joined.
pub fn Table.stop_group(edit self, group: Group) fails Refusal {
  @check_can_halt(group)
  var member = @entries.first(group.number, :members)
  while member != nobody {
    if @entries.slots[member].kind is :living { @stop(@process_at(member)) }
    member = @entries.after(group.number, :members, member)
  }
}

// Continues each living member of a group, in the order that they joined.
pub fn Table.resume_group(edit self, group: Group) fails Refusal {
  if not @has_group(group) { fail :no_such_group }
  var member = @entries.first(group.number, :members)
  while member != nobody {
    if @entries.slots[member].kind is :living { @resume(@process_at(member)) }
    member = @entries.after(group.number, :members, member)
  }
}

pub fn Table.is_stopped(self, process: Process) -> Bool {
  claim never panics

  @state(process) is :living and @entries.slots[process.number].stop is not :not_stopped
}

// Like try_wait, but if there's no zombie to take, it reports a stop that no wait has reported yet.
// Of several, it takes that of the child that has been this parent's for longest.
pub fn Table.try_wait_with_stops(edit self, parent: Process, target: Target) -> Report?
    fails Refusal {
  if @try_wait(parent, target) is some(exit) { return :collected(exit) }
  number = try @find_stop(parent.number, target)
  @entries.set_stop(number, :reported)
  :stopped(@process_at(number))
}

// Like wait, but a stop answers it too. Returns none if the thread is now blocked.
pub fn Table.wait_with_stops(edit self, thread: Thread, target: Target) -> Report? fails Refusal {
  process = @check_can_wait(thread)
  report = @try_wait_with_stops(process, target)
  if report is none { @block(thread.number, target, hears_stops: true) }
  report
}

// Returns the child whose stop a wait would report. The wait has to be for one of its children.
fn Table.find_stop(self, parent: Index, target: Target) -> Index? {
  match target {
    :any_child => @entries.find(parent, :children, child => child.stop is :unreported)
    :child(child) => if @entries.slots[child.number].stop is :unreported {
      child.number
    } else {
      none
    }
    :group(group) => @entries.find(
      parent,
      :children,
      child => child.stop is :unreported and child.group == group.number,
    )
  }
}
