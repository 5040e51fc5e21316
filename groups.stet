// Groups of processes. A group has no entry of its own: the slot with its number owns the ring of
// its members, and it lasts for as long as that ring has any.

part of proctable

// Returns none once the process has been collected.
pub fn Table.group_of(self, process: Process) -> Group? {
  if @state(process) is none { return none }
  @group_at(@entries.slots[process.number].group)
}

// Returns the group that has this number now.
pub fn Table.find_group(self, number: Int) -> Group? {
  if not (nobody < number < @entries.slots.size) { return none }
  if @entries.first(u32(number), :members) == nobody { none } else { @group_at(u32(number)) }
}

// Returns a group's members, both living and zombies, in the order that they joined.
pub fn Table.members(self, group: Group) -> List<Process> {
  if not @has_group(group) { return [] }
  @entries.members(group.number, :members).map(number => @process_at(number))
}

// Moves a living process to a group. Joining its current group changes nothing.
pub fn Table.join_group(edit self, process: Process, group: Group) fails Refusal {
  @check_living(process)
  if not @has_group(group) { fail :no_such_group }
  @size -= regroup(edit @entries, process.number, group.number)
}

// Moves a living process to the group that has its number, and starts that if there's none.
pub fn Table.found_group(edit self, process: Process) -> Group fails Refusal {
  @check_living(process)
  number = process.number
  if @find_group(number) is none { @entries.renew_group(number) }
  @size -= regroup(edit @entries, number, number)
  @group_at(number)
}

// Ends each living member of a group with this status, in the order that they joined. They stay in
// the group as zombies.
pub fn Table.end_group(edit self, group: Group, status: Status) fails Refusal {
  @check_can_halt(group)
  var member = @entries.first(group.number, :members)
  while member != nobody {
    if @entries.slots[member].kind is :living { @exit(@process_at(member), status) }
    member = @entries.after(group.number, :members, member)
  }
}

// A call that would end or stop the first process is refused before it touches any member.
fn Table.check_can_halt(self, group: Group) fails Refusal {
  if not @has_group(group) { fail :no_such_group }
  if @entries.slots[first_number].group == group.number { fail :first_process }
}

fn Table.has_group(self, group: Group) -> Bool { @find_group(group.number) == group }

fn Table.group_at(self, number: Index) -> Group {
  proved require number < @entries.slots.size

  Group { number, generation: @entries.slots[number].group_generation }
}

// Moves a living process to a group, and returns how many entries that frees.
inline fn regroup(edit all: Entries, process: Index, group: Index) -> Int {
  left = all.slots[process].group
  if left == group { return 0 }
  all.set_group(process, group)

  // A wait for the group that it left is answered, by a refusal, if no sibling is still there. The
  // siblings are only searched if there is such a wait.
  parent = all.slots[process].parent
  if parent != nobody
      and all.find(parent, :any_waiters, waiter => waiter.awaited_group == left) is not none
      and not has_child_in(all, parent, left) {
    all.wake_where(parent, :any_waiters, waiter => waiter.awaited_group == left)
  }

  // It may bring an unreported stop to the group that it joins.
  all.announce(process)
  all.free_if_unused(left)
}

// Whether a process has a living child in a group.
inline fn has_child_in(all: Entries, parent: Index, group: Index) -> Bool {
  all.find(parent, :children, child => child.group == group) is not none
}
