// Laws about several calls. This file is only here for its proofs, and users can't import it.
import ./proctable { Exit, Group, Process, Refusal, Report, Status, Table, Target, Thread }

// Every call that can change a table.
pub type Call =
  | spawn(Process)
  | spawn_thread(Process)
  | exit(Process, Status)
  | exit_thread(Thread, Status)
  | set_volunteer(Process, Bool)
  | try_wait(Process, Target)
  | wait(Thread, Target)
  | next_woken
  | cancel_wait(Thread)
  | join_group(Process, Group)
  | found_group(Process)
  | end_group(Group, Status)
  | stop(Process)
  | resume(Process)
  | stop_group(Group)
  | resume_group(Group)
  | try_wait_with_stops(Process, Target)
  | wait_with_stops(Thread, Target)
  | hand_over(Process, Process)

// Once a child has been collected, no later call collects it again, and its handles find nothing.
pub fn collected_is_gone_for_good(
  edit table: Table,
  first_call: Call,
  later_calls: [Call],
) -> Bool {
  claim result

  some(:collected(exit)) = make_call(edit table, first_call) else return true
  for call in later_calls {
    invariant table.has_expired(exit.child)

    if make_call(edit table, call) is some(:collected(again)) and again.child == exit.child {
      return false
    }
  }

  table.state(exit.child) is none and table.process_of(exit.child.main_thread()) is none
}

// Whatever calls follow an exit, the process stays a zombie until one of them collects it, and that
// one gets the status that it exited with.
pub fn status_is_kept_until_collected(
  edit table: Table,
  process: Process,
  status: Status,
  later_calls: [Call],
) -> Bool {
  claim result

  table.exit(process, status) catch _ { return true }
  for call in later_calls {
    invariant table.status(process) == status

    if make_call(edit table, call) is some(:collected(exit)) and exit.child == process {
      return exit.status == status
    }
  }

  parent = table.parent(process) else return false
  table.resume(parent) catch _ { return false }
  (table.try_wait(parent, :child(process)) catch _ { none }) == Exit { child: process, status }
}

// Once a thread has ended, in whatever way, its handle finds nothing.
pub fn ended_thread_is_gone_for_good(edit table: Table, thread: Thread, calls: [Call]) -> Bool {
  claim result

  if table.process_of(thread) is none { return true }
  var has_ended = false
  for call in calls {
    invariant table.has_issued(thread) and has_ended == (table.process_of(thread) is none)

    _ = make_call(edit table, call)
    if table.process_of(thread) is none { has_ended = true } else if has_ended { return false }
  }

  true
}

// A handle that has ever reached a process or a thread is never returned by a later spawn.
pub fn spawn_returns_a_new_handle(
  edit table: Table,
  process: Process,
  thread: Thread,
  calls: [Call],
  parent: Process,
) -> Bool {
  claim result

  if table.state(process) is none or table.process_of(thread) is none { return true }
  for call in calls {
    invariant table.has_issued(process.main_thread()) and table.has_issued(thread)

    _ = make_call(edit table, call)
  }

  var other = copy table
  child = table.spawn(parent) catch _ { return true }
  helper = other.spawn_thread(parent) catch _ { return true }
  child != process
    and child.main_thread() != thread
    and helper != thread
    and helper != process.main_thread()
}

// Once a group has ended, its handle finds no members, and every call on it is refused, whichever
// groups have its number later.
pub fn ended_group_is_gone_for_good(
  edit table: Table,
  group: Group,
  calls: [Call],
  process: Process,
) -> Bool {
  claim result

  if table.find_group(group.number) != group { return true }
  var has_ended = false
  for call in calls {
    invariant if has_ended {
      table.has_ended(group)
    } else {
      table.find_group(group.number) == group
    }

    _ = make_call(edit table, call)
    if table.find_group(group.number) != group {
      has_ended = true
    } else if has_ended {
      return false
    }
  }

  if not has_ended { return true }
  if table.members(group).has(process) { return false }
  {
    table.join_group(process, group)
    return false
  } catch _ {}

  {
    table.end_group(group, 0)
    return false
  } catch _ {}

  {
    table.stop_group(group)
    return false
  } catch _ {}

  {
    table.resume_group(group)
    return false
  } catch _ {}

  true
}

// Once a stop has been reported, no later call reports it again, to any parent, for as long as the
// child stays stopped.
pub fn stop_is_reported_once(edit table: Table, first_call: Call, later_calls: [Call]) -> Bool {
  claim result

  some(:stopped(child)) = make_call(edit table, first_call) else return true
  for call in later_calls {
    invariant table.is_stopped(child) and not table.has_unreported_stop(child)

    if make_call(edit table, call) == Report.stopped(child) { return false }
    if not table.is_stopped(child) { return true }
  }

  true
}

// Returns what the call collected or reported, if anything.
fn make_call(edit table: Table, call: Call) -> Report? {
  claim table.keeps_handles(old table)
  claim every process: Process {
    if (old table).has_expired(process) { table.has_expired(process) }
  }

  claim if result is some(:collected(exit)) {
    table.has_expired(exit.child) and not (old table).has_expired(exit.child)
  }

  claim every group: Group {
    if (old table).has_ended(group) { table.has_ended(group) }
  }

  claim every group: Group {
    if (old table).find_group(group.number) == group {
      table.find_group(group.number) == group or table.has_ended(group)
    }
  }

  claim every child: Process {
    if table.has_unreported_stop(child) {
      (old table).has_unreported_stop(child) or not (old table).is_stopped(child)
    }
  }

  claim if result is some(:stopped(child)) {
    (old table).has_unreported_stop(child)
      and table.is_stopped(child)
      and not table.has_unreported_stop(child)
  }

  claim every zombie: Process {
    if (old table).status(zombie) is some(status) {
      if result is some(:collected(exit)) and exit.child == zombie {
        exit.status == status
      } else {
        table.status(zombie) == status
      }
    }
  }

  {
    match call {
      :spawn(parent) => _ = table.spawn(parent)
      :spawn_thread(process) => _ = table.spawn_thread(process)
      :exit(process, status) => table.exit(process, status)
      :exit_thread(thread, status) => table.exit_thread(thread, status)
      :set_volunteer(process, is_volunteer) => table.set_volunteer(process, is_volunteer)
      :try_wait(parent, target) => if table.try_wait(parent, target) is some(exit) {
        return :collected(exit)
      }
      :wait(thread, target) => if table.wait(thread, target) is :collected(exit) {
        return :collected(exit)
      }
      :next_woken => _ = table.next_woken()
      :cancel_wait(thread) => _ = table.cancel_wait(thread)
      :join_group(process, group) => table.join_group(process, group)
      :found_group(process) => _ = table.found_group(process)
      :end_group(group, status) => table.end_group(group, status)
      :stop(process) => table.stop(process)
      :resume(process) => table.resume(process)
      :stop_group(group) => table.stop_group(group)
      :resume_group(group) => table.resume_group(group)
      :try_wait_with_stops(parent, target) => return table.try_wait_with_stops(parent, target)
      :wait_with_stops(thread, target) => return table.wait_with_stops(thread, target)
      :hand_over(process, new_parent) => table.hand_over(process, new_parent)
    }
  } catch _ {}

  none
}
