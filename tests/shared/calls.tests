// Calls as data, so that a test can make the same ones on both tables.
import proctable { Group, Process, Report, Status, Table, Target, Thread }
import tasks
import /shared_table { Canceled, SharedTable }
import ../helpers { hear_or_block }

// A wait here gives up if it has no answer: at once in the plain table, and after a second in the
// shared one.
pub type Call =
  | spawn(Process)
  | spawn_thread(Process)
  | exit(Process, Status)
  | exit_thread(Thread, Status)
  | set_volunteer(Process, Bool)
  | hand_over(Process, Process)
  | found_group(Process)
  | join_group(Process, Group)
  | end_group(Group, Status)
  | stop(Process)
  | resume(Process)
  | stop_group(Group)
  | resume_group(Group)
  | try_wait(Process, Target)
  | try_wait_with_stops(Process, Target)
  | wait(Thread, Target)
  | wait_with_stops(Thread, Target)

pub type Returned = nothing | process(Process) | thread(Thread) | group(Group) | report(Report?)

pub fn call_plain(edit table: Table, call: Call) -> Returned {
  match call {
    :spawn(parent) => return :process(table.spawn(parent))
    :spawn_thread(process) => return :thread(table.spawn_thread(process))
    :exit(process, status) => table.exit(process, status)
    :exit_thread(thread, status) => table.exit_thread(thread, status)
    :set_volunteer(process, is_volunteer) => table.set_volunteer(process, is_volunteer)
    :hand_over(process, new_parent) => table.hand_over(process, new_parent)
    :found_group(process) => return :group(table.found_group(process))
    :join_group(process, group) => table.join_group(process, group)
    :end_group(group, status) => table.end_group(group, status)
    :stop(process) => table.stop(process)
    :resume(process) => table.resume(process)
    :stop_group(group) => table.stop_group(group)
    :resume_group(group) => table.resume_group(group)
    :try_wait(parent, target) =>
      return :report(table.try_wait(parent, target).map(exit => Report.collected(exit)))
    :try_wait_with_stops(parent, target) =>
      return :report(table.try_wait_with_stops(parent, target))
    :wait(thread, target) | :wait_with_stops(thread, target) => {
      report = hear_or_block(edit table, thread, target, call is :wait_with_stops(_, _))
      _ = table.cancel_wait(thread)
      return :report(report)
    }
  }

  :nothing
}

pub fn call_shared(table: port SharedTable, call: Call) -> Returned {
  match call {
    :spawn(parent) => return :process(table.spawn(parent))
    :spawn_thread(process) => return :thread(table.spawn_thread(process))
    :exit(process, status) => table.exit(process, status)
    :exit_thread(thread, status) => table.exit_thread(thread, status)
    :set_volunteer(process, is_volunteer) => table.set_volunteer(process, is_volunteer)
    :hand_over(process, new_parent) => table.hand_over(process, new_parent)
    :found_group(process) => return :group(table.found_group(process))
    :join_group(process, group) => table.join_group(process, group)
    :end_group(group, status) => table.end_group(group, status)
    :stop(process) => table.stop(process)
    :resume(process) => table.resume(process)
    :stop_group(group) => table.stop_group(group)
    :resume_group(group) => table.resume_group(group)
    :try_wait(parent, target) =>
      return :report(table.try_wait(parent, target).map(exit => Report.collected(exit)))
    :try_wait_with_stops(parent, target) =>
      return :report(table.try_wait_with_stops(parent, target))
    :wait(thread, target) | :wait_with_stops(thread, target) => {
      hears_stops = call is :wait_with_stops(_, _)
      report = tasks.limit_waits(1s, () => {
        some(hear(table, thread, target, hears_stops)) catch Canceled(_) { none }
      })

      return :report(report)
    }
  }

  :nothing
}

// Makes either kind of blocking wait, and sleeps until it has an answer.
pub fn hear(table: port SharedTable, thread: Thread, target: Target, hears_stops: Bool) -> Report {
  if hears_stops { return shared_table.wait_with_stops(table, thread, target) }
  :collected(shared_table.wait(table, thread, target))
}
