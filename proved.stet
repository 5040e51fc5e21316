// Laws about several calls. This file is only here for its proofs, and users can't import it.
import ./proctable { Exit, Process, Refusal, Status, Table, Target, Thread }

// Every call that can change a table.
pub type Call =
  | spawn(Process)
  | spawn_thread(Process)
  | exit(Process, Status)
  | exit_thread(Thread, Status)
  | set_volunteer(Process, Bool)
  | try_wait(Process, Target)
  | wait(Thread, Target)
  | next_woken
  | cancel_wait(Thread)

// Once a child has been collected, no later call collects it again, and its handles find nothing.
pub fn collected_is_gone_for_good(
  edit table: Table,
  first_call: Call,
  later_calls: [Call],
) -> Bool {
  claim result

  exit = make_call(edit table, first_call) else return true
  for call in later_calls {
    invariant table.has_expired(exit.child)

    if make_call(edit table, call) is some(again) and again.child == exit.child { return false }
  }

  table.state(exit.child) is none and table.process_of(exit.child.main_thread()) is none
}

// Whatever calls follow an exit, the process stays a zombie until one of them collects it, and that
// one gets the status that it exited with.
pub fn status_is_kept_until_collected(
  edit table: Table,
  process: Process,
  status: Status,
  later_calls: [Call],
) -> Bool {
  claim result

  table.exit(process, status) catch _ { return true }
  for call in later_calls {
    invariant table.status(process) == status

    if make_call(edit table, call) is some(exit) and exit.child == process {
      return exit.status == status
    }
  }

  parent = table.parent(process) else return false
  (table.try_wait(parent, :child(process)) catch _ { none }) == Exit { child: process, status }
}

// Once a thread has ended, in whatever way, its handle finds nothing.
pub fn ended_thread_is_gone_for_good(edit table: Table, thread: Thread, calls: [Call]) -> Bool {
  claim result

  if table.process_of(thread) is none { return true }
  var has_ended = false
  for call in calls {
    invariant table.has_issued(thread) and has_ended == (table.process_of(thread) is none)

    _ = make_call(edit table, call)
    if table.process_of(thread) is none { has_ended = true } else if has_ended { return false }
  }

  true
}

// A handle that has ever reached a process or a thread is never returned by a later spawn.
pub fn spawn_returns_a_new_handle(
  edit table: Table,
  process: Process,
  thread: Thread,
  calls: [Call],
  parent: Process,
) -> Bool {
  claim result

  if table.state(process) is none or table.process_of(thread) is none { return true }
  for call in calls {
    invariant table.has_issued(process.main_thread()) and table.has_issued(thread)

    _ = make_call(edit table, call)
  }

  var other = copy table
  child = table.spawn(parent) catch _ { return true }
  helper = other.spawn_thread(parent) catch _ { return true }
  child != process
    and child.main_thread() != thread
    and helper != thread
    and helper != process.main_thread()
}

// Returns what the call collected, if anything.
fn make_call(edit table: Table, call: Call) -> Exit? {
  claim table.keeps_handles(old table)
  claim every zombie: Process {
    if (old table).status(zombie) is some(status) {
      if result is some(exit) and exit.child == zombie {
        exit.status == status
      } else {
        table.status(zombie) == status
      }
    }
  }

  {
    match call {
      :spawn(parent) => _ = table.spawn(parent)
      :spawn_thread(process) => _ = table.spawn_thread(process)
      :exit(process, status) => table.exit(process, status)
      :exit_thread(thread, status) => table.exit_thread(thread, status)
      :set_volunteer(process, is_volunteer) => table.set_volunteer(process, is_volunteer)
      :try_wait(parent, target) => return table.try_wait(parent, target)
      :wait(thread, target) => if table.wait(thread, target) is :collected(exit) { return exit }
      :next_woken => _ = table.next_woken()
      :cancel_wait(thread) => _ = table.cancel_wait(thread)
    }
  } catch _ {}

  none
}
