// A process table for tasks that each play a thread. Here a wait blocks the task itself, so there's
// no scheduler to write. The methods do what those of the same name in proctable.Table do.

pub module

import tasks
import ./proctable {
  Capacity, Exit, Process, Refusal, State, Status, Table, Target, Thread, Waited,
}

// There's a waiter for each thread's number.
pub port type SharedTable { table: Table, waiters: List<Waiter> }

type Waiter {
  wakeup: tasks.Notify,
  // The unit of work that the waiting task is in. A panic or a limit can stop that without telling
  // the table, so the wait only counts while the unit is running.
  unit: tasks.UnitId? = none,
}

// The task was canceled, or passed its deadline, before its wait had collected a child.
pub data Canceled {}

Canceled is Shown {
  fn text(self) -> Text { "the wait for a child was canceled" }
}

pub fn new(capacity: Capacity) -> SharedTable uses tasks {
  waiters = List.filled_by(capacity + 1, _ => Waiter { wakeup: tasks.Notify.new() })
  SharedTable { table: Table.new(capacity), waiters }
}

// Blocks until the target has exited, and collects it. Fails with :no_such_thread if the thread is
// ended meanwhile, and with :no_such_child if nothing is left to wait for. A wait that fails has
// collected nothing.
pub fn wait(table: port SharedTable, thread: Thread, target: Target) -> Exit
    fails Refusal | Canceled uses tasks {
  // A canceled task's result may be dropped, so it mustn't collect, even if it was woken first.
  while not tasks.is_canceled() {
    if table.collect_or_block(thread, target) is :collected(exit) { return exit }
    if not table.wakeup(thread).wait_until(forever, () => not table.is_blocked(thread)) {
      table.cancel_wait(thread)
      break
    }
  }

  fail Canceled {}
}

pub fn SharedTable.first_process(self) -> Process { @table.first_process() }

pub fn SharedTable.spawn(edit self, parent: Process) -> Process fails Refusal {
  @table.spawn(parent)
}

pub fn SharedTable.spawn_thread(edit self, process: Process) -> Thread fails Refusal {
  @table.spawn_thread(process)
}

pub fn SharedTable.exit(edit self, process: Process, status: Status) fails Refusal uses tasks {
  threads = @table.threads(process)
  @table.exit(process, status)
  for thread in threads { @wakeup(thread).wake_all() }
  @wake_tasks()
}

pub fn SharedTable.exit_thread(edit self, thread: Thread, status: Status) fails Refusal uses tasks {
  @table.exit_thread(thread, status)
  @wakeup(thread).wake_all()
  @wake_tasks()
}

pub fn SharedTable.set_volunteer(edit self, process: Process, is_volunteer: Bool) fails Refusal {
  @table.set_volunteer(process, is_volunteer)
}

pub fn SharedTable.try_wait(edit self, parent: Process, target: Target) -> Exit? fails Refusal {
  @table.try_wait(parent, target)
}

pub fn SharedTable.size(self) -> Size { @table.size }

pub fn SharedTable.state(self, process: Process) -> State? { @table.state(process) }

pub fn SharedTable.find(self, number: Int) -> Process? { @table.find(number) }

pub fn SharedTable.parent(self, process: Process) -> Process? { @table.parent(process) }

pub fn SharedTable.children(self, parent: Process) -> List<Process> { @table.children(parent) }

pub fn SharedTable.is_blocked(self, thread: Thread) -> Bool uses tasks {
  @table.is_blocked(thread) and @waiters[thread.number].unit is some(unit) and not unit.has_ended()
}

internal fn SharedTable.collect_or_block(edit self, thread: Thread, target: Target) -> Waited
    fails Refusal uses tasks {
  // A task that was stopped may have left its wait behind.
  if not @is_blocked(thread) { @cancel_wait(thread) }
  waited = @table.wait(thread, target)
  @waiters[thread.number].unit = tasks.current_unit()
  waited
}

internal fn SharedTable.cancel_wait(edit self, thread: Thread) { _ = @table.cancel_wait(thread) }

internal fn SharedTable.wakeup(self, thread: Thread) -> tasks.Notify {
  @waiters[thread.number].wakeup
}

fn SharedTable.wake_tasks(edit self) uses tasks {
  while @table.next_woken() is some(thread) { @wakeup(thread).wake_all() }
}
