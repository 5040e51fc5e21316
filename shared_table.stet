// A process table for tasks that each play a thread. Here a wait blocks the task itself, so there's
// no scheduler to write. The methods do what those of the same name in proctable.Table do.

pub module

import tasks
import ./proctable { Capacity, Exit, Process, Refusal, State, Status, Table, Target, Thread }

// There's a waiter for each thread's number.
pub port type SharedTable { table: Table, waiters: List<Waiter> }

type Waiter {
  wakeup: tasks.Notify,
  // While a task is inside `wait`, this is its unit of work. A panic or a limit can stop that
  // without telling the table, so the wait only counts while the unit is running.
  unit: tasks.UnitId? = none,
}

// The task was canceled, or passed its deadline, before its wait had collected a child.
pub data Canceled {}

Canceled is Shown {
  fn text(self) -> Text { "the wait for a child was canceled" }
}

pub fn new(capacity: Capacity) -> SharedTable uses tasks {
  waiters = List.filled_by(capacity + 1, _ => Waiter { wakeup: tasks.Notify.new() })
  SharedTable { table: Table.new(capacity), waiters }
}

// Blocks until the target has exited, and collects it. Fails with :no_such_thread if the thread is
// ended meanwhile, and with :no_such_child if nothing is left to wait for. A wait that fails has
// collected nothing.
pub fn wait(table: port SharedTable, thread: Thread, target: Target) -> Exit
    fails Refusal | Canceled uses tasks {
  wakeup = table.begin_wait(thread)

  // A canceled task's result may be dropped, so it mustn't collect, even if it was woken first.
  // wait_for_item sees to that, and wait_until wouldn't.
  outcome = wakeup.wait_for_item(() => table.collect_or_block(thread, target)) catch refusal {
    table.end_wait(thread)
    fail refusal
  }

  table.end_wait(thread)
  :ok(exit) = outcome else fail Canceled {}
  exit
}

pub fn SharedTable.first_process(self) -> Process { @table.first_process() }

pub fn SharedTable.spawn(edit self, parent: Process) -> Process fails Refusal {
  @table.spawn(parent)
}

pub fn SharedTable.spawn_thread(edit self, process: Process) -> Thread fails Refusal {
  @table.spawn_thread(process)
}

pub fn SharedTable.exit(edit self, process: Process, status: Status) fails Refusal uses tasks {
  threads = @table.threads(process)
  @table.exit(process, status)
  for thread in threads { @dismiss_waiter(thread) }
  @wake_tasks()
}

pub fn SharedTable.exit_thread(edit self, thread: Thread, status: Status) fails Refusal uses tasks {
  @table.exit_thread(thread, status)
  @dismiss_waiter(thread)
  @wake_tasks()
}

pub fn SharedTable.set_volunteer(edit self, process: Process, is_volunteer: Bool) fails Refusal {
  @table.set_volunteer(process, is_volunteer)
}

pub fn SharedTable.try_wait(edit self, parent: Process, target: Target) -> Exit? fails Refusal {
  @table.try_wait(parent, target)
}

pub fn SharedTable.size(self) -> Size { @table.size }

pub fn SharedTable.state(self, process: Process) -> State? { @table.state(process) }

pub fn SharedTable.find(self, number: Int) -> Process? { @table.find(number) }

pub fn SharedTable.parent(self, process: Process) -> Process? { @table.parent(process) }

pub fn SharedTable.children(self, parent: Process) -> List<Process> { @table.children(parent) }

// A thread is blocked for as long as a task is inside `wait` for it, even once that's been woken.
pub fn SharedTable.is_blocked(self, thread: Thread) -> Bool uses tasks {
  @table.process_of(thread) is not none
    and @waiters[thread.number].unit is some(unit)
    and not unit.has_ended()
}

// Keeps other tasks from waiting for this thread until end_wait. Returns what the caller sleeps on.
internal fn SharedTable.begin_wait(edit self, thread: Thread) -> tasks.Notify fails Refusal
    uses tasks {
  if @table.process_of(thread) is none { fail :no_such_thread }
  if @is_blocked(thread) { fail :already_blocked }

  // A task that was stopped may have left its wait behind.
  _ = @table.cancel_wait(thread)
  @waiters[thread.number].unit = tasks.current_unit()
  @waiters[thread.number].wakeup
}

internal fn SharedTable.collect_or_block(edit self, thread: Thread, target: Target) -> Exit?
    fails Refusal {
  // A Notify may wake a task that it wasn't meant for.
  if @table.is_blocked(thread) { return none }
  if @table.wait(thread, target) is :collected(exit) { exit } else { none }
}

internal fn SharedTable.end_wait(edit self, thread: Thread) {
  // If the thread has ended, its number's waiter may be a newer thread's by now.
  if @table.process_of(thread) is none { return }
  _ = @table.cancel_wait(thread)
  @waiters[thread.number].unit = none
}

// Wakes the task of a thread that has ended, and leaves its waiter free for the next thread.
fn SharedTable.dismiss_waiter(edit self, thread: Thread) uses tasks {
  @waiters[thread.number].unit = none
  @waiters[thread.number].wakeup.wake_all()
}

fn SharedTable.wake_tasks(edit self) uses tasks {
  while @table.next_woken() is some(thread) { @waiters[thread.number].wakeup.wake_all() }
}
