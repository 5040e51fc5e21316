// A process table for tasks that each play a thread. Here a wait blocks the task itself, so there's
// no scheduler to write. The methods do what those of the same name in proctable.Table do.

pub module

import tasks
import ./proctable {
  Capacity, Exit, Group, Process, Refusal, Report, State, Status, Table, Target, Thread,
}

// There's a waiter for each thread's number.
//
// Between calls, the table has no woken thread in line. Each method that can put one there has to
// empty the line before it returns, by wake_answered_tasks or wake_after_continue.
pub port type SharedTable { table: Table, waiters: List<Waiter>, last_turn: Int = 0 }

type Waiter {
  wakeup: tasks.Notify,
  // While a task is inside `wait`, this is its unit of work. A panic or a limit can end that
  // without telling the table, so the wait only counts while the unit is running.
  unit: tasks.UnitId? = none,
  // Waits are numbered in the order that the table wakes them. One that hasn't been woken is last.
  turn: Int = no_turn,
}

const no_turn = Int.max_value()

// Whether a task is inside `wait` for this waiter's thread.
fn Waiter.has_task(self) -> Bool uses tasks { @unit is some(unit) and not unit.has_ended() }

// The task was canceled, or passed its deadline, before its wait had taken an answer.
pub data Canceled {}

Canceled is Shown {
  fn text(self) -> Text { "the wait for a child was canceled" }
}

pub fn new(capacity: Capacity) -> SharedTable uses tasks {
  waiters = List.filled_by(capacity + 1, _ => Waiter { wakeup: tasks.Notify.new() })
  SharedTable { table: Table.new(capacity), waiters }
}

// Blocks until the target has exited, and collects it. Fails with :no_such_thread if the thread is
// ended meanwhile, and with :no_such_child if nothing is left to wait for. If its process is
// stopped meanwhile, it sleeps on until that's continued. A wait that fails has collected nothing.
//
// Careful: if a limit or a panic ends the task just after any kind of wait has taken an answer,
// that answer is lost. If none may be, collect and record it outside any limit, as README.md shows.
pub fn wait(table: port SharedTable, thread: Thread, target: Target) -> Exit
    fails Refusal | Canceled uses tasks {
  wait_for_answer(table, thread, () => table.collect_or_block(thread, target))
}

// Like wait, but a stop that hasn't been reported answers it too.
pub fn wait_with_stops(table: port SharedTable, thread: Thread, target: Target) -> Report
    fails Refusal | Canceled uses tasks {
  wait_for_answer(table, thread, () => table.report_or_block(thread, target))
}

fn wait_for_answer<T: Owned>(
  table: port SharedTable,
  thread: Thread,
  attempt: fn() -> T? fails Refusal,
) -> T fails Refusal | Canceled {
  wakeup = table.begin_wait(thread)

  // A canceled task's result may be dropped, so it mustn't collect, even if it was woken first.
  // wait_for_item sees to that, and wait_until wouldn't.
  outcome = wakeup.wait_for_item(attempt) catch refusal {
    table.end_wait(thread)
    fail refusal
  }

  table.end_wait(thread)
  :ok(answer) = take outcome else fail Canceled {}
  answer
}

pub fn SharedTable.first_process(self) -> Process { @table.first_process() }

pub fn SharedTable.spawn(edit self, parent: Process) -> Process fails Refusal {
  @table.spawn(parent)
}

pub fn SharedTable.spawn_thread(edit self, process: Process) -> Thread fails Refusal {
  @table.spawn_thread(process)
}

pub fn SharedTable.exit(edit self, process: Process, status: Status) fails Refusal uses tasks {
  threads = @table.threads(process)
  @table.exit(process, status)
  for thread in threads { @dismiss_waiter(thread) }
  @wake_answered_tasks()
}

pub fn SharedTable.exit_thread(edit self, thread: Thread, status: Status) fails Refusal uses tasks {
  @table.exit_thread(thread, status)
  @dismiss_waiter(thread)
  @wake_answered_tasks()
}

pub fn SharedTable.set_volunteer(edit self, process: Process, is_volunteer: Bool) fails Refusal {
  @table.set_volunteer(process, is_volunteer)
}

pub fn SharedTable.hand_over(edit self, process: Process, new_parent: Process) fails Refusal
    uses tasks {
  @table.hand_over(process, new_parent)
  @wake_answered_tasks()
}

// As with `wait`, an answer is lost if a limit or a panic ends the task before it has used that.
pub fn SharedTable.try_wait(edit self, parent: Process, target: Target) -> Exit? fails Refusal {
  @table.try_wait(parent, target)
}

pub fn SharedTable.try_wait_with_stops(edit self, parent: Process, target: Target) -> Report?
    fails Refusal {
  @table.try_wait_with_stops(parent, target)
}

pub fn SharedTable.join_group(edit self, process: Process, group: Group) fails Refusal uses tasks {
  @table.join_group(process, group)
  @wake_answered_tasks()
}

pub fn SharedTable.found_group(edit self, process: Process) -> Group fails Refusal uses tasks {
  group = @table.found_group(process)
  @wake_answered_tasks()
  group
}

pub fn SharedTable.end_group(edit self, group: Group, status: Status) fails Refusal uses tasks {
  threads = @table.members(group).flat_map(member => @table.threads(member))
  @table.end_group(group, status)
  for thread in threads { @dismiss_waiter(thread) }
  @wake_answered_tasks()
}

pub fn SharedTable.stop(edit self, process: Process) fails Refusal uses tasks {
  @table.stop(process)
  @wake_answered_tasks()
}

pub fn SharedTable.stop_group(edit self, group: Group) fails Refusal uses tasks {
  @table.stop_group(group)
  @wake_answered_tasks()
}

pub fn SharedTable.resume(edit self, process: Process) fails Refusal uses tasks {
  was_stopped = @table.is_stopped(process)
  @table.resume(process)
  if was_stopped { @wake_after_continue(process) }
}

// This goes member by member, so that all of one's tasks are woken before the next one's, and the
// line never has the threads of two processes when wake_after_continue empties it.
pub fn SharedTable.resume_group(edit self, group: Group) fails Refusal uses tasks {
  members = @table.members(group)
  if members.is_empty() { fail :no_such_group }
  for member in members {
    if @table.is_stopped(member) { @resume(member) }
  }
}

pub fn SharedTable.capacity(self) -> Int { @table.capacity() }

pub fn SharedTable.size(self) -> Size { @table.size }

pub fn SharedTable.state(self, process: Process) -> State? { @table.state(process) }

pub fn SharedTable.find(self, number: Int) -> Process? { @table.find(number) }

pub fn SharedTable.parent(self, process: Process) -> Process? { @table.parent(process) }

pub fn SharedTable.is_volunteer(self, process: Process) -> Bool { @table.is_volunteer(process) }

pub fn SharedTable.children(self, parent: Process) -> List<Process> { @table.children(parent) }

pub fn SharedTable.zombies(self, parent: Process) -> List<Process> { @table.zombies(parent) }

pub fn SharedTable.find_thread(self, number: Int) -> Thread? { @table.find_thread(number) }

pub fn SharedTable.process_of(self, thread: Thread) -> Process? { @table.process_of(thread) }

pub fn SharedTable.threads(self, process: Process) -> List<Thread> { @table.threads(process) }

pub fn SharedTable.group_of(self, process: Process) -> Group? { @table.group_of(process) }

pub fn SharedTable.find_group(self, number: Int) -> Group? { @table.find_group(number) }

pub fn SharedTable.members(self, group: Group) -> List<Process> { @table.members(group) }

pub fn SharedTable.is_stopped(self, process: Process) -> Bool { @table.is_stopped(process) }

// A thread is blocked for as long as a task is inside a wait for it, even once that's been woken.
pub fn SharedTable.is_blocked(self, thread: Thread) -> Bool uses tasks {
  @table.process_of(thread) is not none and @waiters[thread.number].has_task()
}

// Keeps other tasks from waiting for this thread until end_wait. Returns what the caller sleeps on.
internal fn SharedTable.begin_wait(edit self, thread: Thread) -> tasks.Notify fails Refusal
    uses tasks {
  process = @table.process_of(thread) else fail :no_such_thread
  if @table.is_stopped(process) { fail :stopped }
  if @is_blocked(thread) { fail :already_blocked }

  // A task that a panic or a limit ended may have left its wait behind.
  _ = @table.cancel_wait(thread)
  @waiters[thread.number].unit = tasks.current_unit()
  @waiters[thread.number].turn = no_turn
  @waiters[thread.number].wakeup
}

internal fn SharedTable.collect_or_block(edit self, thread: Thread, target: Target) -> Exit?
    fails Refusal {
  if @has_to_sleep_on(thread) { return none }
  if @table.wait(thread, target) is :collected(exit) { exit } else { none }
}

internal fn SharedTable.report_or_block(edit self, thread: Thread, target: Target) -> Report?
    fails Refusal {
  if @has_to_sleep_on(thread) { return none }
  @table.wait_with_stops(thread, target)
}

// A Notify may wake a task that it wasn't meant for, and a process may be stopped between its task
// being woken and getting to run.
fn SharedTable.has_to_sleep_on(self, thread: Thread) -> Bool {
  @table.is_blocked(thread)
    or (@table.process_of(thread) is some(process) and @table.is_stopped(process))
}

internal fn SharedTable.end_wait(edit self, thread: Thread) {
  // If the thread has ended, its number's waiter may be a newer thread's by now.
  if @table.process_of(thread) is none { return }
  _ = @table.cancel_wait(thread)
  @waiters[thread.number].unit = none
}

// Wakes the task of a thread that has ended, and leaves its waiter free for the next thread.
fn SharedTable.dismiss_waiter(edit self, thread: Thread) uses tasks {
  @waiters[thread.number].unit = none
  @waiters[thread.number].wakeup.wake_all()
}

// Empties the table's line, and wakes the task of each thread that was in it.
fn SharedTable.wake_answered_tasks(edit self) uses tasks {
  while @table.next_woken() is some(thread) {
    @give_turn(thread)
    @waiters[thread.number].wakeup.wake_all()
  }
}

// Call this once a stopped process has been continued. It wakes each task whose thread isn't asleep
// in the table, since next_woken won't return that. The stop may have come just after the task was
// woken, or before it had first looked for an answer.
fn SharedTable.wake_after_continue(edit self, process: Process) uses tasks {
  // The line was empty before the continue, which only added this process's held threads. So no
  // other process loses a wake here, and these are woken below, after any with an earlier turn.
  while @table.next_woken() is some(thread) { @give_turn(thread) }

  var due = List<(Int, tasks.Notify)>()
  for thread in @table.threads(process) {
    waiter = @waiters[thread.number]
    if not @table.is_blocked(thread) and waiter.has_task() {
      due.push((waiter.turn, waiter.wakeup))
    }
  }

  due.sort_by_int(((turn, _)) => turn)
  for (_, wakeup) in due { wakeup.wake_all() }
}

fn SharedTable.give_turn(edit self, thread: Thread) {
  @last_turn += 1
  @waiters[thread.number].turn = @last_turn
}
