// What several files of tests share.
import proctable { Capacity, Process, Report, Table, Target, Thread }

// Returns a table with a chain of processes, from the first process down.
pub fn chain(length: Capacity) -> (Table, List<Process>) {
  var table = Table.new(length)
  var line: List<Process> = [table.first_process()]
  for i in 1..length { line.push(table.spawn(line[i - 1])) }
  (table, line)
}

// Makes either kind of non-blocking wait.
pub fn try_hear(edit table: Table, parent: Process, target: Target, hears_stops: Bool) -> Report? {
  if hears_stops { return table.try_wait_with_stops(parent, target) }
  :collected(try table.try_wait(parent, target))
}

// Makes either kind of blocking wait. Returns none if the thread is now blocked.
pub fn hear_or_block(
  edit table: Table,
  thread: Thread,
  target: Target,
  hears_stops: Bool,
) -> Report? {
  if hears_stops { return table.wait_with_stops(thread, target) }
  if table.wait(thread, target) is :collected(exit) { :collected(exit) } else { none }
}
