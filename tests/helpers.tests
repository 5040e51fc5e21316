// What several files of tests share.
import proctable { Capacity, Process, Table }

// Returns a table with a chain of processes, from the first process down.
pub fn chain(length: Capacity) -> (Table, List<Process>) {
  var table = Table.new(length)
  var line: List<Process> = [table.first_process()]
  for i in 1..length { line.push(table.spawn(line[i - 1])) }
  (table, line)
}
