// A supervisor looks after a daemon that detaches from its launcher. This plays the scheduler too.
import proctable { Process, Table, Thread }

// Collects what it can for a thread, until it blocks or has no children left.
fn run_reaper(edit table: Table, thread: Thread) {
  name = "thread {thread.number}"
  loop {
    waited = table.wait(thread, :any_child) catch :no_such_child {
      Console.print("{name} has no children left")
      return
    }

    :collected(exit) = waited else {
      Console.print("{name} blocks")
      return
    }

    Console.print("{name} collects process {exit.child.number}, with status {exit.status}")
  }
}

fn run_woken(edit table: Table) {
  while table.next_woken() is some(thread) { run_reaper(edit table, thread) }
}

fn print_tree(table: Table, process: Process, depth: Int = 0) {
  max_depth 10

  mark = if table.is_volunteer(process) { " (volunteer)" } else { "" }
  Console.print("{"  ".repeat(depth + 1)}process {process.number}{mark}")
  for child in table.children(process) { print_tree(table, child, depth + 1) }
  for zombie in table.zombies(process) {
    Console.print("{"  ".repeat(depth + 2)}process {zombie.number} (zombie)")
  }
}

fn main() {
  var table = Table.new(8)
  first = table.first_process()
  supervisor = table.spawn(first)
  table.set_volunteer(supervisor, true)
  launcher = table.spawn(supervisor)
  daemon = table.spawn(launcher)
  reaper = table.spawn_thread(supervisor)
  Console.print("Supervisor 2 starts launcher 3, which starts daemon 4. Thread 5 reaps for 2.")
  print_tree(table, first)
  run_reaper(edit table, reaper)

  Console.print("\nThe launcher exits, and the supervisor adopts the daemon.")
  table.exit(launcher, 0)
  print_tree(table, first)
  run_woken(edit table)

  newcomer = table.spawn(first)
  Console.print(
    "\nA new process gets number {newcomer.number}. Someone tries to kill the launcher."
  )
  table.exit(launcher, 9) catch refusal { Console.print("refused: {refusal}") }
  print_tree(table, first)

  Console.print("\nThe daemon crashes.")
  table.exit(daemon, 139)
  run_woken(edit table)
}
