// Fills a table in several shapes, checks every answer, and prints the time for each entry. A step
// that scanned the table would take hours at this size. The argument, if any, is the capacity.
import proctable { Capacity, Exit, Process, Status, Table }
import random

// This is the most process numbers that Linux allows.
const default_capacity = 1 << 22

fn check(holds: Bool, what: Str) {
  if not holds { panic("expected that {what}") }
}

// Every child exits with a status that's made from its number, so that a mix-up shows.
fn status_of(process: Process) -> Status { i32.wrap(process.number) }

fn collect_all(edit table: Table, parent: Process, count: Int) {
  for _ in 0..count {
    exit = table.try_wait(parent, :any_child) else panic("a zombie is missing")
    check(exit.status == status_of(exit.child), "each child has its own status")
  }
}

fn spawn_children(edit table: Table, parent: Process) -> List<Process> {
  List.filled_by(table.capacity() - table.size, _ => table.spawn(parent))
}

fn turnover(edit table: Table) {
  first = table.first_process()
  for _ in 1..table.capacity() {
    child = table.spawn(first)
    check(table.wait(first.main_thread(), :any_child) == :blocked, "the parent blocks")
    table.exit(child, status_of(child))
    check(table.next_woken() == first.main_thread(), "the parent is woken")
    collect_all(edit table, first, 1)
  }
}

fn orphans(edit table: Table) {
  first = table.first_process()
  parent = table.spawn(first)
  children = spawn_children(edit table, parent)
  table.exit(parent, status_of(parent))
  for child in children { table.exit(child, status_of(child)) }
  collect_all(edit table, first, children.size + 1)
}

fn threads(edit table: Table) {
  first = table.first_process()
  process = table.spawn(first)
  child = table.spawn(process)
  while table.size < table.capacity() {
    check(table.wait(table.spawn_thread(process), :child(child)) == :blocked, "each thread blocks")
  }

  table.exit(child, status_of(child))
  table.exit(process, status_of(process))
  check(table.next_woken() is none, "a thread that has ended isn't woken")
  collect_all(edit table, first, 2)
}

fn shuffled(edit table: Table) {
  first = table.first_process()
  var children = spawn_children(edit table, first), rng = random.new(1)
  rng.shuffle(edit children)
  for child in children { table.exit(child, status_of(child)) }
  rng.shuffle(edit children)
  for child in children {
    exit = Exit { child, status: status_of(child) }
    check(table.try_wait(first, :child(child)) == exit, "the named child is collected")
  }
}

// Each exit leaves an orphan whose adopter is at the far end of the chain.
fn deep_chain(edit table: Table) {
  var line: List<Process> = [table.first_process()]
  for i in 1..table.capacity() { line.push(table.spawn(line[i - 1])) }
  table.set_volunteer(line[1], true)
  for process in reverse line[2..] { table.exit(process, status_of(process)) }
  collect_all(edit table, line[1], line.size - 2)
  table.exit(line[1], status_of(line[1]))
  collect_all(edit table, line[0], 1)
}

// Every call is on a job of one process, in a table that's full of others.
fn small_jobs(edit table: Table) {
  first = table.first_process()
  shell = table.spawn(first)
  var job = table.spawn(shell)
  others = spawn_children(edit table, first)
  for _ in others {
    group = table.found_group(job)
    check(table.wait_with_stops(shell.main_thread(), :group(group)) is none, "the shell blocks")
    table.stop_group(group)
    check(table.next_woken() == shell.main_thread(), "the shell is woken")
    check(table.try_wait_with_stops(shell, :group(group)) is some(:stopped(_)), "the job stopped")
    table.resume_group(group)
    table.end_group(group, 130)
    check(table.try_wait(shell, :group(group)) == Exit { child: job, status: 130 }, "the job ended")
    job = table.spawn(shell)
  }

  for process in others + [job, shell] { table.exit(process, status_of(process)) }
  collect_all(edit table, first, others.size + 2)
}

// Each member waits for the next, so each has a thread to wake and hold, and leaves an orphan.
fn one_large_job(edit table: Table) {
  first = table.first_process()
  var line: List<Process> = [table.spawn(first)]
  group = table.found_group(line[0])
  while table.size < table.capacity() {
    parent = line[line.size - 1]
    line.push(table.spawn(parent))
    check(table.wait_with_stops(parent.main_thread(), :group(group)) is none, "each member blocks")
  }

  table.stop_group(group)
  check(table.next_woken() is none, "no thread of a stopped process is woken")
  table.resume_group(group)
  for process in line[..line.size - 1] {
    check(table.next_woken() == process.main_thread(), "each thread is woken in its turn")
  }

  table.end_group(group, 130)
  for child in line {
    check(table.try_wait(first, :group(group)) == Exit { child, status: 130 }, "each member ended")
  }
}

// Half of the table is one job, and half is threads of its parent that wait for another.
fn busy_parent(edit table: Table) {
  first = table.first_process()
  shell = table.spawn(first)
  (other, leader) = (table.spawn(shell), table.spawn(shell))
  (other_job, job) = (table.found_group(other), table.found_group(leader))
  for _ in 0..(table.capacity() - table.size) / 2 { table.join_group(table.spawn(shell), job) }
  while table.size < table.capacity() {
    check(
      table.wait(table.spawn_thread(shell), :group(other_job)) == :blocked,
      "each thread blocks",
    )
  }

  table.stop_group(job)
  table.end_group(job, 130)
  check(table.next_woken() is none, "no wait for the other job is woken")
  for child in table.members(job) {
    check(table.try_wait(shell, :group(job)) == Exit { child, status: 130 }, "each member ended")
  }

  for process in [other, shell] { table.exit(process, status_of(process)) }
  collect_all(edit table, first, 2)
}

// Every other worker is a zombie by the time that it's handed over.
fn replaced_supervisor(edit table: Table) {
  first = table.first_process()
  (retiring, replacement) = (table.spawn(first), table.spawn(first))
  workers = spawn_children(edit table, retiring)
  for at, worker in workers {
    if at % 2 == 0 { table.exit(worker, status_of(worker)) }
    table.hand_over(worker, replacement)
    if at % 2 == 1 { table.exit(worker, status_of(worker)) }
  }

  collect_all(edit table, replacement, workers.size)
  for process in [retiring, replacement] { table.exit(process, status_of(process)) }
  collect_all(edit table, first, 2)
}

// A chain is built by hand-overs, and then all of it is handed to and fro.
fn handed_chain(edit table: Table) {
  first = table.first_process()
  volunteer = table.spawn(first)
  table.set_volunteer(volunteer, true)
  line = spawn_children(edit table, first)
  for i in 1..line.size { table.hand_over(line[i], line[i - 1]) }
  table.hand_over(line[0], line[line.size - 1]) catch :own_ancestor {}
  check(table.parent(line[0]) == first, "the chain doesn't become a cycle")
  for _ in line {
    table.hand_over(line[0], first)
    table.hand_over(line[0], volunteer)
  }

  for process in reverse line { table.exit(process, status_of(process)) }
  collect_all(edit table, volunteer, line.size)
  table.exit(volunteer, status_of(volunteer))
  collect_all(edit table, first, 1)
}

fn time<E>(name: Str, capacity: Capacity, work: fn(edit Table) fails E) fails E {
  var table = Table.new(capacity)
  start = Clock.monotonic()
  work(edit table)
  nanoseconds = (Clock.monotonic() - start).micros() * 1000 / capacity
  check(table.size == 1, "every entry is freed")
  Console.print("{"{nanoseconds}".pad_start(5)} ns  {name}")
}

fn main() -> u8 {
  wanted = if Env.args() is [argument] { argument.to_int() else 0 } else { default_capacity }
  capacity = Capacity.of(wanted) else 1
  if capacity < 4 {
    Log.line("the capacity has to be a number from 4 to 2^32 - 1")
    return 2
  }

  time(
    "spawn, block, exit, wake and collect one child",
    capacity,
    (edit table) => turnover(edit table),
  )
  time("orphan a full table, and collect it", capacity, (edit table) => orphans(edit table))
  time(
    "block a full table of threads, and kill them",
    capacity,
    (edit table) => threads(edit table),
  )
  time(
    "end and collect a full table in random order",
    capacity,
    (edit table) => shuffled(edit table),
  )
  time("end a chain from the bottom up", capacity, (edit table) => deep_chain(edit table))
  time(
    "stop, continue and end a job beside a full table",
    capacity,
    (edit table) => small_jobs(edit table),
  )
  time(
    "stop, continue and end a job that fills the table",
    capacity,
    (edit table) => one_large_job(edit table),
  )
  time(
    "stop and end a job whose parent has many waiters",
    capacity,
    (edit table) => busy_parent(edit table),
  )
  time(
    "hand a full table of workers to a new supervisor",
    capacity,
    (edit table) => replaced_supervisor(edit table),
  )
  time(
    "build a chain by hand-overs, and move it",
    capacity,
    (edit table) => handed_chain(edit table),
  )
  0
}
