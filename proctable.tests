test "a zombie keeps its status until its parent collects it, once" {
  var table = Table.new(4)
  first = table.first_process()
  child = table.spawn(first)
  expect table.try_wait(first, :child(child)) is none and table.try_wait(first, :any_child) is none

  table.exit(child, -7)
  expect table.state(child) == :zombie and table.zombies(first) == [child]
  expect table.exit(child, 0) fails :has_exited
  expect table.spawn(child) fails :has_exited

  expect table.try_wait(first, :child(child)) == Exit { child, status: -7 }
  expect table.state(child) is none and table.size == 1
  expect table.try_wait(first, :child(child)) fails :no_such_child
  expect table.try_wait(first, :any_child) fails :no_such_child
}

test "only the parent can collect a child" {
  var table = Table.new(4)
  first = table.first_process()
  parent = table.spawn(first)
  sibling = table.spawn(first)
  child = table.spawn(parent)
  table.exit(child, 1)
  expect table.try_wait(each(first, sibling), :child(child)) fails :no_such_child
  expect table.try_wait(parent, :child(parent)) fails :no_such_child
  expect table.try_wait(parent, :child(child)) == Exit { child, status: 1 }
}

test "any child means the one that exited first" {
  var table = Table.new(4)
  first = table.first_process()
  older = table.spawn(first)
  younger = table.spawn(first)
  table.exit(younger, 2)
  table.exit(older, 1)
  expect table.try_wait(first, :any_child) == Exit { child: younger, status: 2 }
  expect table.try_wait(first, :any_child) == Exit { child: older, status: 1 }
}

test "an old handle doesn't reach the process that reuses its number" {
  var table = Table.new(2)
  first = table.first_process()
  earlier = table.spawn(first)
  table.exit(earlier, 0)
  _ = table.try_wait(first, :any_child)
  later = table.spawn(first)
  expect later.number == earlier.number and table.find(later.number) == later

  expect table.exit(earlier, 9) fails :no_such_process
  expect table.spawn(earlier) fails :no_such_process
  expect table.state(later) == :living and table.parent(earlier) is none
  table.exit(later, 1)
  expect table.try_wait(first, :child(earlier)) fails :no_such_child
}

test "a zombie takes up an entry until it's collected" {
  var table = Table.new(2)
  first = table.first_process()
  table.exit(table.spawn(first), 0)
  expect table.spawn(first) fails :full
  _ = table.try_wait(first, :any_child)
  expect table.spawn(first).number == 2 and table.capacity() == 2
}

test "the smallest table holds just the first process, which can't exit" {
  var table = Table.new(1)
  first = table.first_process()
  expect first.number == 1 and table.parent(first) is none
  expect table.spawn(first) fails :full
  expect table.exit(first, 0) fails :first_process
  expect table.find(each(Int.min_value(), -1, 0, 2, 1 << 32, Int.max_value())) is none
}

test "the first process's refusal has one text, whichever call it was" {
  var table = Table.new(1)
  first = table.first_process()
  group = table.found_group(first)
  text = "that can't be done to the first process"
  expect table.exit(first, 0) fails refusal and "{refusal}" == text
  expect table.exit_thread(first.main_thread(), 0) fails refusal and "{refusal}" == text
  expect table.stop(first) fails refusal and "{refusal}" == text
  expect table.end_group(group, 0) fails refusal and "{refusal}" == text
  expect table.stop_group(group) fails refusal and "{refusal}" == text
}

test "the first process adopts orphans, including zombies" {
  var table = Table.new(5)
  first = table.first_process()
  grandparent = table.spawn(first)
  parent = table.spawn(grandparent)
  living = table.spawn(parent)
  finished = table.spawn(parent)
  table.exit(finished, 3)
  table.exit(parent, 0)
  expect table.parent(living) == first and table.children(first) == [grandparent, living]
  expect table.try_wait(parent, :child(finished)) fails :has_exited
  expect table.try_wait(first, :any_child) == Exit { child: finished, status: 3 }
}

// Returns a table with a chain of processes, from the first process down.
fn chain(length: Capacity) -> (Table, List<Process>) {
  var table = Table.new(length)
  var line: List<Process> = [table.first_process()]
  for i in 1..length { line.push(table.spawn(line[i - 1])) }
  (table, line)
}

test "an orphan goes to the nearest volunteer above its parent" {
  var (table, line) = chain(6)
  for i in [1, 2, 4, 5] { table.set_volunteer(line[i], true) }
  table.exit(line[4], 0)
  expect table.parent(line[5]) == line[2]

  // The adopter's own exit passes its orphans on.
  table.exit(line[2], 0)
  expect table.children(line[1]) == [line[3], line[5]] and not table.is_volunteer(line[2])
}

test "a volunteer that withdraws keeps those it has adopted, and gets no more" {
  var (table, line) = chain(5)
  table.set_volunteer(line[1], true)
  table.exit(line[2], 0)
  table.set_volunteer(line[1], false)
  table.exit(line[3], 0)
  expect table.parent(line[3]) == line[1] and table.parent(line[4]) == line[0]
}

test "an ancestor that an adoption skipped is no longer an ancestor" {
  var (table, line) = chain(5)
  table.exit(line[2], 0)
  table.set_volunteer(line[1], true)
  table.exit(line[3], 0)
  expect table.parent(line[4]) == line[0]
}

test "a volunteer's offer passes to neither its child nor the next holder of its number" {
  var table = Table.new(4)
  first = table.first_process()
  volunteer = table.spawn(first)
  table.set_volunteer(volunteer, true)
  expect table.is_volunteer(volunteer) and not table.is_volunteer(table.spawn(volunteer))
  table.exit(volunteer, 0)
  _ = table.try_wait(first, :child(volunteer))
  later = table.spawn(first)
  expect later.number == volunteer.number and not table.is_volunteer(later)
}

test "a process lives until its last thread ends, and takes that one's status" {
  var table = Table.new(4)
  first = table.first_process()
  process = table.spawn(first)
  helper = table.spawn_thread(process)
  child = table.spawn(process)
  expect table.threads(process) == [process.main_thread(), helper]

  table.exit_thread(process.main_thread(), 1)
  expect table.exit_thread(process.main_thread(), 1) fails :no_such_thread
  expect table.state(process) == :living and table.parent(child) == process

  table.exit_thread(helper, 2)
  expect table.try_wait(first, :any_child) == Exit { child: process, status: 2 }
}

test "an exit frees every thread's entry, and their handles don't reach the next holders" {
  var table = Table.new(3)
  first = table.first_process()
  process = table.spawn(first)
  helper = table.spawn_thread(process)
  expect table.spawn_thread(process) fails :full
  expect table.find(helper.number) is none and table.find_thread(helper.number) == helper

  table.exit(process, 0)
  later = table.spawn(first)
  expect later.number == helper.number
  expect table.exit_thread(helper, 0) fails :no_such_thread
  expect table.threads(later) == [later.main_thread()] and table.threads(process) == []
}

test "the first process keeps its last thread, and a thread isn't a child" {
  var table = Table.new(2)
  first = table.first_process()
  helper = table.spawn_thread(first)
  expect table.try_wait(first, :any_child) fails :no_such_child
  table.exit_thread(first.main_thread(), 0)
  expect table.exit_thread(helper, 0) fails :first_process
  expect table.threads(first) == [helper]
}

test "a blocked thread is woken by the child that it waits for, and by no other" {
  var table = Table.new(3)
  first = table.first_process()
  thread = first.main_thread()
  child = table.spawn(first)
  other = table.spawn(first)
  expect table.wait(thread, :child(child)) == :blocked
  expect table.wait(thread, :any_child) fails :already_blocked

  table.exit(other, 1)
  expect table.next_woken() is none and table.is_blocked(thread)
  table.exit(child, 2)
  expect table.next_woken() == thread and table.next_woken() is none
  expect table.wait(thread, :child(child)) == :collected(Exit { child, status: 2 })
}

test "two threads are woken for one child, and only one collects it" {
  var table = Table.new(3)
  first = table.first_process()
  helper = table.spawn_thread(first)
  child = table.spawn(first)
  expect table.wait(helper, :any_child) == :blocked
  expect table.wait(first.main_thread(), :child(child)) == :blocked
  table.exit(child, 5)
  expect table.next_woken() == first.main_thread() and table.next_woken() == helper
  expect table.wait(first.main_thread(), :child(child)) == :collected(Exit { child, status: 5 })
  expect table.wait(helper, :any_child) fails :no_such_child
}

test "adopting a zombie wakes the adopter" {
  var (table, line) = chain(4)
  expect table.wait(line[0].main_thread(), :any_child) == :blocked
  table.exit(line[3], 3)
  expect table.next_woken() is none
  table.exit(line[2], 2)
  expect table.next_woken() == line[0].main_thread()
  expect table.try_wait(line[0], :any_child) == Exit { child: line[3], status: 3 }
}

test "no status is lost when its waiter is killed after the wake" {
  var (table, line) = chain(3)
  expect table.wait(line[1].main_thread(), :any_child) == :blocked
  table.exit(line[2], 2)
  table.exit(line[1], 1)
  expect table.next_woken() is none
  expect table.try_wait(line[0], :child(line[2])) == Exit { child: line[2], status: 2 }
}

test "a canceled wait isn't woken" {
  var (table, line) = chain(2)
  thread = line[0].main_thread()
  expect table.wait(thread, :any_child) == :blocked
  expect table.cancel_wait(thread) and not table.cancel_wait(thread)
  table.exit(line[1], 0)
  expect table.next_woken() is none and table.state(line[1]) == :zombie
}

test "an adopter that was found earlier isn't used once the volunteers have changed" {
  var (table, line) = chain(9)
  table.set_volunteer(line[1], true)
  table.exit(line[7], 0)
  expect table.parent(line[8]) == line[1]

  table.set_volunteer(line[3], true)
  table.exit(line[6], 0)
  expect table.parent(line[7]) == line[3]

  if each(true, false) { table.exit(line[3], 0) } else { table.set_volunteer(line[3], false) }
  table.exit(line[5], 0)
  expect table.parent(line[6]) == line[1]
}
