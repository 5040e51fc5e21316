// Examples of collecting, of numbers and handles, of threads and of refusals. The other features
// have a file each in tests/.

test "a zombie keeps its status until its parent collects it, once" {
  var table = Table.new(4)
  first = table.first_process()
  child = table.spawn(first)
  expect table.try_wait(first, :child(child)) is none and table.try_wait(first, :any_child) is none

  table.exit(child, -7)
  expect table.state(child) == :zombie and table.zombies(first) == [child]
  expect table.exit(child, 0) fails :has_exited
  expect table.spawn(child) fails :has_exited

  expect table.try_wait(first, :child(child)) == Exit { child, status: -7 }
  expect table.state(child) is none and table.size == 1
  expect table.try_wait(first, :child(child)) fails :no_such_child
  expect table.try_wait(first, :any_child) fails :no_such_child
}

test "only the parent can collect a child" {
  var table = Table.new(4)
  first = table.first_process()
  parent = table.spawn(first)
  sibling = table.spawn(first)
  child = table.spawn(parent)
  table.exit(child, 1)
  expect table.try_wait(each(first, sibling), :child(child)) fails :no_such_child
  expect table.try_wait(parent, :child(parent)) fails :no_such_child
  expect table.try_wait(parent, :child(child)) == Exit { child, status: 1 }
}

test "any child means the one that exited first" {
  var table = Table.new(4)
  first = table.first_process()
  older = table.spawn(first)
  younger = table.spawn(first)
  table.exit(younger, 2)
  table.exit(older, 1)
  expect table.try_wait(first, :any_child) == Exit { child: younger, status: 2 }
  expect table.try_wait(first, :any_child) == Exit { child: older, status: 1 }
}

test "an old handle doesn't reach the process that reuses its number" {
  var table = Table.new(2)
  first = table.first_process()
  earlier = table.spawn(first)
  table.exit(earlier, 0)
  _ = table.try_wait(first, :any_child)
  later = table.spawn(first)
  expect later.number == earlier.number and table.find(later.number) == later

  expect table.exit(earlier, 9) fails :no_such_process
  expect table.spawn(earlier) fails :no_such_process
  expect table.state(later) == :living and table.parent(earlier) is none
  table.exit(later, 1)
  expect table.try_wait(first, :child(earlier)) fails :no_such_child
}

test "the number that was freed last is reused first, and a process's is freed after its threads'" {
  var table = Table.new(8)
  first = table.first_process()
  p = table.spawn(first)
  expect [p.number, table.spawn_thread(p).number, table.spawn_thread(p).number] == [2, 3, 4]
  table.exit(p, -2147483648)
  expect table.try_wait(first, :child(p)) == Exit { child: p, status: -2147483648 }
  expect List.filled_by(4, _ => table.spawn(first).number) == [2, 4, 3, 5]
}

test "a zombie takes up an entry until it's collected" {
  var table = Table.new(2)
  first = table.first_process()
  table.exit(table.spawn(first), 0)
  expect table.spawn(first) fails :full
  _ = table.try_wait(first, :any_child)
  expect table.spawn(first).number == 2 and table.capacity() == 2
}

test "the smallest table holds just the first process, which can't exit" {
  var table = Table.new(1)
  first = table.first_process()
  expect first.number == 1 and table.parent(first) is none
  expect table.spawn(first) fails :full
  expect table.exit(first, 0) fails :first_process
  expect table.find(each(Int.min_value(), -1, 0, 2, 1 << 32, Int.max_value())) is none
}

test "a process lives until its last thread ends, and takes that one's status" {
  var table = Table.new(4)
  first = table.first_process()
  process = table.spawn(first)
  helper = table.spawn_thread(process)
  child = table.spawn(process)
  expect table.threads(process) == [process.main_thread(), helper]

  table.exit_thread(process.main_thread(), 1)
  expect table.exit_thread(process.main_thread(), 1) fails :no_such_thread
  expect table.state(process) == :living and table.parent(child) == process

  table.exit_thread(helper, 2)
  expect table.try_wait(first, :any_child) == Exit { child: process, status: 2 }
}

test "an exit frees every thread's entry, and their handles don't reach the next holders" {
  var table = Table.new(3)
  first = table.first_process()
  process = table.spawn(first)
  helper = table.spawn_thread(process)
  expect table.spawn_thread(process) fails :full
  expect table.find(helper.number) is none and table.find_thread(helper.number) == helper

  table.exit(process, 0)
  later = table.spawn(first)
  expect later.number == helper.number
  expect table.exit_thread(helper, 0) fails :no_such_thread
  expect table.threads(later) == [later.main_thread()] and table.threads(process) == []
}

test "the first process keeps its last thread, and a thread isn't a child" {
  var table = Table.new(2)
  first = table.first_process()
  helper = table.spawn_thread(first)
  expect table.try_wait(first, :any_child) fails :no_such_child
  table.exit_thread(first.main_thread(), 0)
  expect table.exit_thread(helper, 0) fails :first_process
  expect table.threads(first) == [helper]
}

test "the first process's refusal has one text, whichever call it was" {
  var table = Table.new(1)
  first = table.first_process()
  group = table.found_group(first)
  text = "that can't be done to the first process"
  expect table.exit(first, 0) fails refusal and "{refusal}" == text
  expect table.exit_thread(first.main_thread(), 0) fails refusal and "{refusal}" == text
  expect table.stop(first) fails refusal and "{refusal}" == text
  expect table.end_group(group, 0) fails refusal and "{refusal}" == text
  expect table.stop_group(group) fails refusal and "{refusal}" == text
}

test "each refusal has its text" {
  expect Refusal.all.map(refusal => "{refusal}") == [
    "the process table is full",
    "there is no such process",
    "there is no such thread",
    "the process has already exited",
    "that can't be done to the first process",
    "the process has no such child",
    "the thread is already blocked",
    "there is no such group",
    "the process is stopped",
    "the process would be its own ancestor",
  ]
}
