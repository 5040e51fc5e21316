// Examples of which blocked threads the scheduler is given, and in what order.
import proctable { Exit, Table }
import ./helpers { chain }

test "a blocked thread is woken by the child that it waits for, and by no other" {
  var table = Table.new(3)
  first = table.first_process()
  thread = first.main_thread()
  child = table.spawn(first)
  other = table.spawn(first)
  expect table.wait(thread, :child(child)) == :blocked
  expect table.wait(thread, :any_child) fails :already_blocked

  table.exit(other, 1)
  expect table.next_woken() is none and table.is_blocked(thread)
  table.exit(child, 2)
  expect table.next_woken() == thread and table.next_woken() is none
  expect table.wait(thread, :child(child)) == :collected(Exit { child, status: 2 })
}

test "two threads are woken for one child, and only one collects it" {
  var table = Table.new(3)
  first = table.first_process()
  helper = table.spawn_thread(first)
  child = table.spawn(first)
  expect table.wait(helper, :any_child) == :blocked
  expect table.wait(first.main_thread(), :child(child)) == :blocked
  table.exit(child, 5)
  expect table.next_woken() == first.main_thread() and table.next_woken() == helper
  expect table.wait(first.main_thread(), :child(child)) == :collected(Exit { child, status: 5 })
  expect table.wait(helper, :any_child) fails :no_such_child
}

test "adopting a zombie wakes the adopter" {
  var (table, line) = chain(4)
  expect table.wait(line[0].main_thread(), :any_child) == :blocked
  table.exit(line[3], 3)
  expect table.next_woken() is none
  table.exit(line[2], 2)
  expect table.next_woken() == line[0].main_thread()
  expect table.try_wait(line[0], :any_child) == Exit { child: line[3], status: 3 }
}

test "no status is lost when its waiter is killed after the wake" {
  var (table, line) = chain(3)
  expect table.wait(line[1].main_thread(), :any_child) == :blocked
  table.exit(line[2], 2)
  table.exit(line[1], 1)
  expect table.next_woken() is none
  expect table.try_wait(line[0], :child(line[2])) == Exit { child: line[2], status: 2 }
}

test "a canceled wait isn't woken" {
  var (table, line) = chain(2)
  thread = line[0].main_thread()
  expect table.wait(thread, :any_child) == :blocked
  expect table.cancel_wait(thread) and not table.cancel_wait(thread)
  table.exit(line[1], 0)
  expect table.next_woken() is none and table.state(line[1]) == :zombie
}
