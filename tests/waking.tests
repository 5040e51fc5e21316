// Examples of which blocked threads the scheduler is given, and in what order.
import proctable { Exit, Report, Table }
import ./helpers { chain }

test "a blocked thread is woken by the child that it waits for, and by no other" {
  var table = Table.new(3)
  first = table.first_process()
  thread = first.main_thread()
  child = table.spawn(first)
  other = table.spawn(first)
  expect table.wait(thread, :child(child)) == :blocked
  expect table.wait(thread, :any_child) fails :already_blocked

  table.exit(other, 1)
  expect table.next_woken() is none and table.is_blocked(thread)
  table.exit(child, 2)
  expect table.next_woken() == thread and table.next_woken() is none
  expect table.wait(thread, :child(child)) == :collected(Exit { child, status: 2 })
}

test "two threads are woken for one child, and only one collects it" {
  var table = Table.new(3)
  first = table.first_process()
  helper = table.spawn_thread(first)
  child = table.spawn(first)
  expect table.wait(helper, :any_child) == :blocked
  expect table.wait(first.main_thread(), :child(child)) == :blocked
  table.exit(child, 5)
  expect table.next_woken() == first.main_thread() and table.next_woken() == helper
  expect table.wait(first.main_thread(), :child(child)) == :collected(Exit { child, status: 5 })
  expect table.wait(helper, :any_child) fails :no_such_child
}

test "after a stop in a group, an exit there still wakes a thread that didn't ask for stops" {
  var table = Table.new(8)
  p = table.spawn(table.first_process())
  (a, b, t) = (table.spawn(p), table.spawn(p), table.spawn_thread(p))
  expect [p.number, a.number, b.number, t.number] == [2, 3, 4, 5]
  expect table.wait_with_stops(p.main_thread(), :any_child) is none
  expect table.wait(t, :any_child) == :blocked

  table.stop(a)
  expect table.next_woken() == p.main_thread() and table.next_woken() is none
  table.exit(b, 3)
  expect table.next_woken() == t and table.next_woken() is none
  expect table.wait(t, :any_child) == :collected(Exit { child: b, status: 3 })
  expect table.wait_with_stops(p.main_thread(), :any_child) == Report.stopped(a)
}

test "adopting a zombie wakes the adopter" {
  var (table, line) = chain(4)
  expect table.wait(line[0].main_thread(), :any_child) == :blocked
  table.exit(line[3], 3)
  expect table.next_woken() is none
  table.exit(line[2], 2)
  expect table.next_woken() == line[0].main_thread()
  expect table.try_wait(line[0], :any_child) == Exit { child: line[3], status: 3 }
}

test "no status is lost when its waiter is killed after the wake" {
  var (table, line) = chain(3)
  expect table.wait(line[1].main_thread(), :any_child) == :blocked
  table.exit(line[2], 2)
  table.exit(line[1], 1)
  expect table.next_woken() is none
  expect table.try_wait(line[0], :child(line[2])) == Exit { child: line[2], status: 2 }
}

test "a canceled wait isn't woken" {
  var (table, line) = chain(2)
  thread = line[0].main_thread()
  expect table.wait(thread, :any_child) == :blocked
  expect table.cancel_wait(thread) and not table.cancel_wait(thread)
  table.exit(line[1], 0)
  expect table.next_woken() is none and table.state(line[1]) == :zombie
}

test "a stopped process can't spawn or wait, and its woken thread is held until it's continued" {
  var table = Table.new(8)
  p = table.spawn(table.first_process())
  c = table.spawn(p)
  thread = p.main_thread()
  expect table.wait(thread, :child(c)) == :blocked
  if each(true, false) {
    table.stop(p)
    table.exit(c, 5)
  } else {
    table.exit(c, 5)
    table.stop(p)
  }

  expect table.next_woken() is none and table.is_blocked(thread)
  expect table.try_wait(p, :child(c)) fails :stopped
  expect table.spawn(p) fails :stopped
  expect table.spawn_thread(p) fails :stopped

  table.resume(p)
  expect table.next_woken() == thread and table.next_woken() is none
  expect table.wait(thread, :child(c)) == :collected(Exit { child: c, status: 5 })
}

test "a stopped process's woken threads let others by, and keep their own order" {
  var table = Table.new(8)
  first = table.first_process()
  parent = table.spawn(first)
  helper = table.spawn_thread(parent)
  (child, other) = (table.spawn(parent), table.spawn(first))
  expect table.wait(parent.main_thread(), :any_child) == :blocked
  expect table.wait(helper, :child(child)) == :blocked
  expect table.wait(first.main_thread(), :child(other)) == :blocked
  table.exit(child, 0)
  table.exit(other, 0)
  table.stop(parent)
  expect table.next_woken() == first.main_thread() and table.next_woken() is none
  table.resume(parent)
  expect table.next_woken() == helper and table.next_woken() == parent.main_thread()
}

test "a held thread goes to the back of the line" {
  var table = Table.new(8)
  first = table.first_process()
  (p, q) = (table.spawn(first), table.spawn(first))
  (a, b) = (table.spawn(p), table.spawn(q))
  expect [p, q, a, b].map(process => process.number) == [2, 3, 4, 5]
  expect table.wait(p.main_thread(), :any_child) == :blocked
  expect table.wait(q.main_thread(), :any_child) == :blocked
  table.exit(a, 0)
  table.stop(p)
  expect table.next_woken() is none

  table.exit(b, 0)
  table.resume(p)
  expect table.next_woken() == q.main_thread()
  expect table.next_woken() == p.main_thread() and table.next_woken() is none
}

test "a held thread goes to the front of the line if its process has another there" {
  var table = Table.new(8)
  first = table.first_process()
  (p, q) = (table.spawn(first), table.spawn(first))
  (a, c, t, b) = (table.spawn(p), table.spawn(p), table.spawn_thread(p), table.spawn(q))
  expect [p.number, q.number, a.number, c.number, t.number, b.number] == [2, 3, 4, 5, 6, 7]
  expect table.wait(p.main_thread(), :child(a)) == :blocked
  expect table.wait(t, :child(c)) == :blocked
  expect table.wait(q.main_thread(), :child(b)) == :blocked
  table.exit(a, 0)
  table.stop(p)
  expect table.next_woken() is none

  table.exit(b, 0)
  table.exit(c, 0)
  table.resume(p)
  expect table.next_woken() == p.main_thread() and table.next_woken() == q.main_thread()
  expect table.next_woken() == t and table.next_woken() is none
}

test "a held thread stays ahead of its process's others" {
  var table = Table.new(8)
  first = table.first_process()
  (p, other) = (table.spawn(first), table.spawn(first))
  (a, t) = (table.spawn(p), table.spawn_thread(p))
  expect table.wait(p.main_thread(), :any_child) == :blocked
  expect table.wait_with_stops(t, :child(a)) is none
  expect table.wait(first.main_thread(), :child(other)) == :blocked

  // T is held, and the main thread's turn doesn't come before the continue.
  table.stop(a)
  table.exit(other, 0)
  exits_early = each(false, true)
  if exits_early { table.exit(a, 7) }
  table.stop(p)
  expect table.next_woken() == first.main_thread()
  if not exits_early { table.exit(a, 7) }
  table.resume(p)

  expect table.next_woken() == t
  expect table.wait_with_stops(t, :child(a)) == Report.collected(Exit { child: a, status: 7 })
  expect table.next_woken() == p.main_thread() and table.next_woken() is none
}

test "a held thread whose wait is canceled doesn't go back in line, and its zombie stays" {
  var table = Table.new(8)
  p = table.spawn(table.first_process())
  a = table.spawn(p)
  expect (p.number, a.number) == (2, 3)
  expect table.wait(p.main_thread(), :child(a)) == :blocked
  table.exit(a, 5)
  table.stop(p)
  expect table.next_woken() is none

  expect table.cancel_wait(p.main_thread())
  table.resume(p)
  expect table.next_woken() is none
  expect table.try_wait(p, :child(a)) == Exit { child: a, status: 5 }
}

test "continuing a process doesn't wake a thread that has no answer" {
  var table = Table.new(8)
  parent = table.spawn(table.first_process())
  _ = table.spawn(parent)
  expect table.wait(parent.main_thread(), :any_child) == :blocked
  table.stop(parent)
  expect table.wait(parent.main_thread(), :any_child) fails :stopped
  table.resume(parent)
  expect table.next_woken() is none and table.is_blocked(parent.main_thread())
}

test "a thread that the scheduler was given before a stop isn't given to it again" {
  var table = Table.new(8)
  p = table.spawn(table.first_process())
  c = table.spawn(p)
  thread = p.main_thread()
  expect table.wait(thread, :any_child) == :blocked
  table.exit(c, 5)
  expect table.next_woken() == thread

  table.stop(p)
  expect table.wait(thread, :any_child) fails :stopped
  table.resume(p)
  expect table.next_woken() is none
  expect table.wait(thread, :any_child) == :collected(Exit { child: c, status: 5 })
}
