// Examples of groups and stops. Those with a number are the cases that the owner gave.
import proctable { Exit, Report, Table }

test "case 1: Ctrl-C" {
  var table = Table.new(8)
  first = table.first_process()
  s = table.spawn(first)
  (a, b, c) = (table.spawn(s), table.spawn(s), table.spawn(s))
  group = table.found_group(a)
  table.join_group(b, group)
  d = table.spawn(a)
  expect [s, a, b, c, d].map(process => process.number) == [2, 3, 4, 5, 6]
  expect group.number == 3 and table.members(group) == [a, b, d]
  expect table.group_of(c)?.number == 1

  table.exit(c, 1)
  expect table.try_wait(s, :group(group)) is none

  table.end_group(group, 130)
  expect table.try_wait(s, :group(group)) == Exit { child: a, status: 130 }
  expect table.try_wait(s, :group(group)) == Exit { child: b, status: 130 }
  expect table.try_wait(s, :group(group)) fails :no_such_child
  expect table.zombies(first) == [d] and table.members(group) == [d]
  expect table.try_wait(s, :any_child) == Exit { child: c, status: 1 }
}

test "case 2: a group outlives its founder" {
  var table = Table.new(3)
  first = table.first_process()
  a = table.spawn(first)
  group = table.found_group(a)
  b = table.spawn(a)
  expect (a.number, b.number) == (2, 3)

  table.exit(a, 0)
  expect table.try_wait(first, :any_child) == Exit { child: a, status: 0 }
  expect table.size == 3
  expect table.spawn(first) fails :full
  expect table.spawn_thread(first) fails :full
  expect table.find_group(2) == group and table.find(2) is none and table.find_thread(2) is none

  table.exit(b, 0)
  expect table.try_wait(first, :any_child) == Exit { child: b, status: 0 }
  expect table.size == 1

  (x, y) = (table.spawn(first), table.spawn(first))
  expect (x.number, y.number) == (2, 3)
  expect table.found_group(x) != group
  expect table.end_group(group, 9) fails :no_such_group
  expect table.state(x) == :living
}

test "case 3: founding twice" {
  var table = Table.new(8)
  a = table.spawn(table.first_process())
  earlier = table.found_group(a)
  table.join_group(a, table.find_group(1) else panic("group 1 is missing"))
  later = table.found_group(a)
  expect (earlier.number, later.number) == (2, 2) and earlier != later
  expect table.members(earlier) == [] and table.members(later) == [a]
  expect table.join_group(a, earlier) fails :no_such_group
}

test "case 4: Ctrl-Z" {
  var table = Table.new(8)
  s = table.spawn(table.first_process())
  (a, b) = (table.spawn(s), table.spawn(s))
  group = table.found_group(a)
  table.join_group(b, group)
  (thread, second) = (s.main_thread(), table.spawn_thread(s))
  expect table.wait_with_stops(thread, :group(group)) is none
  expect table.wait(second, :any_child) == :blocked

  table.stop_group(group)
  expect table.next_woken() == thread and table.next_woken() is none
  expect table.wait_with_stops(thread, :group(group)) == Report.stopped(a)
  expect table.wait_with_stops(thread, :group(group)) == Report.stopped(b)
  expect table.wait_with_stops(thread, :group(group)) is none and table.is_blocked(thread)

  table.stop_group(group)
  expect table.next_woken() is none
  table.resume_group(group)
  expect table.next_woken() is none
  table.stop_group(group)
  expect table.next_woken() == thread and table.next_woken() is none
  expect table.wait_with_stops(thread, :group(group)) == Report.stopped(a)
}

test "case 5: a stopped parent" {
  var table = Table.new(8)
  p = table.spawn(table.first_process())
  c = table.spawn(p)
  thread = p.main_thread()
  expect table.wait(thread, :child(c)) == :blocked
  if each(true, false) {
    table.stop(p)
    table.exit(c, 5)
  } else {
    table.exit(c, 5)
    table.stop(p)
  }

  expect table.next_woken() is none and table.is_blocked(thread)
  expect table.try_wait(p, :child(c)) fails :stopped
  expect table.spawn(p) fails :stopped
  expect table.spawn_thread(p) fails :stopped

  table.resume(p)
  expect table.next_woken() == thread and table.next_woken() is none
  expect table.wait(thread, :child(c)) == :collected(Exit { child: c, status: 5 })
}

test "case 6: adopted stops" {
  var table = Table.new(8)
  v = table.spawn(table.first_process())
  table.set_volunteer(v, true)
  m = table.spawn(v)
  (x, y, z) = (table.spawn(m), table.spawn(m), table.spawn(m))
  for process in [x, y, z] { table.stop(process) }
  expect table.try_wait_with_stops(m, :any_child) == Report.stopped(x)
  table.resume(z)
  thread = v.main_thread()
  expect table.wait_with_stops(thread, :any_child) is none

  table.exit(m, 0)
  expect table.next_woken() == thread
  expect table.wait_with_stops(thread, :any_child) == Report.collected(Exit { child: m, status: 0 })
  expect table.wait_with_stops(thread, :any_child) == Report.stopped(y)
  expect table.wait_with_stops(thread, :any_child) is none and table.is_blocked(thread)
  expect table.is_stopped(x) and table.is_stopped(y)
}

test "case 7: moving between groups" {
  var table = Table.new(8)
  s = table.spawn(table.first_process())
  home = table.find_group(1) else panic("group 1 is missing")
  (a, b) = (table.spawn(s), table.spawn(s))
  group = table.found_group(a)
  _ = table.found_group(b)
  table.stop(b)
  thread = s.main_thread()
  expect table.wait_with_stops(thread, :group(group)) is none

  table.join_group(b, group)
  expect table.next_woken() == thread
  expect table.wait_with_stops(thread, :group(group)) == Report.stopped(b)
  expect table.wait_with_stops(thread, :group(group)) is none

  table.join_group(b, home)
  expect table.next_woken() is none
  table.join_group(a, home)
  expect table.next_woken() == thread
  expect table.wait_with_stops(thread, :group(group)) fails :no_such_child
}

test "case 8: the first process" {
  var table = Table.new(8)
  first = table.first_process()
  a = table.spawn(first)
  group = table.group_of(a) else panic("A has no group")
  expect group.number == 1
  expect table.end_group(group, 1) fails :first_process
  expect table.stop_group(group) fails :first_process
  expect table.stop(first) fails :first_process
  expect table.state(a) == :living and not table.is_stopped(a)

  table.stop(a)
  table.exit(a, 9)
  thread = first.main_thread()
  expect table.wait_with_stops(thread, :any_child) == Report.collected(Exit { child: a, status: 9 })
  expect table.wait_with_stops(thread, :any_child) fails :no_such_child
}

test "an adopted stop wakes a wait for its group, and comes after the stops of older children" {
  var table = Table.new(8)
  first = table.first_process()
  parent = table.spawn(first)
  orphan = table.spawn(parent)
  child = table.spawn(first)
  group = table.found_group(orphan)
  table.join_group(child, group)
  table.stop(orphan)
  expect table.wait_with_stops(first.main_thread(), :group(group)) is none
  expect table.try_wait_with_stops(first, :child(orphan)) fails :no_such_child

  table.exit(parent, 0)
  expect table.next_woken() == first.main_thread()
  table.stop(child)
  expect table.try_wait(first, :group(group)) is none
  expect table.try_wait_with_stops(first, :group(group)) == Report.stopped(child)
  expect table.try_wait_with_stops(first, :group(group)) == Report.stopped(orphan)
}

test "a founder that has left goes back to its group, as the newest member" {
  var table = Table.new(4)
  first = table.first_process()
  founder = table.spawn(first)
  group = table.found_group(founder)
  child = table.spawn(founder)
  expect table.found_group(founder) == group and table.members(group) == [founder, child]

  table.join_group(founder, table.found_group(first))
  expect table.found_group(founder) == group and table.members(group) == [child, founder]
}

test "a reserved number is freed when its group's last member leaves" {
  var table = Table.new(3)
  first = table.first_process()
  founder = table.spawn(first)
  _ = table.found_group(founder)
  child = table.spawn(founder)
  table.exit(founder, 0)
  _ = table.try_wait(first, :any_child)
  _ = table.found_group(child)
  expect table.size == 2 and table.find_group(2) is none and table.spawn(first).number == 2
}

test "group 1 ends like any other" {
  var table = Table.new(2)
  first = table.first_process()
  earlier = table.found_group(first)
  table.join_group(first, table.found_group(table.spawn(first)))
  expect table.find_group(each(Int.min_value(), -1, 0, 1, 3, 1 << 32, Int.max_value())) is none
  expect table.found_group(first) != earlier and table.size == 2
}

test "a wait for a group takes its oldest zombie, and passes over the others" {
  var table = Table.new(8)
  first = table.first_process()
  (outsider, a, b) = (table.spawn(first), table.spawn(first), table.spawn(first))
  group = table.found_group(a)
  table.join_group(b, group)
  grandchild = table.spawn(a)
  expect table.wait(first.main_thread(), :group(group)) == :blocked

  table.exit(outsider, 1)
  table.exit(grandchild, 4)
  expect table.next_woken() is none
  table.exit(b, 2)
  expect table.next_woken() == first.main_thread()
  table.exit(a, 3)
  for (child, status) in [(b, 2), (a, 3), (grandchild, 4)] {
    expect table.try_wait(first, :group(group)) == Exit { child, status: i32(status) }
  }

  // The old handle doesn't reach the next group with that number.
  expect table.found_group(table.spawn(first)).number == group.number
  expect table.try_wait(first, :group(group)) fails :no_such_child
}

test "a wait for a group is woken when the caller's last child leaves it" {
  var table = Table.new(8)
  first = table.first_process()
  home = table.found_group(first)
  (a, b) = (table.spawn(first), table.spawn(first))
  group = table.found_group(a)
  table.join_group(b, group)
  grandchild = table.spawn(a)
  expect table.wait(first.main_thread(), :group(group)) == :blocked

  table.join_group(a, home)
  expect table.next_woken() is none
  _ = table.found_group(b)
  expect table.next_woken() == first.main_thread() and table.members(group) == [grandchild]
  expect table.wait(first.main_thread(), :group(group)) fails :no_such_child
}

test "ending a group goes by the order of joining, and leaves a zombie's status alone" {
  var table = Table.new(8)
  first = table.first_process()
  (a, b, c) = (table.spawn(first), table.spawn(first), table.spawn(first))
  group = table.found_group(c)
  table.join_group(b, group)
  table.join_group(a, group)
  table.exit(b, 1)
  table.end_group(group, 2)
  table.end_group(group, 3)
  for (child, status) in [(b, 1), (c, 2), (a, 2)] {
    expect table.try_wait(first, :any_child) == Exit { child, status: i32(status) }
  }
}

test "a group can't be ended while it holds the first process, even as its last member" {
  var table = Table.new(8)
  first = table.first_process()
  home = table.found_group(first)
  (a, b) = (table.spawn(first), table.spawn(first))
  group = table.found_group(a)
  table.join_group(first, group)
  expect table.end_group(group, 9) fails :first_process
  table.end_group(home, 9)
  expect table.children(first) == [a] and table.zombies(first) == [b]
}

test "a stopped process's woken threads let others by, and keep their own order" {
  var table = Table.new(8)
  first = table.first_process()
  parent = table.spawn(first)
  helper = table.spawn_thread(parent)
  (child, other) = (table.spawn(parent), table.spawn(first))
  expect table.wait(parent.main_thread(), :any_child) == :blocked
  expect table.wait(helper, :child(child)) == :blocked
  expect table.wait(first.main_thread(), :child(other)) == :blocked
  table.exit(child, 0)
  table.exit(other, 0)
  table.stop(parent)
  expect table.next_woken() == first.main_thread() and table.next_woken() is none
  table.resume(parent)
  expect table.next_woken() == helper and table.next_woken() == parent.main_thread()
}

test "continuing a process doesn't wake a thread that has no answer" {
  var table = Table.new(8)
  parent = table.spawn(table.first_process())
  _ = table.spawn(parent)
  expect table.wait(parent.main_thread(), :any_child) == :blocked
  table.stop(parent)
  expect table.wait(parent.main_thread(), :any_child) fails :stopped
  table.resume(parent)
  expect table.next_woken() is none and table.is_blocked(parent.main_thread())
}

test "a stopped process can adopt, change group and be ended, and its stop ends with it" {
  var table = Table.new(4)
  first = table.first_process()
  volunteer = table.spawn(first)
  parent = table.spawn(volunteer)
  orphan = table.spawn(parent)
  table.stop(volunteer)
  table.set_volunteer(volunteer, true)
  table.exit(parent, 0)
  group = table.found_group(volunteer)
  expect table.children(volunteer) == [orphan] and table.is_stopped(volunteer)

  table.end_group(group, 9)
  expect not table.is_stopped(volunteer)
  expect table.resume(volunteer) fails :has_exited
  _ = table.try_wait(first, :child(volunteer))
  later = table.spawn(first)
  expect later.number == volunteer.number and not table.is_stopped(later)
  expect table.stop(volunteer) fails :no_such_process
  expect table.stop_group(group) fails :no_such_group
  expect table.resume_group(group) fails :no_such_group
}
