// Examples of founding, joining, ending and waiting for a group.
import proctable { Exit, Report, Table }

test "a group outlives its founder, and keeps that number until it ends" {
  var table = Table.new(3)
  first = table.first_process()
  a = table.spawn(first)
  group = table.found_group(a)
  b = table.spawn(a)
  expect (a.number, b.number) == (2, 3)

  table.exit(a, 0)
  expect table.try_wait(first, :any_child) == Exit { child: a, status: 0 }
  expect table.size == 3
  expect table.spawn(first) fails :full
  expect table.spawn_thread(first) fails :full
  expect table.find_group(2) == group and table.find(2) is none and table.find_thread(2) is none

  table.exit(b, 0)
  expect table.try_wait(first, :any_child) == Exit { child: b, status: 0 }
  expect table.size == 1

  (x, y) = (table.spawn(first), table.spawn(first))
  expect (x.number, y.number) == (2, 3)
  expect table.found_group(x) != group
  expect table.end_group(group, 9) fails :no_such_group
  expect table.state(x) == :living
}

test "a group that's founded again is a new one, which the old handle doesn't reach" {
  var table = Table.new(8)
  a = table.spawn(table.first_process())
  earlier = table.found_group(a)
  table.join_group(a, table.find_group(1) else panic("group 1 is missing"))
  later = table.found_group(a)
  expect (earlier.number, later.number) == (2, 2) and earlier != later
  expect table.members(earlier) == [] and table.members(later) == [a]
  expect table.join_group(a, earlier) fails :no_such_group
}

test "a founder that has left goes back to its group, as the newest member" {
  var table = Table.new(4)
  first = table.first_process()
  founder = table.spawn(first)
  group = table.found_group(founder)
  child = table.spawn(founder)
  expect table.found_group(founder) == group and table.members(group) == [founder, child]

  table.join_group(founder, table.found_group(first))
  expect table.found_group(founder) == group and table.members(group) == [child, founder]
}

test "a reserved number is freed when its group's last member leaves" {
  var table = Table.new(3)
  first = table.first_process()
  founder = table.spawn(first)
  _ = table.found_group(founder)
  child = table.spawn(founder)
  table.exit(founder, 0)
  _ = table.try_wait(first, :any_child)
  _ = table.found_group(child)
  expect table.size == 2 and table.find_group(2) is none and table.spawn(first).number == 2
}

test "group 1 ends like any other" {
  var table = Table.new(2)
  first = table.first_process()
  earlier = table.found_group(first)
  table.join_group(first, table.found_group(table.spawn(first)))
  expect table.find_group(each(Int.min_value(), -1, 0, 1, 3, 1 << 32, Int.max_value())) is none
  expect table.found_group(first) != earlier and table.size == 2
}

test "ending a group ends just its members, and each is collected by its own parent" {
  var table = Table.new(8)
  first = table.first_process()
  s = table.spawn(first)
  (a, b, c) = (table.spawn(s), table.spawn(s), table.spawn(s))
  group = table.found_group(a)
  table.join_group(b, group)
  d = table.spawn(a)
  expect [s, a, b, c, d].map(process => process.number) == [2, 3, 4, 5, 6]
  expect group.number == 3 and table.members(group) == [a, b, d]
  expect table.group_of(c)?.number == 1

  table.exit(c, 1)
  expect table.try_wait(s, :group(group)) is none

  table.end_group(group, 130)
  expect table.try_wait(s, :group(group)) == Exit { child: a, status: 130 }
  expect table.try_wait(s, :group(group)) == Exit { child: b, status: 130 }
  expect table.try_wait(s, :group(group)) fails :no_such_child
  expect table.zombies(first) == [d] and table.members(group) == [d]
  expect table.try_wait(s, :any_child) == Exit { child: c, status: 1 }
}

test "ending a group goes by the order of joining, and leaves a zombie's status alone" {
  var table = Table.new(8)
  first = table.first_process()
  (a, b, c) = (table.spawn(first), table.spawn(first), table.spawn(first))
  group = table.found_group(c)
  table.join_group(b, group)
  table.join_group(a, group)
  table.exit(b, 1)
  table.end_group(group, 2)
  table.end_group(group, 3)
  for (child, status) in [(b, 1), (c, 2), (a, 2)] {
    expect table.try_wait(first, :any_child) == Exit { child, status: i32(status) }
  }
}

test "a group can't be ended while it holds the first process, even as its last member" {
  var table = Table.new(8)
  first = table.first_process()
  home = table.found_group(first)
  (a, b) = (table.spawn(first), table.spawn(first))
  group = table.found_group(a)
  table.join_group(first, group)
  expect table.end_group(group, 9) fails :first_process
  table.end_group(home, 9)
  expect table.children(first) == [a] and table.zombies(first) == [b]
}

test "a wait for a group takes its oldest zombie, and leaves the others" {
  var table = Table.new(8)
  first = table.first_process()
  (outsider, a, b) = (table.spawn(first), table.spawn(first), table.spawn(first))
  group = table.found_group(a)
  table.join_group(b, group)
  grandchild = table.spawn(a)
  expect table.wait(first.main_thread(), :group(group)) == :blocked

  table.exit(outsider, 1)
  table.exit(grandchild, 4)
  expect table.next_woken() is none
  table.exit(b, 2)
  expect table.next_woken() == first.main_thread()
  table.exit(a, 3)
  for (child, status) in [(b, 2), (a, 3), (grandchild, 4)] {
    expect table.try_wait(first, :group(group)) == Exit { child, status: i32(status) }
  }

  // The old handle doesn't reach the next group with that number.
  expect table.found_group(table.spawn(first)).number == group.number
  expect table.try_wait(first, :group(group)) fails :no_such_child
}

test "a wait for a group is woken when the caller's last child leaves it" {
  var table = Table.new(8)
  first = table.first_process()
  home = table.found_group(first)
  (a, b) = (table.spawn(first), table.spawn(first))
  group = table.found_group(a)
  table.join_group(b, group)
  grandchild = table.spawn(a)
  expect table.wait(first.main_thread(), :group(group)) == :blocked

  table.join_group(a, home)
  expect table.next_woken() is none
  _ = table.found_group(b)
  expect table.next_woken() == first.main_thread() and table.members(group) == [grandchild]
  expect table.wait(first.main_thread(), :group(group)) fails :no_such_child
}

test "a wait for a group is woken by a stopped child that joins, and by the last that leaves" {
  var table = Table.new(8)
  s = table.spawn(table.first_process())
  home = table.find_group(1) else panic("group 1 is missing")
  (a, b) = (table.spawn(s), table.spawn(s))
  group = table.found_group(a)
  _ = table.found_group(b)
  table.stop(b)
  thread = s.main_thread()
  expect table.wait_with_stops(thread, :group(group)) is none

  table.join_group(b, group)
  expect table.next_woken() == thread
  expect table.wait_with_stops(thread, :group(group)) == Report.stopped(b)
  expect table.wait_with_stops(thread, :group(group)) is none

  table.join_group(b, home)
  expect table.next_woken() is none
  table.join_group(a, home)
  expect table.next_woken() == thread
  expect table.wait_with_stops(thread, :group(group)) fails :no_such_child
}
