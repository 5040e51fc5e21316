// Examples of handing a process to another parent.
import proctable { Exit, Report, Table }

test "only the new parent can collect a child that was handed over" {
  var table = Table.new(8)
  first = table.first_process()
  (s, d) = (table.spawn(first), table.spawn(first))
  a = table.spawn(s)
  expect [s, d, a].map(process => process.number) == [2, 3, 4]

  table.hand_over(a, d)
  expect table.parent(a) == d and table.children(s) == []

  table.exit(a, 7)
  expect table.try_wait(s, :child(a)) fails :no_such_child
  expect table.try_wait(d, :child(a)) == Exit { child: a, status: 7 }
  expect table.size == 3
}

test "a zombie goes to the back of its new parent's zombies" {
  var table = Table.new(8)
  first = table.first_process()
  (p, q) = (table.spawn(first), table.spawn(first))
  (a, b, c) = (table.spawn(p), table.spawn(q), table.spawn(q))
  table.exit(a, 1)
  table.exit(b, 2)
  table.hand_over(a, q)
  table.exit(c, 3)
  expect table.try_wait(q, :any_child) == Exit { child: b, status: 2 }
  expect table.try_wait(q, :any_child) == Exit { child: a, status: 1 }
  expect table.try_wait(q, :any_child) == Exit { child: c, status: 3 }
}

test "the new parent hears of a stop only if it hasn't been reported" {
  var table = Table.new(8)
  first = table.first_process()
  (s, d) = (table.spawn(first), table.spawn(first))
  (a, b, k) = (table.spawn(s), table.spawn(s), table.spawn(d))
  table.stop(a)
  table.stop(b)
  expect table.try_wait_with_stops(s, :any_child) == Report.stopped(a)
  thread = d.main_thread()
  expect table.wait_with_stops(thread, :any_child) is none

  table.hand_over(a, d)
  expect table.next_woken() is none
  table.hand_over(b, d)
  expect table.next_woken() == thread
  expect table.wait_with_stops(thread, :any_child) == Report.stopped(b)
  expect table.wait_with_stops(thread, :any_child) is none and table.is_blocked(thread)
  expect table.children(d) == [k, a, b] and table.is_stopped(a) and table.is_stopped(b)
}

test "a process keeps its children, threads, group and offer, and needs no free entry" {
  var table = Table.new(6)
  first = table.first_process()
  (p, q) = (table.spawn(first), table.spawn(first))
  a = table.spawn(p)
  group = table.found_group(a)
  table.set_volunteer(a, true)
  (x, thread) = (table.spawn(a), table.spawn_thread(a))
  expect table.spawn(first) fails :full

  table.stop(q)
  table.hand_over(a, q)
  expect table.parent(a) == q and table.parent(x) == a
  expect table.is_volunteer(a) and not table.is_stopped(a)
  expect table.threads(a) == [a.main_thread(), thread]
  expect group.number == 4 and table.members(group) == [a, x] and table.size == 6
}

test "a child keeps its place if it's handed to its own parent, but not if it's handed back" {
  var table = Table.new(8)
  first = table.first_process()
  (p, q) = (table.spawn(first), table.spawn(first))
  (a, b) = (table.spawn(p), table.spawn(p))
  table.hand_over(a, p)
  expect table.children(p) == [a, b]

  table.hand_over(a, q)
  table.hand_over(a, p)
  expect table.children(p) == [b, a] and table.children(q) == []
}

test "a hand-over checks the process before the new parent" {
  var table = Table.new(8)
  first = table.first_process()
  (p, z, o) = (table.spawn(first), table.spawn(first), table.spawn(first))
  table.exit(o, 0)
  expect table.try_wait(first, :child(o)) == Exit { child: o, status: 0 }
  table.exit(z, 0)
  n = table.spawn(first)
  expect [p, z, o, n].map(process => process.number) == [2, 3, 4, 4]

  expect table.hand_over(o, p) fails :no_such_process
  expect table.hand_over(p, o) fails :no_such_process
  expect table.hand_over(o, z) fails :no_such_process
  expect table.hand_over(p, z) fails :has_exited

  text = "that can't be done to the first process"
  expect table.hand_over(first, z) fails refusal and "{refusal}" == text
  expect table.stop(first) fails refusal and "{refusal}" == text
  expect table.exit(first, 0) fails refusal and "{refusal}" == text
  expect table.children(first) == [p, n]
}

test "a process can't be handed to itself or to a descendant" {
  var table = Table.new(8)
  first = table.first_process()
  process = table.spawn(first)
  child = table.spawn(process)
  (grandchild, zombie) = (table.spawn(child), table.spawn(child))
  table.exit(zombie, 0)
  before = copy table
  for new_parent in [process, child, grandchild] {
    expect table.hand_over(process, new_parent) fails :own_ancestor
  }

  expect table.hand_over(grandchild, grandchild) fails :own_ancestor
  expect table.hand_over(process, zombie) fails :has_exited
  expect table.hand_over(zombie, zombie) fails :has_exited
  expect table.hand_over(first, first) fails :first_process
  expect table == before

  // A debugger can attach to its own parent once it has moved out from under it.
  table.hand_over(child, first)
  table.hand_over(process, child)
  expect table.parent(process) == child
}

test "orphans go to the nearest volunteer above their new ancestors" {
  var table = Table.new(8)
  first = table.first_process()
  (p, q) = (table.spawn(first), table.spawn(first))
  table.set_volunteer(p, true)
  table.set_volunteer(q, true)
  a = table.spawn(p)
  parent = if each(false, true) { table.spawn(a) } else { a }

  // This exit makes the table remember that P adopts the orphans down here.
  child = table.spawn(parent)
  early = table.spawn(child)
  table.exit(child, 0)

  table.hand_over(a, q)
  late = table.spawn(parent)
  table.exit(parent, 0)
  expect table.parent(early) == p and table.parent(late) == q and table.parent(child) == q
}

test "the old parent's threads are woken once they have nothing left to wait for" {
  var table = Table.new(8)
  first = table.first_process()
  p = table.spawn(first)
  (a, b, c) = (table.spawn(p), table.spawn(p), table.spawn(p))
  group = table.found_group(a)
  table.join_group(b, group)
  (for_any, for_group, for_a) = (p.main_thread(), table.spawn_thread(p), table.spawn_thread(p))
  expect table.wait(for_any, :any_child) == :blocked
  expect table.wait(for_group, :group(group)) == :blocked
  expect table.wait(for_a, :child(a)) == :blocked

  table.hand_over(a, p)
  expect table.next_woken() is none

  table.hand_over(a, first)
  expect table.next_woken() == for_a and table.next_woken() is none
  expect table.wait(for_a, :child(a)) fails :no_such_child

  table.hand_over(b, first)
  expect table.next_woken() == for_group and table.next_woken() is none
  expect table.wait(for_group, :group(group)) fails :no_such_child

  table.hand_over(c, first)
  expect table.next_woken() == for_any and table.next_woken() is none
  expect table.wait(for_any, :any_child) fails :no_such_child
}

test "when a debugger exits, its process goes to its adopter and stays stopped" {
  var table = Table.new(8)
  first = table.first_process()
  (s, d) = (table.spawn(first), table.spawn(first))
  table.set_volunteer(s, true)
  w = table.spawn(s)
  table.hand_over(w, d)
  table.stop(w)
  expect table.try_wait_with_stops(d, :any_child) == Report.stopped(w)

  table.exit(d, 0)
  expect table.parent(w) == first and table.is_stopped(w)
  expect table.try_wait_with_stops(first, :child(w)) is none
}
