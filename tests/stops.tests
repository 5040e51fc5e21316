// Examples of stopping and continuing. waking.tests has those of a stopped process's threads.
import proctable { Exit, Report, Table }

test "each stop of a job is reported once, and only to a wait that asks for stops" {
  var table = Table.new(8)
  s = table.spawn(table.first_process())
  (a, b) = (table.spawn(s), table.spawn(s))
  group = table.found_group(a)
  table.join_group(b, group)
  (thread, second) = (s.main_thread(), table.spawn_thread(s))
  expect table.wait_with_stops(thread, :group(group)) is none
  expect table.wait(second, :any_child) == :blocked

  table.stop_group(group)
  expect table.next_woken() == thread and table.next_woken() is none
  expect table.wait_with_stops(thread, :group(group)) == Report.stopped(a)
  expect table.wait_with_stops(thread, :group(group)) == Report.stopped(b)
  expect table.wait_with_stops(thread, :group(group)) is none and table.is_blocked(thread)

  table.stop_group(group)
  expect table.next_woken() is none
  table.resume_group(group)
  expect table.next_woken() is none
  table.stop_group(group)
  expect table.next_woken() == thread and table.next_woken() is none
  expect table.wait_with_stops(thread, :group(group)) == Report.stopped(a)
}

test "an adopter hears only of the stops that are still unreported" {
  var table = Table.new(8)
  v = table.spawn(table.first_process())
  table.set_volunteer(v, true)
  m = table.spawn(v)
  (x, y, z) = (table.spawn(m), table.spawn(m), table.spawn(m))
  for process in [x, y, z] { table.stop(process) }
  expect table.try_wait_with_stops(m, :any_child) == Report.stopped(x)
  table.resume(z)
  thread = v.main_thread()
  expect table.wait_with_stops(thread, :any_child) is none

  table.exit(m, 0)
  expect table.next_woken() == thread
  expect table.wait_with_stops(thread, :any_child) == Report.collected(Exit { child: m, status: 0 })
  expect table.wait_with_stops(thread, :any_child) == Report.stopped(y)
  expect table.wait_with_stops(thread, :any_child) is none and table.is_blocked(thread)
  expect table.is_stopped(x) and table.is_stopped(y)
}

test "an adopted stop wakes a wait for its group, and comes after the stops of older children" {
  var table = Table.new(8)
  first = table.first_process()
  parent = table.spawn(first)
  orphan = table.spawn(parent)
  child = table.spawn(first)
  group = table.found_group(orphan)
  table.join_group(child, group)
  table.stop(orphan)
  expect table.wait_with_stops(first.main_thread(), :group(group)) is none
  expect table.try_wait_with_stops(first, :child(orphan)) fails :no_such_child

  table.exit(parent, 0)
  expect table.next_woken() == first.main_thread()
  table.stop(child)
  expect table.try_wait(first, :group(group)) is none
  expect table.try_wait_with_stops(first, :group(group)) == Report.stopped(child)
  expect table.try_wait_with_stops(first, :group(group)) == Report.stopped(orphan)
}

test "the first process can't be stopped, and its group can't be stopped or ended" {
  var table = Table.new(8)
  first = table.first_process()
  a = table.spawn(first)
  group = table.group_of(a) else panic("A has no group")
  expect group.number == 1
  expect table.end_group(group, 1) fails :first_process
  expect table.stop_group(group) fails :first_process
  expect table.stop(first) fails :first_process
  expect table.state(a) == :living and not table.is_stopped(a)

  table.stop(a)
  table.exit(a, 9)
  thread = first.main_thread()
  expect table.wait_with_stops(thread, :any_child) == Report.collected(Exit { child: a, status: 9 })
  expect table.wait_with_stops(thread, :any_child) fails :no_such_child
}

test "a stopped process can adopt, change group and be ended, and its stop ends with it" {
  var table = Table.new(4)
  first = table.first_process()
  volunteer = table.spawn(first)
  parent = table.spawn(volunteer)
  orphan = table.spawn(parent)
  table.stop(volunteer)
  table.set_volunteer(volunteer, true)
  table.exit(parent, 0)
  group = table.found_group(volunteer)
  expect table.children(volunteer) == [orphan] and table.is_stopped(volunteer)

  table.end_group(group, 9)
  expect not table.is_stopped(volunteer)
  expect table.resume(volunteer) fails :has_exited
  _ = table.try_wait(first, :child(volunteer))
  later = table.spawn(first)
  expect later.number == volunteer.number and not table.is_stopped(later)
  expect table.stop(volunteer) fails :no_such_process
  expect table.stop_group(group) fails :no_such_group
  expect table.resume_group(group) fails :no_such_group
}
