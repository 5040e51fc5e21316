// Examples of groups and stops in a shared table. continues.tests has those with competing tasks.
import proctable { Exit, Report }
import tasks
import /shared_table { Canceled, SharedTable, wait, wait_with_stops }

shared port Processes = SharedTable

test "a stopped parent's task returns only once that's continued"
    with Processes = shared_table.new(8) {
  p = Processes.spawn(Processes.first_process())
  c = Processes.spawn(p)
  group = Processes.found_group(p)
  (stops_first, resumes_group) = (each(true, false), each(true, false))
  start = Clock.monotonic()
  _ = tasks.all(
    () => {
      expect wait(Processes, p.main_thread(), :child(c)) == Exit { child: c, status: 5 }
      expect Clock.monotonic() - start >= 2s
    },
    () => {
      _ = tasks.sleep(1s)
      if stops_first { Processes.stop(p) }
      Processes.exit(c, 5)
      Processes.stop(p)
      _ = tasks.sleep(1s)
      expect Processes.is_blocked(p.main_thread()) and Processes.state(c) == :zombie
      expect Processes.try_wait(p, :child(c)) fails :stopped
      expect Processes.spawn(p) fails :stopped
      if resumes_group { Processes.resume_group(group) } else { Processes.resume(p) }
    },
  )
}

test "a stopped process's task returns if it's canceled or its thread ends"
    with Processes = shared_table.new(8) {
  p = Processes.spawn(Processes.first_process())
  c = Processes.spawn(p)
  group = Processes.found_group(p)
  (main, helper) = (p.main_thread(), Processes.spawn_thread(p))
  _ = tasks.all(
    () => {
      expect tasks.limit_waits(2s, () => wait(Processes, main, :any_child)) fails Canceled {}
      expect wait(Processes, main, :any_child) fails :stopped
    },
    () => {
      expect wait_with_stops(Processes, helper, :any_child) fails :no_such_thread
    },
    () => {
      _ = tasks.sleep(1s)
      Processes.exit(c, 5)
      Processes.stop(p)
      _ = tasks.sleep(2s)
      expect Processes.is_blocked(helper) and not Processes.is_blocked(main)
      Processes.end_group(group, 9)
    },
  )

  expect Processes.try_wait(Processes.first_process(), :child(c)) == Exit { child: c, status: 5 }
}

test "a wait that's canceled as its child stops leaves the stop"
    with Processes = shared_table.new(2) {
  first = Processes.first_process()
  child = Processes.spawn(first)
  tasks.cancel_when(
    () => {
      _ = tasks.sleep(1s)
      Processes.stop(child)
    },
    () => {
      _ = wait_with_stops(Processes, first.main_thread(), :any_child) catch _ {}
    },
  )

  expect Processes.try_wait_with_stops(first, :any_child) == Report.stopped(child)
}

test "continuing or ending a group reaches every member's task"
    with Processes = shared_table.new(8) {
  first = Processes.first_process()
  (a, b) = (Processes.spawn(first), Processes.spawn(first))
  (w, x, y, z) = (Processes.spawn(a), Processes.spawn(a), Processes.spawn(b), Processes.spawn(b))
  expect [a, b, w, x, y, z].map(process => process.number) == [2, 3, 4, 5, 6, 7]
  group = Processes.found_group(a)
  Processes.join_group(b, group)
  threads = [a.main_thread(), b.main_thread()]
  exits = [Exit { child: w, status: 1 }, Exit { child: y, status: 2 }]
  start = Clock.monotonic()
  _ = tasks.all(
    () => tasks.each_index(2, at => tasks.limit_waits(1m, () => {
      expect wait(Processes, threads[at], :any_child) == exits[at]
      expect (Clock.monotonic() - start).seconds() == 2
      expect wait(Processes, threads[at], :any_child) fails :no_such_thread
      expect (Clock.monotonic() - start).seconds() == 3
    })),
    () => {
      _ = tasks.sleep(1s)
      Processes.exit(w, 1)
      Processes.exit(y, 2)
      Processes.stop_group(group)
      _ = tasks.sleep(1s)
      expect threads.all(thread => Processes.is_blocked(thread))
      Processes.resume_group(group)
      _ = tasks.sleep(1s)
      expect threads.all(thread => Processes.is_blocked(thread))
      Processes.end_group(group, 130)
    },
  )
}

test "a task is refused as soon as its last child leaves the group"
    with Processes = shared_table.new(8) {
  first = Processes.first_process()
  p = Processes.spawn(first)
  a = Processes.spawn(p)
  group = Processes.find_group(1) else panic("group 1 is missing")
  other = if each(false, true) { some(Processes.found_group(Processes.spawn(first))) } else { none }
  _ = tasks.all(
    () => {
      expect tasks.limit_waits(
        1m,
        () => wait(Processes, p.main_thread(), :group(group)),
      ) fails :no_such_child
    },
    () => {
      _ = tasks.sleep(1s)
      expect Processes.is_blocked(p.main_thread())
      if other is some(joined) {
        Processes.join_group(a, joined)
      } else {
        _ = Processes.found_group(a)
      }
    },
  )
}

test "continuing an old group doesn't reach the next one with its number"
    with Processes = shared_table.new(8) {
  first = Processes.first_process()
  a = Processes.spawn(first)
  earlier = Processes.found_group(a)
  Processes.exit(a, 2147483647)
  expect Processes.resume_group(earlier) succeeds
  expect Processes.try_wait(first, :child(a)) == Exit { child: a, status: 2147483647 }

  b = Processes.spawn(first)
  expect (a.number, b.number, Processes.found_group(b).number) == (2, 2, 2)
  Processes.stop(b)
  expect Processes.resume_group(earlier) fails :no_such_group
  expect Processes.is_stopped(b)
}
