// Examples of handing a process to another parent in a shared table.
import proctable { Exit, Target }
import tasks
import /shared_table { SharedTable, wait }

shared port Processes = SharedTable

test "a sleeping task gets a zombie that's handed to its process"
    with Processes = shared_table.new(8) {
  first = Processes.first_process()
  (p, q) = (Processes.spawn(first), Processes.spawn(first))
  (a, _) = (Processes.spawn(p), Processes.spawn(q))
  Processes.exit(a, 5)
  (exit, _) = tasks.all(
    () => wait(Processes, q.main_thread(), :any_child),
    () => {
      _ = tasks.sleep(1s)
      expect Processes.is_blocked(q.main_thread())
      Processes.hand_over(a, q)
    },
  )

  expect exit == Exit { child: a, status: 5 }
}

test "a task is refused once its child is handed away, even if that had woken it"
    with Processes = shared_table.new(8) {
  first = Processes.first_process()
  p = Processes.spawn(first)
  a = Processes.spawn(p)
  target = each<Target>(:any_child, :child(a), :group(Processes.found_group(a)))
  exits_first = each(false, true)
  _ = tasks.all(
    () => {
      expect wait(Processes, p.main_thread(), target) fails :no_such_child
    },
    () => {
      _ = tasks.sleep(1s)
      if exits_first { Processes.exit(a, 5) }
      Processes.hand_over(a, first)
    },
  )

  if not exits_first { Processes.exit(a, 5) }
  expect Processes.try_wait(first, :child(a)) == Exit { child: a, status: 5 }
}

test "a supervisor can list its zombies, and hand them to its replacement"
    with Processes = shared_table.new(8) {
  first = Processes.first_process()
  (s, n) = (Processes.spawn(first), Processes.spawn(first))
  (a, b, c) = (Processes.spawn(s), Processes.spawn(s), Processes.spawn(s))
  expect [s, n, a, b, c].map(process => process.number) == [2, 3, 4, 5, 6]
  Processes.exit(c, 1)
  Processes.exit(a, 139)
  expect Processes.zombies(s) == [c, a] and Processes.children(s) == [b]

  for worker in Processes.zombies(s) + Processes.children(s) { Processes.hand_over(worker, n) }
  Processes.exit(s, 0)
  expect Processes.try_wait(n, :any_child) == Exit { child: c, status: 1 }
  expect Processes.try_wait(n, :any_child) == Exit { child: a, status: 139 }
  expect Processes.try_wait(n, :any_child) is none
  expect Processes.zombies(first) == [s]
}
