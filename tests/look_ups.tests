// Examples of looking at a shared table. Those with a number are the cases that the owner gave.
import proctable { Exit }
import ../shared_table { SharedTable }

shared port Processes = SharedTable

test "look-up case 4: a supervisor is replaced" with Processes = shared_table.new(8) {
  first = Processes.first_process()
  (s, n) = (Processes.spawn(first), Processes.spawn(first))
  (a, b, c) = (Processes.spawn(s), Processes.spawn(s), Processes.spawn(s))
  expect [s, n, a, b, c].map(process => process.number) == [2, 3, 4, 5, 6]
  Processes.exit(c, 1)
  Processes.exit(a, 139)
  expect Processes.zombies(s) == [c, a] and Processes.children(s) == [b]

  for worker in Processes.zombies(s) + Processes.children(s) { Processes.hand_over(worker, n) }
  Processes.exit(s, 0)
  expect Processes.try_wait(n, :any_child) == Exit { child: c, status: 1 }
  expect Processes.try_wait(n, :any_child) == Exit { child: a, status: 139 }
  expect Processes.try_wait(n, :any_child) is none
  expect Processes.zombies(first) == [s]
}

test "look-up case 5: the other look-ups" with Processes = shared_table.new(8) {
  expect Processes.capacity() == 8
  p = Processes.spawn(Processes.first_process())
  Processes.set_volunteer(p, true)
  t = Processes.spawn_thread(p)
  expect (p.number, t.number) == (2, 3) and Processes.capacity() == 8
  expect Processes.is_volunteer(p) and Processes.threads(p) == [p.main_thread(), t]
  expect Processes.find_thread(3) == t and Processes.process_of(t) == p

  Processes.exit(p, 0)
  expect Processes.threads(p) == [] and not Processes.is_volunteer(p)
  expect Processes.find_thread(3) is none and Processes.process_of(t) is none
  expect Processes.capacity() == 8
}
