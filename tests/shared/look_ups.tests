// Examples of looking at a shared table.
import /shared_table { SharedTable }

shared port Processes = SharedTable

test "the look-ups show a process's threads and its offer until it exits"
    with Processes = shared_table.new(8) {
  expect Processes.capacity() == 8
  p = Processes.spawn(Processes.first_process())
  Processes.set_volunteer(p, true)
  t = Processes.spawn_thread(p)
  expect (p.number, t.number) == (2, 3) and Processes.capacity() == 8
  expect Processes.is_volunteer(p) and Processes.threads(p) == [p.main_thread(), t]
  expect Processes.find_thread(3) == t and Processes.process_of(t) == p

  Processes.exit(p, 0)
  expect Processes.threads(p) == [] and not Processes.is_volunteer(p)
  expect Processes.find_thread(3) is none and Processes.process_of(t) is none
  expect Processes.capacity() == 8
}
