// Examples of what a continue wakes. Those with a number are the cases that the owner gave. Their
// tasks are on one core, and run in the order that they're woken.
import proctable { Exit, Process, Report, Table, Thread }
import sim
import tasks
import ../shared_table { Canceled, SharedTable }

shared port Processes = SharedTable

// P has the children A and B, and a second thread T.
data Family { p: Process, a: Process, b: Process, t: Thread }

fn start_family() -> Family {
  p = Processes.spawn(Processes.first_process())
  family = Family { p, a: Processes.spawn(p), b: Processes.spawn(p), t: Processes.spawn_thread(p) }
  expect [p.number, family.a.number, family.b.number, family.t.number] == [2, 3, 4, 5]
  family
}

// The main thread's task waits for any child, then T's task waits for A, and then `act` runs.
// Returns what each of them collected, which is none if it was still asleep after a minute.
fn Family.compete<E>(self, act: fn() fails E) -> (Exit?, Exit?) {
  sim.set_max_delay(0ms)
  (_, exits) = tasks.all(
    () => {
      _ = tasks.sleep(2s)
      act()
    },
    () => tasks.map_index(2, at => tasks.limit_waits(1m, () => {
      _ = tasks.sleep(1s * at)
      thread = if at == 0 { @p.main_thread() } else { @t }
      exit = shared_table.wait(
        Processes,
        thread,
        if at == 0 { :any_child } else { :child(@a) },
      ) catch Canceled(_) {
        return none
      }

      some(exit)
    })),
  )

  (exits[0], exits[1])
}

test "continue case 1: a needless continue" with Processes = shared_table.new(8) {
  family = start_family()
  Family { p, a, b, .. } = family
  group = Processes.find_group(1) else panic("group 1 is missing")
  resumes_group = each(false, true)
  (for_any, for_a) = family.compete(() => {
    if resumes_group { Processes.resume_group(group) } else { Processes.resume(p) }
    Processes.exit(a, 7)
    _ = tasks.sleep(1s)
    Processes.exit(b, 8)
  })

  expect for_a == Exit { child: a, status: 7 } and for_any == Exit { child: b, status: 8 }
}

test "continue case 2: continued before the exit" with Processes = shared_table.new(8) {
  family = start_family()
  Family { p, a, .. } = family
  (for_any, for_a) = family.compete(() => {
    Processes.stop(p)
    _ = tasks.sleep(1s)
    Processes.resume(p)
    Processes.exit(a, 7)
  })

  expect for_a == Exit { child: a, status: 7 } and for_any is none
}

test "continue case 3: stopped after the exit" with Processes = shared_table.new(8) {
  family = start_family()
  Family { p, a, b, t } = family
  (for_any, for_a) = family.compete(() => {
    Processes.exit(a, 7)
    Processes.stop(p)
    _ = tasks.sleep(1s)
    expect Processes.is_blocked(t) and Processes.is_blocked(p.main_thread())
    Processes.resume(p)
    _ = tasks.sleep(1s)
    expect not Processes.is_blocked(t) and Processes.is_blocked(p.main_thread())
    Processes.exit(b, 8)
  })

  expect for_a == Exit { child: a, status: 7 } and for_any == Exit { child: b, status: 8 }
}

test "a thread that was held back stays ahead of its process's others in the plain table" {
  var table = Table.new(8)
  first = table.first_process()
  (p, other) = (table.spawn(first), table.spawn(first))
  (a, t) = (table.spawn(p), table.spawn_thread(p))
  expect table.wait(p.main_thread(), :any_child) == :blocked
  expect table.wait_with_stops(t, :child(a)) is none
  expect table.wait(first.main_thread(), :child(other)) == :blocked

  // T is passed over, and the main thread's turn doesn't come before the continue.
  table.stop(a)
  table.exit(other, 0)
  exits_early = each(false, true)
  if exits_early { table.exit(a, 7) }
  table.stop(p)
  expect table.next_woken() == first.main_thread()
  if not exits_early { table.exit(a, 7) }
  table.resume(p)

  expect table.next_woken() == t
  expect table.wait_with_stops(t, :child(a)) == Report.collected(Exit { child: a, status: 7 })
  expect table.next_woken() == p.main_thread() and table.next_woken() is none
}

test "continue case 6: the scheduler keeps the thread" {
  var table = Table.new(8)
  p = table.spawn(table.first_process())
  c = table.spawn(p)
  thread = p.main_thread()
  expect table.wait(thread, :any_child) == :blocked
  table.exit(c, 5)
  expect table.next_woken() == thread

  table.stop(p)
  expect table.wait(thread, :any_child) fails :stopped
  table.resume(p)
  expect table.next_woken() is none
  expect table.wait(thread, :any_child) == :collected(Exit { child: c, status: 5 })
}
