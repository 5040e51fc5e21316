// Examples in which two tasks compete for a status while their process is continued. They're on one
// core, and run in the order that they're woken.
import proctable { Exit, Process, Thread }
import sim
import tasks
import /shared_table { Canceled, SharedTable }

shared port Processes = SharedTable

// P has the children A and B, and a second thread T.
data Family { p: Process, a: Process, b: Process, t: Thread }

fn start_family() -> Family {
  p = Processes.spawn(Processes.first_process())
  family = Family { p, a: Processes.spawn(p), b: Processes.spawn(p), t: Processes.spawn_thread(p) }
  expect [p.number, family.a.number, family.b.number, family.t.number] == [2, 3, 4, 5]
  family
}

// The main thread's task waits for any child, then T's task waits for A, and then `act` runs.
// Returns what each of them collected, which is none if it was still asleep after a minute.
fn Family.compete<E>(self, act: fn() fails E) -> (Exit?, Exit?) {
  sim.set_max_delay(0ms)
  (_, exits) = tasks.all(
    () => {
      _ = tasks.sleep(2s)
      act()
    },
    () => tasks.map_index(2, at => tasks.limit_waits(1m, () => {
      _ = tasks.sleep(1s * at)
      thread = if at == 0 { @p.main_thread() } else { @t }
      exit = shared_table.wait(
        Processes,
        thread,
        if at == 0 { :any_child } else { :child(@a) },
      ) catch Canceled(_) {
        return none
      }

      some(exit)
    })),
  )

  (exits[0], exits[1])
}

test "continuing a running process doesn't change which task gets a status"
    with Processes = shared_table.new(8) {
  family = start_family()
  Family { p, a, b, .. } = family
  group = Processes.find_group(1) else panic("group 1 is missing")
  resumes_group = each(false, true)
  (for_any, for_a) = family.compete(() => {
    if resumes_group { Processes.resume_group(group) } else { Processes.resume(p) }
    Processes.exit(a, 7)
    _ = tasks.sleep(1s)
    Processes.exit(b, 8)
  })

  expect for_a == Exit { child: a, status: 7 } and for_any == Exit { child: b, status: 8 }
}

test "a stop and a continue before an exit don't change which task gets its status"
    with Processes = shared_table.new(8) {
  family = start_family()
  Family { p, a, .. } = family
  (for_any, for_a) = family.compete(() => {
    Processes.stop(p)
    _ = tasks.sleep(1s)
    Processes.resume(p)
    Processes.exit(a, 7)
  })

  expect for_a == Exit { child: a, status: 7 } and for_any is none
}

test "tasks that were woken before a stop keep their order after the continue"
    with Processes = shared_table.new(8) {
  family = start_family()
  Family { p, a, b, t } = family
  (for_any, for_a) = family.compete(() => {
    Processes.exit(a, 7)
    Processes.stop(p)
    _ = tasks.sleep(1s)
    expect Processes.is_blocked(t) and Processes.is_blocked(p.main_thread())
    Processes.resume(p)
    _ = tasks.sleep(1s)
    expect not Processes.is_blocked(t) and Processes.is_blocked(p.main_thread())
    Processes.exit(b, 8)
  })

  expect for_a == Exit { child: a, status: 7 } and for_any == Exit { child: b, status: 8 }
}
