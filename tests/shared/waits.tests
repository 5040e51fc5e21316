// Examples of how a task's wait ends: with a status, with its thread, or by an interruption.
import proctable { Exit, Table, Target }
import sim
import tasks
import /shared_table { Canceled, SharedTable, wait }

shared port Processes = SharedTable

test "a wait blocks its task until the child exits" with Processes = shared_table.new(2) {
  first = Processes.first_process()
  child = Processes.spawn(first)
  (exit, _) = tasks.all(
    () => wait(Processes, first.main_thread(), :child(child)),
    () => {
      _ = tasks.sleep(1s)
      expect Processes.is_blocked(first.main_thread())
      Processes.exit_thread(child.main_thread(), 7)
    },
  )

  expect exit == Exit { child, status: 7 } and Processes.size() == 1
}

test "a wait for one child leaves the other zombies" with Processes = shared_table.new(4) {
  first = Processes.first_process()
  (early, named, late) = (Processes.spawn(first), Processes.spawn(first), Processes.spawn(first))
  Processes.exit(early, 1)
  expect Processes.try_wait(first, :child(named)) is none
  (exit, _) = tasks.all(
    () => wait(Processes, first.main_thread(), :child(named)),
    () => {
      _ = tasks.sleep(1s)
      Processes.exit(late, 3)
      _ = tasks.sleep(1s)
      expect Processes.is_blocked(first.main_thread())
      Processes.exit(named, 2)
    },
  )

  expect exit == Exit { child: named, status: 2 }
  expect Processes.try_wait(first, :child(late)) == Exit { child: late, status: 3 }
  expect Processes.try_wait(first, :any_child) == Exit { child: early, status: 1 }
}

test "a volunteer's task is woken for a zombie that it adopts"
    with Processes = shared_table.new(5) {
  volunteer = Processes.spawn(Processes.first_process())
  Processes.set_volunteer(volunteer, true)
  child = Processes.spawn(volunteer)
  parent = Processes.spawn(child)
  orphan = Processes.spawn(parent)
  Processes.exit(orphan, 4)
  (exit, _) = tasks.all(
    () => wait(Processes, volunteer.main_thread(), :any_child),
    () => {
      _ = tasks.sleep(1s)
      Processes.exit(parent, 3)
    },
  )

  expect exit == Exit { child: orphan, status: 4 } and Processes.children(volunteer) == [child]
}

test "a second wait is refused while the first is waking up" with Processes = shared_table.new(3) {
  first = Processes.first_process()
  thread = first.main_thread()
  (early, late) = (Processes.spawn(first), Processes.spawn(first))
  (exit, _) = tasks.all(
    () => tasks.limit_waits(1m, () => wait(Processes, thread, :child(early))),
    () => {
      _ = tasks.sleep(1s)
      Processes.exit(early, 7)
      tasks.limit_waits(1h, () => {
        expect wait(Processes, thread, :child(late)) fails :already_blocked
      })
    },
  )

  expect exit == Exit { child: early, status: 7 }
}

test "a handle that's old or out of range reaches no waiting task"
    with Processes = shared_table.new(3) {
  first = Processes.first_process()
  child = Processes.spawn(first)
  ended = Processes.spawn_thread(first)
  Processes.exit_thread(ended, 0)
  newer = Processes.spawn_thread(first)
  var larger = Table.new(9)
  foreign = List.filled_by(8, _ => larger.spawn(larger.first_process()))[7]
  (exit, _) = tasks.all(
    () => wait(Processes, newer, :any_child),
    () => {
      _ = tasks.sleep(1s)
      for thread in [ended, foreign.main_thread()] {
        expect not Processes.is_blocked(thread)
        expect wait(Processes, thread, :any_child) fails :no_such_thread
        expect Processes.exit_thread(thread, 0) fails :no_such_thread
      }

      expect Processes.exit(foreign, 0) fails :no_such_process
      expect newer.number == ended.number and Processes.is_blocked(newer)
      Processes.exit(child, 7)
    },
  )

  expect exit == Exit { child, status: 7 }
}

test "a task's wait is refused when its thread or its process is ended"
    with Processes = shared_table.new(4) {
  process = Processes.spawn(Processes.first_process())
  thread = Processes.spawn_thread(process)
  _ = Processes.spawn(process)
  ends_process = each(true, false)
  _ = tasks.all(
    () => {
      expect wait(Processes, thread, :any_child) fails :no_such_thread
    },
    () => {
      _ = tasks.sleep(1s)
      if ends_process { Processes.exit(process, 0) } else { Processes.exit_thread(thread, 0) }
    },
  )
}

test "an exit wakes the task of every one of its threads" {
  simulate(only: [], () => with Processes = shared_table.new(5) {
    process = Processes.spawn(Processes.first_process())
    child = Processes.spawn(process)
    helpers = [Processes.spawn_thread(process), Processes.spawn_thread(process)]
    threads = [process.main_thread(), helpers[0], helpers[1]]
    _ = tasks.all(
      () => tasks.map_index(threads.size, at => {
        target: Target = if at == 1 { :child(child) } else { :any_child }
        expect wait(Processes, threads[at], target) fails :no_such_thread
      }),
      () => {
        while not threads.all(thread => Processes.is_blocked(thread)) { _ = tasks.sleep(1s) }
        Processes.exit(process, 0)
      },
    )
  })
}

test "a canceled wait's failure has its text" {
  canceled = Canceled {}
  expect "{canceled}" == "the wait for a child was canceled"
}

test "a thread whose wait was canceled can wait again" with Processes = shared_table.new(2) {
  first = Processes.first_process()
  _ = Processes.spawn(first)
  for _ in 0..2 {
    expect tasks.limit_waits(
      1s,
      () => wait(Processes, first.main_thread(), :any_child),
    ) fails Canceled {}
    expect not Processes.is_blocked(first.main_thread())
  }
}

test "a wait that's canceled as its child exits leaves the status"
    with Processes = shared_table.new(2) {
  first = Processes.first_process()
  child = Processes.spawn(first)

  // A supervisor kills its child, and then cancels its reaper, whose result nobody reads.
  tasks.cancel_when(
    () => {
      _ = tasks.sleep(1s)
      Processes.exit(child, 7)
    },
    () => {
      _ = wait(Processes, first.main_thread(), :any_child) catch _ {}
    },
  )

  expect not Processes.is_blocked(first.main_thread())
  expect Processes.try_wait(first, :any_child) == Exit { child, status: 7 }
}

test "a task that's past its deadline doesn't collect a zombie"
    with Processes = shared_table.new(2) {
  first = Processes.first_process()
  child = Processes.spawn(first)
  Processes.exit(child, 7)
  tasks.limit_waits(1s, () => {
    _ = tasks.sleep(2s)
    expect wait(Processes, first.main_thread(), :any_child) fails Canceled {}
  })

  expect Processes.state(child) == :zombie
}

test "a wait that meets its deadline either collects the child or leaves it" {
  exits_after = each(999ms, 1s, 1001ms, 5s)
  simulate(only: [], () => with Processes = shared_table.new(2) {
    first = Processes.first_process()
    child = Processes.spawn(first)
    (early, _) = tasks.all(
      () => tasks.limit_waits(1s, () => {
        some(wait(Processes, first.main_thread(), :any_child)) catch Canceled(_) { none }
      }),
      () => {
        _ = tasks.sleep(exits_after)
        Processes.exit(child, 7)
      },
    )

    expect not Processes.is_blocked(first.main_thread())
    expect (early else wait(Processes, first.main_thread(), :any_child))
      == Exit { child, status: 7 }
    expect Processes.size() == 1
  })
}

test "a reaper that's restarted after a panic can wait again" with Processes = shared_table.new(2) {
  sim.allow_panics(1)
  first = Processes.first_process()
  child = Processes.spawn(first)
  tasks.isolated(() => {
    _ = tasks.all(
      () => wait(Processes, first.main_thread(), :any_child),
      () => if tasks.sleep(1s) is :woke { panic("a bug beside the reaper") },
    )
  }) catch tasks.StopReport(_) {}

  (exit, _) = tasks.all(
    () => wait(Processes, first.main_thread(), :any_child),
    () => {
      _ = tasks.sleep(1s)
      Processes.exit(child, 7)
    },
  )

  expect exit == Exit { child, status: 7 }
}
