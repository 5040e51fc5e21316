import cores
import sim

shared port Processes = SharedTable

locked port LockedProcesses = SharedTable

// Collects children until there are none left, and returns their statuses.
fn reap(table: port SharedTable, thread: Thread) -> List<Status> {
  var statuses = List<Status>()
  loop {
    exit = wait(table, thread, :any_child) catch :no_such_child { return statuses }
    statuses.push(exit.status)
  }
}

test "a wait blocks its task until the child exits" with Processes = new(2) {
  first = Processes.first_process()
  child = Processes.spawn(first)
  (exit, _) = tasks.all(
    () => wait(Processes, first.main_thread(), :child(child)),
    () => {
      _ = tasks.sleep(1s)
      expect Processes.is_blocked(first.main_thread())
      Processes.exit_thread(child.main_thread(), 7)
    },
  )

  expect exit == Exit { child, status: 7 } and Processes.size() == 1
}

test "a blocked task is released when its thread or its process is ended" with Processes = new(4) {
  process = Processes.spawn(Processes.first_process())
  thread = Processes.spawn_thread(process)
  _ = Processes.spawn(process)
  ends_process = each(true, false)
  _ = tasks.all(
    () => {
      expect wait(Processes, thread, :any_child) fails :no_such_thread
    },
    () => {
      _ = tasks.sleep(1s)
      if ends_process { Processes.exit(process, 0) } else { Processes.exit_thread(thread, 0) }
    },
  )
}

test "a thread whose wait was canceled can wait again" with Processes = new(2) {
  first = Processes.first_process()
  _ = Processes.spawn(first)
  for _ in 0..2 {
    expect tasks.limit_waits(
      1s,
      () => wait(Processes, first.main_thread(), :any_child),
    ) fails Canceled {}
    expect not Processes.is_blocked(first.main_thread())
  }
}

test "a wait that meets its deadline either collects the child or leaves it" {
  exits_after = each(999ms, 1s, 1001ms, 5s)
  simulate(only: [], () => with Processes = new(2) {
    first = Processes.first_process()
    child = Processes.spawn(first)
    (early, _) = tasks.all(
      () => tasks.limit_waits(1s, () => {
        some(wait(Processes, first.main_thread(), :any_child)) catch Canceled(_) { none }
      }),
      () => {
        _ = tasks.sleep(exits_after)
        Processes.exit(child, 7)
      },
    )

    expect not Processes.is_blocked(first.main_thread())
    expect (early else wait(Processes, first.main_thread(), :any_child))
      == Exit { child, status: 7 }
    expect Processes.size() == 1
  })
}

// A family of three generations exits in any order, while two threads of the first process compete
// to collect it. Each of the six players is a call of this function.
fn play(
  table: port SharedTable,
  family: [Process],
  reapers: [Thread],
  player: Int,
) -> List<Status> {
  if player < reapers.size { return reap(table, reapers[player]) }
  _ = tasks.yield_now()
  table.exit(family[player - reapers.size], Status(player))
  []
}

fn set_up(table: port SharedTable) -> (List<Process>, List<Thread>) {
  first = table.first_process()
  volunteer = table.spawn(first)
  table.set_volunteer(volunteer, true)
  parent = table.spawn(volunteer)
  family: List<Process> = [volunteer, parent, table.spawn(parent), table.spawn(parent)]
  (family, [first.main_thread(), table.spawn_thread(first)])
}

test "competing tasks collect each status exactly once" {
  simulate(only: [], () => with Processes = new(6) {
    (family, reapers) = set_up(Processes)
    collected = tasks.map_index(6, player => play(Processes, family, reapers, player))
    expect (collected[0] + collected[1]).sorted() == [2, 3, 4, 5] and Processes.size() == 2
  })
}

type Statuses { all: List<Status> = [] }

fn Statuses.add(edit self, more: [Status]) { @all.extend(more) }

fn Statuses.sorted(self) -> List<Status> { @all.sorted() }

locked port Collected = Statuses { add, sorted }

test "competing cores collect each status exactly once" {
  simulate(only: [], () => with LockedProcesses = new(6), Collected = Statuses {} {
    (family, reapers) = set_up(LockedProcesses)
    cores.each(6, player => Collected.add(play(LockedProcesses, family, reapers, player)))
    expect Collected.sorted() == [2, 3, 4, 5] and LockedProcesses.size() == 2
  })
}
