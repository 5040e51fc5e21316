// Tasks or cores race on one table, in each order that the simulation tries.
import cores
import proctable { Exit, Group, Process, Refusal, Report, Status, Thread }
import tasks
import /shared_table { SharedTable, wait, wait_with_stops }
import ./diary { Diary }

shared port Processes = SharedTable

locked port LockedProcesses = SharedTable

locked port Collected = Diary<Status> { add_all, all }

locked port Reports = Diary<Report> { add, all }

// Collects children until there are none left, and returns their statuses.
fn reap(table: port SharedTable, thread: Thread) -> List<Status> {
  var statuses = List<Status>()
  loop {
    exit = wait(table, thread, :any_child) catch :no_such_child { return statuses }
    statuses.push(exit.status)
  }
}

// A family of three generations exits in any order, while two threads of the first process compete
// to collect it. Each of the six players is a call of this function.
fn play(
  table: port SharedTable,
  family: [Process],
  reapers: [Thread],
  player: Int,
) -> List<Status> {
  if player < reapers.size { return reap(table, reapers[player]) }
  _ = tasks.yield_now()
  table.exit(family[player - reapers.size], Status(player))
  []
}

fn set_up(table: port SharedTable) -> (List<Process>, List<Thread>) {
  first = table.first_process()
  volunteer = table.spawn(first)
  table.set_volunteer(volunteer, true)
  parent = table.spawn(volunteer)
  family: List<Process> = [volunteer, parent, table.spawn(parent), table.spawn(parent)]
  (family, [first.main_thread(), table.spawn_thread(first)])
}

test "competing tasks collect each status exactly once" {
  simulate(only: [], () => with Processes = shared_table.new(6) {
    (family, reapers) = set_up(Processes)
    collected = tasks.map_index(6, player => play(Processes, family, reapers, player))
    expect (collected[0] + collected[1]).sorted() == [2, 3, 4, 5] and Processes.size() == 2
  })
}

test "competing cores collect each status exactly once" {
  simulate(
    only: [],
    () => with LockedProcesses = shared_table.new(6), Collected = Diary<Status> {} {
      (family, reapers) = set_up(LockedProcesses)
      cores.each(6, player => Collected.add_all(play(LockedProcesses, family, reapers, player)))
      expect Collected.all().sorted() == [2, 3, 4, 5] and LockedProcesses.size() == 2
    },
  )
}

// Two threads of a shell compete to hear of a job, which is stopped and then ended, while the shell
// itself is stopped and continued.
fn play_job(shell: Process, reapers: [Thread], job: Group, player: Int) {
  match player {
    0..=1 => loop {
      report = wait_with_stops(LockedProcesses, reapers[player], :group(job)) catch refusal {
        if refusal is Refusal(:stopped) {
          _ = tasks.sleep(1ms)
          continue
        }

        expect refusal is Refusal(:no_such_child)
        return
      }

      Reports.add(report)
    }
    2 => {
      LockedProcesses.stop(shell)
      LockedProcesses.resume(shell)
    }
    else => {
      LockedProcesses.stop_group(job)
      while Reports.all().size < 2 { _ = tasks.sleep(1ms) }
      LockedProcesses.end_group(job, 130)
    }
  }
}

test "competing cores hear of each stop and each status exactly once" {
  simulate(only: [], () => with LockedProcesses = shared_table.new(5), Reports = Diary<Report> {} {
    shell = LockedProcesses.spawn(LockedProcesses.first_process())
    members = List.filled_by(2, _ => LockedProcesses.spawn(shell))
    job = LockedProcesses.found_group(members[0])
    LockedProcesses.join_group(members[1], job)
    reapers = [shell.main_thread(), LockedProcesses.spawn_thread(shell)]
    cores.each(4, player => play_job(shell, reapers, job, player))
    reports = Reports.all()
    expect reports.size == 4 and LockedProcesses.size() == 3
    for child in members {
      expect reports.has(:stopped(child)) and reports.has(:collected(Exit { child, status: 130 }))
    }
  })
}

// Two supervisors collect their workers, which exit while they're being swapped.
fn play_swap(supervisors: [Process], workers: [Process], player: Int) {
  side = player % 2
  match player {
    0..=1 => Collected.add_all(reap(LockedProcesses, supervisors[side].main_thread()))
    2..=3 => LockedProcesses.exit(workers[side], Status(side))
    else => LockedProcesses.hand_over(
      workers[side],
      supervisors[1 - side],
    ) catch :no_such_process {}
  }
}

test "competing cores collect the status of each handed-over child exactly once" {
  simulate(
    only: [],
    () => with LockedProcesses = shared_table.new(5), Collected = Diary<Status> {} {
      supervisors = List.filled_by(2, _ => LockedProcesses.spawn(LockedProcesses.first_process()))
      workers = supervisors.map(supervisor => LockedProcesses.spawn(supervisor))
      cores.each(6, player => play_swap(supervisors, workers, player))

      // A worker may arrive after its new supervisor has run out of children, and stopped waiting.
      for supervisor in supervisors {
        Collected.add_all(reap(LockedProcesses, supervisor.main_thread()))
      }

      expect Collected.all().sorted() == [0, 1] and LockedProcesses.size() == 3
    },
  )
}

// One core stops the process as soon as it sees that the other's wait has begun.
fn play_early_stop(parent: Process, child: Process, player: Int) {
  thread = parent.main_thread()
  if player == 0 {
    expect tasks.limit_waits(1m, () => wait(LockedProcesses, thread, :any_child)).status == 7
    return
  }

  while not LockedProcesses.is_blocked(thread) { _ = tasks.sleep(1ms) }
  LockedProcesses.stop(parent)
  _ = tasks.sleep(1s)
  LockedProcesses.resume(parent)
  LockedProcesses.exit(child, 7)
}

test "a task whose process is stopped just as its wait begins isn't left asleep" {
  simulate(only: [], () => with LockedProcesses = shared_table.new(3) {
    parent = LockedProcesses.spawn(LockedProcesses.first_process())
    child = LockedProcesses.spawn(parent)
    cores.each(2, player => play_early_stop(parent, child, player))
  })
}
