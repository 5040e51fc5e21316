import cores
import random

shared port Processes = SharedTable

locked port LockedProcesses = SharedTable

// Collects children until there are none left, and returns their statuses.
fn reap(table: port SharedTable, thread: Thread) -> List<Status> {
  var statuses = List<Status>()
  loop {
    exit = wait(table, thread, :any_child) catch :no_such_child { return statuses }
    statuses.push(exit.status)
  }
}

// A family of three generations exits in any order, while two threads of the first process compete
// to collect it. Each of the six players is a call of this function.
fn play(
  table: port SharedTable,
  family: [Process],
  reapers: [Thread],
  player: Int,
) -> List<Status> {
  if player < reapers.size { return reap(table, reapers[player]) }
  _ = tasks.yield_now()
  table.exit(family[player - reapers.size], Status(player))
  []
}

fn set_up(table: port SharedTable) -> (List<Process>, List<Thread>) {
  first = table.first_process()
  volunteer = table.spawn(first)
  table.set_volunteer(volunteer, true)
  parent = table.spawn(volunteer)
  family: List<Process> = [volunteer, parent, table.spawn(parent), table.spawn(parent)]
  (family, [first.main_thread(), table.spawn_thread(first)])
}

test "competing tasks collect each status exactly once" {
  simulate(only: [], () => with Processes = new(6) {
    (family, reapers) = set_up(Processes)
    collected = tasks.map_index(6, player => play(Processes, family, reapers, player))
    expect (collected[0] + collected[1]).sorted() == [2, 3, 4, 5] and Processes.size() == 2
  })
}

type Statuses { all: List<Status> = [] }

fn Statuses.add(edit self, more: [Status]) { @all.extend(more) }

fn Statuses.sorted(self) -> List<Status> { @all.sorted() }

fn Statuses.in_order(self) -> List<Status> { @all }

locked port Collected = Statuses { add, sorted, in_order }

test "competing cores collect each status exactly once" {
  simulate(only: [], () => with LockedProcesses = new(6), Collected = Statuses {} {
    (family, reapers) = set_up(LockedProcesses)
    cores.each(6, player => Collected.add(play(LockedProcesses, family, reapers, player)))
    expect Collected.sorted() == [2, 3, 4, 5] and LockedProcesses.size() == 2
  })
}

// Two threads of a shell compete to hear of a job, which is stopped and then ended, while the shell
// itself is stopped and continued.
fn play_job(shell: Process, reapers: [Thread], job: Group, player: Int) {
  match player {
    0..=1 => loop {
      report = wait_with_stops(LockedProcesses, reapers[player], :group(job)) catch refusal {
        if refusal is Refusal(:stopped) {
          _ = tasks.sleep(1ms)
          continue
        }

        expect refusal is Refusal(:no_such_child)
        return
      }

      Collected.add([
        match report {
          :collected(exit) => exit.status + Status(exit.child.number)
          :stopped(child) => Status(child.number)
        },
      ])
    }
    2 => {
      LockedProcesses.stop(shell)
      LockedProcesses.resume(shell)
    }
    else => {
      LockedProcesses.stop_group(job)
      while Collected.sorted().size < 2 { _ = tasks.sleep(1ms) }
      LockedProcesses.end_group(job, 130)
    }
  }
}

test "competing cores hear of each stop and each status exactly once" {
  simulate(only: [], () => with LockedProcesses = new(5), Collected = Statuses {} {
    shell = LockedProcesses.spawn(LockedProcesses.first_process())
    job = LockedProcesses.found_group(LockedProcesses.spawn(shell))
    LockedProcesses.join_group(LockedProcesses.spawn(shell), job)
    reapers = [shell.main_thread(), LockedProcesses.spawn_thread(shell)]
    cores.each(4, player => play_job(shell, reapers, job, player))
    expect Collected.sorted() == [3, 4, 133, 134] and LockedProcesses.size() == 3
  })
}

// Two supervisors collect their workers, which exit while they're being swapped.
fn play_swap(supervisors: [Process], workers: [Process], player: Int) {
  side = player % 2
  match player {
    0..=1 => Collected.add(reap(LockedProcesses, supervisors[side].main_thread()))
    2..=3 => LockedProcesses.exit(workers[side], Status(side))
    else => LockedProcesses.hand_over(
      workers[side],
      supervisors[1 - side],
    ) catch :no_such_process {}
  }
}

test "competing cores collect the status of each handed-over child exactly once" {
  simulate(only: [], () => with LockedProcesses = new(5), Collected = Statuses {} {
    supervisors = List.filled_by(2, _ => LockedProcesses.spawn(LockedProcesses.first_process()))
    workers = supervisors.map(supervisor => LockedProcesses.spawn(supervisor))
    cores.each(6, player => play_swap(supervisors, workers, player))

    // A worker may arrive after its new supervisor has run out of children, and stopped waiting.
    for supervisor in supervisors {
      Collected.add(reap(LockedProcesses, supervisor.main_thread()))
    }

    expect Collected.sorted() == [0, 1] and LockedProcesses.size() == 3
  })
}

// Returns the numbers of the threads whose tasks a call wakes, in the order that it wakes them.
fn woken_by<E>(waiters: [Waiter], call: fn() fails E) -> List<Status> {
  with Collected = Statuses {} {
    _ = tasks.all(
      () => {
        _ = tasks.sleep(1s)
        call()
      },
      () => tasks.each_index(waiters.size, number => {
        if waiters[number].wakeup.wait(2s) is :woke { Collected.add([Status(number)]) }
      }),
    )

    Collected.in_order()
  }
}

test "a continue wakes just the answered tasks of the processes that were stopped, in order" {
  table = new(16)
  waiters = copy table.waiters
  with Processes = table {
    (p, q) =
      (Processes.spawn(Processes.first_process()), Processes.spawn(Processes.first_process()))
    job = Processes.found_group(q)
    Processes.join_group(p, job)

    // Each has three threads, with a child each to wait for, and a main thread that isn't waiting.
    threads = [p, p, p, q, q, q].map(process => Processes.spawn_thread(process))
    children = [p, p, p, q, q, q].map(process => Processes.spawn(process))
    _ = tasks.all(
      () => tasks.each_index(6, at => tasks.limit_waits(1m, () => {
        _ = wait(Processes, threads[at], :child(children[at])) catch Canceled(_) { return }
      })),
      () => {
        expect woken_by(waiters, () => Processes.resume(p)) == []
        expect woken_by(waiters, () => Processes.resume_group(job)) == []
        for at in [2, 5] { Processes.exit(children[at], 0) }
        Processes.stop_group(job)
        for at in [0, 3] { Processes.exit(children[at], 0) }
        expect woken_by(waiters, () => Processes.resume_group(job))
          == [5, 3, 2, 0].map(at => Status(threads[at].number))
        Processes.stop(p)
        expect woken_by(waiters, () => Processes.resume(p)) == []

        // A wait that the stop caught before it had looked for an answer comes last.
        _ = Processes.begin_wait(threads[0])
        Processes.stop(p)
        Processes.exit(children[1], 0)
        expect woken_by(waiters, () => Processes.resume(p))
          == [1, 0].map(at => Status(threads[at].number))

        // Its task hasn't run yet, but now its process is running.
        expect woken_by(waiters, () => Processes.resume(p)) == []
      },
    )
  }
}

// One core stops the process as soon as it sees that the other's wait has begun.
fn play_early_stop(parent: Process, child: Process, player: Int) {
  thread = parent.main_thread()
  if player == 0 {
    expect tasks.limit_waits(1m, () => wait(LockedProcesses, thread, :any_child)).status == 7
    return
  }

  while not LockedProcesses.is_blocked(thread) { _ = tasks.sleep(1ms) }
  LockedProcesses.stop(parent)
  _ = tasks.sleep(1s)
  LockedProcesses.resume(parent)
  LockedProcesses.exit(child, 7)
}

test "a task whose process is stopped just as its wait begins isn't left asleep" {
  simulate(only: [], () => with LockedProcesses = new(3) {
    parent = LockedProcesses.spawn(LockedProcesses.first_process())
    child = LockedProcesses.spawn(parent)
    cores.each(2, player => play_early_stop(parent, child, player))
  })
}

// A call is refused in the same way by both tables, or else gets the same answer.
fn expect_same<T: Equal + Owned>(real: fn() -> T fails Refusal, plain: fn() -> T fails Refusal) {
  expected = plain() catch refusal {
    expect real() fails found and found == refusal
    return
  }

  expect real() == expected
}

// Gives up after a second, as `wait_briefly` does at once.
fn wait_a_second(table: port SharedTable, thread: Thread, target: Target) -> Exit? fails Refusal {
  tasks.limit_waits(1s, () => some(wait(table, thread, target)) catch Canceled(_) { none })
}

fn wait_briefly(edit table: Table, thread: Thread, target: Target) -> Exit? fails Refusal {
  if table.wait(thread, target) is :collected(exit) { return exit }
  _ = table.cancel_wait(thread)
  none
}

fn hear_a_second(table: port SharedTable, thread: Thread, target: Target) -> Report? fails Refusal {
  tasks.limit_waits(1s, () => some(wait_with_stops(table, thread, target)) catch Canceled(_) {
    none
  })
}

fn hear_briefly(edit table: Table, thread: Thread, target: Target) -> Report? fails Refusal {
  report = table.wait_with_stops(thread, target)
  _ = table.cancel_wait(thread)
  report
}

test "each call does what the plain table's does" with Processes = new(8) {
  var rng = random.new(each(0..10)), plain = Table.new(8)
  var processes: List<Process> = [plain.first_process()]
  var threads: List<Thread> = [plain.first_process().main_thread()]
  var groups: List<Group> = [plain.found_group(plain.first_process())]
  (has_jobs, has_hand_overs) = each((false, false), (true, false), (true, true))
  for step in 0..if has_jobs { 900 } else { 300 } {
    // Most picks are of whatever has a number now, and the rest may be stale.
    number = rng.below(9)
    process = plain.find(number) else processes[rng.below(processes.size)]
    thread = plain.find_thread(number) else threads[rng.below(threads.size)]
    parent = plain.parent(process) else process
    var target: Target = if rng.below(3) == 0 { :any_child } else { :child(process) }
    group = if has_jobs {
      plain.find_group(rng.below(9)) else groups[rng.below(groups.size)]
    } else {
      groups[0]
    }

    if has_jobs and rng.below(3) == 0 { target = :group(plain.group_of(process) else group) }
    status = Status(step)
    is_volunteer = rng.below(3) > 0
    match rng.below(if has_jobs { 19 } else { 10 }) {
      0..=2 => expect_same(() => Processes.spawn(process), () => plain.spawn(process))
      3 => expect_same(() => Processes.spawn_thread(process), () => plain.spawn_thread(process))
      4 => expect_same(() => Processes.exit(process, status), () => plain.exit(process, status))
      5 => expect_same(
        () => Processes.exit_thread(thread, status),
        () => plain.exit_thread(thread, status),
      )
      6 => expect_same(
        () => Processes.try_wait(parent, target),
        () => plain.try_wait(parent, target),
      )
      7 => expect_same(
        () => wait_a_second(Processes, parent.main_thread(), target),
        () => wait_briefly(edit plain, parent.main_thread(), target),
      )
      8..=9 => expect_same(
        () => Processes.set_volunteer(process, is_volunteer),
        () => plain.set_volunteer(process, is_volunteer),
      )
      10 => expect_same(() => Processes.found_group(process), () => plain.found_group(process))
      11 => expect_same(
        () => Processes.join_group(process, group),
        () => plain.join_group(process, group),
      )
      12 => expect_same(
        () => Processes.end_group(group, status),
        () => plain.end_group(group, status),
      )
      13 => expect_same(() => Processes.stop(process), () => plain.stop(process))
      14 => expect_same(() => Processes.resume(process), () => plain.resume(process))
      15 => expect_same(() => Processes.stop_group(group), () => plain.stop_group(group))
      16 => expect_same(() => Processes.resume_group(group), () => plain.resume_group(group))
      17 => expect_same(
        () => Processes.try_wait_with_stops(parent, target),
        () => plain.try_wait_with_stops(parent, target),
      )
      else => expect_same(
        () => hear_a_second(Processes, parent.main_thread(), target),
        () => hear_briefly(edit plain, parent.main_thread(), target),
      )
    }

    if has_hand_overs {
      new_parent = plain.find(rng.below(9)) else processes[rng.below(processes.size)]
      expect_same(
        () => Processes.hand_over(process, new_parent),
        () => plain.hand_over(process, new_parent),
      )
    }

    expect Processes.size() == plain.size and Processes.capacity() == plain.capacity()
    for each_number in 0..=9 {
      expect Processes.find(each_number) == plain.find(each_number)
      if plain.find(each_number) is some(found) { processes.push_unique(found) }
      expect Processes.find_thread(each_number) == plain.find_thread(each_number)
      if plain.find_thread(each_number) is some(found) { threads.push_unique(found) }
      expect Processes.find_group(each_number) == plain.find_group(each_number)
      if plain.find_group(each_number) is some(found) { groups.push_unique(found) }
    }

    for known in processes {
      expect Processes.state(known) == plain.state(known)
      expect Processes.parent(known) == plain.parent(known)
      expect Processes.children(known) == plain.children(known)
      expect Processes.zombies(known) == plain.zombies(known)
      expect Processes.threads(known) == plain.threads(known)
      expect Processes.is_volunteer(known) == plain.is_volunteer(known)
      expect Processes.group_of(known) == plain.group_of(known)
      expect Processes.is_stopped(known) == plain.is_stopped(known)
    }

    for known in threads {
      expect Processes.process_of(known) == plain.process_of(known)
    }

    for known in groups { expect Processes.members(known) == plain.members(known) }
  }

  expect processes.size > plain.capacity()
}
