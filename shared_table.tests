import random
import ./tests/shared/diary { Diary }

shared port Processes = SharedTable

shared port Woken = Diary<Thread> { add, all }

// Returns the threads whose tasks a call wakes, in the order that it wakes them.
fn woken_by<E>(waiters: [Waiter], call: fn() fails E) -> List<Thread> {
  with Woken = Diary<Thread> {} {
    _ = tasks.all(
      () => {
        _ = tasks.sleep(1s)
        call()
      },
      () => tasks.each_index(waiters.size, number => {
        if waiters[number].wakeup.wait(2s) is :woke {
          Woken.add(Processes.find_thread(number) else panic("no thread has that number"))
        }
      }),
    )

    Woken.all()
  }
}

test "a continue wakes just the answered tasks of the processes that were stopped, in order" {
  table = new(16)
  waiters = copy table.waiters
  with Processes = table {
    (p, q) =
      (Processes.spawn(Processes.first_process()), Processes.spawn(Processes.first_process()))
    job = Processes.found_group(q)
    Processes.join_group(p, job)

    // Each has three threads, with a child each to wait for, and a main thread that isn't waiting.
    threads = [p, p, p, q, q, q].map(process => Processes.spawn_thread(process))
    children = [p, p, p, q, q, q].map(process => Processes.spawn(process))
    _ = tasks.all(
      () => tasks.each_index(6, at => tasks.limit_waits(1m, () => {
        _ = wait(Processes, threads[at], :child(children[at])) catch Canceled(_) { return }
      })),
      () => {
        expect woken_by(waiters, () => Processes.resume(p)) == []
        expect woken_by(waiters, () => Processes.resume_group(job)) == []
        for at in [2, 5] { Processes.exit(children[at], 0) }
        Processes.stop_group(job)
        for at in [0, 3] { Processes.exit(children[at], 0) }
        expect woken_by(waiters, () => Processes.resume_group(job))
          == [5, 3, 2, 0].map(at => threads[at])
        Processes.stop(p)
        expect woken_by(waiters, () => Processes.resume(p)) == []

        // A wait that the stop caught before it had looked for an answer comes last.
        _ = Processes.begin_wait(threads[0])
        Processes.stop(p)
        Processes.exit(children[1], 0)
        expect woken_by(waiters, () => Processes.resume(p)) == [1, 0].map(at => threads[at])

        // Its task hasn't run yet, but now its process is running.
        expect woken_by(waiters, () => Processes.resume(p)) == []
      },
    )
  }
}

// A call is refused in the same way by both tables, or else gets the same answer.
fn expect_same<T: Equal + Owned>(real: fn() -> T fails Refusal, plain: fn() -> T fails Refusal) {
  expected = plain() catch refusal {
    expect real() fails found and found == refusal
    return
  }

  expect real() == expected
}

// Gives up after a second, as `wait_briefly` does at once.
fn wait_a_second(table: port SharedTable, thread: Thread, target: Target) -> Exit? fails Refusal {
  tasks.limit_waits(1s, () => some(wait(table, thread, target)) catch Canceled(_) { none })
}

fn wait_briefly(edit table: Table, thread: Thread, target: Target) -> Exit? fails Refusal {
  if table.wait(thread, target) is :collected(exit) { return exit }
  _ = table.cancel_wait(thread)
  none
}

fn hear_a_second(table: port SharedTable, thread: Thread, target: Target) -> Report? fails Refusal {
  tasks.limit_waits(1s, () => some(wait_with_stops(table, thread, target)) catch Canceled(_) {
    none
  })
}

fn hear_briefly(edit table: Table, thread: Thread, target: Target) -> Report? fails Refusal {
  report = table.wait_with_stops(thread, target)
  _ = table.cancel_wait(thread)
  report
}

test "each call does what the plain table's does" with Processes = new(8) {
  var rng = random.new(each(0..10)), plain = Table.new(8)
  var processes: List<Process> = [plain.first_process()]
  var threads: List<Thread> = [plain.first_process().main_thread()]
  var groups: List<Group> = [plain.found_group(plain.first_process())]
  (has_jobs, has_hand_overs) = each((false, false), (true, false), (true, true))
  for step in 0..if has_jobs { 900 } else { 300 } {
    // Most picks are of whatever has a number now, and the rest may be stale.
    number = rng.below(9)
    process = plain.find(number) else processes[rng.below(processes.size)]
    thread = plain.find_thread(number) else threads[rng.below(threads.size)]
    parent = plain.parent(process) else process
    var target: Target = if rng.below(3) == 0 { :any_child } else { :child(process) }
    group = if has_jobs {
      plain.find_group(rng.below(9)) else groups[rng.below(groups.size)]
    } else {
      groups[0]
    }

    if has_jobs and rng.below(3) == 0 { target = :group(plain.group_of(process) else group) }
    status = Status(step)
    is_volunteer = rng.below(3) > 0
    match rng.below(if has_jobs { 19 } else { 10 }) {
      0..=2 => expect_same(() => Processes.spawn(process), () => plain.spawn(process))
      3 => expect_same(() => Processes.spawn_thread(process), () => plain.spawn_thread(process))
      4 => expect_same(() => Processes.exit(process, status), () => plain.exit(process, status))
      5 => expect_same(
        () => Processes.exit_thread(thread, status),
        () => plain.exit_thread(thread, status),
      )
      6 => expect_same(
        () => Processes.try_wait(parent, target),
        () => plain.try_wait(parent, target),
      )
      7 => expect_same(
        () => wait_a_second(Processes, parent.main_thread(), target),
        () => wait_briefly(edit plain, parent.main_thread(), target),
      )
      8..=9 => expect_same(
        () => Processes.set_volunteer(process, is_volunteer),
        () => plain.set_volunteer(process, is_volunteer),
      )
      10 => expect_same(() => Processes.found_group(process), () => plain.found_group(process))
      11 => expect_same(
        () => Processes.join_group(process, group),
        () => plain.join_group(process, group),
      )
      12 => expect_same(
        () => Processes.end_group(group, status),
        () => plain.end_group(group, status),
      )
      13 => expect_same(() => Processes.stop(process), () => plain.stop(process))
      14 => expect_same(() => Processes.resume(process), () => plain.resume(process))
      15 => expect_same(() => Processes.stop_group(group), () => plain.stop_group(group))
      16 => expect_same(() => Processes.resume_group(group), () => plain.resume_group(group))
      17 => expect_same(
        () => Processes.try_wait_with_stops(parent, target),
        () => plain.try_wait_with_stops(parent, target),
      )
      else => expect_same(
        () => hear_a_second(Processes, parent.main_thread(), target),
        () => hear_briefly(edit plain, parent.main_thread(), target),
      )
    }

    if has_hand_overs {
      new_parent = plain.find(rng.below(9)) else processes[rng.below(processes.size)]
      expect_same(
        () => Processes.hand_over(process, new_parent),
        () => plain.hand_over(process, new_parent),
      )
    }

    expect Processes.size() == plain.size and Processes.capacity() == plain.capacity()
    for each_number in 0..=9 {
      expect Processes.find(each_number) == plain.find(each_number)
      if plain.find(each_number) is some(found) { processes.push_unique(found) }
      expect Processes.find_thread(each_number) == plain.find_thread(each_number)
      if plain.find_thread(each_number) is some(found) { threads.push_unique(found) }
      expect Processes.find_group(each_number) == plain.find_group(each_number)
      if plain.find_group(each_number) is some(found) { groups.push_unique(found) }
    }

    for known in processes {
      expect Processes.state(known) == plain.state(known)
      expect Processes.parent(known) == plain.parent(known)
      expect Processes.children(known) == plain.children(known)
      expect Processes.zombies(known) == plain.zombies(known)
      expect Processes.threads(known) == plain.threads(known)
      expect Processes.is_volunteer(known) == plain.is_volunteer(known)
      expect Processes.group_of(known) == plain.group_of(known)
      expect Processes.is_stopped(known) == plain.is_stopped(known)
    }

    for known in threads {
      expect Processes.process_of(known) == plain.process_of(known)
    }

    for known in groups { expect Processes.members(known) == plain.members(known) }
  }

  expect processes.size > plain.capacity()
}
