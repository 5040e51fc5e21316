// Makes the same random calls on a shared table and a plain one, and compares their answers and all
// of their look-ups.
import proctable { Group, Process, Status, Table, Target, Thread }
import random
import /shared_table { SharedTable }
import ./calls { Call, call_plain, call_shared }

shared port Processes = SharedTable

const capacity = 8

// Every handle that has been seen, including the stale ones.
data Known { processes: List<Process>, threads: List<Thread>, groups: List<Group> }

// What one round's calls are about.
data Arguments {
  process: Process,
  parent: Process,
  new_parent: Process,
  thread: Thread,
  group: Group,
  target: Target,
  group_target: Target,
  status: Status,
  is_volunteer: Bool,
}

// Most handles are of whatever has a number now, and the rest may be stale.
fn draw_arguments(edit rng: random.Rng, plain: Table, known: Known, status: Status) -> Arguments {
  number = rng.below(capacity + 1)
  process = plain.find(number) else one_of(edit rng, known.processes)
  group = plain.find_group(rng.below(capacity + 1)) else one_of(edit rng, known.groups)
  Arguments {
    process,
    parent: plain.parent(process) else process,
    new_parent: plain.find(rng.below(capacity + 1)) else one_of(edit rng, known.processes),
    thread: plain.find_thread(number) else one_of(edit rng, known.threads),
    group,
    target: if rng.below(3) == 0 { :any_child } else { :child(process) },
    group_target: :group(plain.group_of(process) else group),
    status,
    is_volunteer: rng.below(3) > 0,
  }
}

fn one_of<T: Copy + Owned>(edit rng: random.Rng, choices: [T]) -> T {
  choices[rng.below(choices.size)]
}

// A call that's listed more than once is drawn more often.
fn family_calls(arguments: Arguments) -> List<Call> {
  Arguments { process, parent, thread, target, status, is_volunteer, .. } = arguments
  List.filled(3, Call.spawn(process))
    + List.filled(2, Call.set_volunteer(process, is_volunteer))
    + [
      Call.spawn_thread(process),
      :exit(process, status),
      :exit_thread(thread, status),
      :try_wait(parent, target),
      :wait(parent.main_thread(), target),
    ]
}

fn job_calls(arguments: Arguments) -> List<Call> {
  Arguments { process, parent, group, target, status, .. } = arguments
  [
    :found_group(process),
    :join_group(process, group),
    :end_group(group, status),
    :stop(process),
    :resume(process),
    :stop_group(group),
    :resume_group(group),
    :try_wait_with_stops(parent, target),
    :wait_with_stops(parent.main_thread(), target),
  ]
}

// A third of these waits are for a group.
fn draw_with_job_control(edit rng: random.Rng, take arguments: Arguments) -> Call {
  if rng.below(3) == 0 { arguments.target = arguments.group_target }
  one_of(edit rng, family_calls(arguments) + job_calls(arguments))
}

// A call is refused in the same way by both tables, or else gets the same answer.
fn expect_same_answer(edit plain: Table, call: Call) {
  expected = call_plain(edit plain, call) catch refusal {
    expect call_shared(Processes, call) fails found and found == refusal
    return
  }

  expect call_shared(Processes, call) == expected
}

fn Known.learn(edit self, plain: Table) {
  for number in 1..=capacity {
    if plain.find(number) is some(process) { @processes.push_unique(process) }
    if plain.find_thread(number) is some(thread) { @threads.push_unique(thread) }
    if plain.find_group(number) is some(group) { @groups.push_unique(group) }
  }
}

fn expect_same_look_ups(plain: Table, known: Known) {
  expect Processes.size() == plain.size and Processes.capacity() == plain.capacity()
  for number in 0..=capacity + 1 {
    expect Processes.find(number) == plain.find(number)
    expect Processes.find_thread(number) == plain.find_thread(number)
    expect Processes.find_group(number) == plain.find_group(number)
  }

  for process in known.processes {
    expect Processes.state(process) == plain.state(process)
    expect Processes.parent(process) == plain.parent(process)
    expect Processes.children(process) == plain.children(process)
    expect Processes.zombies(process) == plain.zombies(process)
    expect Processes.threads(process) == plain.threads(process)
    expect Processes.is_volunteer(process) == plain.is_volunteer(process)
    expect Processes.group_of(process) == plain.group_of(process)
    expect Processes.is_stopped(process) == plain.is_stopped(process)
  }

  for thread in known.threads {
    expect Processes.process_of(thread) == plain.process_of(thread)
  }

  for group in known.groups { expect Processes.members(group) == plain.members(group) }
}

fn compare(seed: Int, rounds: Int, draw_round: fn(edit random.Rng, Arguments) -> List<Call>) {
  var rng = random.new(seed), plain = Table.new(capacity)
  var known = Known { processes: [], threads: [], groups: [] }
  known.learn(plain)
  with Processes = shared_table.new(capacity) {
    for round in 0..rounds {
      arguments = draw_arguments(edit rng, plain, known, Status(round))
      for call in draw_round(edit rng, arguments) { expect_same_answer(edit plain, call) }
      known.learn(plain)
      expect_same_look_ups(plain, known)
    }
  }

  // Numbers were reused, so some of the handles were stale.
  expect known.processes.size > capacity
}

test "each spawn, exit and wait does what the plain table's does" {
  compare(seed: each(0..10), rounds: 300, (edit rng, arguments) => [
    one_of(edit rng, family_calls(arguments)),
  ])
}

test "each call does what the plain table's does, with job control" {
  compare(seed: each(0..10), rounds: 900, (edit rng, arguments) => [
    draw_with_job_control(edit rng, arguments),
  ])
}

test "each call does what the plain table's does, with job control and hand-overs" {
  compare(seed: each(0..10), rounds: 900, (edit rng, arguments) => [
    draw_with_job_control(edit rng, arguments),
    :hand_over(arguments.process, arguments.new_parent),
  ])
}
