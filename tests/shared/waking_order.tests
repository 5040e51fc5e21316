// Plays drawn scenes on both tables, and expects each process's waits to end in the same order, in
// the same second and with the same answers. The plain table's scheduler runs threads in the order
// that they're woken, and that's how a test runs its tasks too.
import proctable { Group, Process, Refusal, Report, Table, Target, Thread }
import random
import sim
import tasks
import /shared_table { SharedTable }
import ./diary { Diary }

shared port Processes = SharedTable

data Wait { thread: Thread, target: Target, hears_stops: Bool }

type Call =
  | exit(Process)
  | stop(Process)
  | resume(Process)
  | stop_group(Group)
  | resume_group(Group)
  | found_group(Process)
  | hand_over(Process, Process)

// The waits begin in this order. Then each second has a burst of calls, with no task in between.
data Scene { waits: List<Wait>, bursts: List<List<Call>> }

type Answer = heard(Report) | refused(Refusal)

data Ending { thread: Thread, second: Int, answer: Answer }

shared port Endings = Diary<Ending> { add, all }

const capacity = 16

// Two parents make up a job, and each has three threads and four children. This builds them in both
// tables, whose handles are then the same.
fn start_parents(edit plain: Table) -> List<Process> {
  first = plain.first_process()
  parents = List.filled_by(2, _ => plain.spawn(first))
  expect List.filled_by(2, _ => Processes.spawn(first)) == parents
  job = plain.found_group(parents[0])
  expect Processes.found_group(parents[0]) == job
  plain.join_group(parents[1], job)
  Processes.join_group(parents[1], job)
  for parent in parents {
    for _ in 0..2 {
      expect plain.spawn_thread(parent) == Processes.spawn_thread(parent)
    }

    for _ in 0..4 { expect plain.spawn(parent) == Processes.spawn(parent) }
  }

  parents
}

fn draw_scene(edit rng: random.Rng, plain: Table, parents: [Process]) -> Scene {
  job = plain.group_of(parents[0]) else panic("the job is missing")
  var waits = List<Wait>()
  for parent in parents {
    for thread in plain.threads(parent) {
      named = plain.children(parent)[rng.below(2)]
      targets: List<Target> = [:any_child, :group(job), :child(named), :child(named)]
      waits.push(Wait { thread, target: targets[rng.below(4)], hears_stops: rng.below(3) == 0 })
    }
  }

  rng.shuffle(edit waits)
  bursts = List.filled_by(8, _ => List.filled_by(rng.below(5), _ => {
    parent = parents[rng.below(2)]
    child = plain.children(parent)[rng.below(4)]
    match rng.below(14) {
      0..=2 => Call.exit(child)
      3 => :stop(child)
      4 => :found_group(child)
      5 => :hand_over(child, parents[rng.below(2)])
      6..=8 => :stop(parent)
      9..=10 => :resume(parent)
      11 => :stop_group(job)
      else => :resume_group(job)
    }
  }))

  Scene { waits, bursts }
}

// Returns none if the thread is now blocked.
fn repeat_wait(edit table: Table, wait: Wait) -> Answer? {
  {
    if wait.hears_stops {
      return :heard(try table.wait_with_stops(wait.thread, wait.target))
    }

    :collected(exit) = table.wait(wait.thread, wait.target) else return none
    some(Answer.heard(:collected(exit)))
  } catch refusal {
    some(Answer.refused(refusal))
  }
}

fn make_plain_call(edit table: Table, call: Call) {
  match call {
    :exit(process) => table.exit(process, 7)
    :stop(process) => table.stop(process)
    :resume(process) => table.resume(process)
    :stop_group(group) => table.stop_group(group)
    :resume_group(group) => table.resume_group(group)
    :found_group(process) => _ = table.found_group(process)
    :hand_over(process, new_parent) => table.hand_over(process, new_parent)
  }
}

fn play_plain(take table: Table, scene: Scene) -> List<Ending> {
  var endings = List<Ending>()
  for wait in scene.waits { expect repeat_wait(edit table, wait) is none }
  for at, burst in scene.bursts {
    // A call may come too late, once its process has ended.
    for call in burst {
      make_plain_call(edit table, call) catch :no_such_process | :has_exited {}
    }

    while table.next_woken() is some(thread) {
      wait = scene.waits.first_where(wait => wait.thread == thread) else panic("a wait is missing")
      if repeat_wait(edit table, wait) is some(answer) {
        endings.push(Ending { thread, second: at + 1, answer })
      }
    }
  }

  endings
}

fn hear(wait: Wait) -> Report {
  if wait.hears_stops {
    return shared_table.wait_with_stops(Processes, wait.thread, wait.target)
  }

  :collected(shared_table.wait(Processes, wait.thread, wait.target))
}

fn make_shared_call(call: Call) {
  match call {
    :exit(process) => Processes.exit(process, 7)
    :stop(process) => Processes.stop(process)
    :resume(process) => Processes.resume(process)
    :stop_group(group) => Processes.stop_group(group)
    :resume_group(group) => Processes.resume_group(group)
    :found_group(process) => _ = Processes.found_group(process)
    :hand_over(process, new_parent) => Processes.hand_over(process, new_parent)
  }
}

fn play_shared(scene: Scene) -> List<Ending> {
  start = Clock.monotonic()
  with Endings = Diary<Ending> {} {
    _ = tasks.all(
      () => tasks.each_index(scene.waits.size, at => tasks.limit_waits(1m, () => {
        _ = tasks.sleep(1ms * at)
        wait = scene.waits[at]
        answer = Answer.heard(hear(wait)) catch failure {
          Refusal(refusal) = failure else return
          Answer.refused(refusal)
        }

        second = (Clock.monotonic() - start).seconds()
        Endings.add(Ending { thread: wait.thread, second, answer })
      })),
      () => for burst in scene.bursts {
        _ = tasks.sleep(1s)
        for call in burst {
          make_shared_call(call) catch :no_such_process | :has_exited {}
        }
      },
    )

    Endings.all()
  }
}

test "a process's tasks get what its threads would in the plain table, in the same order"
    with Processes = shared_table.new(capacity) {
  sim.set_max_delay(0ms)
  var rng = random.new(each(0..1000)), plain = Table.new(capacity)
  parents = start_parents(edit plain)
  scene = draw_scene(edit rng, plain, parents)
  (found, expected) = (play_shared(scene), play_plain(plain, scene))
  for parent in parents {
    threads = plain.threads(parent)
    expect found.filter(ending => threads.has(ending.thread))
      == expected.filter(ending => threads.has(ending.thread))
  }
}
