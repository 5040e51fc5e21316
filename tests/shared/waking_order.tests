// Plays drawn scenes on both tables, and expects each process's waits to end in the same order, in
// the same second and with the same answers. The plain table's scheduler runs threads in the order
// that they're woken, and that's how a test runs its tasks too.
import proctable { Process, Refusal, Report, Table, Target, Thread }
import random
import sim
import tasks
import /shared_table { SharedTable }
import ../helpers { hear_or_block }
import ./calls { Call, call_plain, call_shared, hear }
import ./diary { Diary }

shared port Processes = SharedTable

data Wait { thread: Thread, target: Target, hears_stops: Bool }

// The waits begin in this order. Then each second has a burst of calls, with no task in between.
data Scene { waits: List<Wait>, bursts: List<List<Call>> }

type Answer = heard(Report) | refused(Refusal)

data Ending { thread: Thread, second: Int, answer: Answer }

shared port Endings = Diary<Ending> { add, all }

const capacity = 16

// Two parents make up a job, and each has three threads and four children. This builds them in both
// tables, whose handles are then the same.
fn start_parents(edit plain: Table) -> List<Process> {
  first = plain.first_process()
  parents = List.filled_by(2, _ => plain.spawn(first))
  expect List.filled_by(2, _ => Processes.spawn(first)) == parents
  job = plain.found_group(parents[0])
  expect Processes.found_group(parents[0]) == job
  plain.join_group(parents[1], job)
  Processes.join_group(parents[1], job)
  for parent in parents {
    for _ in 0..2 {
      expect plain.spawn_thread(parent) == Processes.spawn_thread(parent)
    }

    for _ in 0..4 { expect plain.spawn(parent) == Processes.spawn(parent) }
  }

  parents
}

fn draw_scene(edit rng: random.Rng, plain: Table, parents: [Process]) -> Scene {
  job = plain.group_of(parents[0]) else panic("the job is missing")
  var waits = List<Wait>()
  for parent in parents {
    for thread in plain.threads(parent) {
      named = plain.children(parent)[rng.below(2)]
      targets: List<Target> = [:any_child, :group(job), :child(named), :child(named)]
      waits.push(Wait { thread, target: targets[rng.below(4)], hears_stops: rng.below(3) == 0 })
    }
  }

  rng.shuffle(edit waits)
  bursts = List.filled_by(8, _ => List.filled_by(rng.below(5), _ => {
    parent = parents[rng.below(2)]
    child = plain.children(parent)[rng.below(4)]
    match rng.below(14) {
      0..=2 => Call.exit(child, 7)
      3 => :stop(child)
      4 => :found_group(child)
      5 => :hand_over(child, parents[rng.below(2)])
      6..=8 => :stop(parent)
      9..=10 => :resume(parent)
      11 => :stop_group(job)
      else => :resume_group(job)
    }
  }))

  Scene { waits, bursts }
}

// Returns none if the thread is now blocked.
fn repeat_wait(edit table: Table, wait: Wait) -> Answer? {
  report = hear_or_block(edit table, wait.thread, wait.target, wait.hears_stops) catch refusal {
    return :refused(refusal)
  }

  :heard(try report)
}

fn play_plain(take table: Table, scene: Scene) -> List<Ending> {
  var endings = List<Ending>()
  for wait in scene.waits { expect repeat_wait(edit table, wait) is none }
  for at, burst in scene.bursts {
    // A call may come too late, once its process has ended.
    for call in burst {
      _ = call_plain(edit table, call) catch :no_such_process | :has_exited {}
    }

    while table.next_woken() is some(thread) {
      wait = scene.waits.first_where(wait => wait.thread == thread) else panic("a wait is missing")
      if repeat_wait(edit table, wait) is some(answer) {
        endings.push(Ending { thread, second: at + 1, answer })
      }
    }
  }

  endings
}

fn play_shared(scene: Scene) -> List<Ending> {
  start = Clock.monotonic()
  with Endings = Diary<Ending> {} {
    _ = tasks.all(
      () => tasks.each_index(scene.waits.size, at => tasks.limit_waits(1m, () => {
        _ = tasks.sleep(1ms * at)
        wait = scene.waits[at]
        answer = Answer.heard(
          hear(Processes, wait.thread, wait.target, wait.hears_stops)
        ) catch failure {
          Refusal(refusal) = failure else return
          Answer.refused(refusal)
        }

        second = (Clock.monotonic() - start).seconds()
        Endings.add(Ending { thread: wait.thread, second, answer })
      })),
      () => for burst in scene.bursts {
        _ = tasks.sleep(1s)
        for call in burst {
          _ = call_shared(Processes, call) catch :no_such_process | :has_exited {}
        }
      },
    )

    Endings.all()
  }
}

test "a process's tasks get what its threads would in the plain table, in the same order"
    with Processes = shared_table.new(capacity) {
  sim.set_max_delay(0ms)
  var rng = random.new(each(0..1000)), plain = Table.new(capacity)
  parents = start_parents(edit plain)
  scene = draw_scene(edit rng, plain, parents)
  (found, expected) = (play_shared(scene), play_plain(plain, scene))
  for parent in parents {
    threads = plain.threads(parent)
    expect found.filter(ending => threads.has(ending.thread))
      == expected.filter(ending => threads.has(ending.thread))
  }
}
