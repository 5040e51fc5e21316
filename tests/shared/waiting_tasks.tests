// Plays generated scenes, in which tasks wait on a shared table while its children exit, and each
// task is interrupted in the end. Events of the same second happen in any order.
import proctable { Exit, Process, Refusal, Status, Target, Thread }
import sim
import tasks
import /shared_table { Canceled, SharedTable }

shared port Processes = SharedTable

const last_second = 3

type Second = Int where 0 <= it <= last_second
type Pick = Int where 0 <= it <= 1
type Interruption = cancel | deadline | panic

// One task's wait. A child of none means any child.
data Wait {
  thread: Pick,
  child: Pick?,
  starts_at: Second,
  ends_at: Second,
  interruption: Interruption,
}

// Each child exits with its position as its status. The second thread may be replaced by a new one,
// which gets its number.
data Scene { waits: [Wait; 3], exits_at: [Second; 2], replaces_at: Second? }

// What the tasks know, apart from what the table tells them.
type Stage {
  threads: List<Thread>,
  children: List<Process>,
  // The tasks that are inside `wait`, by their position in the scene.
  calls: Map<Int, Call> = Map(),
  collected: List<Exit> = [],
}

data Call { thread: Thread, target: Target }

shared port Cast = Stage {
  thread,
  set_thread,
  child,
  enter,
  leave,
  all_calls,
  calls_by,
  add_collected,
  all_collected,
}

fn Stage.thread(self, pick: Int) -> Thread { @threads[pick] }

fn Stage.set_thread(edit self, pick: Int, thread: Thread) { @threads[pick] = thread }

fn Stage.child(self, pick: Int) -> Process { @children[pick] }

fn Stage.enter(edit self, id: Int, call: Call) { @calls[id] = call }

fn Stage.leave(edit self, id: Int) { _ = @calls.swap_remove(id) }

fn Stage.all_calls(self) -> List<Call> { @calls.values() }

fn Stage.calls_by(self, thread: Thread) -> List<Call> {
  @calls.values().filter(call => call.thread == thread)
}

fn Stage.add_collected(edit self, exit: Exit) { @collected.push(exit) }

fn Stage.all_collected(self) -> List<Exit> { @collected }

fn set_stage() -> Stage {
  first = Processes.first_process()
  Stage {
    threads: [first.main_thread(), Processes.spawn_thread(first)],
    children: [Processes.spawn(first), Processes.spawn(first)],
  }
}

fn seconds(second: Second) -> Duration { 1s * second }

// The children that a wait is for, if they haven't been collected.
fn matches(target: Target) -> List<Process> {
  [Cast.child(0), Cast.child(1)].filter(child => {
    Processes.state(child) is not none and (target is :any_child or target == :child(child))
  })
}

fn has_answer(target: Target) -> Bool {
  children = matches(target)
  children.is_empty() or children.any(child => Processes.state(child) == :zombie)
}

fn make_wait(id: Int, wait: Wait) {
  _ = tasks.sleep(seconds(wait.starts_at))
  target: Target = if wait.child is some(pick) { :child(Cast.child(pick)) } else { :any_child }
  thread = Cast.thread(wait.thread)
  Cast.enter(id, Call { thread, target })
  exit = shared_table.wait(Processes, thread, target) catch failure {
    expect match failure {
      Canceled(_) => tasks.is_canceled()
      Refusal(:already_blocked) => Cast.calls_by(thread).size > 1
      Refusal(:no_such_thread) => thread != Cast.thread(wait.thread)
      Refusal(refusal) => refusal == :no_such_child and matches(target).is_empty()
    }

    return
  }

  // Whoever cancels a task may drop its result, and the status would be lost with it.
  expect not tasks.is_canceled()
  Cast.add_collected(exit)
}

fn play_wait(id: Int, wait: Wait) {
  time = seconds(wait.ends_at)
  match wait.interruption {
    :cancel => tasks.cancel_when(() => make_wait(id, wait), () => { _ = tasks.sleep(time) })
    :deadline => tasks.limit_waits(time, () => make_wait(id, wait))
    :panic => tasks.isolated(
      () => tasks.cancel_when(
        () => make_wait(id, wait),
        () => if tasks.sleep(time) is :woke { panic("a bug beside the waiter") },
      )
    ) catch tasks.StopReport(_) {}
  }
}

fn play_exit(pick: Int, at: Second) {
  _ = tasks.sleep(seconds(at))
  Processes.exit(Cast.child(pick), Status(pick))
}

fn play_replacement(at: Second) {
  _ = tasks.sleep(seconds(at))
  Processes.exit_thread(Cast.thread(1), 0)
  Cast.set_thread(1, Processes.spawn_thread(Processes.first_process()))
}

// Checks the table between the seconds, when every task has done all that it can.
fn watch() {
  _ = tasks.sleep(500ms)
  for _ in 0..=last_second {
    for pick in 0..2 {
      thread = Cast.thread(pick)
      expect Cast.calls_by(thread).size == Int(Processes.is_blocked(thread))
    }

    for call in Cast.all_calls() {
      expect call.thread == Cast.thread(0) or call.thread == Cast.thread(1)
      expect not has_answer(call.target)
    }

    _ = tasks.sleep(1s)
  }
}

fn play(scene: Scene) {
  _ = tasks.all(
    () => tasks.each_index(scene.waits.size, id => {
      play_wait(id, scene.waits[id])
      Cast.leave(id)
    }),
    () => tasks.each_index(2, pick => play_exit(pick, scene.exits_at[pick])),
    () => if scene.replaces_at is some(at) { play_replacement(at) },
    () => watch(),
  )

  // Each status went to one task, or is still there.
  for pick in 0..2 {
    exit = Exit { child: Cast.child(pick), status: Status(pick) }
    left = Processes.try_wait(Processes.first_process(), :child(exit.child)) catch _ { none }
    expect Cast.all_collected().count(each => each == exit) + Int(left == exit) == 1
  }
}

test "however waits are interrupted, each does what it should" (scene: Scene) {
  sim.set_max_delay(0ms)
  sim.allow_panics(scene.waits.count(wait => wait.interruption == :panic))
  simulate(only: [], () => with Processes = shared_table.new(4) {
    with Cast = set_stage() { play(scene) }
  })
}
