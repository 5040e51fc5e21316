// Plays generated scenes, in which a shell's tasks wait on a shared table while the shell and its
// children are stopped, continued, moved, handed over and ended. Events of the same second happen
// in any order.
import proctable { Group, Process, Refusal, Target }
import sim
import tasks
import /shared_table { Canceled, SharedTable }
import ./calls { hear }

shared port Processes = SharedTable

const last_second = 2

type Second = Int where 0 <= it <= last_second
type Pick = Int where 0 <= it <= 1
type Picked = any_child | child(Pick) | group(Pick)

// Each wait has its own thread, and is canceled at the end of the scene if it's still asleep.
data Wait { picked: Picked, hears_stops: Bool, starts_at: Second }

type Action =
  | stop_shell
  | resume_shell
  | exit(Pick)
  | stop(Pick)
  | resume(Pick)
  | join_group(Pick, Pick)
  | found_group(Pick)
  | end_group(Pick)
  | stop_group(Pick)
  | resume_group(Pick)
  | hand_away(Pick)
  | hand_back(Pick)

data Event { action: Action, at: Second }

data Scene { waits: [Wait; 3], events: [Event; 6] }

// Each child starts in a group of its own.
data Family { shell: Process, children: List<Process>, groups: List<Group> }

// What the tasks know, apart from what the table tells them.
type Stage {
  // The tasks that are inside a wait, by their position in the scene.
  waiting: Set<Int> = Set(),
  unreported: List<Process> = [],
}

shared port Cast = Stage { set_waiting, is_waiting, set_unreported, is_unreported }

fn Stage.set_waiting(edit self, id: Int, is_waiting: Bool) {
  if is_waiting { @waiting.add(id) } else { _ = @waiting.swap_remove(id) }
}

fn Stage.is_waiting(self, id: Int) -> Bool { @waiting.has(id) }

fn Stage.set_unreported(edit self, child: Process, is_unreported: Bool) {
  @unreported.retain(other => other != child)
  if is_unreported { @unreported.push(child) }
}

fn Stage.is_unreported(self, child: Process) -> Bool { @unreported.has(child) }

fn start_family() -> Family {
  shell = Processes.spawn(Processes.first_process())
  children = List.filled_by(2, _ => Processes.spawn(shell))
  Family { shell, children, groups: children.map(child => Processes.found_group(child)) }
}

fn Family.target(self, picked: Picked) -> Target {
  match picked {
    :any_child => :any_child
    :child(pick) => :child(@children[pick])
    :group(pick) => :group(@groups[pick])
  }
}

// The children that a wait is for, if they haven't been collected or handed away.
fn Family.matches(self, picked: Picked) -> List<Process> {
  @children.filter(
    child => Processes.parent(child) == @shell
      and Processes.group_of(child) is some(group)
      and match picked {
        :any_child => true
        :child(pick) => child == @children[pick]
        :group(pick) => group == @groups[pick]
      }
  )
}

fn Family.has_answer(self, wait: Wait) -> Bool {
  children = @matches(wait.picked)
  children.is_empty() or children.any(child => {
    Processes.state(child) == :zombie or (wait.hears_stops and Cast.is_unreported(child))
  })
}

fn Family.play_wait(self, id: Int, wait: Wait) {
  thread = Processes.spawn_thread(@shell)
  _ = tasks.sleep(1s * wait.starts_at + 1s)
  was_stopped = Processes.is_stopped(@shell)
  Cast.set_waiting(id, true)
  report = hear(Processes, thread, @target(wait.picked), wait.hears_stops) catch failure {
    expect match failure {
      Canceled(_) => tasks.is_canceled() and not was_stopped
      Refusal(:stopped) => was_stopped
      Refusal(refusal) => refusal == :no_such_child
        and @matches(wait.picked).is_empty()
        and not Processes.is_stopped(@shell)
    }

    return
  }

  expect not was_stopped and not Processes.is_stopped(@shell)
  match report {
    :collected(exit) => expect exit.status == 7 and Processes.state(exit.child) is none
    :stopped(child) => {
      expect Cast.is_unreported(child) and @matches(wait.picked).has(child)
      Cast.set_unreported(child, false)
    }
  }
}

fn Family.play_event(self, event: Event) {
  _ = tasks.sleep(1s * event.at + 1s)
  were_stopped = @children.map(child => Processes.is_stopped(child))

  // An action may come too late, once its process or its group has ended.
  @act(event.action) catch :no_such_process | :has_exited | :no_such_group {}
  for pick, child in @children {
    is_stopped = Processes.is_stopped(child)
    if is_stopped != were_stopped[pick] { Cast.set_unreported(child, is_stopped) }
  }
}

fn Family.act(self, action: Action) {
  match action {
    :stop_shell => Processes.stop(@shell)
    :resume_shell => Processes.resume(@shell)
    :exit(pick) => Processes.exit(@children[pick], 7)
    :stop(pick) => Processes.stop(@children[pick])
    :resume(pick) => Processes.resume(@children[pick])
    :join_group(pick, group) => Processes.join_group(@children[pick], @groups[group])
    :found_group(pick) => _ = Processes.found_group(@children[pick])
    :end_group(pick) => Processes.end_group(@groups[pick], 7)
    :stop_group(pick) => Processes.stop_group(@groups[pick])
    :resume_group(pick) => Processes.resume_group(@groups[pick])
    :hand_away(pick) => Processes.hand_over(@children[pick], Processes.first_process())
    :hand_back(pick) => Processes.hand_over(@children[pick], @shell)
  }
}

// Checks between the seconds, when every task has done all that it can, and once more after the
// shell has been continued.
fn Family.watch(self, waits: [Wait]) {
  _ = tasks.sleep(1500ms)
  for second in 0..=last_second + 1 {
    for id, wait in waits {
      if Cast.is_waiting(id) { expect Processes.is_stopped(@shell) or not @has_answer(wait) }
    }

    if second == last_second { Processes.resume(@shell) }
    _ = tasks.sleep(1s)
  }
}

test "no task sleeps through its answer, and none gets one while it's stopped" (scene: Scene) {
  sim.set_max_delay(0ms)
  simulate(only: [], () => with Processes = shared_table.new(7), Cast = Stage {} {
    family = start_family()
    _ = tasks.all(
      () => tasks.cancel_when(
        () => tasks.each_index(scene.waits.size, id => {
          family.play_wait(id, scene.waits[id])
          Cast.set_waiting(id, false)
        }),
        () => family.watch(scene.waits),
      ),
      () => tasks.each_index(scene.events.size, at => family.play_event(scene.events[at])),
    )
  })
}
