// Makes the same calls on the real table and on the model, and compares all that a caller can see.
import proctable { Exit, Group, Process, Refusal, Report, Status, Table, Target, Thread }
import random
import ./helpers { hear_or_block, try_hear }
import ./model { Heard, Id, Model, Wanted }

// A pick chooses among all the handles that have been returned, including stale ones.
type Pick = u16

type Picked = any_child | child(Pick) | group(Pick)

// A wait's Bool says whether it asks to hear of stops.
type Step =
  | spawn(Pick)
  | exit(Pick)
  | try_wait(Pick, Picked, Bool)
  | set_volunteer(Pick, Bool)
  | spawn_thread(Pick)
  | exit_thread(Pick)
  | wait(Pick, Picked, Bool)
  | next_woken
  | cancel_wait(Pick)
  | found_group(Pick)
  | join_group(Pick, Pick)
  | end_group(Pick)
  | stop(Pick)
  | resume(Pick)
  | stop_group(Pick)
  | resume_group(Pick)
  | hand_over(Pick, Pick)

// How a step turned out. The model's processes and threads are given by their real handles.
type Answer =
  | done
  | refused(Refusal)
  | heard(Report?)
  | woken(Thread?)
  | was_blocked(Bool)
  | founded(Id?)

// `processes`, `threads` and `groups` have the real handle for each of the model's ids.
type Pair {
  table: Table,
  model: Model,
  processes: List<Process>,
  threads: List<Thread>,
  groups: List<Group>,
  // The blocked threads that have been woken, in the order that they were. No continue changes it.
  wakes: List<Id> = [],
}

fn Pair.new(capacity: Int) -> Pair {
  table = Table.new(capacity)
  first = table.first_process()
  group = table.find_group(1) else panic("group 1 is missing")
  Pair {
    table,
    model: Model { capacity },
    processes: [first],
    threads: [first.main_thread()],
    groups: [group],
  }
}

fn Pair.process_id(self, pick: Pick) -> Id { Int(pick) % @processes.size }

fn Pair.thread_id(self, pick: Pick) -> Id { Int(pick) % @threads.size }

fn Pair.group_id(self, pick: Pick) -> Id { Int(pick) % @groups.size }

fn Pair.process(self, pick: Pick) -> Process { @processes[@process_id(pick)] }

fn Pair.thread(self, pick: Pick) -> Thread { @threads[@thread_id(pick)] }

fn Pair.group(self, pick: Pick) -> Group { @groups[@group_id(pick)] }

fn Pair.wanted(self, picked: Picked) -> Wanted {
  match picked {
    :any_child => :any_child
    :child(pick) => :child(@process_id(pick))
    :group(pick) => :group(@group_id(pick))
  }
}

fn Pair.target(self, picked: Picked) -> Target {
  match picked {
    :any_child => :any_child
    :child(pick) => :child(@process(pick))
    :group(pick) => :group(@group(pick))
  }
}

fn Pair.handles(self, ids: [Id]) -> List<Process> { ids.map(id => @processes[id]) }

// Returns whether the step was accepted.
fn Pair.run(edit self, step: Step) -> Bool {
  before = copy @table
  status = Status(@model.time)  // Every exit gets its own status.
  expected = @run_on_model(step, status) catch refusal { Answer.refused(refusal) }
  found = @run_on_table(step, status) catch refusal { Answer.refused(refusal) }
  expect found == expected
  is_refused = found is :refused(_)
  if is_refused { expect @table == before }
  @expect_agreement()
  @expect_threads_in_turn()
  not is_refused
}

fn Pair.run_on_model(edit self, step: Step, status: Status) -> Answer {
  match step {
    :spawn(pick) => @model.spawn(@process_id(pick))
    :spawn_thread(pick) => @model.spawn_thread(@process_id(pick))
    :exit(pick) => @model.exit(@process_id(pick), status)
    :exit_thread(pick) => @model.exit_thread(@thread_id(pick), status)
    :set_volunteer(pick, is_volunteer) => @model.set_volunteer(@process_id(pick), is_volunteer)
    :try_wait(pick, picked, hears_stops) => {
      heard = @model.try_wait(@process_id(pick), @wanted(picked), hears_stops)
      return :heard(@report_of(heard))
    }
    :wait(pick, picked, hears_stops) => {
      heard = @model.wait(@thread_id(pick), @wanted(picked), hears_stops)
      return :heard(@report_of(heard))
    }
    :next_woken => return :woken(@model.next_woken().map(id => @threads[id]))
    :cancel_wait(pick) => return :was_blocked(@model.cancel_wait(@thread_id(pick)))
    :found_group(pick) => return :founded(@model.found_group(@process_id(pick)))
    :join_group(pick, group) => @model.join_group(@process_id(pick), @group_id(group))
    :end_group(pick) => @model.end_group(@group_id(pick), status)
    :stop(pick) => @model.stop(@process_id(pick))
    :resume(pick) => @model.resume(@process_id(pick))
    :stop_group(pick) => @model.stop_group(@group_id(pick))
    :resume_group(pick) => @model.resume_group(@group_id(pick))
    :hand_over(pick, parent) => @model.hand_over(@process_id(pick), @process_id(parent))
  }

  :done
}

fn Pair.report_of(self, heard: Heard?) -> Report? {
  match try heard {
    :collected(id, status) => :collected(Exit { child: @processes[id], status })
    :stopped(id) => :stopped(@processes[id])
  }
}

fn Pair.run_on_table(edit self, step: Step, status: Status) -> Answer {
  match step {
    :spawn(pick) => @add_process(@table.spawn(@process(pick)))
    :spawn_thread(pick) => @add_thread(@table.spawn_thread(@process(pick)))
    :exit(pick) => @table.exit(@process(pick), status)
    :exit_thread(pick) => @table.exit_thread(@thread(pick), status)
    :set_volunteer(pick, is_volunteer) => @table.set_volunteer(@process(pick), is_volunteer)
    :try_wait(pick, picked, hears_stops) =>
      return :heard(try_hear(edit @table, @process(pick), @target(picked), hears_stops))
    :wait(pick, picked, hears_stops) =>
      return :heard(hear_or_block(edit @table, @thread(pick), @target(picked), hears_stops))
    :next_woken => return :woken(@table.next_woken())
    :cancel_wait(pick) => return :was_blocked(@table.cancel_wait(@thread(pick)))
    :found_group(pick) => {
      group = @table.found_group(@process(pick))
      expect group.number == @process(pick).number
      @groups.push_unique(group)
      return :founded(@groups.find(group))
    }
    :join_group(pick, group) => @table.join_group(@process(pick), @group(group))
    :end_group(pick) => @table.end_group(@group(pick), status)
    :stop(pick) => @table.stop(@process(pick))
    :resume(pick) => @table.resume(@process(pick))
    :stop_group(pick) => @table.stop_group(@group(pick))
    :resume_group(pick) => @table.resume_group(@group(pick))
    :hand_over(pick, parent) => @table.hand_over(@process(pick), @process(parent))
  }

  :done
}

fn Pair.add_process(edit self, process: Process) {
  expect not @processes.has(process)
  @processes.push(process)
  @add_thread(process.main_thread())
}

fn Pair.add_thread(edit self, thread: Thread) {
  expect not @threads.has(thread)
  @threads.push(thread)
}

// Whatever has been stopped and continued, the scheduler gets each process's threads in the order
// that they were woken. This doesn't rely on where the model puts the threads that it held.
fn Pair.expect_threads_in_turn(edit self) {
  woken = @model.woken + @model.held
  @wakes.retain(id => woken.has(id))
  for id in woken { @wakes.push_unique(id) }
  if @wakes.size < 2 { return }

  var table = copy @table, left = @wakes.map(id => @threads[id])
  for thread in left {
    table.resume(table.process_of(thread) else panic("a thread has ended"))
  }

  while table.next_woken() is some(thread) {
    expect left.first_where(other => table.process_of(other) == table.process_of(thread)) == thread
    left.retain(other => other != thread)
  }

  expect left.is_empty()
}

fn Pair.expect_agreement(self) {
  expect @table.size == @model.size() and @table.capacity() == @model.capacity
  for id, record in @model.processes {
    process = @processes[id]
    expect @table.state(process) == record.state
    expect (@table.find(process.number) == process) == (record.state is not none)
    expect @table.parent(process) == record.parent.map(parent => @processes[parent])
    expect @table.is_volunteer(process) == @model.is_living_volunteer(id)
    expect @table.is_stopped(process) == record.is_stopped
    expect @table.children(process) == @handles(@model.children(id, :living))
    expect @table.zombies(process) == @handles(@model.children(id, :zombie))
    expect @table.threads(process) == @model.threads_of(id).map(thread => @threads[thread])
    expect @table.group_of(process) == @model.group_of(id).map(group => @groups[group])
  }

  for id, record in @model.groups {
    group = @groups[id]
    lasts = not record.members.is_empty()
    expect @table.members(group) == @handles(record.members)
    expect (@table.find_group(group.number) == group) == lasts
    if lasts and @model.processes[record.founder].state is none {
      expect @table.find(group.number) is none and @table.find_thread(group.number) is none
    }
  }

  for id, record in @model.threads {
    thread = @threads[id]
    expect @table.process_of(thread)
      == if record.has_ended { none } else { some(@processes[record.process]) }
    expect (@table.find_thread(thread.number) == thread) == not record.has_ended
    expect @table.is_blocked(thread) == @model.is_blocked(id)
  }

  // No thread is left asleep once its wait has an answer, whichever call gave it one.
  expect not @model.asleep.any(wait => @model.has_answer(wait))
  var drained = copy @table
  for id in @model.woken {
    if not @model.processes[@model.threads[id].process].is_stopped {
      expect drained.next_woken() == @threads[id]
    }
  }

  expect drained.next_woken() is none
}

type SmallCapacity = Int where 1 <= it <= 8

test "the table agrees with the model" (capacity: SmallCapacity, steps: List<Step>) {
  var pair = Pair.new(capacity)
  for step in steps { _ = pair.run(step) }
}

// Mostly picks a process that's still in the table, and often the newest, which makes deep trees.
fn Pair.likely_process(self, edit rng: random.Rng) -> Pick {
  if rng.below(10) == 0 { return Pick(rng.below(@processes.size)) }
  var present = List<Id>()
  for id, record in @model.processes {
    if record.state is not none { present.push(id) }
  }

  Pick(present[if rng.below(3) == 0 { present.size - 1 } else { rng.below(present.size) }])
}

fn Pair.likely_step(self, edit rng: random.Rng) -> Step {
  process = @likely_process(edit rng)
  parent = Pick(@model.processes[process].parent else 0)
  thread = Pick(rng.choice(@model.threads_of(process)) else rng.below(@threads.size))
  match rng.below(18) {
    0..=3 => :spawn(process)
    4..=5 => :exit(process)
    6 => :try_wait(parent, :child(process), false)
    7 => :try_wait(parent, :any_child, false)
    8..=9 => :spawn_thread(process)
    10 => :exit_thread(thread)
    11..=12 => :wait(thread, :any_child, false)
    13..=14 => :wait(
      thread,
      match rng.choice(@model.children(process, :living)) {
        some(id) => :child(Pick(id))
        none => :any_child
      },
      false,
    )
    15 => :next_woken
    16 => :cancel_wait(thread)
    else => :set_volunteer(process, rng.below(3) > 0)
  }
}

test "they agree through long, busy runs, in which numbers are reused often" {
  var rng = random.new(each(0..20)), pair = Pair.new(each(5, 16)), accepted = 0
  for _ in 0..600 { accepted += Int(pair.run(pair.likely_step(edit rng))) }
  expect accepted > 100 and pair.processes.size > 2 * pair.model.capacity
}

// Mostly picks a group that still lasts.
fn Pair.likely_group(self, edit rng: random.Rng) -> Pick {
  Pick(@model.group_of(@likely_process(edit rng)) else rng.below(@groups.size))
}

fn Pair.likely_job_step(self, edit rng: random.Rng) -> Step {
  process = @likely_process(edit rng)
  group = @likely_group(edit rng)
  parent = @model.processes[process].parent else 0
  thread = Pick(rng.choice(@model.threads_of(parent)) else rng.below(@threads.size))
  its_group = Pick(@model.group_of(process) else group)
  picked: Picked = match rng.below(6) {
    0 => :any_child
    1 => :child(process)
    2 => :group(group)
    else => :group(its_group)
  }

  match rng.below(21) {
    0..=1 => :found_group(process)
    2 => :try_wait(Pick(parent), picked, rng.below(3) > 0)
    3..=8 => :wait(thread, picked, rng.below(3) > 0)
    9 => :end_group(group)
    10..=11 => :stop(process)
    12..=14 => :resume(process)
    15 => :stop_group(group)
    16..=17 => :resume_group(group)
    18 => :next_woken
    else => :join_group(process, group)
  }
}

test "they agree through long runs with job control" {
  set_time_limit(120s)
  var rng = random.new(each(0..20)), pair = Pair.new(each(5, 16)), accepted = 0
  for _ in 0..1500 {
    step = if rng.below(2) == 0 {
      pair.likely_step(edit rng)
    } else {
      pair.likely_job_step(edit rng)
    }

    accepted += Int(pair.run(step))
  }

  expect accepted > 200 and pair.groups.size > pair.model.capacity
}

test "they agree through long runs with hand-overs" {
  set_time_limit(120s)
  var rng = random.new(each(0..10)), pair = Pair.new(each(5, 16)), handed = 0
  for _ in 0..500 {
    _ = pair.run(pair.likely_step(edit rng))
    _ = pair.run(pair.likely_job_step(edit rng))
    (process, new_parent) = (pair.likely_process(edit rng), pair.likely_process(edit rng))
    handed += Int(pair.run(:hand_over(process, new_parent)))
  }

  expect handed > 50
}

// Tries every series of these steps, up to the given length. It doesn't go on from a step that
// changed nothing, since the series without that step covers the same.
fn explore(pair: Pair, steps: [Step], length: Int) {
  if length == 0 { return }
  for step in steps {
    var next = copy pair
    _ = next.run(step)
    if next != pair { explore(next, steps, length - 1) }
  }
}

// Remembered adopters matter most in a deep tree, which the runs above seldom build.
test "they agree on every five exits and changes of volunteer in a chain" {
  set_time_limit(120s)
  var pair = Pair.new(7)
  for parent in 0..6 { _ = pair.run(:spawn(Pick(parent))) }
  var steps = List<Step>()
  for id in Pick(1)..=5 {
    steps.extend([:set_volunteer(id, true), :set_volunteer(id, false), :exit(id)])
  }

  explore(pair, steps, length: 5)
}

// A chain of processes 1 to 7 starts with a volunteer, and process 8 is another beside it. The
// first exit has adopters remembered, and the second shows whether the hand-over left a stale one.
test "they agree on every hand-over between two exits in a chain" {
  set_time_limit(120s)
  var pair = Pair.new(9)
  for parent in [0, 1, 2, 3, 4, 5, 6, 0] { expect pair.run(:spawn(Pick(parent))) }
  expect pair.run(:set_volunteer(1, true)) and pair.run(:set_volunteer(8, true))
  expect pair.run(:set_volunteer(3, each(false, true)))
  expect pair.run(:exit(Pick(each(1..8))))
  if pair.run(:hand_over(Pick(each(1..9)), Pick(each(0..9)))) {
    for id in Pick(1)..=8 {
      var next = copy pair
      _ = next.run(:exit(id))
    }
  }
}

// Several threads of one parent are seldom asleep at once in the runs above. Here the first process
// has a thread for each kind of wait, and a child whose own children it may adopt.
fn pair_with_many_waiters() -> Pair {
  var pair = Pair.new(16)
  family: List<Step> = [
    :spawn(0),
    :spawn(0),
    :spawn(2),
    :spawn(2),
    :found_group(1),
    :found_group(2),
    :join_group(3, 1),
  ]
  for step in family { expect pair.run(step) }
  targets: List<Picked> = [:group(1), :any_child, :group(2), :child(1)]
  for picked in targets {
    for hears_stops in [false, true] {
      expect pair.run(:spawn_thread(0))
        and pair.run(:wait(Pick(pair.threads.size - 1), picked, hears_stops))
    }
  }

  expect pair.run(:wait(2, :group(1), true))
  pair
}

test "they agree on every three changes under a parent with many waiters" {
  set_time_limit(120s)
  var steps: List<Step> = [:next_woken]
  for id in Pick(1)..=4 {
    steps.extend([:exit(id), :stop(id), :resume(id), :join_group(id, 1), :join_group(id, 2)])
  }

  for id in Pick(1)..=2 {
    steps.extend([:end_group(id), :stop_group(id), :resume_group(id)])
  }

  explore(pair_with_many_waiters(), steps, length: 3)
}

test "they agree on every three hand-overs, stops and exits among many waiters" {
  set_time_limit(120s)
  var pair = pair_with_many_waiters()

  // Unlike the first process, this parent can lose its last child.
  targets: List<Picked> = [:any_child, :child(3), :group(0)]
  for picked in targets {
    expect pair.run(:spawn_thread(2))
      and pair.run(:wait(Pick(pair.threads.size - 1), picked, false))
  }

  var steps = List<Step>()
  for id in Pick(1)..=4 {
    steps.extend([:exit(id), :stop(id)])
    for new_parent in Pick(0)..=4 { steps.push(:hand_over(id, new_parent)) }
  }

  explore(pair, steps, length: 3)
}

// Process 1 has three threads, and the first process has two. Each waits for a child of its own.
test "they agree on every six exits, stops, continues and turns of the scheduler" {
  set_time_limit(120s)
  var pair = Pair.new(10)
  family: List<Step> = [:spawn(0), :spawn_thread(1), :spawn_thread(1), :spawn_thread(0)]
  for step in family { expect pair.run(step) }
  for thread in Pick(0)..=4 {
    expect pair.run(:spawn(Pick(pair.model.threads[thread].process)))
      and pair.run(:wait(thread, :child(thread + 2), false))
  }

  var steps: List<Step> = [:next_woken, :stop(1), :resume(1)]
  for id in Pick(2)..=6 { steps.push(:exit(id)) }
  explore(pair, steps, length: 6)
}
