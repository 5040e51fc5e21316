// A slow, simple process table, written from the spec. It never reuses an id, has no links, and
// answers each question by looking at every process. It shares only types with the real one.
import proctable { Refusal, State, Status }

// A position in `processes`, `threads` or `groups`. The first process, its main thread and its
// first group are 0.
pub type Id = Int

pub data Record {
  parent: Id?,
  // This is none once the process has been collected.
  state: State? = :living,
  status: Status = 0,
  is_volunteer: Bool = false,
  is_stopped: Bool = false,
  is_stop_reported: Bool = false,
  // When it was last born, adopted, handed over or ended, which orders a parent's children.
  since: Int = 0,
}

pub data ThreadRecord { process: Id, is_main: Bool, has_ended: Bool = false }

// A group has ended if it has no members.
pub data GroupRecord { founder: Id, members: List<Id> }

// The children that a wait is for.
pub type Wanted = any_child | child(Id) | group(Id)

// A blocked thread.
pub data Wait { thread: Id, target: Wanted, hears_stops: Bool }

pub type Heard = collected(Id, Status) | stopped(Id)

pub data Model {
  capacity: Int,
  processes: List<Record> = [Record { parent: none }],
  threads: List<ThreadRecord> = [ThreadRecord { process: 0, is_main: true }],
  groups: List<GroupRecord> = [GroupRecord { founder: 0, members: [0] }],
  asleep: List<Wait> = [],
  woken: List<Id> = [],
  // The woken threads whose turn came while their process was stopped.
  held: List<Id> = [],
  time: Int = 0,
}

pub fn Model.size(self) -> Int {
  extra_threads = @threads.count(thread => not thread.is_main and not thread.has_ended)
  reserved =
    @groups.count(group => not group.members.is_empty() and @processes[group.founder].state is none)
  @processes.count(record => record.state is not none) + extra_threads + reserved
}

pub fn Model.group_of(self, process: Id) -> Id? {
  @groups.find_where(group => group.members.has(process))
}

pub fn Model.threads_of(self, process: Id) -> List<Id> {
  var found = List<Id>()
  for id, thread in @threads {
    if thread.process == process and not thread.has_ended { found.push(id) }
  }

  found
}

pub fn Model.children(self, parent: Id, state: State) -> List<Id> {
  var found = List<Id>()
  for id, record in @processes {
    if record.parent == parent and record.state == state { found.push(id) }
  }

  found.sorted_by(id => @processes[id].since)
}

pub fn Model.spawn(edit self, parent: Id) {
  @check_running(parent)
  if @size() == @capacity { fail Refusal.full }
  @processes.push(Record { parent })
  @join(@processes.size - 1, parent)
  for edit group in @groups {
    if group.members.has(parent) { group.members.push(@processes.size - 1) }
  }

  @threads.push(ThreadRecord { process: @processes.size - 1, is_main: true })
}

pub fn Model.spawn_thread(edit self, process: Id) {
  @check_running(process)
  if @size() == @capacity { fail Refusal.full }
  @threads.push(ThreadRecord { process, is_main: false })
}

pub fn Model.exit_thread(edit self, id: Id, status: Status) {
  if @threads[id].has_ended { fail Refusal.no_such_thread }
  process = @threads[id].process
  if @threads_of(process) == [id] { @exit(process, status) } else { @end_thread(id) }
}

pub fn Model.exit(edit self, id: Id, status: Status) {
  @check_living(id)
  parent = @processes[id].parent else fail Refusal.first_process
  @processes[id].state = :zombie
  @processes[id].status = status
  @processes[id].is_stopped = false
  for thread in @threads_of(id) { @end_thread(thread) }
  @join(id, parent)
  @wake_answered()
  for orphan in @children(id, :living) + @children(id, :zombie) {
    volunteers = @ancestors(orphan).filter(ancestor => @is_living_volunteer(ancestor))
    @join(orphan, volunteers.first() else 0)
    @wake_answered()
  }
}

pub fn Model.hand_over(edit self, id: Id, new_parent: Id) {
  if @processes[id].state is none { fail Refusal.no_such_process }
  if id == 0 { fail Refusal.first_process }
  @check_living(new_parent)
  if new_parent == id or @ancestors(new_parent).has(id) { fail Refusal.own_ancestor }
  if @processes[id].parent == new_parent { return }
  @join(id, new_parent)
  @wake_answered()
}

// Those that named a child come first, and then those that have no child left.
fn Model.wake_answered(edit self) {
  answered = @asleep.filter(wait => @has_answer(wait))
  for wait in answered.sorted_by(
    wait => (
      wait.target is not :child(_),
      not @candidates(@threads[wait.thread].process, wait.target).is_empty(),
    )
  ) {
    _ = @cancel_wait(wait.thread)
    @woken.push(wait.thread)
  }
}

pub fn Model.set_volunteer(edit self, id: Id, is_volunteer: Bool) {
  @check_living(id)
  @processes[id].is_volunteer = is_volunteer
}

pub fn Model.is_living_volunteer(self, id: Id) -> Bool {
  @processes[id].state == :living and @processes[id].is_volunteer
}

pub fn Model.join_group(edit self, id: Id, group: Id) {
  @check_living(id)
  @check_lasts(group)
  if @group_of(id) == group { return }
  @leave_group(id)
  @groups[group].members.push(id)
  @wake_answered()
}

pub fn Model.found_group(edit self, id: Id) -> Id {
  @check_living(id)
  if @groups.find_where(group => group.founder == id and not group.members.is_empty())
      is some(own) {
    @join_group(id, own)
    return own
  }

  @leave_group(id)
  @groups.push(GroupRecord { founder: id, members: [id] })
  @wake_answered()
  @groups.size - 1
}

pub fn Model.end_group(edit self, group: Id, status: Status) {
  members = @living_members(group)
  if members.has(0) { fail Refusal.first_process }
  for id in members { @exit(id, status) }
}

pub fn Model.stop(edit self, id: Id) {
  @check_living(id)
  if id == 0 { fail Refusal.first_process }
  @processes[id].is_stopped = true
  @wake_answered()
}

pub fn Model.resume(edit self, id: Id) {
  @check_living(id)
  @processes[id].is_stopped = false
  @processes[id].is_stop_reported = false
  own = @threads_of(id)
  own_held = @held.filter(thread => own.has(thread))
  @woken = if @woken.any(thread => own.has(thread)) { own_held + @woken } else { @woken + own_held }
  @held.retain(thread => not own.has(thread))
}

pub fn Model.stop_group(edit self, group: Id) {
  members = @living_members(group)
  if members.has(0) { fail Refusal.first_process }
  for id in members { @stop(id) }
}

pub fn Model.resume_group(edit self, group: Id) {
  for id in @living_members(group) { @resume(id) }
}

fn Model.living_members(self, group: Id) -> List<Id> {
  @check_lasts(group)
  @groups[group].members.filter(id => @processes[id].state == :living)
}

fn Model.leave_group(edit self, id: Id) {
  for edit group in @groups { group.members.retain(member => member != id) }
}

fn Model.check_lasts(self, group: Id) {
  if @groups[group].members.is_empty() { fail Refusal.no_such_group }
}

// Nearest first.
fn Model.ancestors(self, id: Id) -> List<Id> {
  parent = @processes[id].parent else return []
  [parent] + @ancestors(parent)
}

pub fn Model.try_wait(edit self, parent: Id, target: Wanted, hears_stops: Bool) -> Heard? {
  @check_running(parent)
  candidates = @candidates(parent, target)
  if candidates.is_empty() { fail Refusal.no_such_child }
  child = try candidates.first_where(id => @has_news(id, hears_stops))
  if @processes[child].state == :living {
    @processes[child].is_stop_reported = true
    return :stopped(child)
  }

  @processes[child].state = none
  @processes[child].parent = none
  @leave_group(child)
  :collected(child, @processes[child].status)
}

// Returns none if the thread is now blocked.
pub fn Model.wait(edit self, thread: Id, target: Wanted, hears_stops: Bool) -> Heard? {
  if @threads[thread].has_ended { fail Refusal.no_such_thread }
  @check_running(@threads[thread].process)
  if @is_blocked(thread) { fail Refusal.already_blocked }
  heard = @try_wait(@threads[thread].process, target, hears_stops)
  if heard is none { @asleep.push(Wait { thread, target, hears_stops }) }
  heard
}

pub fn Model.next_woken(edit self) -> Id? {
  while not @woken.is_empty() {
    thread = @woken.remove(0)
    if not @processes[@threads[thread].process].is_stopped { return thread }
    @held.push(thread)
  }

  none
}

pub fn Model.cancel_wait(edit self, thread: Id) -> Bool {
  was_blocked = @is_blocked(thread)
  @asleep.retain(wait => wait.thread != thread)
  @woken.retain(other => other != thread)
  @held.retain(other => other != thread)
  was_blocked
}

pub fn Model.is_blocked(self, thread: Id) -> Bool {
  @asleep.any(wait => wait.thread == thread) or @woken.has(thread) or @held.has(thread)
}

// Whether a wait would collect a child, report a stop or fail, if it were made now.
pub fn Model.has_answer(self, wait: Wait) -> Bool {
  candidates = @candidates(@threads[wait.thread].process, wait.target)
  candidates.is_empty() or candidates.any(id => @has_news(id, wait.hears_stops))
}

fn Model.has_news(self, child: Id, hears_stops: Bool) -> Bool {
  record = @processes[child]
  record.state == :zombie or (hears_stops and record.is_stopped and not record.is_stop_reported)
}

fn Model.end_thread(edit self, thread: Id) {
  _ = @cancel_wait(thread)
  @threads[thread].has_ended = true
}

// The children that a wait is for, with the zombies first.
fn Model.candidates(self, parent: Id, target: Wanted) -> List<Id> {
  all = @children(parent, :zombie) + @children(parent, :living)
  all.filter(id => match target {
    :any_child => true
    :child(child) => child == id
    :group(group) => @groups[group].members.has(id)
  })
}

fn Model.join(edit self, child: Id, parent: Id) {
  @time += 1
  @processes[child].parent = parent
  @processes[child].since = @time
}

fn Model.check_running(self, id: Id) {
  @check_living(id)
  if @processes[id].is_stopped { fail Refusal.stopped }
}

fn Model.check_living(self, id: Id) {
  if @processes[id].state is none { fail Refusal.no_such_process }
  if @processes[id].state == :zombie { fail Refusal.has_exited }
}
