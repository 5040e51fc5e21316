// A fixed-size table of simulated processes and threads, which keeps track of whose child is whose.
//
// A process that exits stays as a zombie until its parent collects its status. Its own children
// are adopted. A handle never reaches a newer process that was given the same number.

pub module

import ./rings { Index, Slot, family, nobody }

// How many entries a table has. The upper limit is the largest 32-bit number.
pub type Capacity = Int where 1 <= it <= 0xffff_ffff

pub type Status = i32

// Refers to one process, and to nothing once that has been collected. Nothing ties a handle to its
// table, so use it only with the table that it came from.
pub type Process { pub readonly number: u32, generation: Int }

Process is Equal

// Refers to one thread, and to nothing once that has ended.
pub type Thread { pub readonly number: u32, generation: Int }

Thread is Equal

// The thread that a process starts with. It shares the process's number and its entry.
pub fn Process.main_thread(self) -> Thread { Thread { number: @number, generation: @generation } }

// What a parent collects.
pub data Exit { child: Process, status: Status }

// The children that a wait is for.
pub type Target = any_child | child(Process)

// How a blocking wait turned out.
pub type Waited = collected(Exit) | blocked

pub type State = living | zombie

// Why a call was refused. A call that fails leaves the table as it was.
pub type Refusal =
  | full
  | no_such_process
  | no_such_thread
  | has_exited
  | first_process
  | no_such_child
  | already_blocked

Refusal is Shown {
  fn text(self) -> Text {
    match self {
      :full => "the process table is full"
      :no_such_process => "there is no such process"
      :no_such_thread => "there is no such thread"
      :has_exited => "the process has already exited"
      :first_process => "the first process can't exit"
      :no_such_child => "the process has no such child"
      :already_blocked => "the thread is already blocked"
    }
  }
}

const first_number: Index = 1

pub type Table {
  slots: List<Slot>,
  // The free slots form a stack, so a new process gets memory that's likely to be in the cache.
  first_free: Index,
  // Advancing this makes every slot forget its adopter. It starts above a new slot's epoch.
  epoch: Int = 1,
  // How many entries are in use, counting zombies and every thread but the main ones.
  pub readonly size: Size,
}
  // The array keeps its size, and a handle that has expired stays expired.
  claim every pub method { only_aged((old self).slots, @slots) }

// Returns a table that holds only the first process. All of its memory is allocated here.
pub fn Table.new(capacity: Capacity) -> Table {
  var table = Table { slots: List.filled(capacity + 1, Slot {}), first_free: nobody, size: 1 }
  table.slots[first_number] = Slot { kind: :living, activity: :running }
  for number in reverse first_number + 1..=capacity { table.add_free(u32(number)) }
  table
}

pub fn Table.capacity(self) -> Int { @slots.size - 1 }

// The process that the table starts with. It has the number 1, and never exits.
pub fn Table.first_process(self) -> Process { @process_at(first_number) }

// Creates a child of a living process.
pub fn Table.spawn(edit self, parent: Process) -> Process fails Refusal {
  claim fails == ((old self).state(parent) is not :living or old @first_free == nobody)
  claim if fails { identical(self, old self) }
  claim never allocates

  @check_living(parent)
  @process_at(@allocate(:living, parent.number, :children))
}

// Adds a thread to a living process. It takes an entry and a number, as a process does.
pub fn Table.spawn_thread(edit self, process: Process) -> Thread fails Refusal {
  claim fails == ((old self).state(process) is not :living or old @first_free == nobody)
  claim if fails { identical(self, old self) }
  claim never allocates

  @check_living(process)
  @thread_at(@allocate(:extra_thread, process.number, :extra_threads))
}

// Ends a process and all of its threads, and makes it a zombie. Its children, both living and
// zombies, go to its nearest ancestor that's a volunteer, or else to the first process.
pub fn Table.exit(edit self, process: Process, status: Status) fails Refusal {
  claim fails == ((old self).state(process) is not :living or process.number == 1)
  claim if fails { identical(self, old self) }
  claim never allocates

  @check_living(process)
  number = process.number
  if number == first_number { fail :first_process }

  while rings.first(@slots, number, :extra_threads) != nobody {
    invariant only_aged((old self).slots, @slots)

    @end_thread(rings.first(@slots, number, :extra_threads))
  }

  @end_thread(number)
  parent = @slots[number].parent
  @slots[number].kind = :zombie
  @slots[number].status = status
  rings.remove(edit @slots, parent, :children, number)
  rings.push_back(edit @slots, parent, :zombies, number)

  // Threads that asked for this very child get to run before those that would take any.
  @wake_all(number, :exit_waiters)
  @wake_all(parent, :any_waiters)
  if @has_children(number) {
    adopter = @find_adopter(number)
    if @slots[number].is_volunteer { @forget_adopters_below(number) }
    if rings.first(@slots, number, :zombies) != nobody { @wake_all(adopter, :any_waiters) }
    @hand_over(number, adopter, :children)
    @hand_over(number, adopter, :zombies)
  }
}

// Ends one thread, which leaves no zombie. If it's the last in its process, that exits with this
// status. Otherwise the status isn't kept.
pub fn Table.exit_thread(edit self, thread: Thread, status: Status) fails Refusal {
  claim if (old self).process_of(thread) is none { fails }
  claim if fails { identical(self, old self) }
  claim never allocates

  process = @process_of(thread) else fail :no_such_thread
  if @has_one_thread(process.number) { @exit(process, status) } else { @end_thread(thread.number) }
}

// Offers to adopt the orphans among a process's descendants, or withdraws the offer. Children don't
// inherit it, and those that have already been adopted stay.
pub fn Table.set_volunteer(edit self, process: Process, is_volunteer: Bool) fails Refusal {
  claim fails == ((old self).state(process) is not :living)
  claim if fails { identical(self, old self) }
  claim never allocates

  @check_living(process)
  if @slots[process.number].is_volunteer != is_volunteer { @forget_adopters_below(process.number) }
  @slots[process.number].is_volunteer = is_volunteer
}

// Collects a child that has exited, and frees its entry. Returns none if the target is still
// living. Of several zombies, :any_child takes the one that has been this parent's for longest.
pub fn Table.try_wait(edit self, parent: Process, target: Target) -> Exit? fails Refusal {
  claim if (old self).state(parent) is not :living { fails }
  claim if succeeds and result is some(exit) { @has_just_collected(old self, exit) }

  // A named child can be collected exactly when it's a zombie, and only by its current parent.
  claim if target is :child(child) { fails == not (old self).is_child(child, parent) }

  claim if succeeds and target is :child(child) {
    if (old self).state(child) is :zombie {
      result is some(exit) and exit.child == child
    } else {
      result is none
    }
  }

  claim if fails { identical(self, old self) }
  claim never allocates

  @check_living(parent)
  number = try @find_zombie(parent.number, target)
  exit = Exit { child: @process_at(number), status: @slots[number].status }
  rings.remove(edit @slots, parent.number, :zombies, number)
  @release(number)
  exit
}

// Like try_wait for the thread's process, but blocks the thread if the target is still living. Once
// next_woken has returned the thread, call this again. Nothing is collected in between, so no
// status is lost if the thread ends first, but another thread of the process may get there before
// it.
pub fn Table.wait(edit self, thread: Thread, target: Target) -> Waited fails Refusal {
  claim if (old self).process_of(thread) is none { fails }
  claim if succeeds and result is :collected(exit) { @has_just_collected(old self, exit) }
  claim if succeeds and target is :child(child) {
    (old self).process_of(thread) is some(process) and (old self).is_child(child, process)
  }

  claim if fails { identical(self, old self) }
  claim never allocates

  process = @process_of(thread) else fail :no_such_thread
  if @is_blocked(thread) { fail :already_blocked }
  if @try_wait(process, target) is some(exit) { return :collected(exit) }

  match target {
    :any_child => @enqueue(thread.number, :awaiting_any, process.number, :any_waiters)
    :child(child) => @enqueue(thread.number, :awaiting_one, child.number, :exit_waiters)
  }

  :blocked
}

// Unblocks and returns the next thread that should repeat its wait, in the order that they were
// woken.
pub fn Table.next_woken(edit self) -> Thread? {
  claim never allocates

  number = try rings.pop_front(edit @slots, nobody, :woken)
  @slots[number].activity = :running
  @thread_at(number)
}

// Unblocks a thread without an answer, as a signal or a timeout would. Returns whether it was
// blocked.
pub fn Table.cancel_wait(edit self, thread: Thread) -> Bool {
  claim never allocates

  if not @is_blocked(thread) { return false }
  @dequeue(thread.number)
  @slots[thread.number].activity = :running
  true
}

// A thread is blocked until next_woken returns it, its wait is canceled or it ends.
pub fn Table.is_blocked(self, thread: Thread) -> Bool {
  @process_of(thread) is not none and @slots[thread.number].activity is not :running
}

// Returns none once the process has been collected.
pub fn Table.state(self, process: Process) -> State? {
  slot = try @slots.get(process.number)
  if slot.generation != process.generation { return none }
  match slot.kind {
    :living => :living
    :zombie => :zombie
    :free | :extra_thread => none
  }
}

// Returns the process that has this number now, which may be a zombie.
pub fn Table.find(self, number: Int) -> Process? {
  slot = try @slots.get(number)
  if slot.kind is :living | :zombie { @process_at(u32(number)) } else { none }
}

// Returns none for the first process, and for one that has been collected.
pub fn Table.parent(self, process: Process) -> Process? {
  if @state(process) is none or process.number == first_number { return none }
  @process_at(@slots[process.number].parent)
}

pub fn Table.is_volunteer(self, process: Process) -> Bool {
  @state(process) is :living and @slots[process.number].is_volunteer
}

// Returns a process's living children, in the order that they became its children.
pub fn Table.children(self, parent: Process) -> List<Process> { @processes_in(parent, :children) }

// Returns a process's zombie children, in the order that :any_child would collect them.
pub fn Table.zombies(self, parent: Process) -> List<Process> { @processes_in(parent, :zombies) }

// Returns the thread that has this number now.
pub fn Table.find_thread(self, number: Int) -> Thread? {
  slot = try @slots.get(number)
  if slot.activity is :absent { none } else { @thread_at(u32(number)) }
}

// Returns none once the thread has ended.
pub fn Table.process_of(self, thread: Thread) -> Process? {
  slot = try @slots.get(thread.number)
  if slot.generation != thread.generation or slot.activity is :absent { return none }
  @process_at(if slot.kind is :extra_thread { slot.parent } else { thread.number })
}

// Returns a process's threads, oldest first.
pub fn Table.threads(self, process: Process) -> List<Thread> {
  if @state(process) is not :living { return [] }
  numbers = [process.number] + rings.members(@slots, process.number, :extra_threads)
  numbers.filter_map(number => @find_thread(number))
}

fn Table.processes_in(self, parent: Process, ring: rings.Ring) -> List<Process> {
  if @state(parent) is not :living { return [] }
  rings.members(@slots, parent.number, ring).map(number => @process_at(number))
}

fn Table.process_at(self, number: Index) -> Process {
  Process { number, generation: @slots[number].generation }
}

fn Table.thread_at(self, number: Index) -> Thread {
  Thread { number, generation: @slots[number].generation }
}

fn Table.check_living(self, process: Process) fails Refusal {
  state = @state(process) else fail :no_such_process
  if state == :zombie { fail :has_exited }
}

// Returns the zombie that a wait would collect, and fails if there's nothing to wait for.
fn Table.find_zombie(self, parent: Index, target: Target) -> Index? fails Refusal {
  match target {
    :any_child => {
      oldest = rings.first(@slots, parent, :zombies)
      if oldest != nobody { return oldest }
      if not @has_children(parent) { fail :no_such_child }
      none
    }
    :child(child) => {
      state = @state(child) else fail :no_such_child
      if @slots[child.number].parent != parent { fail :no_such_child }
      if state == :zombie { child.number } else { none }
    }
  }
}

fn Table.has_one_thread(self, process: Index) -> Bool {
  extra = rings.first(@slots, process, :extra_threads)
  extra == nobody
    or (@slots[process].activity is :absent and @slots[extra].links[family].next == extra)
}

// Ends the thread in a slot, if there is one, and leaves its process living.
fn Table.end_thread(edit self, number: Index) {
  @dequeue(number)
  @slots[number].activity = :absent
  if @slots[number].kind is :extra_thread {
    rings.remove(edit @slots, @slots[number].parent, :extra_threads, number)
    @release(number)
  }
}

inline fn Table.enqueue(
  edit self,
  thread: Index,
  activity: rings.Activity,
  owner: Index,
  ring: rings.Ring,
) {
  @slots[thread].activity = activity
  @slots[thread].queue_owner = owner
  rings.push_back(edit @slots, owner, ring, thread)
}

// Takes a thread out of the ring that it's blocked in, if there is one.
fn Table.dequeue(edit self, thread: Index) {
  owner = @slots[thread].queue_owner
  match @slots[thread].activity {
    :absent | :running => {}
    :awaiting_any => rings.remove(edit @slots, owner, :any_waiters, thread)
    :awaiting_one => rings.remove(edit @slots, owner, :exit_waiters, thread)
    :woken => rings.remove(edit @slots, owner, :woken, thread)
  }
}

// Waking only one waiter would strand the rest if that one ended, or didn't repeat its wait.
inline fn Table.wake_all(edit self, owner: Index, ring: rings.Ring) {
  while rings.pop_front(edit @slots, owner, ring) is some(thread) {
    invariant only_aged((old self).slots, @slots)

    @enqueue(thread, :woken, nobody, :woken)
  }
}

fn Table.has_children(self, parent: Index) -> Bool {
  rings.first(@slots, parent, :children) != nobody
    or rings.first(@slots, parent, :zombies) != nobody
}

// Returns the nearest volunteer above a process, or else the first process. Every ancestor is
// living, since a process gives up its children as it exits. Those that the search passes remember
// the answer, or else ending a deep chain from the bottom up would take quadratic time.
fn Table.find_adopter(edit self, process: Index) -> Index {
  var top = process
  while @slots[top].adopter_epoch != @epoch {
    parent = @slots[top].parent
    if parent == first_number or @slots[parent].is_volunteer {
      @remember_adopter(top, parent)
    } else {
      top = parent
    }
  }

  adopter = @slots[top].adopter
  var passed = process
  while passed != top {
    @remember_adopter(passed, adopter)
    passed = @slots[passed].parent
  }

  adopter
}

fn Table.remember_adopter(edit self, process: Index, adopter: Index) {
  @slots[process].adopter = adopter
  @slots[process].adopter_epoch = @epoch
}

// Call this when a process starts or stops being a living volunteer. Nothing else changes anyone's
// adopter, since any other exit moves the orphans to the one that they already had.
fn Table.forget_adopters_below(edit self, process: Index) {
  if rings.first(@slots, process, :children) != nobody { @epoch += 1 }
}

// Moves one ring of orphans to the back of their adopter's.
inline fn Table.hand_over(edit self, from: Index, adopter: Index, ring: rings.Ring) {
  while rings.pop_front(edit @slots, from, ring) is some(orphan) {
    invariant only_aged((old self).slots, @slots)

    @slots[orphan].parent = adopter
    rings.push_back(edit @slots, adopter, ring, orphan)
  }
}

// Takes a free slot, starts a thread in it, and adds it to one of its parent's rings.
inline fn Table.allocate(edit self, kind: rings.Kind, parent: Index, ring: rings.Ring) -> Index
    fails Refusal {
  number = @first_free
  if number == nobody { fail :full }
  @first_free = @slots[number].links[family].next
  @size += 1
  @slots[number].kind = kind
  @slots[number].activity = :running
  @slots[number].parent = parent
  rings.push_back(edit @slots, parent, ring, number)
  number
}

// Frees a slot that's in no ring. The new generation is what makes its handles stale.
fn Table.release(edit self, number: Index) {
  @slots[number] = Slot { generation: @slots[number].generation + 1 }
  @add_free(number)
  @size -= 1
}

fn Table.add_free(edit self, number: Index) {
  @slots[number].links[family].next = @first_free
  @first_free = number
}

// The claims are written in terms of these definitions, which are never compiled.

// Whether a handle's slot has moved on to a later generation.
pub spec fn Table.has_expired(self, process: Process) -> Bool {
  process.number < @slots.size and process.generation < @slots[process.number].generation
}

// Whether a handle was current before a call and has expired since, so that no later call can
// collect it again.
spec fn Table.has_just_collected(self, before: Table, exit: Exit) -> Bool {
  not before.has_expired(exit.child) and @has_expired(exit.child)
}

spec fn Table.is_child(self, child: Process, parent: Process) -> Bool {
  @state(parent) is :living
    and @state(child) is not none
    and @slots[child.number].parent == parent.number
}

spec fn only_aged(before: [Slot], after: [Slot]) -> Bool {
  after.size == before.size
    and every i in 0..before.size { after[i].generation >= before[i].generation }
}
