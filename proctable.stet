// A fixed-size table of simulated processes and threads, which keeps track of whose child is whose.
//
// A process that exits stays as a zombie until its parent collects its status. Its own children
// are adopted. A handle never reaches a newer process that was given the same number.

pub module

part groups, stops, hand_overs, waking, proofs/proctable

// This makes a method that's added later prove its indexes too.
must only panic explicitly

import ./adopters { Depths }
import ./entries { Entries, advance, belongs, first_number, is_for }
import ./rings { Index, Ring, Slot, Stop, nobody }

// How many entries a table has. The upper limit is the largest 32-bit number.
pub type Capacity = Int where 1 <= it <= 0xffff_ffff

pub type Status = i32

// Refers to one process, and to nothing once that has been collected. Nothing ties a handle to its
// table, so use it only with the table that it came from.
pub type Process { pub readonly number: u32, generation: Int }

Process is Equal

// Refers to one thread, and to nothing once that has ended.
pub type Thread { pub readonly number: u32, generation: Int }

Thread is Equal

// The thread that a process starts with. It shares the process's number and its entry.
pub fn Process.main_thread(self) -> Thread { Thread { number: @number, generation: @generation } }

// Refers to one group of processes, and to nothing once that has ended.
pub type Group { pub readonly number: u32, generation: Int }

Group is Equal

// What a parent collects.
pub data Exit { child: Process, status: Status }

// The children that a wait is for.
pub type Target = any_child | child(Process) | group(Group)

// How a blocking wait turned out.
pub type Waited = collected(Exit) | blocked

// What a parent hears if its wait asks for stops too. A stopped child isn't freed.
pub type Report = collected(Exit) | stopped(Process)

pub type State = living | zombie

// Why a call was refused. A call that fails leaves the table as it was.
pub type Refusal =
  | full
  | no_such_process
  | no_such_thread
  | has_exited
  | first_process
  | no_such_child
  | already_blocked
  | no_such_group
  | stopped
  | own_ancestor

Refusal is Shown {
  fn text(self) -> Text {
    match self {
      :full => "the process table is full"
      :no_such_process => "there is no such process"
      :no_such_thread => "there is no such thread"
      :has_exited => "the process has already exited"
      :first_process => "that can't be done to the first process"
      :no_such_child => "the process has no such child"
      :already_blocked => "the thread is already blocked"
      :no_such_group => "there is no such group"
      :stopped => "the process is stopped"
      :own_ancestor => "the process would be its own ancestor"
    }
  }
}

pub type Table {
  entries: Entries,
  depths: Depths,
  // Advancing this makes every slot forget its adopter. It starts above a new slot's epoch.
  epoch: Int = 1,
  // How many entries are in use, counting zombies, every thread but the main ones, and the groups
  // whose founders have been collected.
  pub readonly size: Size,
}
  // No entry leaks: the size counts just the ones that hold a process, a thread or a group.
  claim @size == entries.used_count(@entries.slots)
  // Every process but the first has a living parent, and a remembered adopter is never stale.
  claim adopters.is_tree(@entries.slots, @depths) and @depths.at(first_number) == 0
  claim @epoch > 0 and adopters.are_remembered(@entries.slots, @epoch)
  // A process has a thread exactly while it's living, and no thread sleeps through its answer.
  claim are_threads_sound(@entries.slots)
  // Every process is in a group, which keeps its number for just as long as it has members.
  claim are_grouped(@entries.slots)
  // The first process is never stopped.
  claim @entries.slots[first_number].stop is :not_stopped
  // No other call starts, ends or collects a process, or changes its parent or its offer to adopt.
  // Each of these says just what it does.
  claim every pub method except [
    spawn,
    exit,
    exit_thread,
    end_group,
    hand_over,
    set_volunteer,
    try_wait,
    wait,
    try_wait_with_stops,
    wait_with_stops,
  ] { @keeps_all_but(old self, none) }
  // Only a wait takes a zombie away.
  claim every pub method except [try_wait, wait, try_wait_with_stops, wait_with_stops] {
    every zombie: Process {
      (old self).status(zombie) is none or @status(zombie) == (old self).status(zombie)
    }
  }
  // Only these start or end a thread.
  claim every pub method except [spawn, spawn_thread, exit, exit_thread, end_group] {
    @keeps_threads_but(old self, none)
  }
  // Only these block or unblock a thread that goes on living.
  claim every pub method except [wait, wait_with_stops, next_woken, cancel_wait] {
    @keeps_waits_but(old self, none)
  }
  // Only these move a process to another group.
  claim every pub method except [join_group, found_group] { @keeps_groups_but(old self, none) }
  // Only these stop or continue a process, or use up the report of its stop.
  claim every pub method except [
    stop,
    resume,
    stop_group,
    resume_group,
    try_wait_with_stops,
    wait_with_stops,
  ] { @keeps_stops_but(old self, none) }
  // A handle that has been issued never comes to reach anything else.
  claim every pub method { @keeps_handles(old self) }
  // The array keeps its size, and a handle that has expired stays expired.
  claim every pub method { only_aged((old self).entries.slots, @entries.slots) }
  // A group that has ended never gets a member again.
  claim every pub method { groups_only_aged((old self).entries.slots, @entries.slots) }

// Returns a table that holds only the first process. All of its memory is allocated here.
pub fn Table.new(capacity: Capacity) -> Table {
  claim result.capacity() == capacity and result.size == 1
  claim every process: Process {
    result.state(process)
      == if process == result.first_process() { some(State.living) } else { none }
  }

  claim result.group_of(result.first_process()) is some(group) and group.number == 1
  claim never panics
  claim terminates

  var all = Entries.new(capacity)
  all.set_group(first_number, first_number)
  Table { entries: all, depths: Depths.new(), size: 1 }
}

pub fn Table.capacity(self) -> Int {
  claim never panics

  @entries.slots.size - 1
}

// The process that the table starts with. It has the number 1, and never exits.
pub fn Table.first_process(self) -> Process {
  claim result.number == 1 and @state(result) is :living
  claim never panics

  @process_at(first_number)
}

// Creates a child of a living process, in that process's group.
pub fn Table.spawn(edit self, parent: Process) -> Process fails Refusal {
  claim if succeeds {
    @state(result) is :living
      and @parent(result) == parent
      and not @is_volunteer(result)
      and @group_of(result) == (old self).group_of(parent)
      and @keeps_all_but(old self, result)
  }

  claim if succeeds { @has_just_started(old self, result.main_thread(), result) }
  claim fails == (not (old self).is_running(parent) or old @size == @capacity())
  claim if fails { identical(self, old self) }
  claim never panics
  claim terminates
  claim never allocates

  @check_running(parent)
  number = @entries.allocate(:living, parent.number, :children) else fail :full
  @entries.set_group(number, @entries.slots[parent.number].group)
  @depths = @depths.with_child(@entries.slots, number, parent.number)
  @size += 1
  proof spawn_keeps_rules((old self).entries.slots, @entries.slots, number, @epoch)
  @process_at(number)
}

// Adds a thread to a living process. It takes an entry and a number, as a process does.
pub fn Table.spawn_thread(edit self, process: Process) -> Thread fails Refusal {
  claim if succeeds { @has_just_started(old self, result, process) }
  claim fails == (not (old self).is_running(process) or old @size == @capacity())
  claim if fails { identical(self, old self) }
  claim never panics
  claim terminates
  claim never allocates

  @check_running(process)
  number = @entries.allocate(:extra_thread, process.number, :extra_threads) else fail :full
  @size += 1
  proof spawn_keeps_rules((old self).entries.slots, @entries.slots, number, @epoch)
  @thread_at(number)
}

// Ends a process and all of its threads, and makes it a zombie. Its children, both living and
// zombies, go to its nearest ancestor that's a volunteer, or else to the first process.
pub fn Table.exit(edit self, process: Process, status: Status) fails Refusal {
  claim if succeeds { @has_just_exited(old self, process, status) }
  claim if succeeds {
    every thread: Thread {
      @process_of(thread)
        == if (old self).process_of(thread) == process {
          none
        } else {
          (old self).process_of(thread)
        }
    }
  }

  claim keeps_members((old self).entries.slots, @entries.slots)
  claim fails == ((old self).state(process) is not :living or process.number == 1)
  claim if fails { identical(self, old self) }
  claim never panics except [advance]
  claim terminates
  claim never allocates

  @check_living(process)
  number = process.number
  if number == first_number { fail :first_process }

  has_orphans = @entries.has_children(number)
  adopter = if has_orphans { adopters.find(edit @entries, @depths, @epoch, number) } else { nobody }
  proof remembering_keeps_rules((old self).entries.slots, @entries.slots)
  proof adopter_is_nearest(old self, process)
  spec before = @entries.slots
  if @entries.slots[number].is_volunteer { adopters.forget_below(@entries, edit @epoch, number) }
  @size -= bury(edit @entries, number, status, adopter)
  proof exit_keeps_rules(before, @entries.slots, number, status, adopter, old @epoch, @epoch)
  proof waking_keeps_waits(old self, self)
}

// Ends one thread, which leaves no zombie. If it's the last in its process, that exits with this
// status. Otherwise the status isn't kept.
pub fn Table.exit_thread(edit self, thread: Thread, status: Status) fails Refusal {
  claim if (old self).process_of(thread) is some(process) {
    if (old self).is_last_thread(thread) {
      if process.number == 1 {
        fails
      } else {
        succeeds and @has_just_exited(old self, process, status)
      }
    } else {
      succeeds and @keeps_all_but(old self, none)
    }
  }

  claim if succeeds {
    @process_of(thread) is none and @keeps_threads_but(old self, thread)
  }

  claim if (old self).process_of(thread) is none { fails }
  claim if fails { identical(self, old self) }
  claim never panics except [advance]
  claim terminates
  claim never allocates

  process = @process_of(thread) else fail :no_such_thread
  proof last_thread_is_only_one(self, thread, process)
  if @entries.has_one_thread(process.number) {
    @exit(process, status)
  } else {
    @size -= @entries.end_thread(thread.number)
    proof ending_thread_keeps_rules(
      (old self).entries.slots,
      @entries.slots,
      thread.number,
      process.number,
      @epoch,
    )
  }
}

// Offers to adopt the orphans among a process's descendants, or withdraws the offer. Children don't
// inherit it, and those that have already been adopted stay.
pub fn Table.set_volunteer(edit self, process: Process, is_volunteer: Bool) fails Refusal {
  claim if succeeds {
    @is_volunteer(process) == is_volunteer
      and @state(process) is :living
      and @parent(process) == (old self).parent(process)
      and @keeps_all_but(old self, process)
  }

  claim fails == ((old self).state(process) is not :living)
  claim if fails { identical(self, old self) }
  claim never panics except [advance]
  claim terminates
  claim never allocates

  @check_living(process)
  if @entries.slots[process.number].is_volunteer != is_volunteer {
    adopters.forget_below(@entries, edit @epoch, process.number)
  }

  @entries.set_volunteer(process.number, is_volunteer)
}

// Collects a child that has exited, and frees its entry. Returns none if the target is still
// living. Of several zombies, it takes the one that has been this parent's for longest.
pub fn Table.try_wait(edit self, parent: Process, target: Target) -> Exit? fails Refusal {
  claim fails == ((old self).is_stopped(parent) or not (old self).has_match(parent, target))
  claim if succeeds {
    (result is none) == (old self).has_to_wait(parent, target, false)
  }

  claim if succeeds and result is some(exit) { @has_just_collected(old self, parent, target, exit) }
  claim if fails or result is none { identical(self, old self) }
  claim never panics except [advance]
  claim terminates
  claim never allocates

  proof matches_are_in_slots(self, parent)
  @check_running(parent)
  number = try @find_zombie(parent.number, target)
  exit = Exit { child: @process_at(number), status: @entries.slots[number].status }
  @size -= remove_zombie(edit @entries, number)
  proof collecting_keeps_rules((old self).entries.slots, @entries.slots, number, @epoch)
  exit
}

// Like try_wait for the thread's process, but blocks the thread if the target is still living. Once
// next_woken has returned the thread, call this again. Nothing is collected in between, so no
// status is lost if the thread ends first, but another thread of the process may get there before
// it.
pub fn Table.wait(edit self, thread: Thread, target: Target) -> Waited fails Refusal {
  claim if (old self).process_of(thread) is none { fails }
  claim if (old self).process_of(thread) is some(process) {
    fails
      == ((old self).is_stopped(process)
        or (old self).is_blocked(thread)
        or not (old self).has_match(process, target))
  }

  claim if succeeds and (old self).process_of(thread) is some(process) {
    (result is :blocked) == (old self).has_to_wait(process, target, false) and match result {
      :collected(exit) => @has_just_collected(old self, process, target, exit)
      :blocked => @keeps_all_but(old self, none)
    }
  }

  claim if succeeds {
    if result is :blocked {
      @awaited(thread) == target and not @hears_stops(thread)
    } else {
      not @is_blocked(thread)
    }
  }

  claim @keeps_waits_but(old self, thread)
  claim if fails { identical(self, old self) }
  claim never panics except [advance]
  claim terminates
  claim never allocates

  process = @check_can_wait(thread)
  if @try_wait(process, target) is some(exit) { return :collected(exit) }

  prove identical(self, old self)
  block(edit @entries, thread.number, process.number, target, hears_stops: false)
  proof blocking_keeps_rules(old self, @entries.slots, thread.number, target, false)
  :blocked
}

// Returns none once the process has been collected.
pub fn Table.state(self, process: Process) -> State? {
  claim never panics

  slot = try @entries.slots.get(process.number)
  if slot.generation != process.generation { return none }
  match slot.kind {
    :living => :living
    :zombie => :zombie
    :free | :extra_thread | :reserved => none
  }
}

// Returns the process that has this number now, which may be a zombie.
pub fn Table.find(self, number: Int) -> Process? {
  claim every process: Process {
    (result == process) == (process.number == number and @state(process) is not none)
  }

  claim never panics

  slot = try @entries.slots.get(number)
  if slot.kind is :living | :zombie { @process_at(u32(number)) } else { none }
}

// Returns none for the first process, and for one that has been collected.
pub fn Table.parent(self, process: Process) -> Process? {
  claim if result is some(parent) {
    @state(parent) is :living
  } else {
    @state(process) is none or process == @first_process()
  }

  claim never panics

  if @state(process) is none or process.number == first_number { return none }
  @process_at(@entries.slots[process.number].parent)
}

pub fn Table.is_volunteer(self, process: Process) -> Bool {
  claim never panics

  @state(process) is :living and @entries.slots[process.number].is_volunteer
}

// Returns a process's living children, in the order that they became its children.
pub fn Table.children(self, parent: Process) -> List<Process> {
  claim every child: Process {
    result.has(child) == (@parent(child) == parent and @state(child) is :living)
  }

  claim never panics
  claim terminates

  @processes_in(parent, :children)
}

// Returns a process's zombie children, in the order that :any_child would collect them.
pub fn Table.zombies(self, parent: Process) -> List<Process> {
  claim every child: Process {
    result.has(child) == (@parent(child) == parent and @state(child) is :zombie)
  }

  claim never panics
  claim terminates

  @processes_in(parent, :zombies)
}

// Returns the thread that has this number now.
pub fn Table.find_thread(self, number: Int) -> Thread? {
  claim every thread: Thread {
    (result == thread) == (thread.number == number and @process_of(thread) is not none)
  }

  claim never panics

  slot = try @entries.slots.get(number)
  if slot.activity is :absent { none } else { @thread_at(u32(number)) }
}

// Returns none once the thread has ended.
pub fn Table.process_of(self, thread: Thread) -> Process? {
  claim if result is some(process) { @state(process) is :living }
  claim never panics

  slot = try @entries.slots.get(thread.number)
  if slot.generation != thread.generation or slot.activity is :absent { return none }
  @process_at(@owner_of(thread.number))
}

// Returns a process's threads, oldest first.
pub fn Table.threads(self, process: Process) -> List<Thread> {
  claim every thread: Thread { result.has(thread) == (@process_of(thread) == process) }
  claim never panics
  claim terminates

  if @state(process) is not :living { return [] }
  var found = List<Thread>()
  if @find_thread(process.number) is some(main) { found.push(main) }
  spec slots = @entries.slots
  var extra = @entries.first(process.number, :extra_threads)
  while extra != nobody {
    invariant every thread: Thread {
      found.has(thread)
        == (@process_of(thread) == process
          and (thread.number == process.number
            or slots[thread.number].is_ahead_of(slots, extra, :extra_threads)))
    }

    decreases rings.way_left(slots, extra, :extra_threads)

    found.push(@thread_at(extra))
    extra = @entries.after(process.number, :extra_threads, extra)
  }

  found
}

fn Table.processes_in(self, parent: Process, ring: Ring) -> List<Process> {
  proved require ring is :children | :zombies

  if @state(parent) is not :living { return [] }
  @entries.members(parent.number, ring).map(number => @process_at(number))
}

fn Table.process_at(self, number: Index) -> Process {
  proved require number < @entries.slots.size

  Process { number, generation: @entries.slots[number].generation }
}

fn Table.thread_at(self, number: Index) -> Thread {
  proved require number < @entries.slots.size

  Thread { number, generation: @entries.slots[number].generation }
}

// The process that the thread in a slot belongs to.
fn Table.owner_of(self, thread: Index) -> Index {
  proved require thread < @entries.slots.size

  slot = @entries.slots[thread]
  if slot.kind is :extra_thread { slot.parent } else { thread }
}

// Returns the thread's process.
fn Table.check_can_wait(self, thread: Thread) -> Process fails Refusal {
  process = @process_of(thread) else fail :no_such_thread
  if @is_stopped(process) { fail :stopped }
  if @is_blocked(thread) { fail :already_blocked }
  process
}

fn Table.check_running(self, process: Process) fails Refusal {
  @check_living(process)
  if @is_stopped(process) { fail :stopped }
}

fn Table.check_living(self, process: Process) fails Refusal {
  state = @state(process) else fail :no_such_process
  if state == :zombie { fail :has_exited }
}

// Returns the zombie that a wait would collect, and fails if there's nothing to wait for.
fn Table.find_zombie(self, parent: Index, target: Target) -> Index? fails Refusal {
  proved require nobody < parent < @entries.slots.size
  claim never panics

  match target {
    :any_child => {
      oldest = @entries.first(parent, :zombies)
      if oldest != nobody { return oldest }
      if not @entries.has_children(parent) { fail :no_such_child }
      none
    }
    :child(child) => {
      state = @state(child) else fail :no_such_child
      if @entries.slots[child.number].parent != parent { fail :no_such_child }
      if state == :zombie { child.number } else { none }
    }
    :group(group) => {
      if not @has_group(group) { fail :no_such_child }
      oldest = @entries.find(parent, :zombies, child => child.group == group.number)
      if oldest is none and not has_child_in(@entries, parent, group.number) { fail :no_such_child }
      oldest
    }
  }
}

// Does the rest of an exit, and returns how many entries that frees. The adopter is nobody if there
// are no orphans.
inline fn bury(edit all: Entries, process: Index, status: Status, adopter: Index) -> Int {
  proved require adopters.is_living_child(all.slots, process),
    entries.threads_own_nothing(all.slots)
  proved require nobody < all.slots[process].parent < all.slots.size
    and all.slots[process].parent != process
  proved require adopter < all.slots.size and adopter != process
  proved require adopter != nobody or every slot in all.slots { not is_child_of(slot, process) }
  claim is_buried((old all).slots, all.slots, process, status, adopter)
  claim all.free.size == (old all).free.size + result
  claim 0 <= result <= entries.used_count((old all).slots)
  claim never panics except [advance]
  claim terminates

  freed = all.end_threads(process)
  all.make_zombie(process, status)
  announce(edit all, process)
  if adopter != nobody {
    adopt_orphans(edit all, process, adopter, :children)
    adopt_orphans(edit all, process, adopter, :zombies)
  }

  freed
}

// Moves one ring of orphans to the back of their adopter's, and wakes the threads that they answer.
inline fn adopt_orphans(edit all: Entries, from: Index, adopter: Index, ring: Ring) {
  proved require nobody < from < all.slots.size
    and nobody < adopter < all.slots.size
    and from != adopter
  proved require ring is :children | :zombies
  spec before = (old all).slots
  claim all.slots.size == before.size and every i, slot in before {
    parent = if belongs(slot, from, ring) { adopter } else { slot.parent }
    all.slots[i].is_like(Slot {
      ..woken_if(is_answered_by_orphan(before, slot, from, adopter, ring), slot),
      parent,
    })
  }

  claim all.free == (old all).free
  claim never panics
  claim terminates

  while all.first(from, ring) != nobody {
    invariant all.slots.size == before.size and every i, slot in before {
      is_woken = all.slots[i].activity != slot.activity
      parent = all.slots[i].parent
      all.slots[i].is_like(Slot { ..woken_if(is_woken, slot), parent })
        and (parent == slot.parent or (belongs(slot, from, ring) and parent == adopter))
        and if is_woken { is_answered_by_orphan(before, slot, from, adopter, ring) }
    }

    invariant every i, slot in before {
      every j, child in before {
        if all.slots[j].parent != child.parent and answers(child, j, adopter, slot) {
          all.slots[i].activity is :woken
        }
      }
    }

    decreases entries.ring_size(all.slots, from, ring)

    spec earlier = all.slots
    orphan = all.first(from, ring)
    all.set_parent(orphan, adopter, ring)
    announce(edit all, orphan)
    proof entries.ring_shrinks(earlier, all.slots, from, ring, orphan)
  }
}

// Removes a zombie, and returns how many entries that frees. Its own number is freed before its
// group's, and either is kept while the group with that number lasts.
inline fn remove_zombie(edit all: Entries, zombie: Index) -> Int {
  proved require zombie < all.slots.size and all.slots[zombie].kind is :zombie
  proved require all.slots[zombie].activity is :absent
  proved require nobody < all.slots[zombie].group < all.slots.size
  spec before = (old all).slots
  claim is_collected(before, all.slots, zombie)
  claim result
    == Int(all.slots[zombie].kind is :free) + Int(
      before[before[zombie].group].kind is :reserved
        and all.slots[before[zombie].group].kind is :free
    )
  claim all.free.size == (old all).free.size + result
  claim never panics except [advance]

  group = all.slots[zombie].group
  all.set_group(zombie, nobody)
  all.retire(zombie, :zombies)
  freed = all.free_if_unused(zombie)
  freed + all.free_if_unused(group)
}

// The claims are written in terms of these definitions, which are never compiled.

// The status that a zombie is waiting to have collected.
pub spec fn Table.status(self, process: Process) -> Status? {
  if @state(process) is :zombie { @entries.slots[process.number].status } else { none }
}

// A process's nearest ancestor that's a living volunteer, or else the first process.
pub spec fn Table.adopter(self, process: Process) -> Process {
  decreases @depth(process)

  parent = @parent(process) else return @first_process()
  if @is_volunteer(parent) { parent } else { @adopter(parent) }
}

spec fn Table.depth(self, process: Process) -> Int {
  if @state(process) is none { 0 } else { @depths.at(process.number) }
}

// The process is now a zombie with this status, and its adopter has every child that it had. No
// other process has changed.
spec fn Table.has_just_exited(self, before: Table, process: Process, status: Status) -> Bool {
  @status(process) == status
    and @parent(process) == before.parent(process)
    and every other: Process {
      is_orphan = before.parent(other) == process
      other == process
        or (@keeps_state(before, other)
          and @parent(other)
            == if is_orphan { some(before.adopter(process)) } else { before.parent(other) })
    }
}

spec fn Table.keeps_all_but(self, before: Table, changed: Process?) -> Bool {
  every other: Process {
    changed == other or (@keeps_state(before, other) and @parent(other) == before.parent(other))
  }
}

spec fn Table.keeps_state(self, before: Table, process: Process) -> Bool {
  @state(process) == before.state(process)
    and @status(process) == before.status(process)
    and @is_volunteer(process) == before.is_volunteer(process)
}

spec fn Table.is_last_thread(self, thread: Thread) -> Bool {
  every other: Thread { other == thread or @process_of(other) != @process_of(thread) }
}

// Whether a handle reaches a thread or a zombie's entry now, or may have done so before. A
// process's handle is issued along with that of its main thread.
pub spec fn Table.has_issued(self, thread: Thread) -> Bool {
  slot = @entries.slots.get(thread.number) else return false
  thread.generation < slot.generation
    or (thread.generation == slot.generation and slot.kind is not :free | :reserved)
}

// The thread took an entry that was free, and has a handle that had never been issued.
spec fn Table.has_just_started(self, before: Table, thread: Thread, process: Process) -> Bool {
  before.find(thread.number) is none
    and before.find_thread(thread.number) is none
    and before.find_group(thread.number) is none
    and not before.has_issued(thread)
    and @has_issued(thread)
    and @process_of(thread) == process
    and not @is_blocked(thread)
    and @size == before.size + 1
    and @keeps_threads_but(before, thread)
}

spec fn Table.keeps_threads_but(self, before: Table, changed: Thread?) -> Bool {
  every other: Thread {
    changed == other or @process_of(other) == before.process_of(other)
  }
}

pub spec fn Table.keeps_handles(self, before: Table) -> Bool {
  (every thread: Thread {
    if before.has_issued(thread) {
      @has_issued(thread)
        and (@process_of(thread) is none or @process_of(thread) == before.process_of(thread))
    }
  })
    and every process: Process {
      if before.has_issued(process.main_thread()) and before.state(process) is none {
        @state(process) is none
      }
    }
}

// Whether a handle's slot has moved on to a later generation.
pub spec fn Table.has_expired(self, process: Process) -> Bool {
  process.number < @entries.slots.size
    and process.generation < @entries.slots[process.number].generation
}

// The child was this parent's zombie, with this status, and is one that the wait was for. Its
// handle was current and has expired, so no later call can collect it again. No other process has
// changed.
spec fn Table.has_just_collected(
  self,
  before: Table,
  parent: Process,
  target: Target,
  exit: Exit,
) -> Bool {
  before.is_match(parent, target, exit.child)
    and before.status(exit.child) == exit.status
    and not before.has_expired(exit.child)
    and @has_expired(exit.child)
    and before.group_of(exit.child) is some(group)
    and @size
      == before.size
        - Int(@find_group(exit.child.number) is none)
        - Int(@has_just_freed(before, group))
    and @keeps_all_but(before, exit.child)
}

// Whether a wait by this parent is for this child. Only a living process is anyone's parent.
pub spec fn Table.is_match(self, parent: Process, target: Target, child: Process) -> Bool {
  @parent(child) == parent and match target {
    :any_child => true
    :child(named) => named == child
    :group(group) => @group_of(child) == group
  }
}

pub spec fn Table.has_match(self, parent: Process, target: Target) -> Bool {
  any child: Process { @is_match(parent, target, child) }
}

// Whether a wait has no answer yet, since there are children that it's for, they're all living, and
// none has a stop that it would report.
pub spec fn Table.has_to_wait(self, parent: Process, target: Target, hears_stops: Bool) -> Bool {
  @has_match(parent, target) and every child: Process {
    not @is_match(parent, target, child)
      or (@state(child) is :living and not (hears_stops and @has_unreported_stop(child)))
  }
}

spec fn only_aged(before: [Slot], after: [Slot]) -> Bool {
  after.size == before.size
    and every i in 0..before.size { after[i].generation >= before[i].generation }
}
