# proctable
This Stet package is a fixed-size table of simulated processes and threads, for a kernel, an emulator or a sandbox. It keeps track of whose child is whose. You spawn processes, end them and wait for them. A process that has exited stays as a zombie until its parent collects its status, and its orphans go to the nearest ancestor that has volunteered to adopt them. The table also does job control, and an old handle never reaches a newer process with the same number.

There are two tables. With the plain `Table`, you write the scheduler, and the table tells it which threads can go on. With `shared_table`, a wait blocks a real task.

**How fast is it?** A whole life of a process, from its spawn to its collection, takes about 45 ns, and no wait scans the table. Some patterns take quadratic time, such as hearing of every stop in a large job, or having many threads wait for any child. With tens of thousands of processes, those take from seconds to a minute. [Speed](#speed) lists them.

**What's proved?** For the plain table, it's proved that each status is kept until the current parent collects it, and is collected at most once. It's also proved that an exit gives its orphans to the right adopter, that an old handle never reaches a newer process, and that no thread sleeps through its answer. The order in which children and threads are served is only tested, and so is all of `shared_table`. [What's proved](#whats-proved) and [What's only tested](#whats-only-tested) have the fine points.

## A first program
In an empty folder, create a program and add this package to it. Replace DIR with the path of the folder that holds this README.md.

```sh
stet new . tool empty
stet add DIR local/proctable
```

Put this in src/main.stet:

```stet
import local/proctable { Table }

fn main() {
  var table = Table.new(1024)
  first = table.first_process()
  child = table.spawn(first)

  // The child is still living, so this parks the first process's thread.
  if table.wait(first.main_thread(), :any_child) is :blocked { Console.print("blocked") }
  table.exit(child, 7)

  // Your scheduler asks which threads can go on, and each repeats its wait.
  while table.next_woken() is some(thread) {
    if table.wait(thread, :any_child) is :collected(exit) {
      Console.print("process {exit.child.number} exited with {exit.status}")
    }
  }
}
```

Then run it with `stet run`. It prints:

```text
blocked
process 2 exited with 7
```

The other whole programs on this page run in the same way. demo/main.stet is a longer example, with an adoption and a reused number. To see it, run `stet run demo/main.stet` in this package's folder.

## Calls
| Call | What it does |
|-|-|
| `Table.new(capacity)` | Allocates every entry, at 112 bytes each. The first process takes one. |
| `spawn(parent)` | Creates a child process in its parent's group, with a main thread that shares its entry. |
| `spawn_thread(process)` | Adds a thread, which takes an entry. |
| `exit(process, status)` | Ends a process and all of its threads. It stays as a zombie, and its children are adopted. |
| `exit_thread(thread, status)` | Ends a thread. If it was the last, its process exits with that status. |
| `set_volunteer(process, is_volunteer)` | Offers to adopt orphaned descendants, or withdraws the offer. |
| `hand_over(process, new_parent)` | Gives a living process or a zombie a new parent, as a debugger or a new supervisor needs. |
| `try_wait(parent, target)` | Collects `:any_child`, `:child(handle)` or a child in `:group(handle)`, or returns none if that's still living. |
| `wait(thread, target)` | Does the same, but blocks the thread in place of returning none. |
| `next_woken()` | Unblocks and returns a thread that should repeat its wait. It holds those of a stopped process. A thread that it has returned is yours to keep, even if its process is then stopped (see Job control). |
| `cancel_wait(thread)` | Unblocks a thread early, as a signal or a timeout would. |
| `find(number)`, `find_thread(number)` | Returns a handle for whatever has that number now. |
| `state`, `parent`, `children`, `zombies`, `threads`, `process_of`, `is_volunteer`, `is_blocked` | Look at a process or a thread. For an old handle they return none, false or an empty list. |

A call that's refused fails with a `Refusal`, such as `:full` or `:no_such_child`. Keep handles and not numbers, since a number is reused at once. Use a handle only with the table that it came from. Another table can't tell it from one of its own, so there it may reach an unrelated process.

**A restored copy of a table counts as another table.** Say that you save `copy table`, spawn X, put the copy back, and spawn Y. X's handle now equals Y's, so ending X ends Y. When you restore a saved state, drop every handle that you got after saving it.

## Job control
Every process is in one group, so a shell can treat a pipeline as one job.

```stet
import local/proctable { Table }

fn main() {
  var table = Table.new(1024)
  shell = table.spawn(table.first_process())
  job = table.found_group(table.spawn(shell))
  table.join_group(table.spawn(shell), job)

  // Ctrl-Z
  table.stop_group(job)
  while table.try_wait_with_stops(shell, :group(job)) is some(:stopped(child)) {
    Console.print("process {child.number} stopped")
  }

  // fg, and then Ctrl-C
  table.resume_group(job)
  table.end_group(job, 130)
}
```

This prints `process 3 stopped`, and then `process 4 stopped`. On a job of many thousands, that Ctrl-Z loop is slow (see [Speed](#speed)).

| Call | What it does |
|-|-|
| `found_group(process)` | Moves a process to the group that has its number, and starts that if there's none. |
| `join_group(process, group)` | Moves a process to any group. |
| `end_group(group, status)` | Ends each living member, in the order that they joined. |
| `stop(process)`, `stop_group(group)` | Stops a process, or each living member. Spawns under it and new waits by it are then refused. |
| `resume(process)`, `resume_group(group)` | Continues them. (`continue` is a keyword.) |
| `try_wait_with_stops(parent, target)` | Like `try_wait`, but returns a `Report`: `:collected(exit)`, or if there's no zombie, `:stopped(child)`. |
| `wait_with_stops(thread, target)` | Does the same, and has blocked the thread if it returns none. |
| `find_group(number)` | Returns a handle for the group that has that number now. |
| `group_of`, `members`, `is_stopped` | Look at a process or a group. For an old handle they return none, an empty list or false. |

**A stop can make your scheduler lose a thread.** Once `next_woken` has returned a thread, the table no longer counts it as waiting. If its process is stopped before it repeats its wait, that's refused with `:stopped`, and `next_woken` won't return it after the continue. Such a thread is the scheduler's to keep, and to run again once its process is continued. Until then, its zombie stays. `shared_table` does this for you.

A group lasts until its last member leaves or is collected. Until then nothing new gets its number, which counts in `size` even once the founder has been collected. NOTES.md has the finer rules.

## Handing a child to another parent
After `table.hand_over(worker, debugger)`, only the debugger hears of the worker's stops and its exit. The worker joins the back of the debugger's children or zombies, with its status or unreported stop, and keeps all else. If a thread of the old parent has nothing left to wait for, it's woken, and its wait fails with `:no_such_child`.

**A debugger's exit can leave a process stopped, with nobody told.** The process doesn't go back to its earlier parent, but to the debugger's adopter, like any orphan. It stays stopped, and a stop that the debugger has heard of isn't reported again. So whoever ends a debugger should first continue the process, and hand it back.

To replace a supervisor, hand over its `zombies` as well as its `children`, which are only the living ones. Whatever is left when it exits goes to its adopter.

The new parent can be any living process but the worker itself and its descendants. Those are refused with `:own_ancestor`, since the parents would form a cycle. So a debugger that attaches to its own parent has to be handed to another process first.

## Blocking a real task
If each simulated thread is a task of yours, use `shared_table`, whose `wait` and `wait_with_stops` block the task. It has `hand_over`, the calls of job control and every look-up too. To share the table between cores, write `locked` in place of `shared`.

```stet
import local/proctable/shared_table { SharedTable }
import tasks

shared port Processes = SharedTable

fn main() {
  with Processes = shared_table.new(1024) {
    first = Processes.first_process()
    child = Processes.spawn(first)
    (exit, _) = tasks.all(
      () => shared_table.wait(Processes, first.main_thread(), :child(child)),
      () => Processes.exit(child, 7),
    )

    Console.print("the child exited with {exit.status}")
  }
}
```

Before you run this, add `may use tasks` to your package.stet, indented under the line that starts with `package local/proctable`. It then prints `the child exited with 7`.

**A limit can lose a status.** A status leaves the table as soon as a wait takes it, and the table can't know whether the caller has used it. If a limit on processor time or memory, or a panic, ends the task just then, that status is gone with the task, even if its very next step would have recorded it. That goes for every kind of wait, and for the report of a stop too. A cancel or a deadline doesn't end a task, so the wait either returns its answer or takes none.

When no status may be lost, collect in a task that's under no limit, such as one of `main`'s own, and not in a server's request or a limited `tasks.isolated` call. Record each status there. Put whatever may panic or needs a limit in a `tasks.isolated` call that comes afterward:

```stet fragment
exit = shared_table.wait(Processes, thread, :any_child)
exits.push(exit)
limits = tasks.Limits { cpu: :total(1s) }
tasks.isolated(limits: limits, () => write_report(exit)) catch tasks.StopReport(_) {
  Log.line("process {exit.child.number} has no report")
}
```

## Speed
A whole life (spawn, block, exit, wake and collect) takes about 45 ns. Spawning 4 million children, and then ending and collecting them in random order, takes about 300 ns each. Stopping, continuing and ending a job of that size takes about 200 ns a member. Spawning as many workers, handing them over, and ending and collecting them takes about 100 ns each. test/full_size.stet measures these.

### What's slow
These patterns take quadratic time. Each time is for an n of 32,768.

| Pattern | Time |
|-|-|
| Hearing of each stop in a job of n, as the Ctrl-Z loop above does | About 3 s. For a job of 131,072, it takes about a minute. |
| Ending n children one at a time, while n threads of their parent keep waiting for any child | About 5 s. |
| The same in `shared_table`, with n tasks that get to run after each exit | About a minute. If each task names its child, it takes about a second or less. |
| Ending a chain of n processes from the bottom up, while another process keeps changing its offer to adopt | About 5 s. |
| Ending a chain of n volunteers from the bottom up, if none of them collects its zombies | About 5 s. |
| Ending a process whose orphans are stopped or zombies in n groups, while n threads of their adopter are waiting | About 10 s. |

### What each call costs
Without job control, spawning, waiting and collecting take constant time. An exit also takes a step for each of its threads, orphans and woken waiters. If it leaves orphans, it walks up to their adopter. That walk is remembered until any process with living children starts or stops being a volunteer, which includes a volunteer's exit. Handing such a process over may make the table forget too.

Job control never scans the table:
- A wait for a group, or for any child's stop, may take a step for each of the caller's children.
- A stop, a change of group or an exit may take a step for each of the parent's waiting threads, even those that it doesn't wake. If one waits for the group that was left, it may take a step for each sibling too.
- A call on a group takes a step for each member, and looks at each parent's waiting threads once. Ending a group also does the rest of each member's exit.
- Orphans that are stopped or zombies make an exit look at their adopter's waiting threads again, each time that the group changes from one orphan to the next. The same goes for the orphans of a group that's ended, if they're in other groups.
- `next_woken` takes a step for each thread that it holds, and so does continuing their process. That may also take a step for each of its threads, but no more than there are woken threads in line. In `shared_table`, continuing a stopped process takes a step for each of its threads, and sorts the tasks that it wakes.

A hand-over may take a step for each waiting thread of the two parents. If one of the old parent's waits for the process's group, it may take a step for each sibling too. If the process has living children, it takes a step for each of the new parent's ancestors, to rule out a cycle.

## What's proved
These hold for a `Table` of any capacity, after any calls. They don't cover `shared_table`, or the order in which children and threads are served, which are only tested. The rules about old handles are for handles that came from the same table.

The claims are in proctable.stet, groups.stet, stops.stet, hand_overs.stet and waking.stet, and those about a series of calls are in proved.stet.

**Collecting**
- A wait of any kind collects only a zombie whose current parent is the caller. If it names a child or a group, it collects only that child or a member of that group. It's refused if the caller is stopped or has no such child, or if the thread that would block has ended or is already blocked. Otherwise it collects a child whenever one that it's waiting for is a zombie.
- A process that exits stays a zombie until it's collected, and the status collected is the one that it exited with.
- Once a child has been collected, no later call collects it again, and its handle finds nothing and is refused, whoever gets its number.

**Adoption**
- When a process exits, by `exit` or by losing its last thread, each of its children, living or zombie, goes to its nearest living volunteer ancestor, or else to the first process. Only the chain of current parents counts as ancestors, so a hand-over or an earlier adoption can change who that is.
- When `end_group` ends a group's members, their children get new parents, and no other process does. That each goes to its nearest volunteer is only tested.
- A process's parent changes only when that parent exits, or by `hand_over`.
- A new process isn't a volunteer, and only `set_volunteer` changes whether a living one is.
- Every process but the first has a living parent, and no chain of parents is a cycle.

**Hand-overs**
- A hand-over gives the process its new parent, and changes no other process's parent. Every process keeps its handle, status, group, threads, stop and offer to adopt, and `size` stays the same. Handing a process to its current parent changes nothing.
- It's refused if the process has been collected or is the first process. It's also refused if the new parent isn't living, or is the process itself or one of its descendants. Every other hand-over succeeds.
- The other rules here hold across hand-overs too. So the process's status, and each of its stops, is reported at most once and only to its parent at that time, and no thread of either parent sleeps through its answer.

**Groups**
- Every process, living or zombie, is in one group. A child starts in its parent's, and only `join_group` and `found_group` move it. They move no other process.
- Ending, stopping or continuing a group does that to every living member, and to no other process. It's refused just if the group has ended, or if it would end or stop the first process.
- Once a group has ended, its handle finds no members, and joining, ending, stopping or continuing it is refused, whichever groups get its number later.

**Stops**
- A stop is reported only to the child's current parent, and only by a wait that asked for stops and has no zombie to take. Such a wait always reports one if a child that it's waiting for has an unreported stop. Nothing is freed.
- Once a stop has been reported, no later call reports it again, to any parent. A child only has a new one to report if it's continued and stopped again.
- An unreported stop stays until it's reported, or the child is continued or exits. That includes an adoption or a hand-over.
- Continuing a running process changes nothing, and nor does continuing a group that has no stopped member.
- The first process is never stopped.

**Handles and entries**
- A spawn takes a number that no process, thread or group has, and returns a handle that has never reached anything before. Under a living process that isn't stopped, it's refused only if `size` has reached the capacity.
- A thread ends only by `exit_thread` or its process's exit, and its handle then finds nothing for good.
- The table never grows, and `size` counts just the entries that hold a process, a zombie, a thread of a living process or the number of a group that still has members.
- `children`, `zombies`, `threads` and `members` list all that they should and nothing else, and `find`, `find_thread` and `find_group` return what has the number now.

**Blocking**
- A blocked thread is woken as soon as its wait has an answer: a zombie to collect, a stop that it asked to hear of, or no child left to wait for.
- Woken or not, it stays blocked until `next_woken` returns it, its wait is canceled or it ends.
- `next_woken` never returns a thread of a stopped process. It returns none only if no running process has a woken thread.

**Every call**
- A call that's refused changes nothing, and no call that changes the table allocates memory.
- No call hangs, and none panics, even for a handle from another table. The one exception is that a call panics if one of the table's counts would reach 2^63. It counts how often each entry is freed, how often a group is founded with each number, and changes of volunteer together with hand-overs. Running out of memory isn't covered, in `Table.new` or in a call that returns a list.

The proofs rest on four invariants. Each ring is one cycle (rings.stet), each entry is free or in just the rings that its fields name (entries.stet), the processes form a tree whose remembered adopters are right (adopters.stet), and each process is in a group whose number is in use (proofs/proctable.stet). Their lemmas are in proofs/. `stet check -v` still says that some loops may not end, since it leaves their `claim terminates` to `stet prove`.

## What's only tested
A `Table` is compared with a slow, simple model, after every step of generated and long random runs (tests/against_model.tests). That's the only check on these:
- Order: which zombie or stop a wait takes, which woken thread comes next, that no continue changes that order among a process's threads, the order in which a call on a group reaches its members, and the order of the lists, which have no repeats.
- Which process has the orphans once `end_group` has returned.
- Which `Refusal` a refused call fails with.
- That no thread is woken before its wait has an answer.

That collecting, job control and hand-overs never scan the table is tested by running 4 million entries. Which free number a spawn takes is only tested by examples.

Nothing is proved about `shared_table` itself. Its calls are compared with a `Table`'s in random runs (tests/shared/against_plain.tests), and its blocking is tested by simulating competing tasks and cores (tests/shared/races.tests). In generated scenes (tests/shared/waiting_tasks.tests), waiting tasks are canceled, time out or are ended by a panic, in any order with the exits that they wait for. In others (tests/shared/job_tasks.tests), the waiting process and its children are stopped, continued, moved and ended, and the children are handed away and back. In a third kind (tests/shared/waking_order.tests), each process's tasks have to get the answers that its threads would in a `Table`, in the same order. Its index into the list of waiters, and its count of wakes, are checked at run time.

To check all of this yourself, run `stet prove --thorough` and then `stet test --thorough --scripts` in this package's folder. The examples of each feature are in the file that's named for it, in tests/ for the plain table and in tests/shared/ for the shared one. Those of collecting, handles and threads are in proctable.tests.
