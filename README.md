# proctable
A fixed-size table of simulated processes and threads, for a kernel, an emulator or a sandbox. It handles creation, exit, waiting and the adoption of orphans, and its handles stay safe when process numbers are reused.

Add it to a program with `stet add DIR local/proctable`, where DIR is this folder.

```stet
import local/proctable { Table }

fn main() {
  var table = Table.new(1024)
  first = table.first_process()
  child = table.spawn(first)

  // The child is still living, so this parks the first process's thread.
  if table.wait(first.main_thread(), :any_child) is :blocked { Console.print("blocked") }
  table.exit(child, 7)

  // Your scheduler asks which threads can go on, and each repeats its wait.
  while table.next_woken() is some(thread) {
    if table.wait(thread, :any_child) is :collected(exit) {
      Console.print("process {exit.child.number} exited with {exit.status}")
    }
  }
}
```

demo/main.stet is a longer example, with an adoption and a reused number. Build it with `stet build demo/main.stet -o tmp/demo`, and run tmp/demo.

## Calls
| Call | What it does |
|-|-|
| `Table.new(capacity)` | Allocates every entry, at 72 bytes each. The first process takes one. |
| `spawn(parent)` | Creates a child process, with a main thread that shares its entry. |
| `spawn_thread(process)` | Adds a thread, which takes an entry. |
| `exit(process, status)` | Ends a process and all of its threads. It stays as a zombie, and its children are adopted. |
| `exit_thread(thread, status)` | Ends a thread. If it was the last, its process exits with that status. |
| `set_volunteer(process, is_volunteer)` | Offers to adopt orphaned descendants, or withdraws the offer. |
| `try_wait(parent, target)` | Collects `:any_child` or `:child(handle)`, or returns none if that's still living. |
| `wait(thread, target)` | Does the same, but blocks the thread in place of returning none. |
| `next_woken()` | Unblocks and returns a thread that should repeat its wait. |
| `cancel_wait(thread)` | Unblocks a thread early, as a signal or a timeout would. |
| `find(number)`, `find_thread(number)` | Returns a handle for whatever has that number now. |
| `state`, `parent`, `children`, `zombies`, `threads`, `process_of`, `is_volunteer`, `is_blocked` | Look at a process or a thread. For an old handle they return none, false or an empty list. |

A call that's refused fails with a `Refusal`, such as `:full` or `:no_such_child`. Keep handles and not numbers, since a number is reused at once. Use a handle only with the table that it came from. Another table can't tell it from one of its own, so there it may reach an unrelated process.

## Blocking a real task
If each simulated thread is a task of yours, use `shared_table`, whose `wait` blocks the task. It needs `may use tasks` under the package's line in your package.stet. To share the table between cores, write `locked` in place of `shared`.

```stet
import local/proctable/shared_table { SharedTable }
import tasks

shared port Processes = SharedTable

fn main() {
  with Processes = shared_table.new(1024) {
    first = Processes.first_process()
    child = Processes.spawn(first)
    (exit, _) = tasks.all(
      () => shared_table.wait(Processes, first.main_thread(), :child(child)),
      () => Processes.exit(child, 7),
    )

    Console.print("the child exited with {exit.status}")
  }
}
```

## Speed
Spawning, waiting and collecting take constant time. An exit also takes a step for each of its threads, orphans and woken waiters. If it leaves orphans, it walks up to their adopter. That walk is remembered until any process with living children starts or stops being a volunteer, which includes a volunteer's exit.

So a series of exits can take quadratic time. Each of these takes about 5 s when n is 32,768:
- Ending a chain of n processes from the bottom up, while another process keeps changing its offer to adopt.
- Ending a chain of n volunteers from the bottom up, if none of them collects its zombies.
- Ending n children one at a time, while n threads of their parent keep waiting for any child.

A whole life (spawn, block, exit, wake and collect) takes about 30 ns. Spawning 4 million children, and then ending and collecting them in random order, takes about 300 ns each. test/full_size.stet measures these.

## What's proved
These hold for a `Table` of any capacity, after any calls. The claims are in proctable.stet, and those about a series of calls are in proved.stet.

**Collecting**
- `try_wait` and `wait` collect only a zombie whose current parent is the caller, and if they name a child, only that one. They're refused if the caller has no such child, or if the thread that calls `wait` has ended or is already blocked. Otherwise they collect one exactly when one is a zombie.
- A process that exits stays a zombie until it's collected, and the status collected is the one that it exited with.
- Once a child has been collected, no later call collects it again, and its handle finds nothing and is refused, whoever gets its number.

**Adoption**
- When a process exits, by `exit` or by losing its last thread, each of its children goes to its nearest living volunteer ancestor, or else to the first process. That covers zombies, and adopters that were remembered.
- Nothing else changes a process's parent. A new process isn't a volunteer, and only `set_volunteer` changes whether a living one is.
- Every process but the first has a living parent, and no chain of parents is a cycle.

**Handles and entries**
- A spawn takes a number that's free, and returns a handle that has never reached anything before. Under a living process, it's refused only if `size` has reached the capacity.
- A thread ends only by `exit_thread` or its process's exit, and its handle then finds nothing for good.
- The table never grows, and `size` counts just the entries that hold a process, a zombie or a thread of a living process.
- `children`, `zombies` and `threads` list all that they should and nothing else, and `find` and `find_thread` return what has the number now.

**Blocking**
- A thread is only asleep while there are children that its wait is for, and they're all living.
- It stays blocked until `next_woken` returns it, its wait is canceled or it ends. `next_woken` returns none only if no woken thread is left.

**Every call**
- A call that's refused changes nothing, and no call that changes the table allocates memory.
- No call hangs, and none panics, even for a handle from another table. The one exception is a count that's checked at run time: it panics once one entry has been freed 2^63 times, or the volunteers have changed that often. Running out of memory isn't covered, in `Table.new` or in a call that returns a list.

The proofs rest on three invariants. Each ring is one cycle (rings.stet), each entry is free or in just the rings that its fields name (entries.stet), and the processes form a tree whose remembered adopters are right (adopters.stet). Their lemmas are in proofs/. `stet check` still says that three loops in entries.stet may not end, since it leaves their `claim terminates` to `stet prove`.

## What's only tested
A `Table` is compared with a plain model, after every step of generated and long random runs (tests/). That's the only check on these:
- Order: which zombie `:any_child` takes, which woken thread comes next, and the order of the lists, which have no repeats.
- Which `Refusal` a refused call fails with.
- That no thread is woken before its wait has an answer.

That collecting never scans the table is tested by running 4 million entries. Which free number a spawn takes is only tested by examples.

Nothing is proved about `shared_table` itself. Its calls are compared with a `Table`'s in random runs, and its blocking is tested by simulating competing tasks and cores. In generated scenes (tests/waiting_tasks.tests), waiting tasks are canceled, time out or are stopped by a panic, in any order with the exits that they wait for. Its index into the list of waiters is checked at run time.
