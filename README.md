# proctable
A fixed-size table of simulated processes and threads, for a kernel, an emulator or a sandbox. It handles creation, exit, waiting and the adoption of orphans, and its handles stay safe when process numbers are reused.

Add it to a program with `stet add DIR local/proctable`, where DIR is this folder.

```stet
import local/proctable { Table }

fn main() {
  var table = Table.new(1024)
  first = table.first_process()
  child = table.spawn(first)

  // The child is still living, so this parks the first process's thread.
  if table.wait(first.main_thread(), :any_child) is :blocked { Console.print("blocked") }
  table.exit(child, 7)

  // Your scheduler asks which threads can go on, and each repeats its wait.
  while table.next_woken() is some(thread) {
    if table.wait(thread, :any_child) is :collected(exit) {
      Console.print("process {exit.child.number} exited with {exit.status}")
    }
  }
}
```

demo/main.stet is a longer example, with an adoption and a reused number. Build it with `stet build demo/main.stet -o tmp/demo`, and run tmp/demo.

## Calls
| Call | What it does |
|-|-|
| `Table.new(capacity)` | Allocates every entry, at 72 bytes each. The first process takes one. |
| `spawn(parent)` | Creates a child process, with a main thread that shares its entry. |
| `spawn_thread(process)` | Adds a thread, which takes an entry. |
| `exit(process, status)` | Ends a process and all of its threads. It stays as a zombie, and its children are adopted. |
| `exit_thread(thread, status)` | Ends a thread. If it was the last, its process exits with that status. |
| `set_volunteer(process, is_volunteer)` | Offers to adopt orphaned descendants, or withdraws the offer. |
| `try_wait(parent, target)` | Collects `:any_child` or `:child(handle)`, or returns none if that's still living. |
| `wait(thread, target)` | Does the same, but blocks the thread in place of returning none. |
| `next_woken()` | Unblocks and returns a thread that should repeat its wait. |
| `cancel_wait(thread)` | Unblocks a thread early, as a signal or a timeout would. |
| `find(number)`, `find_thread(number)` | Returns a handle for whatever has that number now. |
| `state`, `parent`, `children`, `zombies`, `threads`, `process_of`, `is_volunteer`, `is_blocked` | Look at a process or a thread. For an old handle they return none, false or an empty list. |

A call that's refused fails with a `Refusal`, such as `:full` or `:no_such_child`. Keep handles and not numbers, since a number is reused at once. A handle only means something in the table that it came from.

## Blocking a real task
If each simulated thread is a task of yours, use `shared_table`, whose `wait` blocks the task. It needs `may use tasks` under the package's line in your package.stet. To share the table between cores, write `locked` in place of `shared`.

```stet
import local/proctable/shared_table { SharedTable }
import tasks

shared port Processes = SharedTable

fn main() {
  with Processes = shared_table.new(1024) {
    first = Processes.first_process()
    child = Processes.spawn(first)
    (exit, _) = tasks.all(
      () => shared_table.wait(Processes, first.main_thread(), :child(child)),
      () => Processes.exit(child, 7),
    )

    Console.print("the child exited with {exit.status}")
  }
}
```

## Speed
Spawning, waiting and collecting take constant time. An exit also takes a step for each of its threads, orphans and woken waiters. If it leaves orphans, it walks up to their adopter. That walk is remembered until a process with living children starts or stops being a volunteer.

A whole life (spawn, block, exit, wake and collect) takes about 30 ns. Spawning 4 million children, and then ending and collecting them in random order, takes about 300 ns each. test/full_size.stet measures these.

## What's proved
These hold for a `Table`, in every call that returns or is refused.
- Once a child has been collected, no later call collects it again, and its handle finds nothing and is refused, whoever gets its number (proved.stet).
- `try_wait` collects a child that it names exactly when that's a zombie and the caller is its current, living parent. `wait` refuses any other caller too.
- A call that's refused changes nothing.
- The table never grows, and no call that changes it allocates memory.

## What's only tested
The rest is compared with a plain model, after every step of generated and long random runs (tests/).
- `:any_child` collects only the caller's own zombies, and each status is the one that the child exited with.
- An orphan goes to its nearest living volunteer ancestor, or else to the first process.
- The handle of a thread that has ended never reaches a newer one.
- No thread is left asleep once its wait has an answer, and no entry leaks.

`shared_table` is tested by simulating competing tasks and cores. That collecting never scans the table is tested by running 4 million entries. Indexes and counters are checked at run time, and the loops that follow links aren't proved to end.
