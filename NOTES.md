# Notes

## Rules that must always hold
1. An exit status is collected at most once, and a stop is reported at most once. Each goes only to the child's current parent.
2. No exit status is lost: a finished process stays a zombie, with its status, until it's collected.
3. An orphan goes to its nearest living volunteer ancestor, or else to the first process.
4. An old handle never reaches a newer process, thread or group with the same number.
5. No thread is left asleep once its wait has an answer, except while its own process is stopped.
6. The table never grows and never leaks an entry, and collecting a child, job control and hand-overs never scan it.
7. A call that's refused changes nothing.
8. No call on a `Table` panics or hangs, whatever handles it's given.
9. A call on a group reaches only its current members.
10. The first process never exits and is never stopped.
11. A hand-over changes no other process's parent.
12. No process is its own ancestor.
13. In either table, continuing a running process changes nothing, and no continue changes the order in which a process's waits are woken.

## Other rules that a user would notice
Numbers and processes:
- The first process has the number 1, and starts in group 1, which can end like any other.
- Processes, threads and groups share one range of numbers, up to the capacity, and the number that was freed last is reused first. If collecting a zombie ends its group, the zombie's number is freed before the group's.
- A status is any signed 32-bit number.
- Any caller that holds a process's handle may end it, which is how to simulate a kill.
- A thread leaves no zombie. Only a process has an exit status and children, and any of its threads may wait for them.
- A stopped process is still living. It keeps its children, and can adopt, volunteer, change group, lose threads and be ended. A zombie isn't stopped.
- Running out of memory while making a table may end the program.

The order of children and members:
- A process joins the back of its parent's children when it's spawned or adopted, and the back of its parent's zombies when it exits or is adopted as one.
- A wait for any child, or for a group, takes the first zombie that it's for. If it reports a stop instead, that's the first such child's. Continues aren't reported.
- Ending, stopping or continuing a group reaches its members in the order that they joined. Joining its current group leaves a process in its place, and one that leaves and comes back is the newest member.

The order of waking:
- A call wakes every thread whose wait it answers: first those that named the child, then the parent's others in the order that they blocked.
- After an exit has woken its parent's threads, each orphan wakes its adopter's, the living orphans first. A change of group or a hand-over wakes the waits that it leaves with no child before those that it brings a zombie or a stop.
- Nothing is reserved for a woken thread or task. Its repeated wait gets what there is by then, so one that runs sooner may take its answer.
- If a woken thread's turn comes while its process is stopped, it's held, and stays blocked. When the process is continued, its held threads go to the back of the line, in the same order. If another of its threads is still in line, they go to the front instead, to stay ahead of that.

Refusals:
- A wait with nothing to wait for fails with `:no_such_child`, and doesn't block in the hope of an adoption. That includes a wait for a group that has ended. Joining, ending, stopping or continuing such a group fails with `:no_such_group`.
- `:stopped` comes before `:full`, `:already_blocked` and `:no_such_child`.
- A hand-over checks the process first (`:no_such_process`, `:first_process`), and then the new parent (`:no_such_process`, `:has_exited`, `:own_ancestor`).
- `:first_process` reads "that can't be done to the first process", whichever call was refused.

In `shared_table`:
- A thread is blocked until its task's wait returns, even once it has been woken. If a panic or a limit ends that task, the thread is unblocked, and can wait again.
- A task that's canceled or past its deadline collects nothing and hears of no stop, even if one is ready, and its thread is unblocked. To poll, use `try_wait` or `try_wait_with_stops`.
- A task that's already waiting when its process is stopped sleeps on until that's continued, even if it had been woken, unless it's canceled or its thread ends.
- A continue wakes the tasks whose waits have been answered, in the order that they were. After them, it lets a task go on if the stop came as its wait began, before it had looked for an answer. A task that was woken before the stop, and still hasn't run by the continue, may overtake them.
