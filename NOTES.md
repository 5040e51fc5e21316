# Notes

## Open questions about the spec
- **Does rule 14 hold for the plain table's line too?** The ticket only reports the shared table, and says that other answers stay. But a plain continue could put a thread that `next_woken` had passed over behind a later one of the same process, which then took its status. We read "no continue changes the order" as covering that, so in just that case the thread goes to the front of the line. To notice it, a continue that releases threads may take a step for each of the process's threads, as README.md says.

## Rules that must always hold
1. An exit status is collected at most once, and only by the child's current parent.
2. No exit status is lost: a finished process stays a zombie, with its status, until it's collected.
3. An orphan goes to its nearest living volunteer ancestor, or else to the first process.
4. An old handle never reaches a newer process, thread or group with the same number.
5. No thread is left asleep once its wait has an answer, except while its own process is stopped.
6. The table never grows and never leaks an entry, and collecting a child, job control and hand-overs never scan it.
7. A call that's refused changes nothing.
8. No call on a `Table` panics or hangs, whatever handles it's given.
9. A call on a group reaches only its current members.
10. Each stop is reported at most once, and only to the child's current parent.
11. The first process never exits and is never stopped.
12. A hand-over changes no other process's parent.
13. No process is its own ancestor.
14. Continuing a running process changes nothing, and no continue changes the order in which a process's waits are woken.

## Other rules that a user would notice
The owner has settled these:
- To block is to park the simulated thread, and tell the caller's scheduler when to run it again. `shared_table` blocks the calling task.
- The first process may not exit, since later orphans would have nowhere to go.
- Only the chain of current parents counts as ancestors. Once a process has been adopted, the ancestors that it skipped can't get its orphans, even if they volunteer later.
- A thread leaves no zombie. Only a process has an exit status and children, and any of its threads may wait for them.
- A handle is only for its own table. Another table doesn't have to refuse it.
- Exits may be as slow as README.md says, including one whose orphans are in many groups.
- `:first_process` reads "that can't be done to the first process", whichever call was refused.
- Running out of memory while making a table may end the program.
- Handing a process to itself or to one of its descendants is refused.
- An answer that a task has taken is gone with it, a thread that `next_woken` has returned is the scheduler's to keep, and a debugger's exit doesn't hand a process back. README.md warns of all three.

Processes and waits:
- The first process has the number 1. Processes, threads and groups share one range of numbers, up to the capacity, and the number that was freed last is reused first.
- A status is any signed 32-bit number.
- A wait for any child, or for a group, takes the zombie that has been that parent's for longest. Adopted zombies join the back of the line.
- A wait with nothing to wait for fails with `:no_such_child`, and doesn't block in the hope of an adoption. That includes a wait for a group that has ended.
- Any caller that holds a process's handle may end it, which is how to simulate a kill.
- An exit, a stop or a change of group wakes every thread whose wait it answers: first those that named the child, then the parent's others in the order that they blocked. Then each orphan wakes its adopter's, the living orphans first. A change of group wakes the waits for the old group before those for the new one. Nothing is reserved for them, so one may find that its answer has gone.
- A blocked thread can't start a second wait. If it's ended, `next_woken` doesn't return it.
- A child doesn't inherit its parent's offer to adopt. A volunteer that withdraws keeps the children that it has adopted.

Groups:
- Every process, living or zombie, is in one group. The first process starts in group 1, and a child starts in its parent's. Adoption changes no one's group.
- Any living process can join any group, or found the one with its own number. If that exists already, it joins it. Joining its current group changes nothing, and one that leaves and comes back is the newest member.
- A group ends when its last member leaves or is collected. That goes for group 1 too. Joining, ending, stopping or continuing it is then refused with `:no_such_group`.
- While a group lasts, no new process or thread gets its number. Once the founder is collected, that number still counts as an entry in use. It's freed when the group ends, after the last member's own.
- Ending, stopping or continuing a group does that to each living member, in the order that they joined. If they're all zombies, it succeeds and changes nothing.
- Ending or stopping a group that holds the first process is refused, but continuing it isn't.

Stops:
- Stopping a stopped process, or continuing a running one, changes nothing.
- A stopped process is still living. It keeps its children, and can adopt, volunteer, change group, lose threads and be ended. A zombie isn't stopped.
- Spawns under a stopped process and new waits by it are refused with `:stopped`, which comes before `:full`, `:already_blocked` and `:no_such_child`. That includes the repeated wait of a thread that `next_woken` returned before the stop.
- If a woken thread's turn comes while its process is stopped, `next_woken` passes over it, and it stays blocked. When the process is continued, those threads go to the back of the line, in the same order. If another of its threads is still in line, they go to the front instead, to stay ahead of that.
- A wait that asks to hear of stops reports one only if it has no zombie to take, and frees nothing. Of several, it takes that of the child that became the caller's first. A wait that doesn't ask never sees a stop.
- An unreported stop goes with the child to its adopter, and is dropped if the child is continued or exits. Continues aren't reported.

Hand-overs:
- Any process but the first, living or zombie, can be handed to any living process but itself and its descendants, even one that's stopped or isn't a volunteer. Handing it to its current parent changes nothing.
- It joins the back of the new parent's children or zombies, with its status or unreported stop. A stop that has been reported isn't reported again. It keeps all else, and no entry is taken or freed.
- From then on, its orphans and those of its descendants find their adopter along the new chain of parents.
- The process is checked first (`:no_such_process`, `:first_process`), and then the new parent (`:no_such_process`, `:has_exited`, `:own_ancestor`).
- A hand-over wakes the old parent's threads that have nothing left to wait for: first those that named the process, then the others in the order that they blocked. Their repeated waits fail with `:no_such_child`, unless they have such a child again by then. After those, it wakes the new parent's threads that it answers.

In `shared_table`:
- A thread is blocked until its task's wait returns, even once it has been woken.
- A task that's already waiting when its process is stopped sleeps on until that's continued, even if it had been woken, unless it's canceled or its thread ends.
- A continue wakes no task of a running process. Of a stopped one's, it wakes those whose waits have been answered, in the order that they were. After them, it lets a task go on if the stop came as its wait began, before it had looked for an answer.
- Nothing is reserved for a woken task, so one that runs sooner may overtake it. That includes one that was woken before a stop, and still hasn't run by the continue.
- A task that's canceled or past its deadline collects nothing and hears of no stop, even if one is ready, and its thread is unblocked. To poll, use `try_wait` or `try_wait_with_stops`.
- If a panic or a limit ends a task that's waiting, its thread is unblocked, and can wait again. A status or a stop that the task had already taken is gone with it.
