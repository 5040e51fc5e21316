# Notes

## Open questions about the spec
- **What does it mean to block?** The processes are simulated, so the table parks the simulated thread, and tells the caller's scheduler when to run it again. For callers that want a real wait, `shared_table` blocks the calling task.
- **May the first process exit?** No. Later orphans would have nowhere to go, so that's refused.
- **Who counts as an ancestor?** Only the chain of current parents, as on Linux. Once a process has been adopted, the ancestors that it skipped can't get its orphans, even if they volunteer later.
- **Does a thread leave a zombie?** No. Only a process has an exit status and children, and any of its threads may wait for them.
- **Must a table refuse another table's handle?** It doesn't, so a handle that outlives its table can end an unrelated process in the next one. Refusing it needs an id in every handle, which `Table.new` would have to get from its caller or a port.
- **Must an exit be quick too?** The spec only asks that of collecting. An exit takes a step for each orphan and woken thread, and may walk up to the adopter, so README.md lists three shapes that take quadratic time.

## Rules that must always hold
1. An exit status is collected at most once, and only by the child's current parent.
2. No exit status is lost: a finished process stays a zombie, with its status, until it's collected.
3. An orphan goes to its nearest living volunteer ancestor, or else to the first process.
4. An old handle never reaches a newer process or thread with the same number.
5. No thread is left asleep once its wait has an answer.
6. The table never grows and never leaks an entry, and collecting a child never scans it.
7. A call that's refused changes nothing.
8. No call on a `Table` panics or hangs, whatever handles it's given.

## Other rules that a user would notice
- The first process has the number 1. Processes and threads share one range of numbers, up to the capacity, and the number that was freed last is reused first.
- A status is any signed 32-bit number.
- A wait for any child takes the zombie that has been that parent's for longest. Adopted zombies join the back of the line.
- A wait with nothing to wait for fails with `:no_such_child`, and doesn't block in the hope of an adoption.
- Any caller that holds a process's handle may end it, which is how to simulate a kill.
- An exit wakes every thread whose wait it answers: first those that named the child, then those that would take any. Nothing is reserved for them, so one may find that another has collected the child.
- A blocked thread can't start a second wait. If it's ended, `next_woken` doesn't return it.
- A child doesn't inherit its parent's offer to adopt. A volunteer that withdraws keeps the children that it has adopted.
- In `shared_table`, a thread is blocked until its task's `wait` returns, even once it has been woken.
- In `shared_table`, a task that's canceled or past its deadline collects nothing, even if a zombie is ready, and its thread is unblocked. To poll, use `try_wait`.
- If a panic or a limit stops a task that's waiting in `shared_table`, its thread is unblocked, and can wait again. A status that the task had already collected is gone with it.
