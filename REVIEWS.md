# Reviews

## 2027-01-06, at e9d7ea3: no bug found

### What was tried
The callers were in a separate project that imported the package, and aren't committed.
- README.md's three examples, the demo, and test/full_size.stet with 4 million entries.
- 1.2 million random calls on tables of 1 to 40 entries, with old handles and the extreme statuses, against a new model of the rules in NOTES.md and the ticket. Every answer, refusal, number, list and order of waking agreed.
- 1,000 random scenes of 2,000 calls on the shared table, with six waiting tasks, some with deadlines. No task slept through its answer, and no status was lost or collected twice.
- A `locked` table on real cores. Four waiters competed for 360,000 workers, while three other callers handed them over, stopped and ended them, and stopped their parents. Each status was collected exactly once.
- Waiting tasks that are stopped by a limit on processor time. Each one's thread was unblocked.
- The times of hand-overs, group calls and waits, at sizes of 8,192 and 32,768. README.md allows for each one that was quadratic.

Running out of memory in `Table.new` wasn't tried, since the owner has settled it.

### For the owner to decide
Each of these was seen, and follows from README.md or NOTES.md, but could hurt a user.
1. **A limit can lose a status in the shared table.** A task called `shared_table.wait` in a loop over 599,999 zombies, and counted each result at once, until a limit of 10 ms stopped it. In 20 such runs, one status left the table and was never counted. NOTES.md allows that in its last line, but README.md doesn't warn of it.
2. **A debugger can't attach to its own parent.** P spawns D, and handing P to D is refused with `:own_ancestor`, though the ticket says "any living process". This is the open question in NOTES.md. The refusal looks right, and handing D to the first process beforehand works.
3. **A debugger that exits can leave its process stopped, with nobody told.** The first process spawns a volunteer S and a debugger D, and S spawns W. W is handed to D and stopped. D hears of the stop, and exits. W goes to the first process, and not back to S. It's still stopped, and no wait reports that. Linux would give W back to S.
4. **Many tasks that wait for any child are slower than README.md suggests.** In the shared table, 32,768 tasks of one parent each wait for any child. As many children exit, and the tasks get to run after each exit. That takes 55 s, where README.md gives about 5 s for the plain table, and no time for the shared one. If each task names its child, it takes 0.04 s.
5. **Some quadratic times need only one thread.** Each of these is for n = 32,768:
   - A parent has two jobs of n processes, and ends both. Collecting the second, by waits for its group, takes 9 s.
   - A parent has n children, and then a job of n more. Handing the job's members to a new supervisor takes 9 s if one of the parent's threads waits for that group, and 1.5 ms if none does.
   - A debugger has n children, and blocks in `wait_with_stops` for any child before each one exits. Collecting them takes 4 s, though none is ever stopped.
6. **A handle from another table can end an unrelated process.** Two new tables each spawn a child, and `exit` on the second, with the first's handle, ends the second's child. The owner has already accepted this.
