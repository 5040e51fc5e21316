# Reviews

## 2027-01-06, at e9d7ea3: no bug found

### What was tried
The callers were in a separate project that imported the package, and aren't committed.
- README.md's three examples, the demo, and test/full_size.stet with 4 million entries.
- 1.2 million random calls on tables of 1 to 40 entries, with old handles and the extreme statuses, against a new model of the rules in NOTES.md and the ticket. Every answer, refusal, number, list and order of waking agreed.
- 1,000 random scenes of 2,000 calls on the shared table, with six waiting tasks, some with deadlines. No task slept through its answer, and no status was lost or collected twice.
- A `locked` table on real cores. Four waiters competed for 360,000 workers, while three other callers handed them over, stopped and ended them, and stopped their parents. Each status was collected exactly once.
- Waiting tasks that are stopped by a limit on processor time. Each one's thread was unblocked.
- The times of hand-overs, group calls and waits, at sizes of 8,192 and 32,768. README.md allows for each one that was quadratic.

Running out of memory in `Table.new` wasn't tried, since the owner has settled it.

### For the owner to decide
Each of these was seen, and follows from README.md or NOTES.md, but could hurt a user.
1. **A limit can lose a status in the shared table.** A task called `shared_table.wait` in a loop over 599,999 zombies, and counted each result at once, until a limit of 10 ms stopped it. In 20 such runs, one status left the table and was never counted. NOTES.md allows that in its last line, but README.md doesn't warn of it.
2. **A debugger can't attach to its own parent.** P spawns D, and handing P to D is refused with `:own_ancestor`, though the ticket says "any living process". This is the open question in NOTES.md. The refusal looks right, and handing D to the first process beforehand works.
3. **A debugger that exits can leave its process stopped, with nobody told.** The first process spawns a volunteer S and a debugger D, and S spawns W. W is handed to D and stopped. D hears of the stop, and exits. W goes to the first process, and not back to S. It's still stopped, and no wait reports that. Linux would give W back to S.
4. **Many tasks that wait for any child are slower than README.md suggests.** In the shared table, 32,768 tasks of one parent each wait for any child. As many children exit, and the tasks get to run after each exit. That takes 55 s, where README.md gives about 5 s for the plain table, and no time for the shared one. If each task names its child, it takes 0.04 s.
5. **Some quadratic times need only one thread.** Each of these is for n = 32,768:
   - A parent has two jobs of n processes, and ends both. Collecting the second, by waits for its group, takes 9 s.
   - A parent has n children, and then a job of n more. Handing the job's members to a new supervisor takes 9 s if one of the parent's threads waits for that group, and 1.5 ms if none does.
   - A debugger has n children, and blocks in `wait_with_stops` for any child before each one exits. Collecting them takes 4 s, though none is ever stopped.
6. **A handle from another table can end an unrelated process.** Two new tables each spawn a child, and `exit` on the second, with the first's handle, ends the second's child. The owner has already accepted this.

## 2027-01-06, second review, at 73caff0: no bug found

### What was tried
This looked where the review above didn't. Its callers aren't committed either.
- A cleanup that kills and collects a child, using the thread whose wait had just been ended by a failure, a panic or a limit. It always collected, in a pool of workers and under nested `isolated` calls too.
- A million children in a `locked` table of 16 entries, on four real cores. Three cores competed to wait with the same threads, some with deadlines. Meanwhile those threads were ended, their numbers were reused, and their process was stopped, continued and replaced. Each status was collected exactly once, and no entry leaked.
- A shared job of 4 million processes, beside 3,000 tasks asleep on other cores, and a plain table of 50 million entries (5.6 GB). Each was filled, stopped, ended and collected within 10 s.
- Changing a handle's number or a table's size, and calling `end_wait`, from another package. None of those compiles.
- Other builds: the tests that can run as JavaScript (76) and as Wasm (59), test/full_size.stet with `--dev`, and a release of a program that imports the package. All passed.
- The ticket's promise that programs without hand-overs keep their speed. The eight older cases of test/full_size.stet take about as long as at 9dd93f2.

### For the owner to decide
Each of these was seen. The rules can be read to allow them, but they could hurt a user.
1. **In the shared table, continuing a running process can change which task gets a status.** P has children A and B. Its main thread's task waits for any child, and a second thread's task waits for A. If A exits with 7, the second task gets it. But if `resume(P)` or `resume_group` comes just before that exit, though P was never stopped, the main thread's task gets A, and the second fails with `:no_such_child`. That happened in all 20 runs, on one core. The plain table still wakes the second thread first. NOTES.md says that continuing a running process changes nothing, so this is the nearest thing to a bug. It isn't counted as one because NOTES.md also reserves nothing for a woken thread, and Stet promises no order among tasks.
2. **A supervisor in the shared table can't list its zombies to pass them on.** The first process spawns S and N, and S spawns A and B. A exits with 139. Each of `children(S)` is handed to N, and S exits. A goes to the first process, and N never hears of the crash. `children` lists only the living, and only the plain table has `zombies`. A caller has to keep its own list, or search with `members` or `find`, and README.md doesn't say so.
3. **A stop can make a scheduler lose a thread.** P's thread blocks, its child exits, and `next_woken` returns the thread. P is stopped before the thread repeats its wait, which is then refused with `:stopped`. Once P is continued, `next_woken` returns none, though the zombie is still there. NOTES.md gives the refusal, but nothing says that the scheduler must then remember the thread itself.
4. **Restoring a copy of a table lets an old handle reach a new process.** Save `copy table`, spawn X, put the copy back, and spawn Y. X's handle now equals Y's, and `exit(X, 9)` ends Y. This is the accepted gap about other tables, but an emulator with saved states may not think of its copy as another table.
5. **README.md's own Ctrl-Z loop is quadratic.** Hearing of a stopped job takes 3 s for 32,768 members, and 59 s for 131,072. At that rate, the job of 4 million that README.md stops, continues and ends at "about 200 ns a member" would take over 16 hours to hear of. README.md calls this quadratic, but gives no time.
6. **A stopped volunteer can fill the table.** It goes on adopting, and can't collect. In a table of 8, the volunteer V is stopped, and its child keeps launching daemons that detach and exit. The fifth daemon's spawn is refused with `:full`, while V holds four zombies.
