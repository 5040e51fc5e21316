// The one test that looks inside a shared table. The others are in tests/shared/.
import ./tests/shared/diary { Diary }

shared port Processes = SharedTable

shared port Woken = Diary<Thread> { add, all }

// Returns the threads whose tasks a call wakes, in the order that it wakes them.
fn woken_by<E>(waiters: [Waiter], call: fn() fails E) -> List<Thread> {
  with Woken = Diary<Thread> {} {
    _ = tasks.all(
      () => {
        _ = tasks.sleep(1s)
        call()
      },
      () => tasks.each_index(waiters.size, number => {
        if waiters[number].wakeup.wait(2s) is :woke {
          Woken.add(Processes.find_thread(number) else panic("no thread has that number"))
        }
      }),
    )

    Woken.all()
  }
}

test "a continue wakes just the answered tasks of the processes that were stopped, in order" {
  table = new(16)
  waiters = copy table.waiters
  with Processes = table {
    (p, q) =
      (Processes.spawn(Processes.first_process()), Processes.spawn(Processes.first_process()))
    job = Processes.found_group(q)
    Processes.join_group(p, job)

    // Each has three threads, with a child each to wait for, and a main thread that isn't waiting.
    threads = [p, p, p, q, q, q].map(process => Processes.spawn_thread(process))
    children = [p, p, p, q, q, q].map(process => Processes.spawn(process))
    _ = tasks.all(
      () => tasks.each_index(6, at => tasks.limit_waits(1m, () => {
        _ = wait(Processes, threads[at], :child(children[at])) catch Canceled(_) { return }
      })),
      () => {
        expect woken_by(waiters, () => Processes.resume(p)) == []
        expect woken_by(waiters, () => Processes.resume_group(job)) == []
        for at in [2, 5] { Processes.exit(children[at], 0) }
        Processes.stop_group(job)
        for at in [0, 3] { Processes.exit(children[at], 0) }
        expect woken_by(waiters, () => Processes.resume_group(job))
          == [5, 3, 2, 0].map(at => threads[at])
        Processes.stop(p)
        expect woken_by(waiters, () => Processes.resume(p)) == []

        // A wait that the stop caught before it had looked for an answer comes last.
        _ = Processes.begin_wait(threads[0])
        Processes.stop(p)
        Processes.exit(children[1], 0)
        expect woken_by(waiters, () => Processes.resume(p)) == [1, 0].map(at => threads[at])

        // Its task hasn't run yet, but now its process is running.
        expect woken_by(waiters, () => Processes.resume(p)) == []
      },
    )
  }
}
