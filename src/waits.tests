import io
import system { FakeDisk }
import tasks
import unix { FakeProcess }
import ./fake_proc { MadeUp, Thread, write_proc }
import ./service { Service }

with Fs, Disk, FileInfo, FileControl = FakeDisk.new(), Process = FakeProcess.new()

fn start(processes: [MadeUp]) -> Service {
  write_proc(processes)
  service.find(processes[0].number)
}

test "sleeping threads are counted by what they wait for" {
  running = start([
    MadeUp { number: 70, waits_in: "do_wait" },
    MadeUp { number: 71, parent: 70, waits_in: "anon_pipe_write" },
    MadeUp { number: 72, parent: 70, waits_in: "futex_wait_queue" },
    MadeUp { number: 73, parent: 70, waits_in: "futex_do_wait" },
    MadeUp { number: 74, parent: 70, waits_in: "0", state: "R" },
  ])

  expect count(running.processes()) == [(:mutex_waits, 2), (:pipe_waits, 1), (:child_waits, 1)]
}

test "a busy helper's threads don't hide a blocked pipe" {
  workers = List.filled_by(32, at => Thread {
    number: 100 + at,
    waits_in: if at % 10 == 0 { "0" } else { "hrtimer_nanosleep" },
  })

  running = start([
    MadeUp { number: 70, waits_in: "anon_pipe_write" },
    MadeUp { number: 71, parent: 70, more_threads: workers },
  ])

  expect count(running.processes()) == [(:mutex_waits, 0), (:pipe_waits, 1), (:child_waits, 0)]
}

test "a wait that Linux hides is unread, and not absent" {
  running = start([MadeUp { number: 70, waits_in: "0" }])
  expect count(running.processes()) fails Unreadable { .. }
}

test "a kernel without wchan files leaves the waits unread, and not absent" {
  running = start([MadeUp { number: 70 }, MadeUp { number: 71, parent: 70 }])
  pid = each(70, 71)
  io.remove("/proc/{pid}/task/{pid}/wchan")
  expect count(running.processes()) fails Unreadable { .. }
}

test "a thread that ends before its wchan is read is left out" {
  _ = start([MadeUp { number: 70 }])

  // Thread 71 has no folder any more, but the first read still finds it asleep.
  Fs.read.answer_next(:ok(io.read("/proc/70/stat")))
  expect waiting_in("/proc/70/task/71") is none
}

// What a thread can look like when it's read.
table Doing         | state: Str | waits_in: Str {
  running           | "R"        | "0"
  waking            | "S"        | "0"
  leaving_disk_wait | "D"        | "0"
  locked            | "S"        | "futex_wait"
  writing           | "S"        | "pipe_write"
}

data Helper { threads: [Doing; 3], is_denied: Bool }

test "the waits are read just if no sleeping thread is denied, whichever threads are waking" (
  helpers: [Helper; 2],
) {
  var processes: List<MadeUp> = [MadeUp { number: 70, waits_in: "do_wait" }]
  for at, helper in helpers {
    number = 100 + 10 * at
    more_threads = List.filled_by(3, nth => Thread {
      number: number + 1 + nth,
      state: helper.threads[nth].state,
      waits_in: helper.threads[nth].waits_in,
    })

    processes.push(MadeUp {
      number,
      parent: 70,
      state: "R",
      more_threads,
      hides_waits: helper.is_denied,
    })
  }

  running = start(processes)
  if helpers.any(helper => helper.is_denied and helper.threads.any(doing => doing != :running)) {
    expect count(running.processes()) fails Unreadable { .. }
  } else {
    expect count(running.processes()) == [
      (:mutex_waits, helpers.sum(helper => helper.threads.count(doing => doing == :locked))),
      (:pipe_waits, helpers.sum(helper => helper.threads.count(doing => doing == :writing))),
      (:child_waits, 1),
    ]
  }
}

test "a service's only thread is read, though it's slow to leave the run queue" {
  running = start([MadeUp { number: 70, waits_in: "0" }])
  (found, _) = tasks.all(
    () => count(running.processes()),
    () => {
      pause(each(1ms, 50ms, 500ms))
      Fs.write_file("/proc/70/task/70/wchan", "pipe_write")
    },
  )

  expect found.has((:pipe_waits, 1))
}

test "a thread that ends once its wchan is open is left out" {
  _ = start([MadeUp { number: 70 }])
  Fs.read.answer_next(:ok(io.read("/proc/70/stat")))
  Fs.read.answer_next(:failed(:other))  // Linux says "no such process".
  expect waiting_in("/proc/70/task/71") is none
}
