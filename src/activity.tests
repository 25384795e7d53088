import io
import sim
import system { FakeDisk }
import tasks
import unix { FakeProcess }
import ./fake_proc { MadeUp, Thread, write_proc }

with Fs, Disk, FileInfo, FileControl = FakeDisk.new(), Process = FakeProcess.new()

fn start(processes: [MadeUp]) -> Service {
  write_proc(processes)
  service.find(processes[0].number)
}

test "sleeping threads are counted by what they wait for" {
  running = start([
    MadeUp { number: 70, waits_in: "do_wait" },
    MadeUp { number: 71, parent: 70, waits_in: "anon_pipe_write" },
    MadeUp { number: 72, parent: 70, waits_in: "futex_wait_queue" },
    MadeUp { number: 73, parent: 70, waits_in: "futex_do_wait" },
    MadeUp { number: 74, parent: 70, waits_in: "0", state: "R" },
  ])

  expect waits(running.processes()) == [(:mutex_waits, 2), (:pipe_waits, 1), (:child_waits, 1)]
}

test "a busy helper's threads don't hide a blocked pipe" {
  workers = List.filled_by(32, at => Thread {
    number: 100 + at,
    waits_in: if at % 10 == 0 { "0" } else { "hrtimer_nanosleep" },
  })

  running = start([
    MadeUp { number: 70, waits_in: "anon_pipe_write" },
    MadeUp { number: 71, parent: 70, more_threads: workers },
  ])

  expect waits(running.processes()) == [(:mutex_waits, 0), (:pipe_waits, 1), (:child_waits, 0)]
}

test "a wait that Linux hides is unread, and not absent" {
  running = start([MadeUp { number: 70, waits_in: "0" }])
  expect waits(running.processes()) fails Unreadable { .. }
}

test "a kernel without wchan files leaves the waits unread, and not absent" {
  running = start([MadeUp { number: 70 }, MadeUp { number: 71, parent: 70 }])
  pid = each(70, 71)
  io.remove("/proc/{pid}/task/{pid}/wchan")
  expect waits(running.processes()) fails Unreadable { .. }
}

test "a thread that ends before its wchan is read is left out" {
  _ = start([MadeUp { number: 70 }])

  // Thread 71 has no folder any more, but the first read still finds it asleep.
  Fs.read.answer_next(:ok(io.read("/proc/70/stat")))
  expect waiting_in("/proc/70/task/71") is none
}

// What a thread can look like when it's read.
table Doing         | state: Str | waits_in: Str {
  running           | "R"        | "0"
  waking            | "S"        | "0"
  leaving_disk_wait | "D"        | "0"
  locked            | "S"        | "futex_wait"
  writing           | "S"        | "pipe_write"
}

data Helper { threads: [Doing; 3], is_denied: Bool }

test "the waits are read just if no sleeping thread is denied, whichever threads are waking" (
  helpers: [Helper; 2],
) {
  var processes: List<MadeUp> = [MadeUp { number: 70, waits_in: "do_wait" }]
  for at, helper in helpers {
    number = 100 + 10 * at
    more_threads = List.filled_by(3, nth => Thread {
      number: number + 1 + nth,
      state: helper.threads[nth].state,
      waits_in: helper.threads[nth].waits_in,
    })

    processes.push(MadeUp {
      number,
      parent: 70,
      state: "R",
      more_threads,
      hides_waits: helper.is_denied,
    })
  }

  running = start(processes)
  if helpers.any(helper => helper.is_denied and helper.threads.any(doing => doing != :running)) {
    expect waits(running.processes()) fails Unreadable { .. }
  } else {
    expect waits(running.processes()) == [
      (:mutex_waits, helpers.sum(helper => helper.threads.count(doing => doing == :locked))),
      (:pipe_waits, helpers.sum(helper => helper.threads.count(doing => doing == :writing))),
      (:child_waits, 1),
    ]
  }
}

test "a service's only thread is read, though it's slow to leave the run queue" {
  running = start([MadeUp { number: 70, waits_in: "0" }])
  (found, _) = tasks.all(
    () => waits(running.processes()),
    () => {
      pause(each(1ms, 50ms, 500ms))
      Fs.write_file("/proc/70/task/70/wchan", "pipe_write")
    },
  )

  expect found.has((:pipe_waits, 1))
}

test "a thread that ends once its wchan is open is left out" {
  _ = start([MadeUp { number: 70 }])
  Fs.read.answer_next(:ok(io.read("/proc/70/stat")))
  Fs.read.answer_next(:failed(:other))  // Linux says "no such process".
  expect waiting_in("/proc/70/task/71") is none
}

test "only code from a file that's gone counts as deleted" {
  running = start([MadeUp { number: 70 }])
  maps = """
    1000-2000 r-xp 00000000 fe:00 11   /usr/bin/relay (deleted)
    2000-3000 rw-p 00000000 fe:00 11   /usr/bin/relay (deleted)
    3000-4000 r-xp 00000000 fe:00 12   /usr/lib/libc.so.6
    4000-5000 r-xs 00000000 00:01 13   /memfd:jit (deleted)
    """
  Fs.write_file("/proc/70/maps", maps)
  expect mappings(running.processes()) == [(:mappings, 4), (:deleted_code, 1)]
}

fn traffic_if_written_becomes(written: Int) -> Snapshot {
  running = start([MadeUp { number: 70, written: 1000 }])
  (rates, _) = tasks.all(
    () => traffic(running, 60s),
    () => {
      pause(1s)
      _ = start([MadeUp { number: 70, written }])
    },
  )

  rates
}

test "traffic is the rise in the totals, and is unread if they fall" {
  expect traffic_if_written_becomes(4000)
    == [(:bytes_read, 0), (:bytes_written, 3000), (:io_calls, 0)]
  expect traffic_if_written_becomes(10) fails Unreadable { .. }
}

test "a dead helper's old reading isn't traffic when it's collected" {
  running = start([
    MadeUp { number: 70 },
    MadeUp { number: 71, parent: 70, state: "Z", bytes_read: 500_000_000 },
  ])

  (rates, _) = tasks.all(
    () => traffic(running, 60s),
    () => {
      pause(1s)
      io.remove_tree("/proc/71")
      _ = start([MadeUp { number: 70, bytes_read: 500_000_000 }])
    },
  )

  expect rates == [(:bytes_read, 0), (:bytes_written, 0), (:io_calls, 0)]
}

// Only root may read a zombie's totals. A state of none means that the helper isn't there.
fn traffic_without_root(before: Str?, after: Str?) -> Snapshot {
  sim.set_max_delay(0ms)  // The expected rates are for pauses that end on time.
  running = show_helper(before, written: 0)
  (rates, _) = tasks.all(
    () => traffic(running, 60s),
    () => {
      pause(1s)
      _ = show_helper(after, written: 3000)
    },
  )

  rates
}

fn show_helper(state: Str?, written: Int) -> Service {
  Fs.denied = []
  io.remove_tree("/proc/71")
  var processes: List<MadeUp> = [MadeUp { number: 70, written }]
  if state is some(letter) {
    processes.push(MadeUp { number: 71, parent: 70, state: letter })
  }

  running = start(processes)
  if state == "Z" { Fs.denied = ["/proc/71/io"] }
  running
}

test "a zombie whose totals are denied counts as gone, unless its parent then inherits them" {
  expect traffic_without_root("Z", "Z").has((:bytes_written, 3000))
  expect traffic_without_root("Z", none) fails Unreadable { .. }

  // The reading waits 520ms more for the new zombie to be collected.
  expect traffic_without_root(each("S", none), "Z").has((:bytes_written, 2974))
}

// The totals of these zombies are denied. Each had read 500 MB, as had each that was collected.
fn show_zombies(zombies: [Identity], collected: Int) -> Service {
  Fs.denied = []
  io.remove_tree("/proc")
  helpers = zombies.map(id => {
    MadeUp {
      number: id.number,
      started: id.started,
      parent: 70,
      state: "Z",
      bytes_read: 500_000_000,
    }
  })

  running = start([MadeUp { number: 70, bytes_read: 500_000_000 * collected }] + helpers)
  Fs.denied = zombies.map(id => "/proc/{id.number}/io")
  running
}

fn traffic_between_zombies(before: [Identity], after: [Identity]) -> Snapshot {
  running = show_zombies(before, collected: 0)
  (rates, _) = tasks.all(
    () => traffic(running, 60s),
    () => {
      pause(1s)
      _ = show_zombies(after, collected: before.count(id => not after.has(id)))
    },
  )

  rates
}

test "a denied zombie that gives way to another leaves the traffic unread" {
  first = Identity { number: 71, started: 500 }
  second = Identity { number: 72, started: 600 }
  expect traffic_between_zombies([first], [second]) fails Unreadable {
    reason: "a helper ended, and only root may read its I/O totals",
  }
}

// The numbers 71 and 72 may each be free, or be a zombie that started at one of two times.
fn any_zombies() -> List<Identity> {
  var zombies = List<Identity>()
  for number in [71, 72] {
    if each(false, true) { zombies.push(Identity { number, started: each(500, 600) }) }
  }

  zombies
}

test "the traffic is read just if the very zombies that were denied are still there" {
  before = any_zombies()
  after = any_zombies()
  if before.all(id => after.has(id)) {
    expect traffic_between_zombies(before, after).has((:bytes_read, 0))
  } else {
    expect traffic_between_zombies(before, after) fails Unreadable { .. }
  }
}

test "shared memory that holds code isn't deleted code" {
  expect not is_deleted_code("1000-2000 rwxs 00000000 00:01 1042   /dev/zero (deleted)")
}

// The names that Linux gives to memory that never had a file.
const fileless: List<Text> = [
  "/dev/zero", "/SYSV00000000", "/anon_hugepage", "/memfd:jit", "/[aio]",
]

test "a deleted mapping is deleted code just if it can run, and came from a real file" {
  name = each(
    fileless + ["/usr/bin/relay", "/opt/my relay/lib.so", "/srv/dev/zero", "/srv/old /memfd:x"]
  )
  permissions = each("r-xp", "r-xs", "rwxp", "rwxs", "r--p", "rw-s")
  expect is_deleted_code("1000-2000 {permissions} 00000000 00:01 11   {name} (deleted)")
    == (permissions.has('x') and not fileless.has(name))
}
