import io
import sim
import system { FakeDisk }
import tasks
import unix { FakeProcess }
import ./fake_proc { MadeUp, Thread, replace_proc, write_proc }

with Fs, Disk, FileInfo, FileControl = FakeDisk.new(), Process = FakeProcess.new()

fn start(processes: [MadeUp]) -> Service {
  write_proc(processes)
  service.find(processes[0].number)
}

test "sleeping threads are counted by what they wait for" {
  running = start([
    MadeUp { number: 70, waits_in: "do_wait" },
    MadeUp { number: 71, parent: 70, waits_in: "anon_pipe_write" },
    MadeUp { number: 72, parent: 70, waits_in: "futex_wait_queue" },
    MadeUp { number: 73, parent: 70, waits_in: "futex_do_wait" },
    MadeUp { number: 74, parent: 70, waits_in: "0", state: "R" },
  ])

  expect waits(running.processes()) == [(:mutex_waits, 2), (:pipe_waits, 1), (:child_waits, 1)]
}

test "a busy helper's threads don't hide a blocked pipe" {
  workers = List.filled_by(32, at => Thread {
    number: 100 + at,
    waits_in: if at % 10 == 0 { "0" } else { "hrtimer_nanosleep" },
  })

  running = start([
    MadeUp { number: 70, waits_in: "anon_pipe_write" },
    MadeUp { number: 71, parent: 70, more_threads: workers },
  ])

  expect waits(running.processes()) == [(:mutex_waits, 0), (:pipe_waits, 1), (:child_waits, 0)]
}

test "a wait that Linux hides is unread, and not absent" {
  running = start([MadeUp { number: 70, waits_in: "0" }])
  expect waits(running.processes()) fails Unreadable { .. }
}

test "a kernel without wchan files leaves the waits unread, and not absent" {
  running = start([MadeUp { number: 70 }, MadeUp { number: 71, parent: 70 }])
  pid = each(70, 71)
  io.remove("/proc/{pid}/task/{pid}/wchan")
  expect waits(running.processes()) fails Unreadable { .. }
}

test "a thread that ends before its wchan is read is left out" {
  _ = start([MadeUp { number: 70 }])

  // Thread 71 has no folder any more, but the first read still finds it asleep.
  Fs.read.answer_next(:ok(io.read("/proc/70/stat")))
  expect waiting_in("/proc/70/task/71") is none
}

// What a thread can look like when it's read.
table Doing         | state: Str | waits_in: Str {
  running           | "R"        | "0"
  waking            | "S"        | "0"
  leaving_disk_wait | "D"        | "0"
  locked            | "S"        | "futex_wait"
  writing           | "S"        | "pipe_write"
}

data Helper { threads: [Doing; 3], is_denied: Bool }

test "the waits are read just if no sleeping thread is denied, whichever threads are waking" (
  helpers: [Helper; 2],
) {
  var processes: List<MadeUp> = [MadeUp { number: 70, waits_in: "do_wait" }]
  for at, helper in helpers {
    number = 100 + 10 * at
    more_threads = List.filled_by(3, nth => Thread {
      number: number + 1 + nth,
      state: helper.threads[nth].state,
      waits_in: helper.threads[nth].waits_in,
    })

    processes.push(MadeUp {
      number,
      parent: 70,
      state: "R",
      more_threads,
      hides_waits: helper.is_denied,
    })
  }

  running = start(processes)
  if helpers.any(helper => helper.is_denied and helper.threads.any(doing => doing != :running)) {
    expect waits(running.processes()) fails Unreadable { .. }
  } else {
    expect waits(running.processes()) == [
      (:mutex_waits, helpers.sum(helper => helper.threads.count(doing => doing == :locked))),
      (:pipe_waits, helpers.sum(helper => helper.threads.count(doing => doing == :writing))),
      (:child_waits, 1),
    ]
  }
}

test "a service's only thread is read, though it's slow to leave the run queue" {
  running = start([MadeUp { number: 70, waits_in: "0" }])
  (found, _) = tasks.all(
    () => waits(running.processes()),
    () => {
      pause(each(1ms, 50ms, 500ms))
      Fs.write_file("/proc/70/task/70/wchan", "pipe_write")
    },
  )

  expect found.has((:pipe_waits, 1))
}

test "a thread that ends once its wchan is open is left out" {
  _ = start([MadeUp { number: 70 }])
  Fs.read.answer_next(:ok(io.read("/proc/70/stat")))
  Fs.read.answer_next(:failed(:other))  // Linux says "no such process".
  expect waiting_in("/proc/70/task/71") is none
}

test "only code from a file that's gone counts as deleted" {
  running = start([MadeUp { number: 70 }])
  maps = """
    1000-2000 r-xp 00000000 fe:00 11   /usr/bin/relay (deleted)
    2000-3000 rw-p 00000000 fe:00 11   /usr/bin/relay (deleted)
    3000-4000 r-xp 00000000 fe:00 12   /usr/lib/libc.so.6
    4000-5000 r-xs 00000000 00:01 13   /memfd:jit (deleted)
    """
  Fs.write_file("/proc/70/maps", maps)
  expect mappings(running.processes()) == [(:mappings, 4), (:deleted_code, 1)]
}

// Takes a minute's reading of process 70. A second into it, /proc changes from `before` to `after`.
fn traffic_between(before: [MadeUp], after: [MadeUp], is_root: Bool = true) -> Snapshot {
  replace_proc(before, is_root)
  (rates, _) = tasks.all(
    () => traffic(service.find(70), 60s),
    () => {
      pause(1s)
      replace_proc(after, is_root)
    },
  )

  rates
}

// The main process has written that much. A state of none means that its helper isn't there.
fn family(written: Int, helper_state: Str? = none) -> List<MadeUp> {
  var processes: List<MadeUp> = [MadeUp { number: 70, written }]
  if helper_state is some(state) { processes.push(MadeUp { number: 71, parent: 70, state }) }
  processes
}

test "traffic is the rise in the totals, and is unread if they fall" {
  expect traffic_between(family(1000), family(4000))
    == [(:bytes_read, 0), (:bytes_written, 3000), (:io_calls, 0)]
  expect traffic_between(family(1000), family(10)) fails Unreadable { .. }
}

// Each of these zombies had read 500 MB, as had each that was collected.
fn with_zombies(zombies: [Identity], collected: Int) -> List<MadeUp> {
  helpers = zombies.map(id => {
    MadeUp {
      number: id.number,
      started: id.started,
      parent: 70,
      state: "Z",
      bytes_read: 500_000_000,
    }
  })

  [MadeUp { number: 70, bytes_read: 500_000_000 * collected }] + helpers
}

const first_zombie = Identity { number: 71, started: 500 }

test "a dead helper's old reading isn't traffic when it's collected" {
  expect traffic_between(with_zombies([first_zombie], collected: 0), with_zombies([], collected: 1))
    == [(:bytes_read, 0), (:bytes_written, 0), (:io_calls, 0)]
}

test "a zombie whose totals are denied counts as gone, unless its parent then inherits them" {
  sim.set_max_delay(0ms)  // The expected rates are for pauses that end on time.
  expect traffic_between(family(0, "Z"), family(3000, "Z"), is_root: false)
    .has((:bytes_written, 3000))
  expect traffic_between(family(0, "Z"), family(3000), is_root: false) fails Unreadable { .. }

  // The reading waits 520ms more for the new zombie to be collected.
  expect traffic_between(family(0, each("S", none)), family(3000, "Z"), is_root: false)
    .has((:bytes_written, 2974))
}

test "a denied zombie that gives way to another leaves the traffic unread" {
  before = with_zombies([first_zombie], collected: 0)
  after = with_zombies([Identity { number: 72, started: 600 }], collected: 1)
  expect traffic_between(before, after, is_root: false) fails Unreadable {
    reason: "a helper ended, and only root may read its I/O totals",
  }
}

// The numbers 71 and 72 may each be free, or be a zombie that started at one of two times.
fn any_zombies() -> List<Identity> {
  var zombies = List<Identity>()
  for number in [71, 72] {
    if each(false, true) { zombies.push(Identity { number, started: each(500, 600) }) }
  }

  zombies
}

test "the traffic is read just if the very zombies that were denied are still there" {
  earlier = any_zombies()
  later = any_zombies()
  collected = earlier.count(id => not later.has(id))
  before = with_zombies(earlier, collected: 0)
  after = with_zombies(later, collected)
  if collected == 0 {
    expect traffic_between(before, after, is_root: false).has((:bytes_read, 0))
  } else {
    expect traffic_between(before, after, is_root: false) fails Unreadable { .. }
  }
}

test "shared memory that holds code isn't deleted code" {
  expect not is_deleted_code("1000-2000 rwxs 00000000 00:01 1042   /dev/zero (deleted)")
}

// The names that Linux gives to memory that never had a file.
const fileless: List<Text> = [
  "/dev/zero", "/SYSV00000000", "/anon_hugepage", "/memfd:jit", "/[aio]",
]

test "a deleted mapping is deleted code just if it can run, and came from a real file" {
  name = each(
    fileless + ["/usr/bin/relay", "/opt/my relay/lib.so", "/srv/dev/zero", "/srv/old /memfd:x"]
  )
  permissions = each("r-xp", "r-xs", "rwxp", "rwxs", "r--p", "rw-s")
  expect is_deleted_code("1000-2000 {permissions} 00000000 00:01 11   {name} (deleted)")
    == (permissions.has('x') and not fileless.has(name))
}
