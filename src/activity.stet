// The further readings that say what a service is doing: what it waits for, what it has mapped,
// and how much it reads and writes.
import ./living { read_again, read_by_process, read_each }
import ./procfs { Identity, Stat, Unreadable, labeled_number, read_stat }
import ./recording { Snapshot, pause, per_minute }
import ./service { Service }

// Linux gives this for a thread that's on a run queue, as it is when it has just woken, and can be
// for a while after it goes to sleep. It gives the same for one that we may not look at.
const no_place = "0"

fn hidden_wait() -> Unreadable {
  Unreadable { reason: "Linux won't say what a thread is waiting for" }
}

// Returns the kernel function that a thread sleeps in, `no_place` if it's only just asleep or
// awake, or none if it's running or has ended. It asks again if the thread may have woken or ended
// in the middle of a read.
fn waiting_in(thread: Path) -> Text? {
  var failure = hidden_wait()
  for _ in 0..3 {
    stat = try read_stat(thread)
    if not stat.is_at_work() or stat.state is not (:sleeping | :stuck) { return none }
    found = procfs.read_if_present("{thread}/wchan") catch e {
      failure = e
      continue
    }

    if found is some(place) and (place != no_place or stat.shows_wait) { return place }
  }

  fail failure
}

// A kernel that can't name places gives `no_place` for every thread, so this waits up to a second
// for one that's named, or for none to be asleep.
fn waiting_places(processes: [Stat]) -> List<Text> {
  for _ in 0..20 {
    each_process = read_each(processes, folder => {
      procfs.read_threads(folder)
        .filter_map(thread => waiting_in("{folder}/task/{thread.id.number}"))
    })

    places = each_process.flat_map(all => all)
    if places.is_empty() or places.any(place => place != no_place) { return places }
    pause(50ms)
  }

  fail hidden_wait()
}

pub fn waits(processes: [Stat]) -> Snapshot {
  // Kernels differ in the exact names, as with pipe_write and anon_pipe_write.
  places = waiting_places(processes)
  [
    (:mutex_waits, places.count(place => place.contains("futex"))),
    (:pipe_waits, places.count(place => place.contains("pipe_write"))),
    (:child_waits, places.count(place => place == "do_wait")),
  ]
}

// Linux lists these kinds of memory as deleted files, but they never had a real one.
const fileless_names: List<Text> = ["/memfd:", "/dev/zero ", "/SYSV", "/anon_hugepage ", "/[aio] "]

// An upgrade leaves a running program with code whose file is gone.
fn is_deleted_code(mapping: Str) -> Bool {
  mapping.ends_with(" (deleted)")
    and mapping.words().get(1) is some(permissions)
    and permissions.has('x')
    and mapping.find('/') is some(start)
    and not fileless_names.any(name => mapping[start..].starts_with(name))
}

pub fn mappings(processes: [Stat]) -> Snapshot {
  counts = read_each(processes, folder => {
    maps = procfs.read("{folder}/maps")
    (maps.lines().size, maps.lines().count(line => is_deleted_code(line)))
  })

  [(:mappings, counts.sum(count => count.0)), (:deleted_code, counts.sum(count => count.1))]
}

// A process's totals, which include those of the children that it has collected.
data Work { bytes_read: Int = 0, bytes_written: Int = 0, calls: Int = 0 }

fn parse_work(text: Str) -> Work {
  Work {
    bytes_read: labeled_number(text, "rchar:"),
    bytes_written: labeled_number(text, "wchar:"),
    calls: labeled_number(text, "syscr:") + labeled_number(text, "syscw:"),
  }
}

// Returns none if `part` is too large to be a part of it.
fn Work.without(self, part: Work) -> Work? {
  Work {
    bytes_read: try Size.of(@bytes_read - part.bytes_read),
    bytes_written: try Size.of(@bytes_written - part.bytes_written),
    calls: try Size.of(@calls - part.calls),
  }
}

// `denied` has the dead helpers whose totals couldn't be read, since only root may.
data Totals { processes: List<Stat>, work: Map<Identity, Work>, denied: Set<Identity> }

// This includes the dead helpers, whose totals aren't their parents' yet.
fn io_totals(take processes: List<Stat>) -> Totals {
  var work = read_by_process(processes, folder => parse_work(procfs.read("{folder}/io")))
  var denied = Set<Identity>()
  for dead in processes.filter(process => not work.has(process.id)) {
    text = procfs.read("/proc/{dead.id.number}/io") catch _ {
      if read_again(dead) is not none { denied.add(dead.id) }
      continue
    }

    work[dead.id] = parse_work(text)
  }

  Totals { processes, work, denied }
}

// The totals of a helper that has just ended are on their way to its parent, and may be missed in
// both. So this gives it a moment, unless it's one of those that are known to linger.
fn settled_totals(service: Service, lingering: Set<Identity>) -> Totals {
  var totals = io_totals(service.processes())
  for wait in [20ms, 100ms, 400ms] {
    if totals.processes.all(one => totals.work.has(one.id) or lingering.has(one.id)) { break }
    pause(wait)
    totals = io_totals(service.processes())
  }

  totals
}

// Returns what each process did between the two, along with the helpers that it collected.
fn work_between(before: Totals, after: Totals) -> List<Work> {
  var done = after.work

  // A process's heir is itself if it remains, and otherwise its nearest ancestor that does.
  var heirs = Map<Int, Identity>()
  for process in before.processes {
    remains = after.work.has(process.id)
    heir = if remains { process.id } else { heirs[process.parent] }
    heirs[process.id.number] = heir
    if after.denied.has(process.id) { continue }
    earlier = before.work.get(process.id) else continue

    // A helper's old totals aren't new work for its heir. But if they don't fit in the heir's, it
    // took them with it, as it does if it detaches or its parent ignores SIGCHLD.
    if done[heir].without(earlier) is some(rest) {
      done[heir] = rest
    } else if remains {
      fail Unreadable { reason: "a process's I/O totals fell" }
    }
  }

  done.values()
}

pub fn traffic(service: Service, length: Duration) -> Snapshot {
  before = settled_totals(service, lingering: Set())
  began = Clock.monotonic()
  pause(length)
  after = settled_totals(service, lingering: before.denied)
  elapsed = Clock.monotonic() - began

  // Its parent's totals have then risen by an unknown amount of old work.
  if not after.denied.has_all(before.denied) {
    fail Unreadable { reason: "a helper ended, and only root may read its I/O totals" }
  }

  done = work_between(before, after)
  sums: Snapshot = [
    (:bytes_read, done.sum(work => work.bytes_read)),
    (:bytes_written, done.sum(work => work.bytes_written)),
    (:io_calls, done.sum(work => work.calls)),
  ]

  sums.filter_map(((measure, sum)) => (measure, try per_minute(sum, elapsed)))
}
