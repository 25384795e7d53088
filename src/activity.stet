// The further readings that say what a service is doing: what it waits for, what it has mapped,
// and how much it reads and writes.
import ./procfs { Identity, Stat, Unreadable, labeled_number }
import ./recording { Snapshot, pause, per_minute }
import ./service { Service, living_threads, read_each, read_stat }

// Returns the kernel function that a thread sleeps in, or none if it isn't asleep. Linux writes "0"
// both for a thread that has just woken and for one that we may not look at, so this asks again.
// Likewise, wchan is missing both if the thread has just ended and if the kernel has no such files.
fn waiting_in(thread: Path) -> Text? {
  for _ in 0..3 {
    stat = try read_stat(thread)
    if stat.state is not (:sleeping | :stuck) { return none }
    if procfs.read_if_present("{thread}/wchan") is some(place) and place != "0" { return place }
  }

  fail Unreadable { reason: "Linux won't say what a thread is waiting for" }
}

pub fn waits(processes: [Stat]) -> Snapshot {
  each_process = read_each(processes, folder => {
    living_threads(folder).filter_map(thread => waiting_in("{folder}/task/{thread.id.number}"))
  })

  // Kernels differ in the exact names, as with pipe_write and anon_pipe_write.
  places = each_process.flat_map(all => all)
  [
    (:mutex_waits, places.count(place => place.contains("futex"))),
    (:pipe_waits, places.count(place => place.contains("pipe_write"))),
    (:child_waits, places.count(place => place == "do_wait")),
  ]
}

// Linux lists these kinds of memory as deleted files, but they never had a real one.
const fileless_names: List<Text> = ["/memfd:", "/dev/zero ", "/SYSV", "/anon_hugepage ", "/[aio] "]

// An upgrade leaves a running program with code whose file is gone.
fn is_deleted_code(mapping: Str) -> Bool {
  mapping.ends_with(" (deleted)")
    and mapping.words().get(1) is some(permissions)
    and permissions.has('x')
    and mapping.find('/') is some(start)
    and not fileless_names.any(name => mapping[start..].starts_with(name))
}

pub fn mappings(processes: [Stat]) -> Snapshot {
  counts = read_each(processes, folder => {
    maps = procfs.read("{folder}/maps")
    (maps.lines().size, maps.lines().count(line => is_deleted_code(line)))
  })

  [(:mappings, counts.sum(count => count.0)), (:deleted_code, counts.sum(count => count.1))]
}

// `left_out` has the dead helpers whose totals couldn't be read, since only root may.
data Totals { sums: Snapshot, left_out: Set<Identity> }

// When a process collects a dead child, Linux adds the child's totals to its own. So the sum over a
// service goes on rising as helpers come and go, provided that it includes the dead ones.
fn io_totals(processes: [Stat]) -> Totals {
  var texts = read_each(processes, folder => procfs.read("{folder}/io")), left_out = Set<Identity>()
  for dead in processes.filter(process => process.has_ended()) {
    text = procfs.read_if_present("/proc/{dead.id.number}/io") catch _ {
      left_out.add(dead.id)
      continue
    }

    if text is some(totals) { texts.push(totals) }
  }

  sums: Snapshot = [
    (:bytes_read, texts.sum(text => labeled_number(text, "rchar:"))),
    (:bytes_written, texts.sum(text => labeled_number(text, "wchar:"))),
    (:io_calls, texts.sum(text => labeled_number(text, "syscr:") + labeled_number(text, "syscw:"))),
  ]

  Totals { sums, left_out }
}

pub fn traffic(service: Service, length: Duration) -> Snapshot {
  before = io_totals(service.processes())
  began = Clock.monotonic()
  pause(length)
  after = io_totals(service.processes())
  elapsed = Clock.monotonic() - began
  if before.left_out != after.left_out {
    fail Unreadable { reason: "a helper ended, and only root may read its I/O totals" }
  }

  var rates = Snapshot()
  for at, (measure, total) in after.sums {
    if total < before.sums[at].1 {
      fail Unreadable { reason: "a helper left, and took its I/O totals" }
    }

    if per_minute(total - before.sums[at].1, elapsed) is some(rate) { rates.push((measure, rate)) }
  }

  rates
}
