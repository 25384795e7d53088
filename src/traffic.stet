// The further reading that says how much a service reads and writes. Linux adds a helper's totals
// to its parent's when it's collected, and most of this keeps that from counting as new work.
import ./living { read_again, read_by_process }
import ./procfs { Identity, Stat, Unreadable, labeled_number }
import ./recording { Snapshot, pause, per_minute }
import ./service { Service }

// A process's totals, which include those of the children that it has collected.
data Work { bytes_read: Int = 0, bytes_written: Int = 0, calls: Int = 0 }

fn parse_work(text: Str) -> Work {
  Work {
    bytes_read: labeled_number(text, "rchar:"),
    bytes_written: labeled_number(text, "wchar:"),
    calls: labeled_number(text, "syscr:") + labeled_number(text, "syscw:"),
  }
}

// Returns none if `part` is too large to be a part of it.
fn Work.without(self, part: Work) -> Work? {
  Work {
    bytes_read: try Size.of(@bytes_read - part.bytes_read),
    bytes_written: try Size.of(@bytes_written - part.bytes_written),
    calls: try Size.of(@calls - part.calls),
  }
}

// `denied` has the dead helpers whose totals couldn't be read, since only root may.
data Totals { processes: List<Stat>, work: Map<Identity, Work>, denied: Set<Identity> }

// This includes the dead helpers, whose totals aren't their parents' yet.
fn io_totals(take processes: List<Stat>) -> Totals {
  var work = read_by_process(processes, folder => parse_work(procfs.read("{folder}/io")))
  var denied = Set<Identity>()
  for dead in processes.filter(process => not work.has(process.id)) {
    text = procfs.read("/proc/{dead.id.number}/io") catch _ {
      if read_again(dead) is not none { denied.add(dead.id) }
      continue
    }

    work[dead.id] = parse_work(text)
  }

  Totals { processes, work, denied }
}

// The totals of a helper that has just ended are on their way to its parent, and may be missed in
// both. So this gives it a moment, unless it's one of those that are known to linger.
fn settled_totals(service: Service, lingering: Set<Identity>) -> Totals {
  var totals = io_totals(service.processes())
  for wait in [20ms, 100ms, 400ms] {
    if totals.processes.all(one => totals.work.has(one.id) or lingering.has(one.id)) { break }
    pause(wait)
    totals = io_totals(service.processes())
  }

  totals
}

// Returns what each process did between the two, along with the helpers that it collected.
fn work_between(before: Totals, after: Totals) -> List<Work> {
  var done = after.work

  // A process's heir is itself if it remains, and otherwise its nearest ancestor that does.
  var heirs = Map<Int, Identity>()
  for process in before.processes {
    remains = after.work.has(process.id)
    heir = if remains { process.id } else { heirs[process.parent] }
    heirs[process.id.number] = heir
    if after.denied.has(process.id) { continue }
    earlier = before.work.get(process.id) else continue

    // A helper's old totals aren't new work for its heir. But if they don't fit in the heir's, it
    // took them with it, as it does if it detaches or its parent ignores SIGCHLD.
    if done[heir].without(earlier) is some(rest) {
      done[heir] = rest
    } else if remains {
      fail Unreadable { reason: "a process's I/O totals fell" }
    }
  }

  done.values()
}

pub fn rates(service: Service, length: Duration) -> Snapshot {
  before = settled_totals(service, lingering: Set())
  began = Clock.monotonic()
  pause(length)
  after = settled_totals(service, lingering: before.denied)
  elapsed = Clock.monotonic() - began

  // Its parent's totals have then risen by an unknown amount of old work.
  if not after.denied.has_all(before.denied) {
    fail Unreadable { reason: "a helper ended, and only root may read its I/O totals" }
  }

  done = work_between(before, after)
  sums: Snapshot = [
    (:bytes_read, done.sum(work => work.bytes_read)),
    (:bytes_written, done.sum(work => work.bytes_written)),
    (:io_calls, done.sum(work => work.calls)),
  ]

  sums.filter_map(((measure, sum)) => (measure, try per_minute(sum, elapsed)))
}
