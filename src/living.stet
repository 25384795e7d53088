// Reads each living process of a service, though any of its threads may end meanwhile.
import ./procfs { Identity, Stat, State, Unreadable, read_stat }
import ./service { main_ended }

// Each thread has a folder that shows its whole process, though only the first one's is listed.
fn folder_of(thread: Stat) -> Path { "/proc/{thread.id.number}" }

// Returns its stat as it is now, or none if it has gone.
pub fn read_again(earlier: Stat) -> Stat? {
  now = try read_stat(folder_of(earlier))
  if now.id == earlier.id { now } else { none }
}

fn is_still_at_work(thread: Stat) -> Bool { read_again(thread)?.is_at_work() == true }

// Returns the thread that's likeliest to last, or none if they're all ending. It looks more than
// once, since a listed thread may start another just before it ends.
fn oldest_at_work(process: Stat) -> Stat? {
  for _ in 0..3 {
    if (try read_again(process)).has_ended() { return none }
    threads = procfs.read_threads(folder_of(process)) catch failure {
      if read_again(process) is none { return none }
      fail failure
    }

    at_work = threads.filter(thread => thread.is_at_work())
    if at_work.min_by(thread => thread.id.started) is some(oldest) { return oldest }
  }

  none
}

// Once a thread begins to exit, its folder shows no descriptors or memory, and a read of it may
// succeed and find nothing. So a value only counts if its thread is still at work afterward.
fn read_later_threads<T: Owned>(
  process: Stat,
  tries: Int,
  read_thread: fn(Stat) -> T? fails Unreadable,
) -> T? fails Unreadable {
  for _ in 0..tries {
    thread = try oldest_at_work(process)
    value = read_thread(thread) else continue
    if is_still_at_work(thread) { return some(value) }
  }

  fail Unreadable { reason: "a process kept replacing all of its threads" }
}

// Without this, a process whose threads all end sooner than it can be read would never be done.
const most_threads_tried = 100

// Returns none if the process has ended. `read_thread` returns none if its thread has stopped work.
fn read_process<T: Owned>(process: Stat, read_thread: fn(Stat) -> T? fails Unreadable) -> T?
    fails Unreadable {
  if not process.is_at_work() {
    return read_later_threads(process, most_threads_tried, read_thread)
  }

  // A first thread nearly always takes its process with it, so isn't worth a second look.
  read_thread(process) else read_later_threads(process, most_threads_tried - 1, read_thread)
}

// A helper that ends meanwhile is left out. Any other failure fails them all, since a part of a
// total would be a false reading.
fn read_processes<T: Owned>(
  processes: [Stat],
  read_thread: fn(Stat) -> T? fails Unreadable,
) -> Map<Identity, T> fails Unreadable {
  var results = Map<Identity, T>()
  for at, process in processes {
    if process.has_ended() { continue }
    results[process.id] = read_process(process, read_thread) else {
      if at == 0 { fail main_ended() }
      continue
    }
  }

  results
}

// Returns none if the read fails because the thread has stopped work.
fn read_folder<T: Owned>(thread: Stat, read_one: fn(Path) -> T fails Unreadable) -> T?
    fails Unreadable {
  read_one(folder_of(thread)) catch failure {
    if is_still_at_work(thread) { fail failure }
    return none
  }
}

// Calls `read_one` with a folder in /proc for each living process.
pub fn read_by_process<T: Owned>(
  processes: [Stat],
  read_one: fn(Path) -> T fails Unreadable,
) -> Map<Identity, T> fails Unreadable {
  read_processes(processes, thread => read_folder(thread, read_one))
}

// The same, as a list with the main process first.
pub fn read_each<T: Owned + Copy>(
  processes: [Stat],
  read_one: fn(Path) -> T fails Unreadable,
) -> List<T> fails Unreadable {
  read_by_process(processes, read_one).values()
}

fn state_if_at_work(folder: Path) -> State? {
  thread = try read_stat(folder)
  if thread.is_at_work() { thread.state } else { none }
}

// Returns the processes that still live, each with the state of its oldest thread that's at work.
pub fn survivors(processes: [Stat]) -> Map<Identity, State> {
  read_processes(processes, thread => try read_folder(thread, state_if_at_work))
}
