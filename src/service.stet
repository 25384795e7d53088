// Finds the processes and threads of a running service, while they come and go.
import io
import unix { Process }
import ./procfs { Identity, Stat, Unreadable }

// A main process. Its descendants are its helpers.
pub type Service { main: Identity }

// Returns none if the process or thread has gone. If it's there but can't be read, that's a
// failure, since leaving it out would look like a missing helper.
pub fn read_stat(folder: Path) -> Stat? {
  text = procfs.read("{folder}/stat") catch failure {
    is_there = io.exists(folder) catch _ { fail failure }
    if is_there { fail failure }
    return none
  }

  procfs.parse_stat(text)
}

pub fn find(number: Int) -> Service {
  // A thread has a folder in /proc too, but it isn't listed.
  if procfs.list_numbers("/proc").has(number)
      and read_stat("/proc/{number}") is some(stat)
      and not stat.has_ended() {
    return Service { main: stat.id }
  }

  fail Unreadable { reason: "no process {number} is running" }
}

// Returns the main process first, and then its helpers, dead ones included. This program isn't
// one of them, even if it was started from the service.
pub fn Service.processes(self) -> List<Stat> {
  own_number = Process.pid()
  var family = List<Stat>(), children = Map<Int, List<Stat>>()
  for number in procfs.list_numbers("/proc") {
    stat = read_stat("/proc/{number}") else continue
    if stat.id == @main {
      if not stat.has_ended() { family.push(stat) }
    } else if number != own_number {
      children.get_or_insert(stat.parent, []).push(stat)
    }
  }

  if family.is_empty() { fail Unreadable { reason: "the main process has ended" } }
  var next = 0
  while next < family.size {
    if children.swap_remove(family[next].id.number) is some(found) { family.append(found) }
    next += 1
  }

  family
}

fn has_gone(process: Stat) -> Bool {
  now = read_stat("/proc/{process.id.number}") else return true
  now.id != process.id or now.has_ended()
}

// Once a process's first thread has ended, its folder shows no descriptors or memory. But each of
// its other threads has an unlisted folder that shows the whole process.
fn folder_of(process: Stat) -> Path {
  own: Path = "/proc/{process.id.number}"
  if process.state != :dead { return own }
  survivor = living_threads(own).first() else fail Unreadable { reason: "a process is ending" }
  "/proc/{survivor.id.number}"
}

// Calls `read_one` with the folder of each living process. A helper that ends meanwhile is left
// out. Any other failure fails them all, since a part of a total would be a false reading.
pub fn read_each<T: Owned>(processes: [Stat], read_one: fn(Path) -> T fails Unreadable) -> List<T>
    fails Unreadable {
  var results = List<T>()
  for at, process in processes {
    if process.has_ended() { continue }
    value = read_one(folder_of(process)) catch failure {
      if at > 0 and has_gone(process) { continue }
      fail failure
    }

    results.push(value)
  }

  results
}

pub fn living_threads(process: Path) -> List<Stat> {
  procfs.list_numbers("{process}/task")
    .filter_map(number => read_stat("{process}/task/{number}"))
    .filter(thread => thread.state != :dead)
}
