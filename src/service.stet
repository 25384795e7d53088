// Finds the processes of a running service.
import unix { Process }
import ./procfs { Identity, Stat, Unreadable, read_stat }

// A main process. Its descendants are its helpers.
pub type Service { main: Identity }

pub fn find(number: Int) -> Service {
  // A thread has a folder in /proc too, but it isn't listed.
  if procfs.list_numbers("/proc").has(number)
      and read_stat("/proc/{number}") is some(stat)
      and not stat.has_ended() {
    return Service { main: stat.id }
  }

  fail Unreadable { reason: "no process {number} is running" }
}

pub fn main_ended() -> Unreadable { Unreadable { reason: "the main process has ended" } }

// Returns the main process first, and then its helpers, dead ones included. This program isn't
// one of them, even if it was started from the service.
pub fn Service.processes(self) -> List<Stat> {
  own_number = Process.pid()
  var family = List<Stat>(), children = Map<Int, List<Stat>>()
  for number in procfs.list_numbers("/proc") {
    stat = read_stat("/proc/{number}") else continue
    if stat.id == @main {
      if not stat.has_ended() { family.push(stat) }
    } else if number != own_number {
      children.get_or_insert(stat.parent, []).push(stat)
    }
  }

  if family.is_empty() { fail main_ended() }
  var next = 0
  while next < family.size {
    if children.swap_remove(family[next].id.number) is some(found) { family.append(found) }
    next += 1
  }

  family
}
