// The further readings that say what a service has open: its files, sockets and file locks.
import ./living { read_each }
import ./procfs { Stat, Unreadable, garbled, labeled_number }
import ./recording { Snapshot }

fn read_mounts(process: Path) -> Set<Int> {
  Set.of(procfs.read("{process}/mountinfo").lines().filter_map(line => line.cut(' ').0.to_int()))
}

// Returns the fdinfo text of each descriptor. One that's closed meanwhile is left out.
fn read_fdinfo(process: Path) -> List<Text> {
  procfs.list_numbers("{process}/fdinfo")
    .filter_map(number => procfs.read_if_present("{process}/fdinfo/{number}"))
}

// Pipes, sockets and event descriptors are told from files by belonging to a mount that isn't
// listed.
fn is_file(info: Str, mounts: Set<Int>) -> Bool { mounts.has(labeled_number(info, "mnt_id:")) }

pub fn files(processes: [Stat]) -> Snapshot {
  each_process = read_each(processes, folder => {
    // After a chroot there may be none, and then every file would pass for a pipe.
    mounts = read_mounts(folder)
    if mounts.is_empty() {
      fail Unreadable { reason: "/proc lists no mounts for a process" }
    }

    read_fdinfo(folder).map(info => is_file(info, mounts))
  })

  are_files = each_process.flat_map(all => all)
  [(:open_files, are_files.count(yes => yes)), (:channels, are_files.count(yes => not yes))]
}

const established = 0x01
const syn_sent = 0x02
const close_wait = 0x08
const listening = 0x0a

// For a listening socket, `unread` counts connections and not bytes.
data Socket { inode: Int, state: Int, unsent: Int, unread: Int }

fn hex(digits: Str) -> Int? { u32.of(try digits.parse_digits(16)) }

fn parse_socket(line: Str) -> Socket? {
  [_, _, _, state, queues, _, _, _, _, inode, ..] = line.words().list() else return none
  (unsent, unread) = queues.cut(':')
  Socket {
    inode: try inode.to_int(),
    state: try hex(state),
    unsent: try hex(unsent),
    unread: try hex(try unread),
  }
}

// The tables list every socket in the process's network namespace. The one for IPv6 is missing if
// that's off.
fn read_sockets(process: Path, protocol: Str, edit by_inode: Map<Int, Socket>) {
  tables = [
    procfs.read("{process}/net/{protocol}"),
    procfs.read_if_present("{process}/net/{protocol}6") else "",
  ]

  for table in tables {
    for at, line in table.lines() {
      if at == 0 { continue }  // The first line has the headings.
      socket = parse_socket(line) else fail garbled("a socket")
      by_inode[socket.inode] = socket
    }
  }
}

pub fn sockets(processes: [Stat]) -> Snapshot {
  var namespaces = Set<Int>(), all_tcp = Map<Int, Socket>(), all_udp = Map<Int, Socket>()
  each_process = read_each(processes, folder => {
    // A helper may have a namespace of its own. Processes that share one show the same file here.
    namespace = procfs.inode("{folder}/net/tcp")
    if not namespaces.has(namespace) {
      read_sockets(folder, "tcp", edit all_tcp)
      read_sockets(folder, "udp", edit all_udp)
      namespaces.add(namespace)
    }

    mounts = read_mounts(folder)
    read_fdinfo(folder)
      .filter(info => not is_file(info, mounts))
      .map(info => Int(labeled_number(info, "ino:")))
  })

  inodes = Set.of(each_process.flat_map(all => all))
  tcp = inodes.filter_map(inode => all_tcp.get(inode))
  udp = inodes.filter_map(inode => all_udp.get(inode))
  carrying = tcp.filter(socket => socket.state != listening) + udp
  [
    (:connections, tcp.count(socket => socket.state == established)),
    (:connecting, tcp.count(socket => socket.state == syn_sent)),
    (:half_closed, tcp.count(socket => socket.state == close_wait)),
    (:backlog, tcp.filter(socket => socket.state == listening).sum(socket => socket.unread)),
    (:unread_bytes, carrying.sum(socket => socket.unread)),
    (:unsent_bytes, carrying.sum(socket => socket.unsent)),
  ]
}

// A lock can outlive the process that took it, so the number in /proc/locks may be anybody's by
// now. But each descriptor that holds it repeats its line, under another position in the list.
fn held_locks(processes: [Stat]) -> Int {
  var held = Set<Text>()
  for info in read_each(processes, read_fdinfo).flat_map(all => all) {
    for line in info.lines() {
      numbered = line.strip_prefix("lock:") else continue
      held.add(numbered.cut(':').1 else fail garbled("a lock"))
    }
  }

  held.size
}

// A line is like "1: FLOCK ADVISORY WRITE 456 08:01:5 0 EOF", and has "->" second if it's a wait.
fn awaited_locks(processes: [Stat]) -> Int {
  numbers = Set.of(processes.map(process => process.id.number))
  procfs.read("/proc/locks").lines().count(line => {
    is_wait = line.contains("->")
    taker = line.words().get(if is_wait { 5 } else { 4 })?.to_int() else fail garbled("a lock")
    is_wait and numbers.has(taker)
  })
}

pub fn locks(processes: [Stat]) -> Snapshot {
  [(:held_locks, held_locks(processes)), (:awaited_locks, awaited_locks(processes))]
}
