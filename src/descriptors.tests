import file_details
import io
import system { FakeDisk }
import ./fake_proc { MadeUp, Tcp, socket_line, write_proc }

with Fs, Disk, FileInfo, FileControl = FakeDisk.new()

fn start_all(processes: [MadeUp]) -> List<Stat> {
  write_proc(processes)
  processes.map(process => procfs.parse_stat(procfs.read("/proc/{process.number}/stat")))
}

// Process 70 has three files open, and sockets with the inodes 501 to 506.
fn start() -> List<Stat> {
  start_all([MadeUp { number: 70, sockets: [501, 502, 503, 504, 505, 506] }])
}

test "files are told from sockets and pipes" {
  expect files(start()) == [(:open_files, 3), (:channels, 6)]
}

test "a descriptor that's closed while the others are read is left out" {
  processes = start()
  Fs.read.answer_next(:ok(io.read("/proc/70/mountinfo")))
  Fs.read.answer_next(:failed(:missing))
  expect files(processes) == [(:open_files, 2), (:channels, 6)]
}

test "if a process lists no mounts, its files are unread, but its sockets are still counted" {
  processes = start_all([MadeUp { number: 70 }, MadeUp { number: 71, parent: 70, tcp: [Tcp {}] }])
  Fs.write_file("/proc/71/mountinfo", "")
  expect files(processes) fails Unreadable { .. }
  expect sockets(processes).has((:connections, 1))
}

test "only the service's own sockets count" {
  processes = start()
  tcp = [
    socket_line(501, "0A", "00000000:00000007"),
    socket_line(502, "01", "00001000:00000010"),
    socket_line(503, "08"),
    socket_line(999, "08", "00000100:00000100"),
    socket_line(1, "01"),  // A file of the service's has the same inode number.
  ]

  Fs.write_file("/proc/70/net/tcp", "headings\n{tcp.join("")}")
  Fs.write_file("/proc/70/net/tcp6", "headings\n{socket_line(504, "02")}{socket_line(505, "08")}")
  Fs.write_file("/proc/70/net/udp", "headings\n{socket_line(506, "01", "00000000:00000020")}")
  expect sockets(processes) == [
    (:connections, 1),
    (:connecting, 1),
    (:half_closed, 2),
    (:backlog, 7),
    (:unread_bytes, 48),
    (:unsent_bytes, 4096),
  ]
}

test "a helper's sockets count in whichever network namespace it's in" {
  processes = start_all([
    MadeUp { number: 70, tcp: [Tcp {}] },
    MadeUp { number: 71, parent: 70, tcp: [Tcp {}, Tcp {}], network: each(0, 1) },
  ])

  expect sockets(processes).has((:connections, 3))
}

test "a helper's namespace that can't be read leaves the sockets unread" {
  processes = start_all([MadeUp { number: 70 }, MadeUp { number: 71, parent: 70, network: 1 }])
  Fs.denied = [each("/proc/71/net/tcp", "/proc/71/net/udp")]
  expect sockets(processes) fails Unreadable { .. }
}

test "a namespace's tables are read only once, however many helpers are in it" {
  processes = start_all([MadeUp { number: 70 }, MadeUp { number: 71, parent: 70, tcp: [Tcp {}] }])
  io.remove_tree("/proc/71/net")
  io.make_folders("/proc/71/net")

  // This leaves the helper no UDP table, so reading its tables would fail.
  file_details.make_hard_link("/proc/70/net/tcp", "/proc/71/net/tcp")
  expect sockets(processes).has((:connections, 1))
}

test "a kernel that gives no inodes leaves the sockets unread" {
  processes = start()
  Fs.write_file("/proc/70/fdinfo/3", "pos:\t0\nflags:\t02\nmnt_id:\t9\n")
  expect sockets(processes) fails Unreadable { reason: "/proc doesn't give ino" }
}

test "locks that are held are told from those that are awaited" {
  processes = start()
  listed = """
    1: POSIX  ADVISORY  WRITE 70 08:01:5 0 EOF
    1: -> POSIX  ADVISORY  WRITE 81 08:01:5 0 EOF
    2: FLOCK  ADVISORY  WRITE 82 08:01:70 0 EOF
    2: -> FLOCK  ADVISORY  WRITE 70 08:01:70 0 EOF
    2:  -> FLOCK  ADVISORY  WRITE 70 08:01:70 0 EOF
    3: OFDLCK ADVISORY  READ -1 08:01:7 0 EOF
    """
  Fs.write_file("/proc/locks", listed)
  Fs.write_file("/proc/70/fdinfo/0", "mnt_id:\t28\nlock:\t{listed.lines()[0]}\n")
  expect locks(processes) == [(:held_locks, 1), (:awaited_locks, 2)]
}

test "a table in an unknown form is unread, and not empty" {
  processes = start()
  Fs.write_file("/proc/locks", "1: FLOCK ADVISORY\n")
  expect locks(processes) fails Unreadable { reason: "/proc gave a lock in an unknown form" }
  Fs.write_file("/proc/70/net/tcp", "headings\n" + each("0: 501\n", socket_line(501, "??")))
  expect sockets(processes) fails Unreadable { reason: "/proc gave a socket in an unknown form" }
}

test "a lock isn't the service's just because its taker had the same number" {
  // Process 70 took the lock, handed it to a stranger and ended. The service then got its number.
  processes = start()
  Fs.write_file("/proc/locks", "1: FLOCK  ADVISORY  WRITE 70 08:01:5 0 EOF\n")
  expect locks(processes) == [(:held_locks, 0), (:awaited_locks, 0)]
}

type LockKind = flock | ofdlck

// Processes 70 and 71 are the service, and 72 isn't. Whoever took the lock may have been any of
// them, or none. `open_in` says which of them hold it now, by two descriptors each.
data Lock { kind: LockKind, taker: u8, open_in: [Bool; 3] }

test "a lock counts once if the service holds it, whoever took it" (drawn: List<Lock>) {
  all = start_all([MadeUp { number: 70 }, MadeUp { number: 71, parent: 70 }, MadeUp { number: 72 }])
  var listed = "", held: List<Text> = List.filled(3, "mnt_id:\t28\n")
  for at, lock in drawn {
    taker = if lock.kind == :ofdlck { -1 } else { 70 + Int(lock.taker % 4) }
    described = "{lock.kind.name.upper_ascii()} ADVISORY  WRITE {taker} 08:01:{at} 0 EOF\n"
    listed.add("{at + 1}: {described}")
    for holder, is_open in lock.open_in {
      if is_open {
        held[holder].add("lock:\t{held[holder].lines().size}: {described}")
      }
    }
  }

  Fs.write_file("/proc/locks", listed)
  for holder, info in held {
    for descriptor in 0..2 {
      Fs.write_file("/proc/{70 + holder}/fdinfo/{descriptor}", info)
    }
  }

  expected = drawn.count(lock => lock.open_in[0] or lock.open_in[1])
  expect locks(all[..2]) == [(:held_locks, expected), (:awaited_locks, 0)]
}
