// Writes the files that /proc would have for made-up processes.
import io
import system { FakeDisk }

with Fs, Disk, FileInfo, FileControl = FakeDisk.new()

// A thread other than a process's first. It waits in "0" if it has just woken, or has only just
// gone to sleep.
pub data Thread {
  number: Int,
  state: Text = "S",
  waits_in: Text = "do_poll",
  is_exiting: Bool = false,
}

pub table TcpState | code: Str {
  established      | "01"
  syn_sent         | "02"
  close_wait       | "08"
  listening        | "0A"
}

pub data Tcp { state: TcpState = :established, unsent: Int = 0, unread: Int = 0 }

pub data MadeUp {
  number: Int,
  parent: Int = 0,
  started: Int = 500,
  state: Text = "S",
  ticks: Int = 0,
  kernel_ticks: Int = 0,
  child_ticks: Int = 0,
  child_kernel_ticks: Int = 0,
  child_faults: Int = 0,
  more_threads: List<Thread> = [],
  hides_waits: Bool = false,            // as it does from a reader who may not trace it
  has_lost_first_thread: Bool = false,  // it has ended, or is exiting if the state isn't Z yet
  descriptors: Int = 3,                 // these are files
  high_descriptors: List<Int> = [],     // the numbers of more files, above all the others
  sockets: List<Int> = [],              // the inodes of sockets that no table lists
  tcp: List<Tcp> = [],
  network: Int = 0,  // which network namespace it's in
  limit: Int = 1024,
  held_locks: Int = 0,
  awaited_locks: Int = 0,
  memory: Int = 2000,
  mappings: Int = 1,
  deleted_mappings: Int = 0,
  waits_in: Text = "do_poll",
  bytes_read: Int = 0,
  written: Int = 0,
  read_calls: Int = 0,
  write_calls: Int = 0,
}

fn MadeUp.first_thread(self) -> Thread {
  Thread { number: @number, state: @state, waits_in: @waits_in, is_exiting: @has_lost_first_thread }
}

fn MadeUp.stat(self, thread: Thread) -> Text {
  flags = if thread.is_exiting { 0x400004 } else { 0x400000 }
  usage = "0 {@child_faults} 0 0 {@ticks} {@kernel_ticks} {@child_ticks} {@child_kernel_ticks}"
  threads = 1 + @more_threads.size
  shows_wait = if @hides_waits or thread.state == "R" { 0 } else { 1 }
  rest = "20 0 {threads} 0 {@started}{" 0".repeat(12)} {shows_wait} 0"
  "{thread.number} (fake) {thread.state} {@parent} 1 1 0 -1 {flags} {usage} {rest}\n"
}

fn MadeUp.tcp_inode(self, at: Int) -> Int { 1000 * @number + at }

fn MadeUp.files(self, tcp_table: Str) -> List<(Text, Text)> {
  mapping = "1000-2000 r-xp 00000000 fe:00 11   /usr/bin/fake"
  var files: List<(Text, Text)> = [
    ("stat", @stat(@first_thread())),
    ("status", "Name:\tfake\nVmRSS:\t{@memory} kB\n"),
    ("limits", "Max open files            {@limit}                 4096                 files\n"),
    ("mountinfo", "28 1 254:0 / / rw - ext4 /dev/vda rw\n"),
    ("maps", "{mapping}\n".repeat(@mappings) + "{mapping} (deleted)\n".repeat(@deleted_mappings)),
    (
      "io",
      "rchar: {@bytes_read}\nwchar: {@written}\nsyscr: {@read_calls}\nsyscw: {@write_calls}\n",
    ),
    ("net/tcp", "headings\n{tcp_table}"),
    ("net/udp", "headings\n"),
  ]

  for thread in [@first_thread()] + @more_threads {
    files.push(("task/{thread.number}/stat", @stat(thread)))
    files.push(("task/{thread.number}/wchan", if @hides_waits { "0" } else { thread.waits_in }))
  }

  sockets = @sockets + List.filled_by(@tcp.size, at => @tcp_inode(at))
  for number, (mount, inode) in List.filled(@descriptors, (28, 1))
      + sockets.map(inode => (9, inode)) {
    files.push(("fd/{number}", ""))
    locks = if number == 0 { @lock_lines("lock:\t1:", @held_locks) } else { "" }
    files.push(("fdinfo/{number}", "pos:\t0\nflags:\t02\nmnt_id:\t{mount}\nino:\t{inode}\n{locks}"))
  }

  for number in @high_descriptors {
    files.push(("fd/{number}", ""))
    files.push(("fdinfo/{number}", "mnt_id:\t28\n"))
  }

  if @has_lost_first_thread { return @without_first_thread(files) }
  in_folder(@number, files)
}

fn in_folder(number: Int, files: [(Text, Text)]) -> List<(Text, Text)> {
  files.map(((name, contents)) => ("/proc/{number}/{name}", contents))
}

// A thread gives up its memory, its descriptors and its namespaces as it exits.
fn left_after_exit(files: [(Text, Text)]) -> List<(Text, Text)> {
  kept = files.filter(((name, _)) => name is "stat" | "io" | "limits" or name.starts_with("task/"))
  kept + [("status", "Name:\tfake\n"), ("maps", "")]
}

// The process's own folder then shows little but its threads, and theirs show all the rest. Linux
// doesn't list a thread's folder. A fake disk has to, so here it's nobody's child.
fn MadeUp.without_first_thread(self, files: [(Text, Text)]) -> List<(Text, Text)> {
  var all = in_folder(@number, left_after_exit(files))
  for thread in @more_threads {
    own_stat = ("stat", MadeUp { ..self, parent: 0 }.stat(thread))
    shown = files.filter(((name, _)) => name != "stat") + [own_stat]
    all.append(
      in_folder(thread.number, if thread.is_exiting { left_after_exit(shown) } else { shown })
    )
  }

  all
}

// Another thread takes over the work of the first, which ends. It's the first of the others that's
// listed, provided that their numbers have three digits.
pub fn MadeUp.losing_first_thread(self) -> MadeUp {
  if @state == "Z" { return self }
  heir = Thread { number: 1_000_000 + @number, state: @state, waits_in: @waits_in }
  MadeUp { ..self, state: "Z", has_lost_first_thread: true, more_threads: [heir] + @more_threads }
}

fn MadeUp.lock_lines(self, prefix: Str, count: Int) -> Text {
  List
    .filled_by(count, at => "{prefix} POSIX  ADVISORY  WRITE {@number} 08:01:5 {at} {at}\n")
    .join("")
}

fn MadeUp.listed_locks(self) -> Text {
  @lock_lines("1:", @held_locks) + @lock_lines("1: ->", @awaited_locks)
}

pub fn socket_line(inode: Int, state: Str, queues: Str = "00000000:00000000") -> Text {
  "   0: 0100007F:1F90 0100007F:D431 {state} {queues} 00:00000000 00000000  0  0 {inode} 1 0 100\n"
}

fn MadeUp.tcp_lines(self) -> Text {
  var lines = ""
  for at, tcp in @tcp {
    lines.add(
      socket_line(@tcp_inode(at), tcp.state.code, "{tcp.unsent.hex(8)}:{tcp.unread.hex(8)}")
    )
  }

  lines
}

// Returns each file's path and contents. The tables of locks and sockets list just these
// processes'.
fn proc_files(processes: [MadeUp]) -> List<(Text, Text)> {
  var files = processes.flat_map(process => {
    neighbors = processes.filter(other => other.network == process.network)
    process.files(neighbors.map(other => other.tcp_lines()).join(""))
  })

  files.push(("/proc/locks", processes.map(process => process.listed_locks()).join("")))
  files
}

// Adds these processes to /proc, over any files that are there.
pub fn write_proc(processes: [MadeUp]) {
  for (path, contents) in proc_files(processes) { Fs.write_file(path, contents) }
}

// Makes /proc show just these processes. Only root may read the I/O totals of a first thread that
// has ended.
pub fn replace_proc(processes: [MadeUp], is_root: Bool = true) {
  Fs.files.clear()
  Fs.folders.clear()
  write_proc(processes)
  Fs.denied = processes
    .filter(process => not is_root and (process.has_lost_first_thread or process.state == "Z"))
    .map(process => "/proc/{process.number}/io")
}

// Makes /proc show `after` in place of `before`. It writes nothing whose path starts with
// `lacking`.
pub fn update_proc(before: [MadeUp], after: [MadeUp], lacking: Str?) {
  if before == after { return }
  old_files = Map.of_pairs(proc_files(before))
  new_files = Map.of_pairs(proc_files(after))
  for path, contents in new_files {
    if lacking is some(start) and path.starts_with(start) { continue }
    if before.is_empty() or old_files.get(path) != contents { Fs.write_file(path, contents) }
  }

  for gone in before.filter(was => not after.any(now => now.number == was.number)) {
    io.remove_tree("/proc/{gone.number}")
  }
}

// Linux gives out numbers up to 4,194,304. This is the largest prime among them.
const prime = 4_194_301

// As the stride isn't a multiple of the prime, different numbers stay different, in any order.
pub data Renumbering { offset: u32, stride: u32, started: u32 } where stride % prime != 0

fn Renumbering.of(self, number: Int) -> Int {
  if number == 0 { 0 } else { 1 + (Int(@offset) + number * Int(@stride)) % prime }
}

// Gives each process and thread another number, and each process another start time.
pub fn Renumbering.apply(self, processes: [MadeUp]) -> List<MadeUp> {
  processes.map(process => MadeUp {
    ..process,
    number: @of(process.number),
    parent: @of(process.parent),
    started: Int(@started) * process.number,
    more_threads: process.more_threads.map(thread => Thread {
      ..thread,
      number: @of(thread.number),
    }),
  })
}
