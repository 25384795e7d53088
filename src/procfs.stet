// Reads and parses the files in /proc, as proc(5) describes them.
import io

// Says why something couldn't be measured.
pub data Unreadable { reason: Text }

pub fn garbled(what: Str) -> Unreadable {
  Unreadable { reason: "/proc gave {what} in an unknown form" }
}

// Processes choose their own names, and those of their files, so these needn't be UTF-8.
pub fn read(path: Path) -> Text {
  contents = io.read(path) catch e { fail Unreadable { reason: e.unquoted() } }
  contents.utf8_lossy()
}

pub fn read_if_present(path: Path) -> Text? {
  contents = io.read(path) catch e {
    if e.reason is :missing { return none }
    fail Unreadable { reason: e.unquoted() }
  }

  contents.utf8_lossy()
}

pub fn inode(path: Path) -> Int {
  found = io.stat(path) catch e { fail Unreadable { reason: e.unquoted() } }
  found?.inode else fail Unreadable { reason: io.error(path, :missing).unquoted() }
}

// Returns the names in a folder that are numbers, as for processes, threads and descriptors.
pub fn list_numbers(folder: Path) -> List<Int> {
  names = io.list_names(folder) catch e { fail Unreadable { reason: e.unquoted() } }
  names.filter_map(name => name.to_int())
}

// Linux reuses numbers, so it takes the start time too to recognize a process or a thread.
pub data Identity { number: Int, started: Size }

pub type State = running | sleeping | stuck | stopped | dead

// Linux reports CPU time in these, whatever the rate of its own timer.
pub const ticks_per_second = 100

const exiting_flag = 0x4  // PF_EXITING

// The stat file of a process or a thread.
pub data Stat {
  id: Identity,
  parent: Int,
  state: State,
  is_exiting: Bool,
  user_ticks: Size,
  kernel_ticks: Size,
  threads: Size,

  // These are the totals of all the children that it has collected.
  child_faults: Size = 0,
  child_user_ticks: Size = 0,
  child_kernel_ticks: Size = 0,

  // The stat file's own wchan is just a flag. It's set if the thread sleeps, and we may see where.
  shows_wait: Bool = false,
}

pub fn Stat.ticks(self) -> Int { @user_ticks + @kernel_ticks }
pub fn Stat.child_ticks(self) -> Int { @child_user_ticks + @child_kernel_ticks }

// This is about one thread, which for a process's stat is its first. A thread stops work as it
// begins to exit, some time before it's dead.
pub fn Stat.is_at_work(self) -> Bool { @state != :dead and not @is_exiting }

// This is about a whole process, which lives on after its first thread as long as it has others.
pub fn Stat.has_ended(self) -> Bool { not @is_at_work() and @threads <= 1 }

table state_of(letter: Str) -> State? {
  "R"               => :running
  "S" or "I" or "P" => :sleeping
  "D"               => :stuck
  "T" or "t"        => :stopped
  "Z" or "X"        => :dead
  else              => none
}

fn to_size(word: Str?) -> Size? { Size.of(try (try word).to_int()) }

fn try_parse_stat(text: Str) -> Stat? {
  // The name is in parentheses, and may hold spaces, line breaks and more parentheses.
  (before, after) = text.cut_last(')')
  fields = (try after).words().list()
  if fields.size < 20 { return none }
  Stat {
    id: Identity { number: try before.cut(' ').0.to_int(), started: try to_size(fields[19]) },
    state: try state_of(fields[0]),
    parent: try fields[1].to_int(),
    is_exiting: ((try fields[6].to_int()) & exiting_flag) != 0,
    user_ticks: try to_size(fields[11]),
    kernel_ticks: try to_size(fields[12]),
    threads: try to_size(fields[17]),
    child_faults: try to_size(fields[8]),
    child_user_ticks: try to_size(fields[13]),
    child_kernel_ticks: try to_size(fields[14]),
    shows_wait: fields.get(32) is some(flag) and flag != "0",
  }
}

pub fn parse_stat(text: Str) -> Stat { try_parse_stat(text) else fail garbled("a stat file") }

// Returns none if the process or thread has gone. If it's there but can't be read, that's a
// failure, since leaving it out would look like a missing helper.
pub fn read_stat(folder: Path) -> Stat? {
  text = read("{folder}/stat") catch failure {
    is_there = io.exists(folder) catch _ { fail failure }
    if is_there { fail failure }
    return none
  }

  parse_stat(text)
}

// Returns a process's threads, including those that are exiting but aren't zombies yet.
pub fn read_threads(process: Path) -> List<Stat> {
  list_numbers("{process}/task")
    .filter_map(number => read_stat("{process}/task/{number}"))
    .filter(thread => thread.state != :dead)
}

// Returns the number that follows a label at the start of a line, as in "VmRSS:  1696 kB".
pub fn labeled_number(text: Str, label: Str) -> Size {
  rest = text.lines().filter_map(line => line.strip_prefix(label)).first()
    else fail Unreadable { reason: "/proc doesn't give {label.trim_suffix(":")}" }
  to_size(rest.words().first()) else fail garbled(label.trim_suffix(":"))
}
