// Writes the files that /proc would have for made-up processes.

pub data MadeUp {
  number: Int,
  parent: Int = 0,
  started: Int = 500,
  state: Text = "S",
  ticks: Int = 0,
  descriptors: Int = 3,     // these are files
  sockets: List<Int> = [],  // their inodes
  memory: Int = 2000,
  waits_in: Text = "do_poll",
  written: Int = 0,
}

fn MadeUp.stat(self) -> Text {
  "{@number} (fake) {@state} {@parent} 1 1 0 -1 4194304 0 0 0 0 {@ticks} 0 0 0 20 0 1 0 {@started} 0\n"
}

// Returns each file's path and contents.
pub fn MadeUp.files(self) -> List<(Text, Text)> {
  var files: List<(Text, Text)> = [
    ("stat", @stat()),
    ("task/{@number}/stat", @stat()),
    ("status", "Name:\tfake\nVmRSS:\t{@memory} kB\n"),
    ("limits", "Max open files            1024                 4096                 files\n"),
    ("mountinfo", "28 1 254:0 / / rw - ext4 /dev/vda rw\n"),
    ("task/{@number}/wchan", @waits_in),
    ("maps", "1000-2000 r-xp 00000000 fe:00 11   /usr/bin/fake\n"),
    ("io", "rchar: 0\nwchar: {@written}\nsyscr: 0\nsyscw: 0\n"),
    ("net/tcp", "headings\n"),
    ("net/udp", "headings\n"),
  ]

  for number, (mount, inode) in List.filled(@descriptors, (28, 1))
      + @sockets.map(inode => (9, inode)) {
    files.push(("fd/{number}", ""))
    files.push(("fdinfo/{number}", "pos:\t0\nflags:\t02\nmnt_id:\t{mount}\nino:\t{inode}\n"))
  }

  files.map(((name, contents)) => ("/proc/{@number}/{name}", contents))
}

pub fn machine_files() -> List<(Text, Text)> { [("/proc/locks", "")] }

pub fn socket_line(inode: Int, state: Str, queues: Str = "00000000:00000000") -> Text {
  "   0: 0100007F:1F90 0100007F:D431 {state} {queues} 00:00000000 00000000  0  0 {inode} 1 0 100\n"
}
