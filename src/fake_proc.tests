// Writes the files that /proc would have for made-up processes.

pub data MadeUp {
  number: Int,
  parent: Int = 0,
  started: Int = 500,
  state: Text = "S",
  ticks: Int = 0,
  descriptors: Int = 3,
  memory: Int = 2000,
}

fn MadeUp.stat(self) -> Text {
  "{@number} (fake) {@state} {@parent} 1 1 0 -1 4194304 0 0 0 0 {@ticks} 0 0 0 20 0 1 0 {@started} 0\n"
}

// Returns each file's path and contents.
pub fn MadeUp.files(self) -> List<(Text, Text)> {
  var files: List<(Text, Text)> = [
    ("stat", @stat()),
    ("task/{@number}/stat", @stat()),
    ("status", "Name:\tfake\nVmRSS:\t{@memory} kB\n"),
    ("limits", "Max open files            1024                 4096                 files\n"),
  ]

  for descriptor in 0..@descriptors { files.push(("fd/{descriptor}", "")) }
  files.map(((name, contents)) => ("/proc/{@number}/{name}", contents))
}
