import io
import system { FakeDisk }
import unix { FakeProcess }
import ./fake_proc { MadeUp, Thread, write_proc }
import ./service { find }

with Fs, Disk, FileInfo, FileControl = FakeDisk.new(), Process = FakeProcess.new()

fn memory(folder: Path) -> Int {
  procfs.labeled_number(procfs.read("{folder}/status"), "VmRSS:")
}

test "a helper that ends while it's read is left out" {
  write_proc([MadeUp { number: 70 }, MadeUp { number: 71, parent: 70 }])
  processes = find(70).processes()
  write_proc([MadeUp { number: 71, parent: 70, state: "Z" }])
  Fs.write_file("/proc/71/status", "Name:\tfake\n")
  expect read_each(processes, memory) == [2000]
}

test "a threaded helper that ends while it's read is left out, before its last thread has gone" {
  helper = MadeUp { number: 71, parent: 70, more_threads: [Thread { number: 72 }] }
  write_proc([MadeUp { number: 70 }, helper])
  processes = find(70).processes()
  exiting: List<Thread> = [Thread { number: 72, state: "R", is_exiting: true }]
  write_proc([
    MadeUp { ..helper, state: each("R", "Z"), has_lost_first_thread: true, more_threads: exiting },
  ])
  expect read_each(processes, memory) == [2000]
  expect read_each(find(70).processes(), memory) == [2000]
}

test "a helper that vanishes while it's read is left out, even if its number is reused" {
  write_proc([MadeUp { number: 70 }, MadeUp { number: 71, parent: 70 }])
  processes = find(70).processes()
  io.remove_tree("/proc/71")
  expect read_each(processes, memory) == [2000]

  write_proc([MadeUp { number: 71, started: 900 }])
  Fs.denied = ["/proc/71/status"]
  expect read_each(processes, memory) == [2000]
}

test "a main process that vanishes while it's read spoils the total" {
  write_proc([MadeUp { number: 70 }, MadeUp { number: 71, parent: 70 }])
  processes = find(70).processes()
  io.remove_tree("/proc/70")
  expect read_each(processes, memory) fails Unreadable { .. }
}

test "a helper that can't be read spoils the total" {
  write_proc([MadeUp { number: 70 }, MadeUp { number: 71, parent: 70 }])
  Fs.denied = ["/proc/71/status"]
  expect read_each(find(70).processes(), memory) fails Unreadable { .. }
  Fs.denied = ["/proc/71/stat"]
  expect find(70).processes() fails Unreadable { .. }
}

// Process 70, whose first thread has ended. Those numbered below `at_work` are exiting.
fn handed_to(at_work: Int) -> MadeUp {
  more_threads =
    [at_work - 1, at_work].map(number => Thread { number, is_exiting: number < at_work })

  MadeUp { number: 70, state: "Z", has_lost_first_thread: true, more_threads, mappings: 5 }
}

test "a read that succeeds through an exiting thread is made again through another" {
  write_proc([handed_to(101)])
  processes = find(70).processes()

  // Its maps are then empty, and reading them doesn't fail.
  expect read_each(processes, folder => {
    write_proc([handed_to(102)])
    procfs.read("{folder}/maps").lines().size
  }) == [5]
}

// Each of the first `endings` reads finds that its thread has just handed its work to a new one.
fn memory_despite(endings: Int, process: MadeUp) -> List<Int> {
  write_proc([process])
  var ended = 0
  read_each(find(70).processes(), folder => {
    if ended < endings {
      ended += 1
      io.remove_tree("/proc/70/task") catch _ { panic("the fake disk has no faults") }
      write_proc([handed_to(101 + ended)])
    }

    memory(folder)
  })
}

test "a process is unread once 100 threads in a row have ended before they could be read" {
  process = each(MadeUp { number: 70 }, handed_to(101))
  if each(false, true) {
    expect memory_despite(99, process) == [2000]
  } else {
    expect memory_despite(100, process) fails Unreadable {
      reason: "a process kept replacing all of its threads",
    }
  }
}
