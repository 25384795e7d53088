import io
import system { FakeDisk }
import unix { FakeProcess }
import ./fake_proc { MadeUp, Thread, proc_files }

with Fs, Disk, FileInfo, FileControl = FakeDisk.new(), Process = FakeProcess.new()

fn start(processes: [MadeUp]) {
  for (path, contents) in proc_files(processes) { Fs.write_file(path, contents) }
}

fn numbers(service: Service) -> List<Int> { service.processes().map(stat => stat.id.number) }

fn memory(folder: Path) -> Int {
  procfs.labeled_number(procfs.read("{folder}/status"), "VmRSS:")
}

test "a service is a process and its descendants, apart from this program" {
  start([
    MadeUp { number: 10 },
    MadeUp { number: 70, parent: 10 },
    MadeUp { number: 30, parent: 70 },
    MadeUp { number: 20, parent: 30 },
    MadeUp { number: 80, parent: 10 },
    MadeUp { number: Process.pid(), parent: 70 },
  ])

  expect numbers(find(70)) == [70, 30, 20]
  expect find(71) fails Unreadable { reason: "no process 71 is running" }
}

test "a process that takes over the number isn't the service" {
  start([MadeUp { number: 70 }])
  service = find(70)
  start([MadeUp { number: 70, started: 900 }])
  expect service.processes() fails Unreadable { reason: "the main process has ended" }
}

test "a helper that ends while it's read is left out" {
  start([MadeUp { number: 70 }, MadeUp { number: 71, parent: 70 }])
  processes = find(70).processes()
  start([MadeUp { number: 71, parent: 70, state: "Z" }])
  Fs.write_file("/proc/71/status", "Name:\tfake\n")
  expect read_each(processes, memory) == [2000]
}

test "a threaded helper that ends while it's read is left out, before its last thread has gone" {
  helper = MadeUp { number: 71, parent: 70, more_threads: [Thread { number: 72 }] }
  start([MadeUp { number: 70 }, helper])
  processes = find(70).processes()
  exiting: List<Thread> = [Thread { number: 72, state: "R", is_exiting: true }]
  start([
    MadeUp { ..helper, state: each("R", "Z"), has_lost_first_thread: true, more_threads: exiting },
  ])
  expect read_each(processes, memory) == [2000]
  expect read_each(find(70).processes(), memory) == [2000]
}

test "a helper that vanishes while it's read is left out, even if its number is reused" {
  start([MadeUp { number: 70 }, MadeUp { number: 71, parent: 70 }])
  processes = find(70).processes()
  io.remove_tree("/proc/71")
  expect read_each(processes, memory) == [2000]

  start([MadeUp { number: 71, started: 900 }])
  Fs.denied = ["/proc/71/status"]
  expect read_each(processes, memory) == [2000]
}

test "a main process that vanishes while it's read spoils the total" {
  start([MadeUp { number: 70 }, MadeUp { number: 71, parent: 70 }])
  processes = find(70).processes()
  io.remove_tree("/proc/70")
  expect read_each(processes, memory) fails Unreadable { .. }
}

test "a helper that can't be read spoils the total" {
  start([MadeUp { number: 70 }, MadeUp { number: 71, parent: 70 }])
  Fs.denied = ["/proc/71/status"]
  expect read_each(find(70).processes(), memory) fails Unreadable { .. }
  Fs.denied = ["/proc/71/stat"]
  expect find(70).processes() fails Unreadable { .. }
}
