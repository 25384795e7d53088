import system { FakeDisk }
import unix { FakeProcess }
import ./fake_proc { MadeUp, write_proc }

with Fs, Disk, FileInfo, FileControl = FakeDisk.new(), Process = FakeProcess.new()

fn numbers(service: Service) -> List<Int> { service.processes().map(stat => stat.id.number) }

test "a service is a process and its descendants, apart from this program" {
  write_proc([
    MadeUp { number: 10 },
    MadeUp { number: 70, parent: 10 },
    MadeUp { number: 30, parent: 70 },
    MadeUp { number: 20, parent: 30 },
    MadeUp { number: 80, parent: 10 },
    MadeUp { number: Process.pid(), parent: 70 },
  ])

  expect numbers(find(70)) == [70, 30, 20]
  expect find(71) fails Unreadable { reason: "no process 71 is running" }
}

test "a process that takes over the number isn't the service" {
  write_proc([MadeUp { number: 70 }])
  service = find(70)
  write_proc([MadeUp { number: 70, started: 900 }])
  expect service.processes() fails Unreadable { reason: "the main process has ended" }
}
