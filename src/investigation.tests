import system { FakeDisk }
import unix { FakeProcess }
import ./fake_proc { MadeUp, Tcp, write_proc }
import ./sample_findings { history_of, showing }

with Fs, Disk, FileInfo, FileControl = FakeDisk.new(), Process = FakeProcess.new()

// Each of these takes another reading to see.
table Trouble | symptom: Symptom {
  stopped     | :main_stopped
  locked      | :awaiting_lock
  jammed      | :full_pipe
  replaced    | :deleted_code
  swamped     | :backlog
}

fn start(number: Int, troubles: [Trouble]) -> Service {
  var helper = MadeUp { number: number + 1, parent: number }, main = MadeUp { number }
  for trouble in troubles {
    match trouble {
      :stopped => main.state = "T"
      :locked => helper.awaited_locks = 1
      :jammed => helper.waits_in = "pipe_write"
      :replaced => helper.deleted_mappings = 1
      :swamped => helper.tcp = [Tcp { state: :listening, unread: 6 }]
    }
  }

  write_proc([main, helper])
  service.find(number)
}

test "if each symptom has been seen before, a check finds the matches that --full does" (
  drawn: List<Trouble>,
  solved: List<List<Trouble>>,
) {
  well = start(100, [])
  var healthy = Recording {}
  for reading in Reading.all { take_reading(reading, well, 5s, edit healthy) }

  troubled = start(200, drawn.filter(trouble => solved.any(troubles => troubles.has(trouble))))
  past = history_of(solved.map(troubles => ("fault", showing(troubles.map(one => one.symptom)))))
  quick = investigate(troubled, 5s, false, [healthy.measurements], past)
  full = investigate(troubled, 5s, true, [healthy.measurements], past)
  expect quick.close == full.close
}
