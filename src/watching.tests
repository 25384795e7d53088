// Takes readings of a made-up service while its /proc changes, for the tests of other modules.
import sim
import system { At, FakeDisk }
import tasks
import unix { FakeProcess }
import ./fake_proc { MadeUp, update_proc }
import ./procfs { Unreadable }
import ./readings { take_reading }
import ./recording { Recording }
import ./service
import ./symptoms { Amount, Measurements, Reading, Symptom }

type SlowProc { read_time: Duration }

SlowProc is Fs {
  forward begin, write, list, list_with_stat, stat_path, prefetch
  forward mkdir, mkdir_above, rename, remove

  fn read(self, at: At, max_bytes: Int) -> Fs.read {
    _ = tasks.sleep(@read_time)
    Fs.read(at, max_bytes)
  }
}

// With this, the overview takes one sample a second, and all the readings take 33 seconds.
pub const usual_length = 11s

pub data Watch {
  readings: List<Reading> = Reading.all,
  length: Duration = usual_length,
  period: Duration = 1s,      // how often /proc changes
  read_time: Duration = 0ms,  // how long it takes to read each file
  lacking: Text? = none,      // /proc has nothing whose path starts with this
  denied: List<Text> = [],    // these paths can't be read
}

// `after` lists the processes after that many changes, the main one first. The first change comes
// after half a period, so that by default each is halfway between two samples.
pub fn record(after: fn(Int) -> List<MadeUp>, watch: Watch = Watch {}) -> Recording {
  sim.set_max_delay(0ms)  // The expected rates are for pauses that end on time.
  with Fs, Disk, FileInfo, FileControl = FakeDisk.new(), Process = FakeProcess.new() {
    Fs.denied = watch.denied
    Process.own_pid = 5_000_000  // No process of the service can have this program's number.
    read_while_changing(after, watch)
  }
}

fn read_while_changing(after: fn(Int) -> List<MadeUp>, watch: Watch) -> Recording {
  update_proc([], after(0), watch.lacking)
  main_number = after(0)[0].number
  var found = Recording {}
  (failure, _) = tasks.race(
    () => with Fs = SlowProc { read_time: watch.read_time } {
      take_readings(main_number, watch, edit found)
    },
    () => {
      var changes = 0
      while tasks.sleep(if changes == 0 { watch.period / 2 } else { watch.period }) is :woke {
        update_proc(after(changes), after(changes + 1), watch.lacking) catch e {
          if not tasks.is_canceled() { panic("{e}") }
        }

        changes += 1
      }
    },
  )

  if failure is some(unreadable) { fail unreadable }
  found
}

// Returns any failure, since a side of a race can't fail.
fn take_readings(main_number: Int, watch: Watch, edit into: Recording) -> Unreadable? {
  running = service.find(main_number) catch failure { return failure }
  for reading in watch.readings {
    take_reading(reading, running, watch.length, edit into) catch failure { return failure }
  }

  none
}

pub fn overview_of(
  length: Duration,
  period: Duration,
  after: fn(Int) -> List<MadeUp>,
  read_time: Duration = 0ms,
) -> Measurements {
  record(after, Watch { readings: [:overview], length, period, read_time }).measurements
}

// The symptoms that a check of that length finds.
pub fn shown(now: Measurements, healthy: Measurements, length: Duration) -> List<Symptom> {
  findings = symptoms.find(now, [healthy], length)
  Symptom.all.filter(symptom => findings.get(symptom)?.is_present == true)
}

// The rate of an amount that took one reading's 11 seconds, to the nearest whole number.
pub fn a_minute(amount: Int) -> Amount { Amount((120 * amount + 11) / 22) }
