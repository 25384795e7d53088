// These tests end a helper or a thread between any two of the calls that a reading makes.
import system { At, FakeDisk }
import unix { FakeProcess }
import ./fake_proc { MadeUp, Thread, replace_proc }
import ./readings { take_reading }
import ./recording { Recording }
import ./service
import ./symptoms { Measure, Reading }

with Fs, Disk, FileInfo, FileControl = FakeDisk.new(), Process = FakeProcess.new()

// Shows the next of its stages whenever the program has made that many more calls.
type ChangingProc { stages: List<(Int, List<MadeUp>)>, is_root: Bool }

fn ChangingProc.count_call(edit self) {
  while not @stages.is_empty() and @stages[0].0 == 0 { replace_proc(@stages.remove(0).1, @is_root) }

  if not @stages.is_empty() { @stages[0].0 -= 1 }
}

ChangingProc is Fs {
  forward begin, write, list_with_stat, prefetch, mkdir, mkdir_above, rename, remove

  fn read(edit self, at: At, max_bytes: Int) -> Fs.read {
    @count_call()
    Fs.read(at, max_bytes)
  }

  fn list(edit self, at: At) -> Fs.list {
    @count_call()
    Fs.list(at)
  }

  fn stat_path(edit self, at: At) -> Fs.stat_path {
    @count_call()
    Fs.stat_path(at)
  }
}

// What ends: the whole helper, which is collected or isn't, or some thread of a process that stays.
type Ending = helper | ignored_helper | helper_threads | main_threads

// The states that a service goes through as something in it ends.
fn stages_of(ending: Ending) -> List<List<MadeUp>> {
  main = MadeUp { number: 100, more_threads: [Thread { number: 110 }, Thread { number: 111 }] }
  helper = MadeUp {
    number: 101,
    parent: 100,
    network: 1,
    written: 5000,
    more_threads: [Thread { number: 120 }, Thread { number: 121 }],
  }

  var process = if ending == :main_threads { main } else { helper }
  var lives: List<MadeUp> = [process]
  process = MadeUp { ..process, state: "R", has_lost_first_thread: true }
  lives.push(process)
  process.state = "Z"
  for _ in 0..if ending is :helper | :ignored_helper { 2 } else { 1 } {
    process.more_threads[0].is_exiting = true
    lives.push(process)
    process.more_threads.remove(0)
    lives.push(process)
  }

  // The last thread starts another as it ends.
  if ending is :helper_threads | :main_threads {
    process.more_threads[0].number += 1
    lives.push(process)
  }

  stages = lives.map(now => {
    stage: List<MadeUp> = if ending == :main_threads { [now, helper] } else { [main, now] }
    stage
  })

  match ending {
    :helper => stages + [[MadeUp { ..main, written: helper.written, child_faults: 80 }]]
    :ignored_helper => stages + [[main]]
    :helper_threads | :main_threads => stages
  }
}

// The ending begins after `delay` calls, and takes `paces` more for each of its later stages.
fn expect_read_despite(ending: Ending, reading: Reading, delay: Int, paces: [Int], is_root: Bool) {
  stages = stages_of(ending)
  replace_proc(stages[0], is_root)
  running = service.find(100)
  changes = List.filled_by(stages.size - 1, at => {
    (if at == 0 { delay } else { paces[at - 1] }, stages[at + 1])
  })

  var found = Recording {}
  with Fs = ChangingProc { stages: changes, is_root } {
    take_reading(reading, running, 1s, edit found)
  }

  expect found.problems == []
  expect Measure.all.all(measure => found.measurements.has(measure) == (measure.reading == reading))

  // Nothing is written during the reading, and a process that stays has its share in the totals.
  if reading == :traffic { expect found.measurements[:bytes_written] == 0 }
  if reading == :overview and ending is :helper_threads | :main_threads {
    expect found.measurements[:memory] == 4000 and found.measurements[:descriptors] == 6
  }
}

type Calls = Int where 0 <= it <= 12

test "no measure is unread because a helper or a thread ends, wherever in a reading it does" {
  set_time_limit(120s)
  ending = each(Ending.all)
  reading = each(Reading.all)
  pace = each(0, 1, 6)
  for delay in 0..36 {
    expect_read_despite(ending, reading, delay, List.filled(5, pace), is_root: true)
  }
}

test "no measure is unread because a helper or a thread ends in fits and starts, even without root" (
  ending: Ending,
  delay: Calls,
  paces: [Calls; 5],
  is_root: Bool,
) {
  for reading in Reading.all {
    expect_read_despite(ending, reading, 2 * delay, paces.map(pace => Int(pace)), is_root)
  }
}
