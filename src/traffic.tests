import sim
import system { FakeDisk }
import tasks
import unix { FakeProcess }
import ./fake_proc { MadeUp, replace_proc }
import ./sample_lives { Life, service_of }
import ./watching { a_minute, record }

with Fs, Disk, FileInfo, FileControl = FakeDisk.new(), Process = FakeProcess.new()

// Takes a minute's reading of process 70. A second into it, /proc changes from `before` to `after`.
fn traffic_between(before: [MadeUp], after: [MadeUp], is_root: Bool = true) -> Snapshot {
  replace_proc(before, is_root)
  (found, _) = tasks.all(
    () => rates(service.find(70), 60s),
    () => {
      pause(1s)
      replace_proc(after, is_root)
    },
  )

  found
}

// The main process has written that much. A state of none means that its helper isn't there.
fn family(written: Int, helper_state: Str? = none) -> List<MadeUp> {
  var processes: List<MadeUp> = [MadeUp { number: 70, written }]
  if helper_state is some(state) { processes.push(MadeUp { number: 71, parent: 70, state }) }
  processes
}

test "traffic is the rise in the totals, and is unread if they fall" {
  expect traffic_between(family(1000), family(4000))
    == [(:bytes_read, 0), (:bytes_written, 3000), (:io_calls, 0)]
  expect traffic_between(family(1000), family(10)) fails Unreadable { .. }
}

// Each of these zombies had read 500 MB, as had each that was collected.
fn with_zombies(zombies: [Identity], collected: Int) -> List<MadeUp> {
  helpers = zombies.map(id => {
    MadeUp {
      number: id.number,
      started: id.started,
      parent: 70,
      state: "Z",
      bytes_read: 500_000_000,
    }
  })

  [MadeUp { number: 70, bytes_read: 500_000_000 * collected }] + helpers
}

const first_zombie = Identity { number: 71, started: 500 }

test "a dead helper's old reading isn't traffic when it's collected" {
  expect traffic_between(with_zombies([first_zombie], collected: 0), with_zombies([], collected: 1))
    == [(:bytes_read, 0), (:bytes_written, 0), (:io_calls, 0)]
}

test "a zombie whose totals are denied counts as gone, unless its parent then inherits them" {
  sim.set_max_delay(0ms)  // The expected rates are for pauses that end on time.
  expect traffic_between(family(0, "Z"), family(3000, "Z"), is_root: false)
    .has((:bytes_written, 3000))
  expect traffic_between(family(0, "Z"), family(3000), is_root: false) fails Unreadable { .. }

  // The reading waits 520ms more for the new zombie to be collected.
  expect traffic_between(family(0, each("S", none)), family(3000, "Z"), is_root: false)
    .has((:bytes_written, 2974))
}

test "a denied zombie that gives way to another leaves the traffic unread" {
  before = with_zombies([first_zombie], collected: 0)
  after = with_zombies([Identity { number: 72, started: 600 }], collected: 1)
  expect traffic_between(before, after, is_root: false) fails Unreadable {
    reason: "a helper ended, and only root may read its I/O totals",
  }
}

// The numbers 71 and 72 may each be free, or be a zombie that started at one of two times.
fn any_zombies() -> List<Identity> {
  var zombies = List<Identity>()
  for number in [71, 72] {
    if each(false, true) { zombies.push(Identity { number, started: each(500, 600) }) }
  }

  zombies
}

test "the traffic is read just if the very zombies that were denied are still there" {
  earlier = any_zombies()
  later = any_zombies()
  collected = earlier.count(id => not later.has(id))
  before = with_zombies(earlier, collected: 0)
  after = with_zombies(later, collected)
  if collected == 0 {
    expect traffic_between(before, after, is_root: false).has((:bytes_read, 0))
  } else {
    expect traffic_between(before, after, is_root: false) fails Unreadable { .. }
  }
}

test "traffic is what was done during the reading, however helpers come and go" (lives: [Life; 3]) {
  found = record(second => service_of(lives, second)).measurements
  work = sample_lives.work_between(lives, 22, 33)  // The traffic is the last reading.
  expect found.get(:bytes_read) == a_minute(work)
    and found.get(:bytes_written) == a_minute(2 * work)
}

test "a helper that nobody collects adds no traffic that it didn't make, and hides none" (
  lives: [Life; 3],
) {
  found = record(second => service_of(lives, second, ignores_children: true)).measurements
  staying = lives.filter(life => not life.is_collected(33))
  expect found.get(:bytes_read) == a_minute(sample_lives.work_between(staying, 22, 33))
}

test "a helper's old traffic is taken off its heir's, though its parent has gone too" {
  found = record(second => {
    if second > 25 { return [MadeUp { number: 100, written: 700 + 11 * second }] }
    [
      MadeUp { number: 100, written: 11 * second },
      MadeUp { number: 101, parent: 100, written: 300 },
      MadeUp { number: 102, parent: 101, written: 400 },
      MadeUp { number: 103, parent: 101, written: 9000 },  // This one is orphaned.
    ]
  })

  expect found.measurements.get(:bytes_written) == 660
}
