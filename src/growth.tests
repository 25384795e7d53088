import server/scenarios { run_command, start_command, wait }
import ./descriptor_use { DescriptorUse }
import ./fake_proc { MadeUp, Thread }
import ./main { expect_last_shown, start_service, with_tool }
import ./overview { measured, sample_count, sample_of, stat }
import ./procfs { Stat }
import ./sample_casebooks { saved_incident }
import ./symptoms { Amount, Measure, Measurements, Symptom }
import ./watching { overview_of, shown }

fn descriptor_growth(open_at: fn(Int) -> Int?) -> Int? {
  measured(second => sample_of(second, [stat(1)], open_at(second))).get(:descriptor_growth)
}

test "a leak is growth, even under a sawtooth, but a step or a sawtooth alone isn't" {
  expect descriptor_growth(second => 10 + 2 * second) == 120
  expect descriptor_growth(second => 10 + 2 * second + second % 2 * 50) == 120
  expect descriptor_growth(second => if second < 6 { 10 } else { 90 }) == 0
  expect descriptor_growth(second => 10 + second % 3 * 50) == 0
  expect descriptor_growth(second => 90 - second) == 0
}

test "noise whose low points happen to rise isn't growth" {
  noise = [30, 10, 35, 22, 31, 12, 20, 28, 15, 33, 19, 27]
  expect descriptor_growth(second => noise[second]) == 0
}

test "a gap in the samples leaves the measure unread" {
  expect descriptor_growth(second => if second == 5 { none } else { 10 }) is none
}

// Samples a service that leaks a descriptor in each `period`, the first of them after `delay`.
fn is_leak_shown(watch: Duration, period: Duration, delay: Duration) -> Bool {
  now = measured(at => {
    time = watch * at / (sample_count - 1)
    Sample { ..sample_of(at, [stat(1)], 3 + (time + period - delay) / period), time }
  })

  healthy: Measurements = Map.of_pairs([(Measure.descriptor_growth, Amount(0))])
  symptoms.sign(symptoms.find(now, [healthy], watch), :rising_descriptors) == :present
}

test "a steady leak shows in every watch that's long enough for a step in each third" {
  // These leak from 600 down to 2.3 a minute. README.md says what can happen to a slower one.
  period = each(100ms, 1s, 4s, 11s, 20s, 26s)
  for seconds in (3 * period).seconds() + 1..=240 {
    for quarter in 1..=4 {
      expect is_leak_shown(1s * seconds, period, period * quarter / 4)
    }
  }

  expect is_leak_shown(10m, period, period) and is_leak_shown(24h, period, period)
}

test "a leak of 1 a minute shows in no watch" {
  delay = each(1s, 15s, 30s, 45s, 60s)
  for seconds in 1..=600 { expect not is_leak_shown(1s * seconds, 60s, delay) }
}

// Once a minute, a helper holds 20 MB for 4 seconds. The main process leaks `leak` KiB a second.
fn with_short_job(second: Int, leak: Int) -> List<MadeUp> {
  var all: List<MadeUp> = [MadeUp { number: 100, memory: 9000 + leak * second }]
  if second % 60 < 4 {
    all.push(MadeUp { number: 200 + second / 60, parent: 100, memory: 20_000 })
  }

  all
}

test "a short job neither hides a leak from a long watch nor looks like one" {
  healthy = overview_of(60s, 1s, second => with_short_job(second, leak: 0))
  leak = each(0, 342)
  for began in 0..60 by 5 {
    now = overview_of(60s, 1s, second => with_short_job(began + second, leak))
    expect shown(now, healthy, 60s).has(:rising_memory) == (leak > 0)
  }
}

// A process that holds that many units, each of a descriptor, a thread and 1,000 KiB.
fn holding(number: Int, units: Int) -> MadeUp {
  MadeUp {
    number,
    parent: if number == 100 { 0 } else { 100 },
    descriptors: units,
    memory: 1000 * units,
    more_threads: List.filled_by(units - 1, at => Thread { number: 1000 * number + at }),
  }
}

// Watches for 11s, and returns the growth in units a minute, on which all three kinds have to
// agree.
fn growth_in_units(at_second: fn(Int) -> List<MadeUp>) -> Int {
  found = overview_of(11s, 1s, at_second)
  expect found[:thread_growth] == found[:descriptor_growth]
  expect found[:memory_growth].mul_div(1, 1000, :half_even) == found[:descriptor_growth]
  found[:descriptor_growth]
}

type Second = Int where 0 <= it <= 11
type Units = Int where 1 <= it <= 12

// A helper that's there for those samples, but never for all twelve. It may grow by a unit a
// second.
data Job { from: Second, to: Second, units: Units, is_growing: Bool } where to - from < 11

fn running_jobs(jobs: [Job], second: Int) -> List<MadeUp> {
  var running = List<MadeUp>()
  for at, job in jobs {
    if job.from <= second <= job.to {
      running.push(holding(200 + at, job.units + if job.is_growing { second } else { 0 }))
    }
  }

  running
}

type Leaker = nobody | main | lasting_helper

test "helpers that come and go neither hide a leak in a process that lasts nor look like one" (
  leaker: Leaker,
  jobs: [Job; 3],
) {
  growth = growth_in_units(second => {
    main = holding(100, 1 + if leaker == :main { second } else { 0 })
    helper = holding(101, 1 + if leaker == :lasting_helper { second } else { 0 })
    [main, helper] + running_jobs(jobs, second)
  })

  // Two or more that come and stay may be piling up, which is growth too.
  leak = if leaker == :nobody { 0 } else { 60 }
  may_pile_up = jobs.count(job => job.from > 0 and job.to == 11) >= 2
  expect growth == leak or (may_pile_up and growth > leak)
}

test "a helper that's ending in the last sample doesn't hide a leak in one that lasts" {
  (main, leaking, ending) = (stat(1), stat(2), stat(3))
  found = measured(second => {
    is_last = second == sample_count - 1
    open: Shares =
      Map.of_pairs([(main.id, 3), (leaking.id, second), (ending.id, if is_last { 0 } else { 50 })])
    living: List<Stat> = if is_last { [main, leaking] } else { [main, leaking, ending] }
    Sample {
      ..sample_of(second, living),
      processes: [main, leaking, ending],
      descriptors: DescriptorUse { open, percent_used: 1 },
    }
  })

  expect found.get(:descriptor_growth) == 60
}

test "helpers that pile up are growth, whenever a short job runs beside them" {
  from = each(0..12)
  job = Job { from, to: min(from + each(0, 2), 11), units: 12, is_growing: false }

  // They add 60 a minute. The job can cover three samples at the start of the first or last third.
  expect growth_in_units(second => {
    pile = List.filled_by(second, at => holding(300 + at, 1))
    [holding(100, 1)] + pile + running_jobs([job], second)
  }) is 38..=82
}

test "helpers that pile up are growth though each soon ends, or among a crowd of small jobs" {
  expect growth_in_units(second => {
    [holding(100, 1)] + List.filled_by(second, at => holding(300 + 20 * second + at, 1))
  }) == 60

  expect growth_in_units(second => {
    crowd = List.filled_by(second % 2 * 5, at => holding(400 + 10 * second + at, 1))
    [holding(100, 1)] + List.filled_by(second / 4, at => holding(300 + at, 8)) + crowd
  }) == 120
}

test "helpers that only replace others aren't growth" {
  pool = each(1, 4, 12, 20)
  expect growth_in_units(second => {
    [holding(100, 1)] + List.filled_by(pool, at => holding(300 + second + at, 2))
  }) == 0
}

fn memory_growth(memory_at: fn(Int) -> List<Int>) -> Int {
  overview_of(11s, 1s, second => {
    sizes = memory_at(second)
    List.filled_by(sizes.size, at => MadeUp { ..holding(100 + at, 1), memory: sizes[at] })
  })[:memory_growth]
}

test "a job that outlasts the watch doesn't hide a leak in the main process" {
  expect memory_growth(second => [2000 + 100 * second, 50_000 - 4000 * second]) == 6000
}

test "lasting helpers that fill and empty their buffers in turn aren't growth" {
  expect memory_growth(second => {
    [2000] + List.filled_by(20, at => 2000 + 1000 * ((second + at) % 20))
  }) == 0
}

// Runs a command that watches process 200, which changes once in each `period` of the overview.
fn watch_leak(command: Str, length: Duration, period: Duration, after: fn(Int) -> MadeUp) -> Text {
  start_service(after(0))
  watching = start_command("{command} relay 200 --for {length}")
  for changes in 1..=length / period + 1 {
    wait(if changes == 1 { period / 2 } else { period })
    start_service(after(changes))
  }

  _ = watching.wait_for_exit(4 * length)
  watching.stdout()
}

fn with_descriptors(more: Int) -> MadeUp { MadeUp { number: 200, descriptors: 3 + more } }

test "a longer watch finds a slower leak of descriptors, down to 2 a minute" with scenarios {
  (length, a_minute, is_rising) = each(
    (5s, 15, false),
    (60s, 15, true),
    (600s, 2, true),
    (60s, 1, false),
    (180s, 1, false),
    (600s, 1, false),
  )

  with_tool(() => {
    expect run_command("healthy relay 100").exit_code == 0
    shown = watch_leak("check", length, 60s / a_minute, with_descriptors)
    expect shown.contains("Saved as #2") and shown.contains("rising descriptors") == is_rising
  })
}

test "a leak of 6 MB a minute shows in a minute's watch" with scenarios {
  with_tool(() => {
    expect run_command("healthy relay 100").exit_code == 0
    expect watch_leak("check", 60s, 1s, second => MadeUp {
      number: 200,
      memory: 2000 + 100 * second,
    }).contains("rising memory")
  })
}

test "a single step isn't a leak, even in a long watch" with scenarios {
  with_tool(() => {
    expect run_command("healthy relay 100").exit_code == 0
    shown = watch_leak("check", 60s, 60s, steps => with_descriptors(100 * min(steps, 1)))
    expect shown.contains("many descriptors") and not shown.contains("rising")
  })
}

test "growth that's under double the healthy growth isn't a leak, even in a long watch"
    with scenarios {
  with_tool(() => {
    expect watch_leak("healthy", 60s, 6s, with_descriptors).starts_with("Saved as #1")
    shown = watch_leak("check", 60s, 4s, with_descriptors)
    expect shown.contains("Saved as #2") and not shown.contains("rising")
  })
}

test "a slow leak that's recorded as healthy is pointed out" with scenarios {
  with_tool(() => {
    expect run_command("healthy relay 100").exit_code == 0
    shown = watch_leak("healthy", 60s, 4s, with_descriptors)
    expect shown.contains("now count as healthy:\n  rising descriptors")
  })
}

test "a saved slow leak stays as it was judged" with scenarios {
  as_absent = """
      none in what was read

    This incident is new: no past case is close enough.

    """
  as_present = """
      rising descriptors  15 a minute  (healthy: 0)

    Seen before: #1 file leak

    #1 file leak (relay, 2026-11-03): 100% similar
      Both have:    rising descriptors
      Repair notes of 2026-11-03:
        Restart the exporter.

    """
  (is_present, ending) = each((false, as_absent), (true, as_present))
  taken: List<Symptom> = [:rising_descriptors]
  incidents = [
    saved_incident(taken, taken, ("file leak", "Restart the exporter."), value: 300),
    saved_incident(taken, taken.filter(_ => is_present), value: 15),
  ]

  expect_last_shown(incidents, "#2, an incident of relay at 2026-11-03T02:15:00.000Z:\n{ending}")
}
