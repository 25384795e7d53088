import ./fake_proc { MadeUp }
import ./overview { measured, sample_count, sample_of, stat }
import ./samples { Sample }
import ./symptoms { Symptom }
import ./watching { Watch, overview_of, record, shown }

test "a helper that's replaced each second keeps starting, and each one's CPU time counts" {
  found = measured(second => sample_of(second, [stat(1), stat(100 + second, ticks: 50)]))
  expect found.get(:helper_starts) == 60 and found.get(:helpers) == 1 and found.get(:cpu) == 50
}

test "a helper that's never seen is noticed by its parent's count, and one that's seen isn't" {
  parent_at = List.filled_by(sample_count, second => Stat { ..stat(1), child_faults: 80 * second })
  unseen = measured(second => sample_of(second, [parent_at[second], stat(2)]))
  expect unseen.get(:brief_helpers) == 60 and unseen.get(:helper_starts) == 0

  seen = measured(second => sample_of(second, [parent_at[second], stat(100 + second)]))
  expect seen.get(:brief_helpers) == 0 and seen.get(:helper_starts) == 60
}

// Its one helper is replaced as soon as it dies.
fn restarting(restarts: Int) -> List<MadeUp> {
  [
    MadeUp { number: 100, child_faults: 80 * restarts },
    MadeUp { number: 1000 + restarts, parent: 100 },
  ]
}

// Its helpers end at once, so /proc never lists them.
fn polling(runs: Int) -> List<MadeUp> { [MadeUp { number: 100, child_faults: 80 * runs }] }

test "a helper that's restarted every second shows, however long the watch" {
  healthy = overview_of(5s, 1s, _ => restarting(0))
  watch = each(5s, 40s, 120s)
  now = overview_of(watch, 1s, restarting)
  expect now[:helper_starts] is 60 | 61
  expect shown(now, healthy, watch) == [:restarting_helpers]
}

test "a helper that keeps dying at once shows, however long the watch" {
  healthy = overview_of(5s, 1s, _ => polling(0))
  watch = each(5s, 40s, 120s)
  now = overview_of(watch, 1s, polling)
  expect now[:brief_helpers] is 60 | 61
  expect shown(now, healthy, watch) == [:brief_helpers]
}

test "an unchanged poller has no symptom, whatever the lengths of the two watches" {
  healthy = overview_of(each(1s, 5s, 40s), 200ms, polling)
  watch = each(1s, 5s, 40s)
  expect shown(overview_of(watch, 200ms, polling), healthy, watch) == []
}

type WatchMs = Int where 1000 <= it <= 60_000
type PeriodMs = Int where 100 <= it <= 4000

test "restarts are counted as a 5s recording would count them, however long the watch" (
  watch_ms: WatchMs,
  period_ms: PeriodMs,
  is_seen: Bool,
) {
  found = overview_of(1ms * watch_ms, 1ms * period_ms, restarts => {
    if is_seen { restarting(restarts) } else { polling(restarts) }
  })

  expect is_seen or found[:helper_starts] == 0

  // A 5s recording counts every 455ms. One restart may fall on either side of the watch's end, the
  // last 455ms may not fit, and each of the two rates is rounded.
  rate = F64(found[:helper_starts] + found[:brief_helpers])
  expected = 60_000.0 / F64(max(period_ms, 455))
  expect (rate - expected).abs() <= 60_000.0 / F64(watch_ms - 455) + 1.0
}

test "a helper that's missed because it starts while /proc is being listed counts as a brief one" {
  (watch, period, starts, brief) = each((28_656ms, 223ms, 130, 2), (46_410ms, 101ms, 129, 1))
  found = overview_of(watch, period, restarting)
  expect found[:helper_starts] == starts and found[:brief_helpers] == brief
}

test "a fast poller has the rate that old 5s recordings have, however long the watch" {
  expect overview_of(each(1s, 1300ms, 5s, 5400ms, 7s, 40s), 200ms, polling)[:brief_helpers] == 132
}

test "a service that's slow to read has its restarts counted at one pace, however long the watch" {
  // A sample then takes half a second, as one of a huge service might. In a longer watch, a count
  // may have to wait for a sample to finish.
  expect overview_of(5s, 200ms, polling, read_time: 100ms)[:brief_helpers] == 63
  expect overview_of(each(7s, 40s), 200ms, polling, read_time: 100ms)[:brief_helpers] is 56..=63
}

test "a crash loop that's too slow to read is unread, with a reason, and not absent" {
  // A sample then takes 3s, as one of 5,000 helpers does on an overloaded machine.
  found =
    record(polling, Watch { readings: [:overview], length: 5s, period: 100ms, read_time: 600ms })
  expect not found.measurements.has(:brief_helpers) and not found.measurements.has(:helper_starts)
  expect found.problems.any(problem => problem.contains("restarts"))
  expect found.measurements.has(:helpers)
}

type GapMs = Int where 400 <= it <= 6000

// A helper ends between each two counts, and `are_seen` says which counts catch the next one alive.
fn expect_loop_shown_or_unread(gap: Duration, are_seen: [Bool]) {
  samples = List.filled_by(sample_count, at => {
    var family: List<Stat> = [Stat { ..stat(1), child_faults: 80 * at }]
    if are_seen[at] { family.push(stat(100 + at)) }
    Sample { ..sample_of(at, family), time: gap * at }
  })

  now = measured(at => samples[at])
  healthy = measured(second => sample_of(second, [stat(1)]))
  findings = symptoms.find(now, [healthy], 5s)
  signs = [Symptom.restarting_helpers, :brief_helpers].map(kind => symptoms.sign(findings, kind))
  expect signs.has(:present) or (gap > 1s and signs == [:unread, :unread])
}

test "a fast crash loop shows or is unread, however seldom it's counted" (
  gap_ms: GapMs,
  are_seen: [Bool; 12],
) {
  expect_loop_shown_or_unread(1ms * gap_ms, are_seen)
}

test "a fast crash loop that's split evenly between the two kinds of restart shows or is unread" {
  are_seen = List.filled_by(sample_count, at => at < 6)
  for gap_ms in 400..=6000 by 10 { expect_loop_shown_or_unread(1ms * gap_ms, are_seen) }
}
