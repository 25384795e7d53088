// Counts how often a service's helpers start and end, at one pace however long it's watched.
import ./procfs { Identity, Stat }
import ./recording { Recording, per_minute }

// Several restarts between two counts look like one, so the rates depend on this pause. It's the
// one between a 5s recording's samples, and saved recordings are only comparable while it stays so.
const restart_pause = 5s / 11

// This allows 48 counts a minute. With many fewer, a crash loop that's split between the two kinds
// of restart couldn't pass the margin of either.
const slowest_restart_pace = 1250ms

// Running totals, since a long watch has too many counts to keep each one's processes. Times are
// from the start of the watch.
pub type Restarts {
  pub readonly next_due: Duration = 0s,
  latest: (Duration, List<Stat>)? = none,
  seen: Set<Identity> = Set(),
  watched: Duration = 0s,
  intervals: Int = 0,
  starts: Int = 0,
  unseen_endings: Int = 0,
}

pub fn Restarts.new() -> Restarts { Restarts {} }

pub fn Restarts.count(edit self, time: Duration, processes: List<Stat>, sample_took: Duration) {
  helpers = processes[1..].map(helper => helper.id)
  if @latest is some((then, before)) {
    @watched += time - then
    @intervals += 1
    @starts += helpers.count(id => not @seen.has(id))
    @unseen_endings += unseen_endings(before, processes)
  }

  @seen.extend(helpers)
  @latest = (time, processes)

  // A 5s recording's pace includes the time that a sample takes, which grows with the service.
  @next_due = time + sample_took + restart_pause
}

pub fn Restarts.put_rates(self, edit into: Recording) {
  if @watched > slowest_restart_pace * @intervals {
    into.problems.push("restarts, since /proc was too slow to count them often enough")
    return
  }

  into.put(:helper_starts, per_minute(@starts, @watched))
  into.put(:brief_helpers, per_minute(@unseen_endings, @watched))
}

// A helper that starts and ends between two counts is in neither, but its page faults are added to
// its parent's count. This counts the parents whose count rose though no child that was seen left.
fn unseen_endings(before: [Stat], after: [Stat]) -> Int {
  faults_before = Map.of(before, process => (process.id, process.child_faults))
  remaining = Set.of(after.map(process => process.id))
  lost_a_child = Set.of(before[1..].filter(one => not remaining.has(one.id)).map(one => one.parent))
  after.count(process => {
    faults_before.get(process.id) is some(faults)
      and process.child_faults > faults
      and not lost_a_child.has(process.id.number)
  })
}
