// Measures how much of the CPU a service uses and wants, from the overview's samples.
import ./procfs { Identity, Stat, ticks_per_second }
import ./recording { per_minute }
import ./samples { Sample }

fn duration(samples: [Sample]) -> Duration { samples[samples.size - 1].time - samples[0].time }

// A process's own time is counted up to the last sample that has it. The rest of a helper's time is
// only known once it's collected, when Linux adds all of it to its parent's total for its children.
fn percent(samples: [Sample], own: fn(Stat) -> Int, children: fn(Stat) -> Int) -> Int? {
  first = samples[0].processes
  latest = Map.of(samples.flat_map(sample => sample.processes), one => (one.id, one)).values()
  remaining = Set.of(samples[samples.size - 1].processes.map(one => one.id))
  departed = latest.filter(one => not remaining.has(one.id))

  // What was seen of the departed is counted already. It's more than was collected if some of them
  // detached, or their parent ignores SIGCHLD.
  collected = latest.sum(children) - first.sum(children)
  unseen = max(collected - departed.sum(own) - departed.sum(children), 0)
  used = latest.sum(own) - first.sum(own) + unseen
  (try per_minute(used, duration(samples))) * 100 / (60 * ticks_per_second)
}

pub fn total_percent(samples: [Sample]) -> Int? {
  percent(samples, one => one.ticks(), one => one.child_ticks())
}

pub fn kernel_percent(samples: [Sample]) -> Int? {
  percent(samples, one => one.kernel_ticks, one => one.child_kernel_ticks)
}

// A thread spins if it wanted a core in nearly every sample. Its share of the CPU would also depend
// on how busy the machine is.
pub fn spinning_threads(samples: [Sample]) -> Int? {
  var times_running = Map<Identity, Int>()
  for sample in samples {
    for thread in (try sample.threads).all {
      if thread.state == :running { times_running.increment(thread.id) }
    }
  }

  times_running.count((_, times) => times >= samples.size - 1)
}
