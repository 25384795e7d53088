import ./descriptor_use { DescriptorUse }
import ./procfs { Identity, Stat, State }
import ./samples { Threads }
import ./symptoms { Measurements }

pub fn stat(number: Int, state: State = :sleeping, ticks: Size = 0) -> Stat {
  Stat {
    id: Identity { number, started: 500 },
    parent: 1,
    state,
    is_exiting: false,
    user_ticks: ticks,
    kernel_ticks: 0,
    threads: 1,
  }
}

// The main process holds all the descriptors.
pub fn sample_of(second: Int, processes: List<Stat>, open: Int? = 3) -> Sample {
  living = [processes[0]] + processes[1..].filter(one => not one.has_ended())
  descriptors = open.map(count => DescriptorUse {
    open: Map.of(living, one => (one.id, if one == processes[0] { count } else { 0 })),
    percent_used: 1,
  })

  Sample {
    time: 1s * second,
    processes,
    threads: Threads { counts: Map.of(living, one => (one.id, 1)), all: processes },
    descriptors,
    memory: Map.of(living, one => (one.id, 2000)),
    survivors: Map.of(living, one => (one.id, one.state)),
  }
}

// Takes one sample a second, and counts the restarts at each.
pub fn measured(sample_at: fn(Int) -> Sample) -> Measurements {
  samples = List.filled_by(sample_count, second => sample_at(second))
  var found = Recording {}, restarts = Restarts.new()
  for sample in samples {
    restarts.count(sample.time, sample.processes, sample_took: 0s)
  }

  summarize(samples, restarts, edit found)
  found.measurements
}

test "helpers are counted by their state" {
  family = [stat(1), stat(2, :stopped), stat(3, :stopped), stat(4, :dead), stat(5, :stuck)]
  found = measured(second => sample_of(second, family))
  expect found.get(:helpers) == 3 and found.get(:stopped_helpers) == 2
  expect found.get(:dead_helpers) == 1 and found.get(:stuck_threads) == 1
  expect found.get(:main_stopped) == 0 and found.get(:helper_starts) == 0
}

// Each item is a sample, with the state and the ticks of each helper that's there.
test "process numbers and start times change nothing that's measured" (
  history: [[(State, u8)?; 3]; 12],
  numbers: [u16; 4],
  start_times: [u32; 4],
) {
  // The numbers may even be the same, as when Linux reuses one.
  others = List.filled_by(4, at => Identity {
    number: numbers[at],
    started: 4 * Int(start_times[at]) + at,
  })

  plain = List.filled_by(4, at => stat(at + 1).id)
  expect measured(second => sample_of(second, family_of(others, history[second])))
    == measured(second => sample_of(second, family_of(plain, history[second])))
}

fn family_of(ids: [Identity], helpers: [(State, u8)?]) -> List<Stat> {
  var family: List<Stat> = [Stat { ..stat(0), id: ids[0] }]
  for at, helper in helpers {
    if helper is some((state, ticks)) {
      family.push(Stat { ..stat(0, state, ticks), id: ids[at + 1] })
    }
  }

  family
}
