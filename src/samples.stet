// One look at all of a service's processes and threads.
import ./descriptor_use { DescriptorUse }
import ./living { read_by_process }
import ./procfs { Identity, Stat, State }
import ./recording { Recording }

// How much of something each living process holds.
pub type Shares = Map<Identity, Int>

pub data Threads { counts: Shares, all: List<Stat> }

// A part is none if it couldn't be read.
pub data Sample {
  time: Duration,
  processes: List<Stat>,
  threads: Threads?,
  descriptors: DescriptorUse?,
  memory: Shares?,
  survivors: Map<Identity, State>?,  // the processes that still lived once the rest had been read
}

pub fn Sample.main(self) -> Identity { @processes[0].id }
pub fn Sample.helpers(self) -> [Stat] { @processes[1..] }

fn count_threads(processes: [Stat]) -> Threads {
  each_process = read_by_process(processes, procfs.read_threads)
  Threads {
    counts: Map.of_pairs(each_process.map((id, threads) => (id, threads.size))),
    all: each_process.values().flat_map(threads => threads),
  }
}

fn read_memory(processes: [Stat]) -> Shares {
  read_by_process(processes, folder => {
    Int(procfs.labeled_number(procfs.read("{folder}/status"), "VmRSS:"))
  })
}

pub fn take_sample(time: Duration, processes: List<Stat>, edit into: Recording) -> Sample {
  // A process that ends while it's read may show a share of nothing. It's no survivor then, so long
  // as the survivors are read last.
  claim before living.survivors(_) {
    count_threads called and descriptor_use.read called and read_memory called
  }

  threads = into.attempt(() => count_threads(processes))
  descriptors = into.attempt(() => descriptor_use.read(processes))
  memory = into.attempt(() => read_memory(processes))
  survivors = into.attempt(() => living.survivors(processes))
  Sample { time, processes, threads, descriptors, memory, survivors }
}

// Returns the value in every sample, or none if any sample lacks it.
pub fn series<T: Owned>(samples: [Sample], value: fn(Sample) -> T?) -> List<T>? {
  values = samples.filter_map(value)
  if values.size == samples.size { values } else { none }
}
