// The first reading: a few seconds of samples of a service's processes and threads.
import ./descriptor_use { DescriptorUse }
import ./procfs { Identity, Stat, Unreadable, ticks_per_second }
import ./recording { Recording, per_minute }
import ./restarts { Restarts }
import ./service { Service, living_threads, read_by_process, read_stat }

// A multiple of three, since trends are found by comparing thirds.
const sample_count = 12

// How much of something each living process holds.
type Shares = Map<Identity, Int>

data Threads { counts: Shares, all: List<Stat> }

// A part is none if it couldn't be read.
data Sample {
  time: Duration,
  processes: List<Stat>,
  threads: Threads?,
  descriptors: DescriptorUse?,
  memory: Shares?,
  are_stopped: Map<Identity, Bool>?,  // for each process that still lived once the rest was read
}

fn total(shares: Shares?) -> Int? { shares?.values().sum() }

fn read_threads(processes: [Stat]) -> Threads {
  each_process = read_by_process(processes, living_threads)
  Threads {
    counts: Map.of_pairs(each_process.map((id, threads) => (id, threads.size))),
    all: each_process.values().flat_map(threads => threads),
  }
}

fn read_memory(processes: [Stat]) -> Shares {
  read_by_process(processes, folder => {
    Int(procfs.labeled_number(procfs.read("{folder}/status"), "VmRSS:"))
  })
}

// A process's own state is that of its first thread, which may have ended.
fn read_stopped(processes: [Stat]) -> Map<Identity, Bool> {
  read_by_process(processes, folder => {
    if read_stat(folder) is some(thread) and not thread.has_thread_ended() {
      return thread.state == :stopped
    }

    fail Unreadable { reason: "a process is ending" }
  })
}

fn take_sample(time: Duration, processes: List<Stat>, edit into: Recording) -> Sample {
  threads = into.attempt(() => read_threads(processes))
  descriptors = into.attempt(() => descriptor_use.read(processes))
  memory = into.attempt(() => read_memory(processes))
  are_stopped = into.attempt(() => read_stopped(processes))
  Sample { time, processes, threads, descriptors, memory, are_stopped }
}

// Returns the value in every sample, or none if any sample lacks it.
fn series<T: Owned>(samples: [Sample], value: fn(Sample) -> T?) -> List<T>? {
  values = samples.filter_map(value)
  if values.size == samples.size { values } else { none }
}

// The median, which ignores what only passes, such as a zombie that's about to be collected.
fn level(samples: [Sample], value: fn(Sample) -> Int?) -> Int? {
  values = try series(samples, value)
  values.sorted()[values.size / 2]
}

// A leak lifts each third of the recording above the one before, from its lowest value to its
// highest. A single step or a sawtooth doesn't, and random noise does about once in 75 times.
fn is_rising(values: [Int]) -> Bool {
  third = values.size / 3
  early = values[..third].sorted()
  middle = values[third..2 * third].sorted()
  late = values[2 * third..].sorted()
  for at in 0..third {
    if not (early[at] < middle[at] < late[at]) { return false }
  }

  true
}

// From the lowest value in the first third to the lowest in the last.
fn rise(values: [Int]) -> Int {
  third = values.size / 3
  values[2 * third..].sorted()[0] - values[..third].sorted()[0]
}

// Returns the fastest steady rise in the main process, in the processes that last through the
// watch, or in helpers that pile up. Any other helper would only blur a leak, or pass for one.
fn growth(samples: [Sample], held: fn(Sample) -> Shares?) -> Int? {
  shares = try series(samples, held)

  // A helper that was ending in the last sample may have let go of its share already.
  staying = (try samples[samples.size - 1].are_stopped).keys()
  lasting = staying.filter(id => shares.all(now => now.has(id)))
  of_main = shares.map(now => now[samples[0].processes[0].id])
  of_lasting = shares.map(now => lasting.sum(id => now[id]))
  of_all = shares.map(now => now.values().sum())

  // Helpers pile up if their number rises. Small jobs can blur that, so it's enough that the total
  // rises while helpers keep coming to stay.
  are_piling_up = is_rising(shares.map(now => now.size))
    or (is_rising(of_all) and is_rising(shares.map(now => staying.count(id => now.has(id)))))

  var fastest = 0
  if is_rising(of_main) { fastest = max(fastest, rise(of_main)) }
  if is_rising(of_lasting) { fastest = max(fastest, rise(of_lasting)) }
  if are_piling_up { fastest = max(fastest, rise(of_all)) }
  per_minute(fastest, samples[2 * samples.size / 3].time - samples[0].time)
}

fn duration(samples: [Sample]) -> Duration { samples[samples.size - 1].time - samples[0].time }

// A process's own time is counted up to the last sample that has it. The rest of a helper's time is
// only known once it's collected, when Linux adds all of it to its parent's total for its children.
fn cpu_percent(samples: [Sample], own: fn(Stat) -> Int, children: fn(Stat) -> Int) -> Int? {
  first = samples[0].processes
  latest = Map.of(samples.flat_map(sample => sample.processes), one => (one.id, one)).values()
  remaining = Set.of(samples[samples.size - 1].processes.map(one => one.id))
  departed = latest.filter(one => not remaining.has(one.id))

  // What was seen of the departed is counted already. It's more than was collected if some of them
  // detached, or their parent ignores SIGCHLD.
  collected = latest.sum(children) - first.sum(children)
  unseen = max(collected - departed.sum(own) - departed.sum(children), 0)
  used = latest.sum(own) - first.sum(own) + unseen
  (try per_minute(used, duration(samples))) * 100 / (60 * ticks_per_second)
}

// A thread spins if it wanted a core in nearly every sample. Its share of the CPU would also depend
// on how busy the machine is.
fn spinning_threads(samples: [Sample]) -> Int? {
  var times_running = Map<Identity, Int>()
  for sample in samples {
    for thread in (try sample.threads).all {
      if thread.state == :running { times_running.increment(thread.id) }
    }
  }

  times_running.count((_, times) => times >= samples.size - 1)
}

fn Sample.helpers(self) -> [Stat] { @processes[1..] }

fn summarize(samples: [Sample], restarts: Restarts, edit into: Recording) {
  into.put(:descriptors, level(samples, sample => total(sample.descriptors?.open)))
  into.put(:descriptor_growth, growth(samples, sample => sample.descriptors?.open))
  into.put(:descriptor_use, level(samples, sample => sample.descriptors?.percent_used))
  into.put(:memory, level(samples, sample => total(sample.memory)))
  into.put(:memory_growth, growth(samples, sample => sample.memory))
  into.put(:threads, level(samples, sample => sample.threads?.all.size))
  into.put(:thread_growth, growth(samples, sample => sample.threads?.counts))
  into.put(:spinning_threads, spinning_threads(samples))
  into.put(:stuck_threads, level(samples, sample => {
    sample.threads?.all.count(thread => thread.state == :stuck)
  }))

  into.put(:cpu, cpu_percent(samples, one => one.ticks(), one => one.child_ticks()))
  kernel_cpu = cpu_percent(samples, one => one.kernel_ticks, one => one.child_kernel_ticks)
  into.put(:kernel_cpu, kernel_cpu)
  into.put(:main_stopped, level(samples, sample => {
    if (try sample.are_stopped).value_at(0) { 1 } else { 0 }
  }))

  into.put(:helpers, level(samples, sample => sample.helpers().count(one => not one.has_ended())))
  into.put(:dead_helpers, level(samples, sample => sample.helpers().count(one => one.has_ended())))
  into.put(:stopped_helpers, level(samples, sample => {
    (try sample.are_stopped).values()[1..].count(is_stopped => is_stopped)
  }))

  restarts.put_rates(edit into)
}

// The samples are spread over `length`, and restarts are counted at their own pace. With a length
// of 5s, the two fall due together.
pub fn record(service: Service, length: Duration, edit into: Recording) {
  var samples = List<Sample>(), restarts = Restarts.new()
  began = Clock.monotonic()
  var sample_due = 0s, sample_took = 0s
  while samples.size < sample_count {
    wait = min(sample_due, restarts.next_due) - (Clock.monotonic() - began)
    if wait > 0s { recording.pause(wait) }
    time = Clock.monotonic() - began
    processes = service.processes()
    if time >= sample_due {
      samples.push(take_sample(time, processes, edit into))
      sample_took = Clock.monotonic() - began - time
      sample_due = time + sample_took + length / (sample_count - 1)
    }

    if time >= restarts.next_due { restarts.count(time, processes, sample_took) }
  }

  summarize(samples, restarts, edit into)
}
