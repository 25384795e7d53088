// The first reading: a few seconds of samples of a service's processes and threads.
import ./cpu
import ./growth
import ./recording { Recording }
import ./restarts { Restarts }
import ./samples { Sample, Shares, series, take_sample }
import ./service { Service }

// A multiple of three, since growth is found by comparing thirds.
pub const sample_count = 12

fn total(shares: Shares?) -> Int? { shares?.values().sum() }

// The median, which ignores what only passes, such as a zombie that's about to be collected.
fn level(samples: [Sample], value: fn(Sample) -> Int?) -> Int? {
  values = try series(samples, value)
  values.sorted()[values.size / 2]
}

fn summarize(samples: [Sample], restarts: Restarts, edit into: Recording) {
  into.put(:descriptors, level(samples, sample => total(sample.descriptors?.open)))
  into.put(:descriptor_growth, growth.rate(samples, sample => sample.descriptors?.open))
  into.put(:descriptor_use, level(samples, sample => sample.descriptors?.percent_used))
  into.put(:memory, level(samples, sample => total(sample.memory)))
  into.put(:memory_growth, growth.rate(samples, sample => sample.memory))
  into.put(:threads, level(samples, sample => sample.threads?.all.size))
  into.put(:thread_growth, growth.rate(samples, sample => sample.threads?.counts))
  into.put(:spinning_threads, cpu.spinning_threads(samples))
  into.put(:stuck_threads, level(samples, sample => {
    sample.threads?.all.count(thread => thread.state == :stuck)
  }))

  into.put(:cpu, cpu.total_percent(samples))
  into.put(:kernel_cpu, cpu.kernel_percent(samples))
  into.put(:main_stopped, level(samples, sample => {
    if (try sample.survivors)[sample.main()] == :stopped { 1 } else { 0 }
  }))

  into.put(:helpers, level(samples, sample => sample.helpers().count(one => not one.has_ended())))
  into.put(:dead_helpers, level(samples, sample => sample.helpers().count(one => one.has_ended())))
  into.put(:stopped_helpers, level(samples, sample => {
    (try sample.survivors).count((id, state) => id != sample.main() and state == :stopped)
  }))

  restarts.put_rates(edit into)
}

// The samples are spread over `length`, and restarts are counted at their own pace. With a length
// of 5s, the two fall due together.
pub fn record(service: Service, length: Duration, edit into: Recording) {
  var samples = List<Sample>(), restarts = Restarts.new()
  began = Clock.monotonic()
  var sample_due = 0s, sample_took = 0s
  while samples.size < sample_count {
    wait = min(sample_due, restarts.next_due) - (Clock.monotonic() - began)
    if wait > 0s { recording.pause(wait) }
    time = Clock.monotonic() - began
    processes = service.processes()
    if time >= sample_due {
      samples.push(take_sample(time, processes, edit into))
      sample_took = Clock.monotonic() - began - time
      sample_due = time + sample_took + length / (sample_count - 1)
    }

    if time >= restarts.next_due { restarts.count(time, processes, sample_took) }
  }

  summarize(samples, restarts, edit into)
}
