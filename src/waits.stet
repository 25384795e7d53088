// The further reading that says what a service's threads are waiting for.
import ./living { read_each }
import ./procfs { Stat, Unreadable, read_stat }
import ./recording { Snapshot, pause }

// Linux gives this for a thread that's on a run queue, as it is when it has just woken, and can be
// for a while after it goes to sleep. It gives the same for one that we may not look at.
const no_place = "0"

fn hidden_wait() -> Unreadable {
  Unreadable { reason: "Linux won't say what a thread is waiting for" }
}

// Returns the kernel function that a thread sleeps in, `no_place` if it's only just asleep or
// awake, or none if it's running or has ended. It asks again if the thread may have woken or ended
// in the middle of a read.
fn waiting_in(thread: Path) -> Text? {
  var failure = hidden_wait()
  for _ in 0..3 {
    stat = try read_stat(thread)
    if not stat.is_at_work() or stat.state is not (:sleeping | :stuck) { return none }
    found = procfs.read_if_present("{thread}/wchan") catch e {
      failure = e
      continue
    }

    if found is some(place) and (place != no_place or stat.shows_wait) { return place }
  }

  fail failure
}

// A kernel that can't name places gives `no_place` for every thread, so this waits up to a second
// for one that's named, or for none to be asleep.
fn waiting_places(processes: [Stat]) -> List<Text> {
  for _ in 0..20 {
    each_process = read_each(processes, folder => {
      procfs.read_threads(folder)
        .filter_map(thread => waiting_in("{folder}/task/{thread.id.number}"))
    })

    places = each_process.flat_map(all => all)
    if places.is_empty() or places.any(place => place != no_place) { return places }
    pause(50ms)
  }

  fail hidden_wait()
}

pub fn count(processes: [Stat]) -> Snapshot {
  // Kernels differ in the exact names, as with pipe_write and anon_pipe_write.
  places = waiting_places(processes)
  [
    (:mutex_waits, places.count(place => place.contains("futex"))),
    (:pipe_waits, places.count(place => place.contains("pipe_write"))),
    (:child_waits, places.count(place => place == "do_wait")),
  ]
}
