// A made-up service, and for each symptom a fault that ought to cause it.
import ./fake_proc { MadeUp, Tcp, Thread }
import ./symptoms { Symptom }

fn threads(count: Int, state: Str = "S", waits_in: Str = "do_poll") -> List<Thread> {
  List.filled_by(count, at => Thread { number: 200 + at, state, waits_in })
}

fn helper(number: Int) -> MadeUp { MadeUp { number, parent: 100, descriptors: 1, memory: 100 } }

// Lists the processes as they are in that second, the main one first. With no fault, it's healthy.
pub fn service_with(fault: Symptom?, second: Int) -> List<MadeUp> {
  var helpers: List<MadeUp> = [helper(101), helper(102)]
  var main = MadeUp {
    number: 100,
    ticks: 10 * second,
    more_threads: threads(2),
    tcp: [Tcp {}, Tcp {}],
    written: 1000 * second,
  }

  match fault else return [main] + helpers {
    :rising_descriptors => main.descriptors += second / 2
    :many_descriptors | :many_files => main.descriptors += 30
    :near_limit => main.limit = 6
    :rising_memory => main.memory += 200 * second
    :much_memory => main.memory += 50_000
    :rising_threads => main.more_threads = threads(2 + second / 2)
    :many_threads => main.more_threads = threads(10)
    :few_threads => main.more_threads = []
    :one_spinning => main.state = "R"
    :several_spinning => main.more_threads = threads(2, "R")
    :stuck_threads => main.state = "D"
    :busy => main.ticks = 90 * second
    :idle => main.ticks = 0
    :busy_in_kernel => {
      main.ticks = 0
      main.kernel_ticks = 25 * second
    }
    :main_stopped => main.state = "T"
    :stopped_helpers => helpers[0].state = "T"
    :dead_helpers => helpers.push(MadeUp { ..helper(103), state: "Z" })
    :missing_helpers => helpers.truncate(1)
    :extra_helpers => helpers.append([helper(103), helper(104)])
    :restarting_helpers => helpers[1] = helper(102 + min(second, 11))
    :brief_helpers => main.child_faults = 80 * second
    :extra_locks => helpers[0].held_locks = 1
    :awaiting_lock => helpers[0].awaited_locks = 1
    :many_channels => main.sockets = List.filled_by(30, at => 500 + at)
    :many_connections => main.tcp = List.filled(30, Tcp {})
    :lost_connections => main.tcp = []
    :connecting => main.tcp.push(Tcp { state: :syn_sent })
    :half_closed => main.tcp.grow_by(3, Tcp { state: :close_wait })
    :backlog => main.tcp.push(Tcp { state: :listening, unread: 5 })
    :unread_data => main.tcp[0].unread = 50_000
    :unsent_data => main.tcp[0].unsent = 50_000
    :awaiting_mutex => main.more_threads = threads(2, waits_in: "futex_wait")
    :full_pipe => helpers[0].waits_in = "pipe_write"
    :awaiting_child => main.waits_in = "do_wait"
    :many_mappings => main.mappings = 500
    :deleted_code => helpers[0].deleted_mappings = 1
    :heavy_reading => main.bytes_read = 1_000_000 * second
    :heavy_writing => main.written = 1_000_000 * second
    :silent => main.written = 0
    :many_calls => main.read_calls = 5000 * second
  }

  [main] + helpers
}

// The symptoms that the fault ought to show. Descriptors can't be many without being of some kind.
pub table symptoms_of(fault: Symptom) -> List<Symptom> {
  :many_descriptors or :many_files => [:many_descriptors, :many_files]
  :many_channels                   => [:many_descriptors, :many_channels]
  :many_connections                => [:many_descriptors, :many_channels, :many_connections]
  else                             => [fault]
}
