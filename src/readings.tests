// These tests take every reading of a made-up service, whose /proc changes each second.
import ./fake_proc { MadeUp, Renumbering, Tcp, Thread }
import ./sample_faults { service_with, symptoms_of }
import ./symptoms { Amount, Measure, Measurements, Symptom }
import ./watching { Watch, record, usual_length }

// None of this service's measures is zero, and its helpers have a share in most. Process 90 isn't
// part of it.
fn hectic_service(second: Int) -> List<MadeUp> {
  growing = min(second, 11)
  main = MadeUp {
    number: 100,
    state: "T",
    ticks: 30 * second,
    kernel_ticks: 10 * second,
    child_faults: 80 * second,
    descriptors: 3 + growing,
    tcp: [Tcp { state: :listening, unread: 7 }, Tcp { unsent: 300, unread: 20 }],
    held_locks: 2,
    memory: 2000 + 10 * second,
    mappings: 5,
    bytes_read: 100 * second,
    written: 200 * second,
    read_calls: second,
    more_threads: List.filled_by(growing / 2, at => Thread { number: 110 + at }),
  }

  worker = MadeUp {
    number: 101,
    parent: 100,
    state: "R",
    ticks: 5 * second,
    kernel_ticks: 2 * second,
    tcp: [Tcp { state: :syn_sent }, Tcp { state: :close_wait, unread: 1 }, Tcp {}],
    network: 1,
    limit: 8,
    held_locks: 1,
    awaited_locks: 1,
    deleted_mappings: 2,
    written: 50 * second,
    write_calls: 2 * second,
    more_threads: [
      Thread { number: 102, waits_in: "futex_wait" },
      Thread { number: 103, waits_in: "pipe_write", state: "D" },
      Thread { number: 104, waits_in: "do_wait" },
    ],
  }

  [
    main,
    worker,
    MadeUp { number: 105, parent: 101, state: "Z" },
    MadeUp { number: 120 + growing / 4, parent: 100, state: "T", descriptors: 1 },
    MadeUp { number: 90, state: "R", held_locks: 1, awaited_locks: 1, tcp: [Tcp { unread: 9 }] },
  ]
}

// These were worked out by hand. A level in the overview is the one at the sixth second.
table hectic_value(measure: Measure) -> Int {
  :descriptors       => 18
  :descriptor_growth => 60
  :descriptor_use    => 75
  :memory            => 6060
  :memory_growth     => 600
  :threads           => 9
  :thread_growth     => 30
  :spinning_threads  => 1
  :stuck_threads     => 1
  :cpu               => 47
  :kernel_cpu        => 12
  :main_stopped      => 1
  :helpers           => 2
  :stopped_helpers   => 1
  :dead_helpers      => 1
  :helper_starts     => 11
  :brief_helpers     => 49
  :held_locks        => 3
  :awaited_locks     => 1
  :open_files        => 18
  :channels          => 5
  :connections       => 2
  :connecting        => 1
  :half_closed       => 1
  :backlog           => 7
  :unread_bytes      => 21
  :unsent_bytes      => 300
  :mutex_waits       => 1
  :pipe_waits        => 1
  :child_waits       => 1
  :mappings          => 9
  :deleted_code      => 2
  :bytes_read        => 6000
  :bytes_written     => 15_000
  :io_calls          => 180
}

fn hectic_measurements() -> Measurements {
  Map.of(Measure.all, measure => (measure, Amount(hectic_value(measure))))
}

test "every measure has the value that /proc shows" {
  expect record(hectic_service) == Recording { measurements: hectic_measurements() }
}

test "no measure changes when each process's first thread hands its work to another" {
  expect record(second => hectic_service(second).map(process => process.losing_first_thread()))
    == Recording { measurements: hectic_measurements() }
}

test "a further reading ignores what only one of its three snapshots shows" {
  // Its snapshots come at the seconds 11, 12 and 13.
  odd_second = each(11, 12, 13)
  odd_count = each(0, 9)
  found = record(second => {
    [MadeUp { number: 100, held_locks: if second == odd_second { odd_count } else { 4 } }]
  })

  expect found.measurements.get(:held_locks) == 4
}

fn measures_of(readings: [Reading]) -> List<Measure> {
  Measure.all.filter(measure => readings.has(measure.reading))
}

// The parts of the hectic service's /proc, each with the measures that can't be had without it.
fn sources() -> List<(Text, List<Measure>)> {
  of_descriptors: List<Measure> = [:descriptors, :descriptor_growth, :descriptor_use]
  of_threads: List<Measure> = [:threads, :thread_growth, :spinning_threads, :stuck_threads]
  var all: List<(Text, List<Measure>)> = [
    ("/proc/locks", measures_of([:locks])),
    ("/proc/101/task/102/stat", of_threads + measures_of([:waits])),
    ("/proc/101/task/102/wchan", measures_of([:waits])),
  ]

  for folder in ["/proc/100", "/proc/101"] {
    all.push(("{folder}/fd/", of_descriptors))
    all.push(("{folder}/limits", of_descriptors))
    all.push(("{folder}/status", [:memory, :memory_growth]))
    all.push(("{folder}/task/", of_threads + measures_of([:waits])))
    all.push(("{folder}/maps", measures_of([:mappings])))
    all.push(("{folder}/mountinfo", measures_of([:files, :sockets])))
    all.push(("{folder}/fdinfo/", measures_of([:locks, :files, :sockets])))
    all.push(("{folder}/net/tcp", measures_of([:sockets])))
    all.push(("{folder}/net/udp", measures_of([:sockets])))
    all.push(("{folder}/io", measures_of([:traffic])))
  }

  all
}

fn expect_only_unread(found: Recording, unread: [Measure]) {
  var expected = hectic_measurements()
  expected.retain((measure, _) => not unread.has(measure))
  expect found.measurements == expected
  expect not found.problems.is_empty()
}

test "what's denied is unread, never zero or a partial total, and the rest is still read" {
  (path, unread) = sources()[each(0..sources().size)]
  expect_only_unread(record(hectic_service, Watch { denied: [path.trim_suffix("/")] }), unread)
}

test "what's missing is unread, never zero or a partial total, and the rest is still read" {
  (path, unread) = sources()[each(0..sources().size)]
  expect_only_unread(record(hectic_service, Watch { lacking: path }), unread)
}

test "a file that may be missing is still unread if it's denied" {
  (path, unread) = each(
    ("/proc/100/net/tcp6", measures_of([:sockets])),
    ("/proc/100/net/udp6", measures_of([:sockets])),
    ("/proc/101/fdinfo/4", measures_of([:locks, :files, :sockets])),
  )

  expect_only_unread(record(hectic_service, Watch { denied: [path] }), unread)
}

test "if the main process ends after the overview, the other readings are unread" {
  found = record(second => {
    var processes = hectic_service(second)
    if second > 11 { processes[0] = MadeUp { number: 100, state: "Z" } }
    processes
  })

  expect_only_unread(found, measures_of(Reading.all[1..]))
}

test "if the main process ends during the overview, there's no recording" {
  expect record(second => [
    MadeUp { number: 100, state: if second < 8 { "S" } else { "Z" } },
  ]) fails Unreadable { reason: "the main process has ended" }
}

test "every symptom is shown by a fault that causes it, and by no other" {
  healthy = record(second => service_with(none, second)).measurements
  for fault in Symptom.all {
    now = record(second => service_with(fault, second)).measurements
    findings = symptoms.find(now, [healthy], usual_length)
    expect findings.size == Symptom.all.size
    expect Symptom.all.filter(symptom => findings[symptom].is_present) == symptoms_of(fault)
  }
}

fn expect_same_measures(renumbering: Renumbering) {
  expect record(second => renumbering.apply(hectic_service(second)))
    == Recording { measurements: hectic_measurements() }
}

test "no measure depends on process numbers or start times" (renumbering: Renumbering) {
  expect_same_measures(renumbering)
}

test "no measure depends on how many digits the numbers have, or on their order" {
  // The main process, which was 100, becomes this. From the last, the others wrap around.
  main_number: u32 = each(1, 9, 99, 32_767, 65_535, 99_999, 999_999, 4_000_000, 4_194_301)
  expect_same_measures(Renumbering { offset: main_number + 4_194_200, stride: 1, started: 0 })
  expect_same_measures(Renumbering {
    offset: main_number + 99,
    stride: 4_194_300,
    started: 1 << 31,
  })
}
