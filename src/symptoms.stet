// Turns what was measured into symptoms, relative to a service's healthy recordings.

// One way of looking at a service. Of two that would help equally, the earlier is taken.
pub table Reading | title: Str {
  overview        | "overview"
  locks           | "file locks"
  waits           | "waits"
  mappings        | "memory maps"
  files           | "open files"
  sockets         | "sockets"
  traffic         | "reads and writes"
}

// A number that a reading gives. None of them is a process number or a date.
pub table Measure   | reading: Reading | unit: Str = "" {
  descriptors       | :overview
  descriptor_growth | :overview        | " a minute"
  descriptor_use    | :overview        | "% of the limit"
  memory            | :overview        | " KiB"
  memory_growth     | :overview        | " KiB a minute"
  threads           | :overview
  thread_growth     | :overview        | " a minute"
  spinning_threads  | :overview
  stuck_threads     | :overview
  cpu               | :overview        | "% of a core"
  kernel_cpu        | :overview        | "% of a core"
  main_stopped      | :overview
  helpers           | :overview
  stopped_helpers   | :overview
  dead_helpers      | :overview
  helper_starts     | :overview        | " a minute"
  brief_helpers     | :overview        | " a minute"
  held_locks        | :locks
  awaited_locks     | :locks
  open_files        | :files
  channels          | :files
  connections       | :sockets
  connecting        | :sockets
  half_closed       | :sockets
  backlog           | :sockets
  unread_bytes      | :sockets         | " bytes"
  unsent_bytes      | :sockets         | " bytes"
  mutex_waits       | :waits
  pipe_waits        | :waits
  child_waits       | :waits
  mappings          | :mappings
  deleted_code      | :mappings
  bytes_read        | :traffic         | " bytes a minute"
  bytes_written     | :traffic         | " bytes a minute"
  io_calls          | :traffic         | " a minute"
}

// This is the largest whole number that every reader of JSON keeps exactly.
pub type Amount = Int where 0 <= it < 1 << 53

// A measure that couldn't be taken has no entry.
pub type Measurements = Map<Measure, Amount>

// How a value has to leave the healthy range to be a symptom. It has to pass the range's end by
// more than the margin, and by more than that percentage of the end.
pub type Departure =
  | above(margin: u32, percent: u8)
  | below(margin: u32, percent: u8)
  | rising(margin: u32, percent: u8)  // as `above`, but the margin shrinks in a longer watch
  | one_above
  | toward_full  // a percentage that's over halfway from the range's top to 100

pub table Symptom    | measure: Measure   | departure: Departure    | title: Str {
  rising_descriptors | :descriptor_growth | :rising(20, 100)        | "rising descriptors"
  many_descriptors   | :descriptors       | :above(16, 50)          | "many descriptors"
  near_limit         | :descriptor_use    | :toward_full            | "running out of descriptors"
  rising_memory      | :memory_growth     | :rising(8192, 100)      | "rising memory"
  much_memory        | :memory            | :above(32_768, 50)      | "much memory"
  rising_threads     | :thread_growth     | :rising(20, 100)        | "rising threads"
  many_threads       | :threads           | :above(4, 50)           | "many threads"
  few_threads        | :threads           | :below(0, 20)           | "missing threads"
  one_spinning       | :spinning_threads  | :one_above              | "one spinning thread"
  several_spinning   | :spinning_threads  | :above(1, 0)            | "several spinning threads"
  stuck_threads      | :stuck_threads     | :above(0, 0)            | "threads stuck in the kernel"
  busy               | :cpu               | :above(20, 50)          | "high CPU use"
  idle               | :cpu               | :below(2, 75)           | "gone idle"
  busy_in_kernel     | :kernel_cpu        | :above(20, 50)          | "high CPU use in the kernel"
  main_stopped       | :main_stopped      | :above(0, 0)            | "stopped main process"
  stopped_helpers    | :stopped_helpers   | :above(0, 0)            | "stopped helpers"
  dead_helpers       | :dead_helpers      | :above(0, 50)           | "dead helpers (zombies)"
  missing_helpers    | :helpers           | :below(0, 0)            | "missing helpers"
  extra_helpers      | :helpers           | :above(1, 50)           | "extra helpers"
  restarting_helpers | :helper_starts     | :above(20, 100)         | "helpers keep starting"
  brief_helpers      | :brief_helpers     | :above(20, 100)         | "helpers end as they start"
  extra_locks        | :held_locks        | :above(0, 50)           | "holding extra file locks"
  awaiting_lock      | :awaited_locks     | :above(0, 0)            | "waiting for a file lock"
  many_files         | :open_files        | :above(16, 50)          | "many open files"
  many_channels      | :channels          | :above(16, 50)          | "many pipes or sockets"
  many_connections   | :connections       | :above(16, 50)          | "many connections"
  lost_connections   | :connections       | :below(0, 50)           | "lost connections"
  connecting         | :connecting        | :above(0, 50)           | "connections get no answer"
  half_closed        | :half_closed       | :above(2, 50)           | "connections left half closed"
  backlog            | :backlog           | :above(1, 100)          | "connections aren't accepted"
  unread_data        | :unread_bytes      | :above(4096, 100)       | "received data isn't read"
  unsent_data        | :unsent_bytes      | :above(4096, 100)       | "sent data isn't delivered"
  awaiting_mutex     | :mutex_waits       | :above(0, 25)           | "threads waiting for each other"
  full_pipe          | :pipe_waits        | :above(0, 0)            | "blocked on a full pipe"
  awaiting_child     | :child_waits       | :above(0, 0)            | "waiting for a helper to end"
  many_mappings      | :mappings          | :above(100, 50)         | "many memory maps"
  deleted_code       | :deleted_code      | :above(0, 0)            | "running deleted code"
  heavy_reading      | :bytes_read        | :above(10_000_000, 200) | "heavy reading"
  heavy_writing      | :bytes_written     | :above(10_000_000, 200) | "heavy writing"
  silent             | :bytes_written     | :below(0, 95)           | "has stopped writing"
  many_calls         | :io_calls          | :above(60_000, 200)     | "many read or write calls"
}

// What was measured for a symptom, beside the range of the healthy recordings at the time.
pub data Finding { is_present: Bool, value: Amount, healthy_low: Amount, healthy_high: Amount }

// A symptom has an entry only if it was measured both now and in a healthy recording.
pub type Findings = Map<Symptom, Finding>

pub type Sign = present | absent | unread

pub fn sign(findings: Findings, symptom: Symptom) -> Sign {
  claim (result == :unread) == not findings.has(symptom)
  claim (result == :present) == (findings.get(symptom) is some(found) and found.is_present)

  finding = findings.get(symptom) else return :unread
  if finding.is_present { :present } else { :absent }
}

// The table's margins for growth are for a watch of 5s. In a longer one, the same noise makes a
// lower rate.
fn growth_margin(margin: u32, length: Duration) -> Int { 5s * Int(margin) / length.clamp(5s, 60s) }

fn departs(
  departure: Departure,
  value: Amount,
  low: Amount,
  high: Amount,
  length: Duration,
) -> Bool {
  match departure {
    :above(margin, percent) => value - high > max(Int(margin), high * percent / 100)
    :below(margin, percent) => low - value > max(Int(margin), low * percent / 100)
    :rising(margin, percent) =>
      value - high > max(growth_margin(margin, length), high * percent / 100)
    :one_above => value == high + 1
    :toward_full => value > high and value - high > 100 - value
  }
}

// No shortage asks for a fall that can't happen: losing all of three or more is always a symptom.
pub proof fn total_loss_shows(symptom: Symptom, low: Amount, high: Amount, length: Duration) {
  require symptom.departure is :below(_, _) and low >= 3

  claim departs(symptom.departure, 0, low, high, length)
}

// However many descriptors a service uses when it's healthy, using up the rest is a symptom.
pub proof fn running_out_shows(low: Amount, high: Amount, length: Duration) {
  require high < 100

  claim departs(Symptom.near_limit.departure, 100, low, high, length)
}

// Growth is a leak exactly when it's over double the healthy growth, and what it adds to that comes
// to more during the watch than 20 descriptors or threads, or 8,192 KiB, a minute would in 5s.
pub proof fn leaks_show(
  symptom: Symptom,
  value: Amount,
  low: Amount,
  high: Amount,
  length: Duration,
) {
  require symptom is :rising_descriptors | :rising_threads | :rising_memory

  claim {
    margin = if symptom == :rising_memory { 8192 } else { 20 }
    watched = min(max(length.micros(), 5_000_000), 60_000_000)
    departs(symptom.departure, value, low, high, length)
      == (value > 2 * high and (value - high) * watched > margin * 5_000_000)
  }
}

// A value that's a symptom in one watch is a symptom in any longer one.
pub proof fn longer_watch_hides_nothing(
  symptom: Symptom,
  value: Amount,
  low: Amount,
  high: Amount,
  shorter: Duration,
  longer: Duration,
) {
  require shorter <= longer and departs(symptom.departure, value, low, high, shorter)

  claim departs(symptom.departure, value, low, high, longer)
}

fn judge(
  symptom: Symptom,
  now: Measurements,
  healthy: [Measurements],
  length: Duration,
) -> Finding? {
  claim (result is not none)
    == (now.has(symptom.measure) and healthy.any(past => past.has(symptom.measure)))

  // A value that a healthy recording had is never a symptom.
  claim if result is some(finding) and finding.is_present {
    every past in healthy { past.get(symptom.measure) != now.get(symptom.measure) }
  }

  // The value is judged against the whole range of the healthy recordings.
  claim if result is some(finding) {
    values = healthy.filter_map(past => past.get(symptom.measure))
    now.get(symptom.measure) == finding.value
      and values.min() == finding.healthy_low
      and values.max() == finding.healthy_high
      and finding.is_present == departs(
        symptom.departure, finding.value, finding.healthy_low, finding.healthy_high, length,
      )
  }

  value = try now.get(symptom.measure)
  usual = healthy.filter_map(past => past.get(symptom.measure))
  healthy_low = try usual.min()
  healthy_high = try usual.max()
  is_present = departs(symptom.departure, value, healthy_low, healthy_high, length)
  Finding { is_present, value, healthy_low, healthy_high }
}

// `length` is how long the service was watched for `now`.
pub fn find(now: Measurements, healthy: [Measurements], length: Duration) -> Findings {
  // A symptom is unread exactly when its measure is missing now, or from every healthy recording.
  claim every symptom: Symptom {
    result.has(symptom)
      == (now.has(symptom.measure) and healthy.any(past => past.has(symptom.measure)))
  }

  claim every symptom, finding in result {
    if finding.is_present {
      every past in healthy { past.get(symptom.measure) != now.get(symptom.measure) }
    }
  }

  claim every symptom: Symptom { result.get(symptom) == judge(symptom, now, healthy, length) }

  var findings = Map<Symptom, Finding>()
  for at, symptom in Symptom.all {
    invariant every other: Symptom {
      findings.get(other) == if Int(other) < at { judge(other, now, healthy, length) } else { none }
    }

    if judge(symptom, now, healthy, length) is some(finding) { findings[symptom] = finding }
  }

  findings
}
