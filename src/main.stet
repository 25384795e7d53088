// seen: has this service's trouble been seen before?
import cli
import io
import settings
import system
import unicode
import ./casebook { Casebook, Healthy, Incident, Refusal, Repair }
import ./history
import ./investigation { investigate }
import ./procfs { Unreadable }
import ./readings { take_reading }
import ./recording { Recording }
import ./report
import ./service
import ./similarity { Weights }
import ./storage
import ./symptoms { Findings, Reading }

// Repair notes are only ever shown.
claim never uses programs

// Every write is a change to the casebook, which takes its turn and is saved whole or not at all.
claim never uses files except [files.read, storage.change]

// Compares a troubled service's symptoms with labeled past incidents. It never runs a repair.
data Options {
  book: cli.File?,  // the casebook's folder (default: $SEEN_BOOK, or ~/.local/share/seen)
  command: Command,
}

type Command =
  | healthy(service: Words, pid: Int, Watch)  // record a service while it's well
  | check(service: Words, pid: Int, Check)    // record a troubled service, and look for past cases
  | label(number: Int, fault: Words, Label)   // name an incident's fault, and say what repaired it
  | list                                      // list the recordings and incidents
  | show(number: Int, Show)                   // print one of them, without taking any reading
  | forget(number: Int)                       // remove one of them, with any notes
  | prune(Prune)                              // remove the incidents with no symptom and no notes

data Watch {
  length: Length = 5s,  // how long to watch the service
}

data Check {
  length: Length = 5s,  // how long to watch the service
  full: Bool,           // take every reading, and not just those that help
  top: Top = 5,         // how many close matches to show
}

data Label {
  repair: Lines,  // what was done, for whoever meets this fault next
}

data Show {
  top: Top = 5,  // how many close matches to show
}

data Prune {
  service: Text?,  // only those of the service with exactly this name
}

type Top = Int where it >= 1
type Words = Text where not unicode.trim(it).is_empty(), "can't be blank"
type Lines = List<Words> where it.size > 0

// Linux counts CPU time in hundredths of a second, so a shorter look would be mostly rounding.
type Length = Duration where it >= 1s, "has to be at least 1s"

Options is cli.Cli { book as "--book FOLDER", command as "COMMAND" }
Watch is cli.Cli { length as "--for TIME" }
Check is cli.Cli { length as "--for TIME" }
Show is cli.Cli
Label is cli.Cli { repair as "--repair NOTES" }
Prune is cli.Cli { service as "--service NAME" }

data NoHealthyRecording { service: Text }

const exit_new = 1
const exit_failed = 2
const exit_not_saved = 3

fn print(text: Str) { io.write_stdout(text) }

fn complain(code: u8, message: Str) -> u8 {
  io.report(code, "seen: {system.unquoted_line(message)}")
}

fn record_healthy(folder: Path, name: Str, pid: Int, length: Duration) {
  running = service.find(pid)
  var found = Recording {}
  for reading in Reading.all { take_reading(reading, running, length, edit found) }
  healthy = Healthy { service: name, recorded: Clock.now(), measurements: found.measurements }
  (number, earlier) = storage.change(folder, book => {
    before = book.healthy_recordings(name)
    (book.add(:healthy(healthy)), before)
  })

  print("Saved as #{number}, a healthy recording of {report.safe(name)}.\n")
  print(report.problem_lines(found.problems))

  // A recording of a service that was in fact unwell would hide those symptoms from now on.
  oddities = symptoms.find(found.measurements, earlier, length)
  if oddities.any((_, finding) => finding.is_present) {
    print(
      "\nThese used to be symptoms, and now count as healthy:\n{report.symptom_lines(oddities)}"
    )
    print("If that's wrong: seen forget {number}\n")
  }
}

spec fn has_close_case(book: Casebook, now: Findings, weights: Weights) -> Bool {
  any _, entry in book.entries {
    entry is :incident(then)
      and then.label is not none
      and similarity.score(now, then.findings, weights).is_close()
  }
}

fn check(folder: Path, name: Str, pid: Int, options: Check) -> u8 {
  // It exits with "new" exactly when no labeled incident in the whole casebook is close enough.
  claim if succeeds and result != exit_not_saved {
    last storage.load returned book
      and last investigate returned found
      and (result == exit_new)
        != has_close_case(book, found.findings, history.gather(book, name).weights)
  }

  // The investigation is given the --for, all the service's healthy recordings and the whole
  // history.
  claim before investigate(_, length, _, usual, solved) {
    last storage.load returned book
      and length == options.length
      and usual == book.healthy_recordings(name)
      and identical(solved, history.gather(book, name))
  }

  book = storage.load(folder)
  healthy = book.healthy_recordings(name)
  if healthy.is_empty() { fail NoHealthyRecording { service: name } }
  past = history.gather(book, name)

  found = investigate(service.find(pid), options.length, options.full, healthy, past)
  text = report.investigation(name, found, past, options.top)

  // Saving comes before printing, so that a closed pipe can't lose the evidence. But a full disk
  // may be the very trouble, so the report is printed even if the save fails.
  incident = Incident { service: name, recorded: Clock.now(), findings: found.findings }
  number = storage.change(folder, latest => latest.add(:incident(incident))) catch failure {
    print(text)
    return complain(exit_not_saved, "this incident wasn't saved: {failure}")
  }

  print("{text}\nSaved as #{number}. Once it's solved: seen label {number} FAULT --repair NOTES\n")
  if found.close.is_empty() { exit_new } else { 0 }
}

fn label(folder: Path, number: Int, fault: Str, notes: Str) {
  repair = Repair { written: Clock.now(), notes }
  storage.change(folder, book => book.label(number, fault, repair))
  print("Labeled #{number} as {report.safe(fault)}.\n")
}

fn show(book: Casebook, number: Int, top: Top) {
  entry = book.entries.get(number) else fail Refusal.no_entry(number)
  print(match entry {
    :healthy(healthy) => report.healthy_recording(number, healthy)
    :incident(incident) =>
      report.saved_incident(number, incident, history.gather(book, incident.service), top)
  })
}

fn forget(folder: Path, number: Int) {
  storage.change(folder, book => book.forget(number))
  print("Forgot #{number}.\n")
}

// It saves even if it removes nothing, since an earlier prune may not have reached the disk.
fn prune(folder: Path, name: Str?) {
  numbers: List<Int> = if storage.is_missing(folder) {
    []
  } else {
    storage.change(folder, book => book.prune(name))
  }

  print(report.pruned(numbers))
}

fn run(options: Options) -> u8 {
  // An entry is removed only when somebody asks to forget that very one, or asks for that prune.
  claim before Casebook.forget(_, number) { options.command is :forget(asked) and asked == number }
  claim before Casebook.prune(_, name) {
    options.command is :prune(asked) and asked.service == name
  }

  folder = options.book?.path()
    else settings.path("SEEN_BOOK")
    else settings.path("HOME/.local/share/seen")
    else fail settings.invalid("SEEN_BOOK", "it isn't set, and nor is HOME")

  match options.command {
    :healthy(name, pid, watch) => record_healthy(folder, name, pid, watch.length)
    :check(name, pid, how) => return check(folder, name, pid, how)
    :label(number, fault, how) => label(folder, number, fault, how.repair.join("\n"))
    :list => print(report.listing(storage.load(folder)))
    :show(number, how) => show(storage.load(folder), number, how.top)
    :forget(number) => forget(folder, number)
    :prune(which) => prune(folder, which.service)
  }

  0
}

fn main() -> u8 {
  options = cli.read<Options>("seen") catch e { return cli.report(e) }
  run(options) catch failure {
    message = match failure {
      Unreadable(e) => e.reason
      NoHealthyRecording(e) => "there's no healthy recording of {e.service} to compare with"
      Refusal(:no_entry(number)) => "there's no #{number} in the casebook"
      Refusal(:not_incident(number)) => "#{number} is a healthy recording, not an incident"
      storage.Damaged(e) => "{e}"
      io.Error(e) => e.unquoted()
      settings.Invalid(e) => "{e}"
    }

    complain(exit_failed, message)
  }
}
