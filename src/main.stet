// seen: has this service's trouble been seen before?
import cli
import io
import settings
import system
import unicode
import ./casebook { Healthy }
import ./procfs { Unreadable }
import ./readings { take_reading }
import ./recording { Recording }
import ./report
import ./service
import ./storage
import ./symptoms { Reading }

// Repair notes are only ever shown.
claim never uses programs

// Compares a troubled service's symptoms with labeled past incidents. It never runs a repair.
data Options {
  book: cli.File?,  // the casebook's folder (default: $SEEN_BOOK, or ~/.local/share/seen)
  command: Command,
}

type Command =
  | healthy(service: Name, pid: Int, Watch)  // record a service while it's well
  | list                                     // list the recordings and incidents

data Watch {
  length: Length = 5s,  // how long to watch the service
}

type Name = Text where not unicode.trim(it).is_empty(), "can't be blank"

// Linux counts CPU time in hundredths of a second, so a shorter look would be mostly rounding.
type Length = Duration where it >= 1s, "has to be at least 1s"

Options is cli.Cli { book as "--book FOLDER", command as "COMMAND" }
Watch is cli.Cli { length as "--for TIME" }

fn print(text: Str) { io.write_stdout(text) }

fn record_healthy(folder: Path, name: Str, pid: Int, length: Duration) {
  running = service.find(pid)
  var found = Recording {}
  for reading in Reading.all { take_reading(reading, running, length, edit found) }
  healthy = Healthy { service: name, recorded: Clock.now(), measurements: found.measurements }
  number = storage.change(folder, book => book.add(:healthy(healthy)))
  print("Saved as #{number}, a healthy recording of {report.safe(name)}.\n")
  print(report.problem_lines(found.problems))
}

fn run(options: Options) -> u8 {
  folder = options.book?.path()
    else settings.path("SEEN_BOOK")
    else settings.path("HOME/.local/share/seen")
    else fail settings.invalid("SEEN_BOOK", "it isn't set, and nor is HOME")

  match options.command {
    :healthy(name, pid, watch) => record_healthy(folder, name, pid, watch.length)
    :list => print(report.listing(storage.load(folder)))
  }

  0
}

fn main() -> u8 {
  options = cli.read<Options>("seen") catch e { return cli.report(e) }
  run(options) catch failure {
    message = match failure {
      Unreadable(e) => e.reason
      storage.Damaged(e) => "the casebook is damaged, and was left as it is: {e.reason}"
      io.Error(e) => e.unquoted()
      settings.Invalid(e) => "{e}"
    }

    io.report(2, "seen: {system.unquoted_line(message)}")
  }
}
