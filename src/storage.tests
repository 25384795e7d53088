import file_details
import system { FakeDisk }
import unix { Metadata }
import ./casebook { Entry, Healthy }

with Fs, Disk, FileInfo, FileControl = FakeDisk.new()

test "what's saved is read back" (entries: List<Entry>) {
  var expected = Casebook.new()
  for entry in entries {
    _ = expected.add(entry)
    _ = change("book", book => book.add(entry))
  }

  expect load("book").entries == expected.entries
}

test "a damaged casebook is left as it is" {
  damaged = each("", `{"last_number":3,"entries":[`, `{"from_a_later_version":1}`)
  Fs.write_file("book/casebook.json", damaged)
  expect load("book") fails Damaged { .. }
  expect change("book", _ => {}) fails Damaged { .. }
  expect io.read_text("book/casebook.json") == damaged
}

fn details_of(path: Path) -> Metadata {
  file_details.metadata(path, follow: false) else panic("it has been made")
}

test "a casebook that root starts in the shift's folder can be written by the shift" {
  io.make_folders("book")
  file_details.chown("book", none, 50)
  file_details.chmod("book", 0o770)
  change("book", _ => {})
  saved = details_of("book/casebook.json")
  expect saved.group == 50 and saved.mode == 0o660
}

// Everybody here is in just one group.
data Person { user: Int, group: Int }

const reading = 4
const writing = 2
const entering = 1

fn Person.may(self, rights: Int, on: Metadata) -> Bool {
  shift = if @user == on.user { 6 } else if @group == on.group { 3 } else { 0 }
  @user == 0 or ((on.mode >> shift) & rights) == rights
}

test "the casebook can be written by just those who could replace it in its folder" {
  Fs.default_umask = each(0o022, 0o027, 0o077)
  io.make_folders("book")
  file_details.chown("book", each(0, 1000), each(0, 50))
  file_details.chmod("book", each(0o700, 0o755, 0o770, 0o775, 0o2770, 0o777, 0o1777))
  for _ in 0..each(1, 2) { _ = change("book", book => book.add(any_entry())) }

  folder = details_of("book")
  saved = details_of("book/casebook.json")
  is_sticky = (folder.mode & 0o1000) != 0
  for person in [(1000, 1000), (1001, 50), (1002, 1002)].map(((user, group)) => Person {
    user,
    group,
  }) {
    if person.may(writing | entering, folder) and not is_sticky {
      expect person.may(reading | writing, saved)
    } else {
      expect not person.may(writing, saved)
    }
  }
}

fn any_entry() -> Entry {
  :healthy(Healthy { service: "relay", recorded: Moment.epoch(), measurements: Map() })
}

test "a casebook that's for one user stays as private as that user's other files" {
  Fs.default_umask = 0o077
  io.make_folders("book")
  file_details.chmod("book", 0o755)
  change("book", _ => {})
  expect details_of("book/casebook.json").mode == 0o600
}

test "permissions that somebody has given the casebook are kept" {
  io.make_folders("book")
  file_details.chmod("book", 0o777)
  change("book", _ => {})
  file_details.chmod("book/casebook.json", 0o640)
  _ = change("book", book => book.add(any_entry()))
  expect details_of("book/casebook.json").mode == 0o640
}
