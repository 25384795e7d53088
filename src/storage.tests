import file_details
import system { FakeDisk }
import unix { Metadata }
import ./casebook { Entry, Healthy }

with Fs, Disk, FileInfo, FileControl = FakeDisk.new()

test "what's saved is read back" (entries: List<Entry>) {
  var expected = Casebook.new()
  for entry in entries {
    _ = expected.add(entry)
    _ = change("book", book => book.add(entry))
  }

  expect load("book").entries == expected.entries
}

test "a damaged casebook is left as it is" {
  damaged = each("", "null", "[]", `{"last_number":3,"entries":[`, `{"from_a_later_version":1}`)
  Fs.write_file("book/casebook.json", damaged)
  expect load("book") fails Damaged { .. }
  expect change("book", _ => {}) fails Damaged { .. }
  expect io.read_text("book/casebook.json") == damaged
}

// A member of the saved object as it was written, or else left out, null or of another kind.
fn whole_or_spoiled(saved: json.Tree, name: Str) -> Text? {
  written = saved.get(name) else panic("a save writes every member")
  value: Text? = each(written.json(), none, "null", "\{}", `""`, "false")
  "\"{name}\":{try value}"
}

test "a casebook opens just if it has all that was saved, and is otherwise left as it is" {
  var book = Casebook.new()
  for _ in 0..each(0, 1, 2) { _ = book.add(any_entry()) }
  if book.entries.has(1) and each(false, true) { book.forget(1) }

  whole = json.encode(book)
  saved = json.decode<json.Tree>(whole)
  :object(members) = saved else panic("a casebook is saved as an object")
  var parts = List<Text>()
  for name in members.names {
    if whole_or_spoiled(saved, name) is some(part) { parts.push(part) }
  }

  contents = "\{{parts.join(",")}}"
  Fs.write_file("book/casebook.json", contents)
  if contents == whole {
    expect load("book") == book
  } else {
    expect load("book") fails Damaged { .. }
    expect change("book", latest => latest.add(any_entry())) fails Damaged { .. }
    expect io.read_text("book/casebook.json") == contents
  }
}

test "a casebook.json that links to another file in its folder is read and saved through the link" {
  Fs.write_file("book/2027.json", json.encode(Casebook.new()))
  file_details.make_symlink("2027.json", "book/casebook.json")
  expect change("book", book => book.add(any_entry())) == 1
  expect load("book").entries.has(1) and io.read_text("book/2027.json") == json.encode(load("book"))
}

fn details_of(path: Path) -> Metadata {
  file_details.metadata(path, follow: false) else panic("it has been made")
}

test "a casebook that root starts in the shift's folder can be written by the shift" {
  io.make_folders("book")
  file_details.chown("book", none, 50)
  file_details.chmod("book", 0o770)
  change("book", _ => {})
  saved = details_of("book/casebook.json")
  expect saved.group == 50 and saved.mode == 0o660
}

// Everybody here is in just one group.
data Person { user: Int, group: Int }

const reading = 4
const writing = 2
const entering = 1

fn Person.may(self, rights: Int, on: Metadata) -> Bool {
  shift = if @user == on.user { 6 } else if @group == on.group { 3 } else { 0 }
  @user == 0 or ((on.mode >> shift) & rights) == rights
}

test "the casebook can be written by just those who could replace it in its folder" {
  Fs.default_umask = each(0o022, 0o027, 0o077)
  io.make_folders("book")
  file_details.chown("book", each(0, 1000), each(0, 50))
  file_details.chmod("book", each(0o700, 0o755, 0o770, 0o775, 0o2770, 0o777, 0o1777))
  for _ in 0..each(1, 2) { _ = change("book", book => book.add(any_entry())) }

  folder = details_of("book")
  saved = details_of("book/casebook.json")
  is_sticky = (folder.mode & 0o1000) != 0
  for person in [(1000, 1000), (1001, 50), (1002, 1002)].map(((user, group)) => Person {
    user,
    group,
  }) {
    if person.may(writing | entering, folder) and not is_sticky {
      expect person.may(reading | writing, saved)
    } else {
      expect not person.may(writing, saved)
    }
  }
}

fn any_entry() -> Entry {
  :healthy(Healthy { service: "relay", recorded: Moment.epoch(), measurements: Map() })
}

test "a casebook that's for one user stays as private as that user's other files" {
  Fs.default_umask = 0o077
  io.make_folders("book")
  file_details.chmod("book", 0o755)
  change("book", _ => {})
  expect details_of("book/casebook.json").mode == 0o600
}

test "permissions that somebody has given the casebook are kept" {
  io.make_folders("book")
  file_details.chmod("book", 0o777)
  change("book", _ => {})
  file_details.chmod("book/casebook.json", 0o640)
  _ = change("book", book => book.add(any_entry()))
  expect details_of("book/casebook.json").mode == 0o640
}
