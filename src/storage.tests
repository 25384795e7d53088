import file_details
import system { FakeDisk }
import unix { Metadata }
import ./casebook { Entry }

with Fs, Disk, FileInfo, FileControl = FakeDisk.new()

test "what's saved is read back" (entries: List<Entry>) {
  var expected = Casebook.new()
  for entry in entries {
    _ = expected.add(entry)
    _ = change("book", book => book.add(entry))
  }

  expect load("book").entries == expected.entries
}

test "a damaged casebook is left as it is" {
  damaged = each("", `{"last_number":3,"entries":[`, `{"from_a_later_version":1}`)
  Fs.write_file("book/casebook.json", damaged)
  expect load("book") fails Damaged { .. }
  expect change("book", _ => {}) fails Damaged { .. }
  expect io.read_text("book/casebook.json") == damaged
}

fn details_of(path: Path) -> Metadata {
  file_details.metadata(path, follow: false) else panic("it has been made")
}

test "a casebook that root starts in the shift's folder can be written by the shift" {
  io.make_folders("book")
  file_details.chown("book", none, 50)
  file_details.chmod("book", 0o770)
  change("book", _ => {})
  saved = details_of("book/casebook.json")
  expect saved.group == 50 and saved.mode == 0o660
}
