import system { FakeDisk }
import ./casebook { Entry }

with Fs, Disk, FileInfo, FileControl = FakeDisk.new()

test "what's saved is read back" (entries: List<Entry>) {
  var expected = Casebook.new()
  for entry in entries {
    _ = expected.add(entry)
    _ = change("book", book => book.add(entry))
  }

  expect load("book").entries == expected.entries
}

test "a damaged casebook is left as it is" {
  damaged = each("", `{"last_number":3,"entries":[`, `{"from_a_later_version":1}`)
  Fs.write_file("book/casebook.json", damaged)
  expect load("book") fails Damaged { .. }
  expect change("book", _ => {}) fails Damaged { .. }
  expect io.read_text("book/casebook.json") == damaged
}
