// Keeps the casebook in one file, which is replaced whole or not at all.
import file_details
import io
import json { Json }
import ./casebook { Casebook }

// The name has to be a literal. A constant would count as data, and a save wouldn't follow a link.
fn file_in(folder: Path) -> Path { "{folder}/casebook.json" }

pub data Damaged { cause: json.Error }

pub Damaged is Shown {
  fn text(self) -> LogLine { "the casebook is damaged, and was left as it is: {@cause}" }
}

// Every save has written both of these, so the file is damaged if it lacks either.
data Outline is Json { last_number: Int, entries: List<json.RawJson> }

// A damaged file is never taken for an empty one, or the next change would erase it.
fn decode(saved: [u8]?) -> Casebook {
  contents = saved else return Casebook.new()
  book = json.decode_saved<Casebook>(contents) catch cause { fail Damaged { cause } }

  // A missing part is read as its default, which is one of these. Any other casebook is known to
  // have both parts, and a large one would be slow to parse twice.
  if book.last_number == 0 or book.entries.is_empty() {
    _ = json.decode<Outline>(contents) catch cause { fail Damaged { cause } }
  }

  book
}

pub fn load(folder: Path) -> Casebook {
  saved = io.read(file_in(folder)) catch io.Error { reason: :missing, .. } { return Casebook.new() }
  decode(saved)
}

// Unlike `io.exists`, this fails as `load` does if `folder` is really a file.
pub fn is_missing(folder: Path) -> Bool {
  _ = io.open(file_in(folder)) catch io.Error { reason: :missing, .. } { return true }
  false
}

const others_may_write = 0o022
const sticky = 0o1000

// A new file would be for its maker alone to write, so this gives the casebook the permissions of a
// folder that others can write. In a sticky one, such as /tmp, they couldn't replace it anyway.
fn share(folder: Path) {
  opened = io.Folder.open_to_edit(folder)
  name = file_in(folder).name() else panic("the casebook's path ends with its name")
  file = opened.open_to_write("{name}", create: false)
  rights = file_details.metadata_of(opened)
  is_shared =
    (rights.mode & others_may_write) != 0 or rights.user != file_details.metadata_of(file).user
  if is_shared and (rights.mode & sticky) == 0 {
    _ = file_details.copy_permissions(opened, file, mask: 0o666)
    file.sync()
  }
}

// Runs that change the casebook at the same time take turns, and each sees the other's change.
pub fn change<R: Owned, E>(folder: Path, apply: readonly fn(edit Casebook) -> R fails E) -> R {
  var outcome: R? = none, is_new = false
  io.make_folders(folder)
  io.update(file_in(folder), saved => {
    is_new = saved is none
    var book = decode(saved)
    outcome = apply(edit book)
    json.encode(book).into_bytes()
  })

  // The change has been saved, so this can't fail it. Some disks have no permissions to set.
  if is_new {
    share(folder) catch e {
      Log.line("seen: colleagues may not be able to write the casebook: {e}")
    }
  }

  outcome else panic("an update that succeeds has called its function")
}
