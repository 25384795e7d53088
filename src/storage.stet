// Keeps the casebook in one file, which is replaced whole or not at all.
import io
import json
import ./casebook { Casebook }

pub data Damaged { cause: json.Error }

pub Damaged is Shown {
  fn text(self) -> LogLine { "the casebook is damaged, and was left as it is: {@cause}" }
}

// A damaged file is never taken for an empty one, or the next change would erase it.
fn decode(saved: [u8]?) -> Casebook {
  contents = saved else return Casebook.new()
  json.decode_saved<Casebook>(contents) catch cause { fail Damaged { cause } }
}

pub fn load(folder: Path) -> Casebook {
  saved = io.read("{folder}/casebook.json") catch io.Error { reason: :missing, .. } {
    return Casebook.new()
  }

  decode(saved)
}

// Runs that change the casebook at the same time take turns, and each sees the other's change.
pub fn change<R: Owned, E>(folder: Path, apply: readonly fn(edit Casebook) -> R fails E) -> R {
  var outcome: R? = none
  io.make_folders(folder)
  io.update("{folder}/casebook.json", saved => {
    var book = decode(saved)
    outcome = apply(edit book)
    json.encode(book).into_bytes()
  })

  outcome else panic("an update that succeeds has called its function")
}
