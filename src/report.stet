// Words what the tool prints. Names and notes come from other people, so they're made safe to show.
import printf
import time
import unicode
import ./casebook { Casebook }

pub fn safe(text: Str) -> Text { printf.replace_control_chars(text) }

pub fn problem_lines(problems: [Text]) -> Text {
  problems.map(problem => "  Couldn't read: {safe(problem)}\n").join("")
}

pub fn listing(book: Casebook) -> Text {
  if book.entries.is_empty() { return "The casebook is empty.\n" }
  var rows: List<List<Text>> = [["#", "DATE", "SERVICE", "WHAT"]]
  for number, entry in book.entries {
    rows.push(match entry {
      :healthy(healthy) => [
        "{number}",
        "{time.date(healthy.recorded)}",
        healthy.service,
        "(healthy)",
      ]
      :incident(incident) => [
        "{number}",
        "{time.date(incident.recorded)}",
        incident.service,
        incident.label else "(not labeled yet)",
      ]
    })
  }

  unicode.format_table(rows, [:right])
}
