// Writes casebook.json by hand, so that the tests don't depend on the code that saves it.
import server/scenarios { write_file }
import ./symptoms { Symptom }

table value_when_present(symptom: Symptom) -> Int {
  :rising_memory  => 114_000
  :rising_threads => 300
  :many_threads   => 25
  :stuck_threads  => 2
  :busy           => 99
  :half_closed    => 40
  :backlog        => 6
  :many_mappings  => 140
  :deleted_code   => 3
  :heavy_writing  => 500_000_000
  else            => 1
}

// An incident in which only the `taken` symptoms were read, and each was 0 when healthy. `solved`
// is its label and its notes. If there's a `value`, every finding has it, whether present or not.
pub fn saved_incident(
  taken: [Symptom],
  present: [Symptom],
  solved: (Str, Str)? = none,
  service: Str = "relay",
  value: Int? = none,
) -> Text {
  date = `"2026-11-03T02:15:00Z"`
  pairs = taken.map(symptom => {
    is_present = present.has(symptom)
    measured = value else if is_present { value_when_present(symptom) } else { 0 }
    judged = "\"is_present\": {is_present}, \"value\": {measured}"
    "[\"{symptom.name}\", \{{judged}, \"healthy_low\": 0, \"healthy_high\": 0}]"
  })

  ending = if solved is some((fault, notes)) {
    "\"label\": \"{fault}\", \"repairs\": [\{\"written\": {date}, \"notes\": \"{notes}\"}]"
  } else {
    `"label": null, "repairs": []`
  }

  origin = "\"service\": \"{service}\", \"recorded\": {date}"
  "\{\"incident\": \{{origin}, \"findings\": [{pairs.join(", ")}], {ending}}}"
}

pub const saved_healthy =
  `{"healthy": {"service": "relay", "recorded": "2026-11-03T02:15:00Z", "measurements": `
    + `[["stopped_helpers", 0], ["awaited_locks", 0]]}}`

// Saves the entries as #1, #2 and so on.
pub fn write_casebook(entries: [Text]) {
  count = entries.size
  pairs = List.filled_by(count, at => "[{at + 1}, {entries[at]}]").join(", ")
  write_file("book/casebook.json", "\{\"last_number\": {count}, \"entries\": [{pairs}]}")
}
