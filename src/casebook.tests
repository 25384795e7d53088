fn incident_of(service: Str) -> Entry {
  :incident(Incident { service, recorded: Moment.epoch(), findings: Map() })
}

fn healthy_of(service: Str, helpers: u8) -> Entry {
  measurements: Measurements = Map.of_pairs([(:helpers, helpers)])
  :healthy(Healthy { service, recorded: Moment.epoch(), measurements })
}

fn repair(notes: Str) -> Repair { Repair { written: Moment.epoch(), notes } }

test "labeling again renames the fault and adds to its notes" {
  var book = Casebook.new()
  number = book.add(incident_of("relay"))
  book.label(number, "leak", repair("Restart it."))
  book.label(number, "socket leak", repair("Restart it."))
  book.label(number, "socket leak", repair("Upgrade to 2.1."))
  :incident(labeled) = book.entries[number] else panic("it was added as an incident")
  expect labeled.label == "socket leak"
  expect labeled.repairs == [repair("Restart it."), repair("Upgrade to 2.1.")]
}

test "only an incident can be labeled" {
  var book = Casebook.new()
  _ = book.add(healthy_of("relay", 2))
  expect book.label(1, "leak", repair("Restart it.")) fails :not_incident(1)
  expect book.label(2, "leak", repair("Restart it.")) fails :no_entry(2)
}

test "a service is judged only by its own healthy recordings" {
  var book = Casebook.new()
  for entry in [healthy_of("relay", 2), healthy_of("alarms", 9), incident_of("relay")] {
    _ = book.add(entry)
  }

  expect book.healthy_recordings("relay").map(found => found[:helpers]) == [2]
}
