import ./sample_findings { showing }

fn incident_of(service: Str) -> Entry {
  :incident(Incident { service, recorded: Moment.epoch(), findings: Map() })
}

fn healthy_of(service: Str, helpers: u8) -> Entry {
  measurements: Measurements = Map.of_pairs([(:helpers, helpers)])
  :healthy(Healthy { service, recorded: Moment.epoch(), measurements })
}

fn repair(notes: Str) -> Repair { Repair { written: Moment.epoch(), notes } }

test "labeling again renames the fault and adds to its notes" {
  var book = Casebook.new()
  number = book.add(incident_of("relay"))
  book.label(number, "leak", repair("Restart it."))
  book.label(number, "socket leak", repair("Restart it."))
  book.label(number, "socket leak", repair("Upgrade to 2.1."))
  :incident(labeled) = book.entries[number] else panic("it was added as an incident")
  expect labeled.label == "socket leak"
  expect labeled.repairs == [repair("Restart it."), repair("Upgrade to 2.1.")]
}

test "only an incident can be labeled" {
  var book = Casebook.new()
  _ = book.add(healthy_of("relay", 2))
  expect book.label(1, "leak", repair("Restart it.")) fails :not_incident(1)
  expect book.label(2, "leak", repair("Restart it.")) fails :no_entry(2)
}

test "a service is judged only by its own healthy recordings" {
  var book = Casebook.new()
  for entry in [healthy_of("relay", 2), healthy_of("alarms", 9), incident_of("relay")] {
    _ = book.add(entry)
  }

  expect book.healthy_recordings("relay").map(found => found[:helpers]) == [2]
}

test "a prune removes just the incidents with no symptom and no notes" {
  var book = Casebook.new()
  _ = book.add(healthy_of("relay", 2))
  for findings in [
    showing([]),
    showing([:busy]),
    showing([], unread: [:busy]),
    showing([]),
    Map(),
  ] {
    _ = book.add(:incident(Incident { service: "relay", recorded: Moment.epoch(), findings }))
  }

  book.label(5, "bad certificate", repair("Renew it."))
  before = book.entries
  expect book.prune(none) == [2, 4, 6]
  expect book.entries == Map.of([1, 3, 5], number => (number, before[number]))
  expect book.add(incident_of("relay")) == 7
}

test "a prune for one service goes by its exact name" {
  var book = Casebook.new()
  for service in ["Relay", "relay", "relay2", "relay ", "rela"] {
    _ = book.add(incident_of(service))
  }

  expect book.prune("") == []
  expect book.prune("relay") == [2]
  expect book.entries.keys() == [1, 3, 4, 5]
}

test "pruned numbers come lowest first, whatever the casebook's order" {
  entries = Map.of([10, 2, 9], number => (number, incident_of("relay")))
  var book = Casebook { last_number: 10, entries }
  expect book.prune(none) == [2, 9, 10]
}
