// The station's memory: healthy recordings and incidents, under one series of numbers.
import json { Json }
import ./symptoms { Findings, Measurements, Symptom, sign }

pub data Healthy { service: Text, recorded: Moment, measurements: Measurements }

pub data Repair { written: Moment, notes: Text }

// The findings are kept as they were judged, since what's healthy changes as a service is upgraded.
pub data Incident {
  service: Text,
  recorded: Moment,
  findings: Findings,
  label: Text? = none,  // the name of the fault, once somebody has solved it
  repairs: List<Repair> = [],
}

pub type Entry = healthy(Healthy) | incident(Incident)

// A check that found nothing, of that service or of any. Notes make even such a one worth keeping.
fn Entry.is_prunable(self, service: Str?) -> Bool {
  self is :incident(incident)
    and (service is none or service == incident.service)
    and incident.repairs.is_empty()
    and not incident.findings.any((_, finding) => finding.is_present)
}

pub type Casebook {
  pub readonly last_number: Size = 0,
  pub readonly entries: Map<Int, Entry> = Map(),
}
  // A number is never given out twice, even after its entry has been forgotten.
  claim every number, _ in @entries { number <= @last_number }

  // Nothing but `forget` and `prune` removes an incident, or changes what was found in one.
  claim every method except [forget, prune] { keeps_incidents((old self).entries, @entries) }

  // Nothing but `forget` loses a note.
  claim every method except [forget] { keeps_notes((old self).entries, @entries) }

spec fn keeps_incidents(earlier: Map<Int, Entry>, later: Map<Int, Entry>) -> Bool {
  every number, entry in earlier {
    if entry is :incident(before) {
      later.get(number) is some(:incident(after))
        and identical(after.findings, before.findings)
        and before.repairs.all(repair => after.repairs.has(repair))
    }
  }
}

spec fn keeps_notes(earlier: Map<Int, Entry>, later: Map<Int, Entry>) -> Bool {
  every number, entry in earlier {
    if entry is :incident(before) {
      every repair in before.repairs {
        later.get(number) is some(:incident(after)) and after.repairs.has(repair)
      }
    }
  }
}

pub Casebook is Json { is_saved = true }

pub type Refusal = no_entry(Int) | not_incident(Int)

pub fn Casebook.new() -> Casebook { Casebook {} }

pub fn Casebook.add(edit self, take entry: Entry) -> Int {
  claim result == @last_number and result > old @last_number
  claim identical(@entries.get(result), some(old entry))
  claim every number, kept in old @entries { identical(@entries.get(number), some(kept)) }

  @last_number += 1
  @entries[@last_number] = entry
  @last_number
}

// A new name replaces the old one, but notes are only ever added.
fn Incident.add_label(edit self, name: Str, repair: Repair) {
  claim @label == name and @repairs.any(kept => kept.notes == repair.notes)
  claim every earlier in old @repairs { @repairs.has(earlier) }

  @label = name
  if not @repairs.any(kept => kept.notes == repair.notes) { @repairs.push(repair) }
}

pub fn Casebook.label(edit self, number: Int, name: Str, repair: Repair) {
  claim succeeds == ((old @entries).get(number) is some(:incident(_)))
  claim every other: Int {
    other == number or identical(@entries.get(other), (old @entries).get(other))
  }

  claim if (old @entries).get(number) is some(:incident(before)) {
    @entries.get(number) is some(:incident(after))
      and after.repairs.any(kept => kept.notes == repair.notes)
      and before.repairs.all(earlier => after.repairs.has(earlier))
  }

  edit entry = @entries.get(number) else fail Refusal.no_entry(number)
  match edit entry {
    :incident(incident) => incident.add_label(name, repair)
    :healthy(_) => fail Refusal.not_incident(number)
  }
}

pub fn Casebook.forget(edit self, number: Int) {
  claim succeeds == (old @entries).has(number)
  claim not @entries.has(number) and @last_number == old @last_number
  claim every other: Int {
    other == number or identical(@entries.get(other), (old @entries).get(other))
  }

  if not @entries.has(number) { fail Refusal.no_entry(number) }
  @entries.retain((other, _) => other != number)
}

spec fn is_empty_check(entry: Entry, service: Str?) -> Bool {
  entry is :incident(incident)
    and incident.repairs.size == 0
    and (every _, finding in incident.findings { not finding.is_present })
    and if service is some(name) { incident.service == name }
}

spec fn is_evidence(entry: Entry) -> Bool {
  match entry {
    :healthy(_) => true
    :incident(incident) => any symptom: Symptom { sign(incident.findings, symptom) == :present }
  }
}

// Returns the numbers that it removed, lowest first.
pub fn Casebook.prune(edit self, service: Str?) -> List<Int> {
  // It removes exactly the checks that found nothing, and changes no other entry.
  claim every number: Int {
    if (old @entries).get(number) is some(entry) and is_empty_check(entry, service) {
      not @entries.has(number)
    } else {
      identical(@entries.get(number), (old @entries).get(number))
    }
  }

  // A healthy recording, or an incident that had a symptom, stays as it was.
  claim every number, entry in old @entries {
    if is_evidence(entry) { identical(@entries.get(number), some(entry)) }
  }

  // The result is just what was removed, and those numbers stay used.
  claim every number: Int {
    result.has(number) == ((old @entries).has(number) and not @entries.has(number))
  }

  claim result.is_sorted() and result.size == (old @entries).size - @entries.size
  claim @last_number == old @last_number

  var pruned =
    @entries.filter_map((number, entry) => if entry.is_prunable(service) { number } else { none })
  @entries.retain((_, entry) => not entry.is_prunable(service))
  pruned.sort()
  pruned
}

pub fn Casebook.healthy_recordings(self, service: Str) -> List<Measurements> {
  // They're all of the service's own healthy recordings, however old, and no others.
  claim every _, entry in @entries {
    if entry is :healthy(healthy) and healthy.service == service {
      result.has(healthy.measurements)
    }
  }

  claim every found in result {
    any _, entry in @entries {
      entry is :healthy(healthy) and healthy.service == service and healthy.measurements == found
    }
  }

  @entries.filter_map((_, entry) => {
    if entry is :healthy(healthy) and healthy.service == service {
      healthy.measurements
    } else {
      none
    }
  })
}
