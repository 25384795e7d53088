// Builds findings and histories for the tests of other modules.
import ./casebook { Casebook, Incident }
import ./history { History }
import ./symptoms { Finding, Findings, Symptom }

// Every symptom that isn't named is absent.
pub fn showing(present: [Symptom], unread: [Symptom] = []) -> Findings {
  var findings = Map<Symptom, Finding>()
  for symptom in Symptom.all.filter(symptom => not unread.has(symptom)) {
    is_present = present.has(symptom)
    value = if is_present { 100 } else { 1 }
    findings[symptom] = Finding { is_present, value, healthy_low: 1, healthy_high: 1 }
  }

  findings
}

// Labels the incidents as #1, #2 and so on.
pub fn history_of(solved: [(Str, Findings)]) -> History {
  var book = Casebook.new()
  for (label, findings) in solved {
    incident = Incident { service: "relay", recorded: Moment.epoch(), findings, label }
    _ = book.add(:incident(incident))
  }

  history.gather(book, "relay")
}
