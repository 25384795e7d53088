// The labeled incidents that a present one is compared with.
import unicode
import ./casebook { Casebook, Repair }
import ./similarity { Weights }
import ./symptoms { Findings }

pub data Case { number: Int, service: Text, recorded: Moment, label: Text, repairs: List<Repair> }

// People who name the same fault don't always agree on its capitals.
pub fn Case.is_same_fault(self, other: Case) -> Bool {
  unicode.name_key(@label) == unicode.name_key(other.label)
}

// The findings are apart from the cases, so that comparing them can't involve anything else.
pub data History { cases: List<Case>, findings: List<Findings>, weights: Weights }
  where cases.size == findings.size

// The order settles ties in a ranking, so the service's own incidents come first, latest first.
pub fn gather(book: Casebook, service: Str) -> History {
  var solved = List<(Case, Findings)>()
  for number, entry in book.entries {
    if entry is :incident(incident) and incident.label is some(label) {
      case = Case {
        number,
        service: incident.service,
        recorded: incident.recorded,
        label,
        repairs: incident.repairs,
      }

      solved.push((case, incident.findings))
    }
  }

  solved.sort_by(((case, _)) => (case.service != service, -case.number))
  findings = solved.map(pair => pair.1)
  History { cases: solved.map(pair => pair.0), weights: similarity.weigh(findings), findings }
}
