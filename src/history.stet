// The labeled incidents that a present one is compared with.
import unicode
import ./casebook { Casebook, Repair }
import ./similarity { Weights }
import ./symptoms { Findings }

pub data Case { number: Int, service: Text, recorded: Moment, label: Text, repairs: List<Repair> }

// People who name the same fault don't always agree on its capitals.
pub fn Case.fault(self) -> Text { unicode.name_key(@label) }

pub fn Case.is_same_fault(self, other: Case) -> Bool { @fault() == other.fault() }

// The findings are apart from the cases, so that comparing them can't involve anything else.
pub data History { cases: List<Case>, findings: List<Findings>, weights: Weights }
  where cases.size == findings.size

pub spec fn is_from(book: Casebook, case: Case, findings: Findings) -> Bool {
  book.entries.get(case.number) is some(:incident(incident))
    and identical(findings, incident.findings)
    and incident.label == case.label
    and incident.repairs == case.repairs
    and incident.service == case.service
    and incident.recorded == case.recorded
}

spec fn precedes(one: Case, other: Case, service: Str) -> Bool {
  if (one.service == service) == (other.service == service) {
    one.number > other.number
  } else {
    one.service == service
  }
}

// The order settles ties in a ranking, so the service's own incidents come first, latest first.
pub fn gather(book: Casebook, service: Str) -> History {
  // Every labeled incident is compared with, whatever its date or its service.
  claim every number, entry in book.entries {
    if entry is :incident(incident) and incident.label is not none {
      result.cases.any(case => case.number == number)
    }
  }

  // Nothing else is, and each case has its own incident's findings, label and notes.
  claim every at in 0..result.cases.size { is_from(book, result.cases[at], result.findings[at]) }
  claim result.weights == similarity.weigh(result.findings)

  // None is there twice, and no date affects the order.
  claim every later in 0..result.cases.size {
    every earlier in 0..later {
      precedes(result.cases[earlier], result.cases[later], service)
    }
  }

  var solved = List<(Case, Findings)>()
  for number, entry in book.entries {
    invariant every pair in solved {
      is_from(book, pair.0, pair.1) and not _rest.has(pair.0.number)
    }

    invariant every other, kept in book.entries {
      if not _rest.has(other) and kept is :incident(incident) and incident.label is not none {
        solved.any(pair => pair.0.number == other)
      }
    }

    invariant every later in 0..solved.size {
      every earlier in 0..later { solved[earlier].0.number != solved[later].0.number }
    }

    if entry is :incident(incident) and incident.label is some(label) {
      case = Case {
        number,
        service: incident.service,
        recorded: incident.recorded,
        label,
        repairs: incident.repairs,
      }

      solved.push((case, incident.findings))
    }
  }

  solved.sort_by(((case, _)) => (case.service != service, -case.number))
  findings = solved.map(pair => pair.1)
  History { cases: solved.map(pair => pair.0), weights: similarity.weigh(findings), findings }
}
