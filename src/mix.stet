// Finds known faults that explain an incident together, when several have struck at once.
import ./history { Case, History }
import ./similarity { Match, Score, Weights }
import ./symptoms { Finding, Findings, Symptom, sign }

// One of the faults. `place` is its position in the ranking, and `fault` is its case's `fault()`.
pub data Part { place: Size, found: Match, fault: Text, explains: List<Symptom> }

// `alternatives` has, for each part, any other fault that would explain its symptoms as well.
pub data Mix {
  parts: List<Part>,
  alternatives: List<Match?>,
  unexplained: List<Symptom>,
  score: Score,
} where alternatives.size == parts.size

pub fn has_fault(parts: [Part], case: Case) -> Bool {
  fault = case.fault()
  parts.any(part => part.fault == fault)
}

fn left_unexplained(now: Findings, parts: [Part]) -> List<Symptom> {
  Symptom.all.filter(symptom => {
    sign(now, symptom) == :present and not parts.any(part => part.explains.has(symptom))
  })
}

fn had(then: Findings, among: [Symptom]) -> List<Symptom> {
  among.filter(symptom => sign(then, symptom) == :present)
}

// What an incident would explain has to weigh twice as much as its symptoms that are absent now.
fn explains_enough(now: Findings, then: Findings, explains: [Symptom], weights: Weights) -> Bool {
  if explains.is_empty() { return false }
  against = Symptom.all.sum(symptom => {
    is_missing = sign(then, symptom) == :present and sign(now, symptom) == :absent
    if is_missing { weights.of(symptom) } else { 0 }
  })

  explains.sum(symptom => weights.of(symptom)) >= 2 * against
}

fn find_parts(now: Findings, ranking: [Match], past: History) -> List<Part> {
  var parts = List<Part>(), unexplained = left_unexplained(now, [])
  for place, found in ranking {
    case = past.cases[found.at]
    then = past.findings[found.at]
    explains = had(then, unexplained)
    is_best_match = place == 0 and found.score.is_close()
    if is_best_match
        or (explains_enough(now, then, explains, past.weights) and not has_fault(parts, case)) {
      parts.push(Part { place, found, fault: case.fault(), explains })
      unexplained = left_unexplained(now, parts)
    }
  }

  parts
}

// Returns the first later incident, of a fault outside the mix, that could replace `parts[at]`.
fn alternative(now: Findings, ranking: [Match], parts: [Part], at: Size, past: History) -> Match? {
  part = parts[at]
  unexplained = left_unexplained(now, parts[..at])
  ranking[part.place + 1..].first_where(other => {
    then = past.findings[other.at]

    // The first test is only for speed. It rules out most incidents without making a list.
    part.explains.all(symptom => sign(then, symptom) == :present)
      and had(then, unexplained) == part.explains
      and explains_enough(now, then, part.explains, past.weights)
      and not has_fault(parts, past.cases[other.at])
  })
}

// Returns the finding that speaks for all the incidents: that of one which had the symptom, or else
// any, if all are known to lack it.
fn joint_finding(incidents: [Findings], symptom: Symptom) -> Finding? {
  if incidents.first_where(then => sign(then, symptom) == :present) is some(then) {
    return then.get(symptom)
  }

  if incidents.any(then => sign(then, symptom) == :unread) { return none }
  (try incidents.first()).get(symptom)
}

fn together(incidents: [Findings]) -> Findings {
  var findings = Map<Symptom, Finding>()
  for symptom in Symptom.all {
    if joint_finding(incidents, symptom) is some(finding) { findings[symptom] = finding }
  }

  findings
}

// `ranking` is that of all the labeled incidents in `past`.
pub fn find(now: Findings, ranking: [Match], past: History) -> Mix? {
  parts = find_parts(now, ranking, past)
  joint = together(parts.map(part => past.findings[part.found.at]))
  score = similarity.score(now, joint, past.weights)
  if parts.size < 2 or not score.is_close() { return none }
  alternatives = List.filled_by(parts.size, at => alternative(now, ranking, parts, at, past))
  Mix { unexplained: left_unexplained(now, parts), parts, alternatives, score }
}
