// Finds known faults that explain an incident together, when several have struck at once.
import ./history { Case, History }
import ./similarity { Match, Score, Weights }
import ./symptoms { Finding, Findings, Symptom, sign }

// One of the faults. `place` is its position in the ranking, and `fault` is its case's `fault()`.
pub data Part {
  place: Size,
  found: Match,
  fault: Text,
  findings: Findings,
  explains: List<Symptom>,
  alternative: Match? = none,  // another fault that would explain the same symptoms as well
}

pub data Mix { parts: List<Part>, unexplained: List<Symptom>, score: Score }

// Each part is named for at least one symptom, and only for those that are present now, that it
// had, and that no earlier part had.
spec fn are_named_rightly(now: Findings, parts: [Part]) -> Bool {
  every at in 0..parts.size {
    not parts[at].explains.is_empty() and every symptom in parts[at].explains {
      sign(now, symptom) == :present
        and sign(parts[at].findings, symptom) == :present
        and every earlier in 0..at { sign(parts[earlier].findings, symptom) != :present }
    }
  }
}

// Each part is a ranked incident, they're in the ranking's order, and no fault is there twice.
spec fn are_distinct(parts: [Part], ranking: [Match], past: History) -> Bool {
  every at in 0..parts.size {
    ranking.get(parts[at].place) == parts[at].found
      and past.cases.get(parts[at].found.at) is some(case)
      and parts[at].fault == case.fault()
      and identical(past.findings.get(parts[at].found.at), some(parts[at].findings))
      and every earlier in 0..at {
        parts[earlier].place < parts[at].place and parts[earlier].fault != parts[at].fault
      }
  }
}

spec fn is_scored(now: Findings, ranking: [Match], past: History) -> Bool {
  every found in ranking {
    found.at < past.findings.size
      and found.score == similarity.score(now, past.findings[found.at], past.weights)
  }
}

pub fn has_fault(parts: [Part], case: Case) -> Bool {
  fault = case.fault()
  parts.any(part => part.fault == fault)
}

fn left_unexplained(now: Findings, parts: [Part]) -> List<Symptom> {
  claim every symptom: Symptom {
    result.has(symptom)
      == (sign(now, symptom) == :present
        and every part in parts { sign(part.findings, symptom) != :present })
  }

  Symptom.all.filter(symptom => {
    sign(now, symptom) == :present
      and not parts.any(part => sign(part.findings, symptom) == :present)
  })
}

fn had(then: Findings, among: [Symptom]) -> List<Symptom> {
  among.filter(symptom => sign(then, symptom) == :present)
}

// The weight of a past incident's symptoms that are known to be absent now.
fn weight_against(now: Findings, then: Findings, weights: Weights) -> Int {
  Symptom.all.sum(symptom => {
    if sign(then, symptom) == :present and sign(now, symptom) == :absent {
      weights.of(symptom)
    } else {
      0
    }
  })
}

// If a symptom is unread in one incident, nothing that the other says about it counts against a
// part.
pub proof fn unread_is_ignored(
  partial: Findings,
  one: Findings,
  other: Findings,
  weights: Weights,
) {
  require every symptom: Symptom {
    if partial.has(symptom) { sign(one, symptom) == sign(other, symptom) }
  }

  claim weight_against(partial, one, weights) == weight_against(partial, other, weights)
  claim weight_against(one, partial, weights) == weight_against(other, partial, weights)
}

fn explains_enough(now: Findings, then: Findings, explains: [Symptom], weights: Weights) -> Bool {
  not explains.is_empty()
    and explains.sum(symptom => weights.of(symptom)) >= 2 * weight_against(now, then, weights)
}

fn find_parts(now: Findings, ranking: [Match], past: History) -> List<Part> {
  proved require is_scored(now, ranking, past)

  claim are_named_rightly(now, result)
  claim are_distinct(result, ranking, past)

  var parts = List<Part>(), unexplained = left_unexplained(now, [])
  for place, found in ranking {
    invariant every part in parts { part.place < place }
    invariant every symptom: Symptom {
      unexplained.has(symptom)
        == (sign(now, symptom) == :present
          and every part in parts { sign(part.findings, symptom) != :present })
    }

    invariant are_named_rightly(now, parts)
    invariant are_distinct(parts, ranking, past)

    case = past.cases[found.at]
    then = past.findings[found.at]
    explains = had(then, unexplained)
    is_best_match = place == 0 and found.score.is_close()
    prove if is_best_match { not explains.is_empty() } by {
      similarity.close_shares_a_symptom(now, then, past.weights)
    }

    if is_best_match
        or (explains_enough(now, then, explains, past.weights) and not has_fault(parts, case)) {
      parts.push(Part { place, found, fault: case.fault(), findings: then, explains })
      unexplained = left_unexplained(now, parts)
    }
  }

  parts
}

// Returns the first later incident, of a fault outside the mix, that could replace `parts[at]`.
fn alternative(now: Findings, ranking: [Match], parts: [Part], at: Size, past: History) -> Match? {
  part = parts[at]
  unexplained = left_unexplained(now, parts[..at])
  ranking[part.place + 1..].first_where(other => {
    then = past.findings[other.at]

    // The first test is only for speed. It rules out most incidents without making a list.
    part.explains.all(symptom => sign(then, symptom) == :present)
      and had(then, unexplained) == part.explains
      and explains_enough(now, then, part.explains, past.weights)
      and not has_fault(parts, past.cases[other.at])
  })
}

// Returns the finding that speaks for all the parts: that of one which had the symptom, or else
// any, if all are known to lack it.
fn joint_finding(parts: [Part], symptom: Symptom) -> Finding? {
  if parts.first_where(part => sign(part.findings, symptom) == :present) is some(part) {
    return part.findings.get(symptom)
  }

  if not parts.all(part => sign(part.findings, symptom) == :absent) { return none }
  (try parts.first()).findings.get(symptom)
}

fn together(parts: [Part]) -> Findings {
  claim every symptom: Symptom {
    (sign(result, symptom) == :present)
      == parts.any(part => sign(part.findings, symptom) == :present)
  }

  // They lack a symptom only if it was read in every one of them.
  claim every symptom: Symptom {
    (sign(result, symptom) == :absent)
      == (not parts.is_empty() and parts.all(part => sign(part.findings, symptom) == :absent))
  }

  var findings = Map<Symptom, Finding>()
  for at, symptom in Symptom.all {
    invariant every other: Symptom {
      findings.get(other) == if Int(other) < at { joint_finding(parts, other) } else { none }
    }

    if joint_finding(parts, symptom) is some(finding) { findings[symptom] = finding }
  }

  findings
}

// `ranking` is that of all the labeled incidents in `past`.
pub fn find(now: Findings, ranking: [Match], past: History) -> Mix? {
  proved require is_scored(now, ranking, past)

  claim if result is some(mix) { are_named_rightly(now, mix.parts) }
  claim if result is some(mix) {
    mix.parts.size >= 2 and are_distinct(mix.parts, ranking, past)
  }

  // The symptoms that it calls unexplained are just those that no part had.
  claim if result is some(mix) {
    every symptom: Symptom {
      mix.unexplained.has(symptom)
        == (sign(now, symptom) == :present
          and every part in mix.parts { sign(part.findings, symptom) != :present })
    }
  }

  // Its similarity is worked out as one incident's, from the parts' findings taken together.
  claim if result is some(mix) {
    mix.score.is_close() and mix.score == similarity.score(now, together(mix.parts), past.weights)
  }

  chosen = find_parts(now, ranking, past)
  score = similarity.score(now, together(chosen), past.weights)
  if chosen.size < 2 or not score.is_close() { return none }
  parts = List.filled_by(chosen.size, at => {
    Part { ..chosen[at], alternative: alternative(now, ranking, chosen, at, past) }
  })

  // The alternatives change no findings, so the score is still that of the parts.
  prove score == similarity.score(now, together(parts), past.weights) by {
    similarity.unread_is_ignored(now, together(chosen), together(parts), past.weights)
  }

  Mix { unexplained: left_unexplained(now, parts), parts, score }
}
