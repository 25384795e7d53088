// Picks the next reading to take.
import ./similarity { Weights, count_signs }
import ./symptoms { Findings, Reading, Symptom, sign }

pub spec fn disagree(candidates: [Findings], symptom: Symptom) -> Bool {
  candidates.any(one => sign(one, symptom) == :present)
    and candidates.any(one => sign(one, symptom) == :absent)
}

// For each pair of candidates, adds up the weight of this reading's symptoms that one has and the
// other is known to lack. A candidate that never had the reading can't be told apart by it.
pub fn separation(reading: Reading, candidates: [Findings], weights: Weights) -> Size {
  // It's zero exactly when the candidates don't differ in anything that the reading looks for.
  claim (result > 0) == Symptom.all.any(
    symptom => symptom.measure.reading == reading and disagree(candidates, symptom)
  )

  var total = 0
  for at, symptom in Symptom.all {
    invariant total >= 0
    invariant (total > 0) == Symptom.all[..at].any(
      done => done.measure.reading == reading and disagree(candidates, done)
    )

    if symptom.measure.reading != reading { continue }
    pairs = count_signs(candidates, symptom, :present) * count_signs(candidates, symptom, :absent)
    total += pairs * weights.of(symptom)
  }

  total
}

// The weight of the candidates' symptoms that this reading would look for.
fn support(reading: Reading, candidates: [Findings], weights: Weights) -> Int {
  Symptom.all.sum(symptom => {
    if symptom.measure.reading != reading { return 0 }
    count_signs(candidates, symptom, :present) * weights.of(symptom)
  })
}

pub fn has_symptom_in(incident: Findings, reading: Reading) -> Bool {
  Symptom.all.any(
    symptom => symptom.measure.reading == reading and sign(incident, symptom) == :present
  )
}

pub type Purpose = separate | confirm | rule_out | search
pub data Step { reading: Reading, purpose: Purpose }

// `close` has the close matches so far, and `past` every labeled incident. Of two readings that are
// equally good, this picks the earlier in `untaken`. It returns none when there's no need for more.
pub fn next_step(
  untaken: [Reading],
  close: [Findings],
  past: [Findings],
  weights: Weights,
) -> Step? {
  claim if result is some(step) { untaken.has(step.reading) }

  // No other reading would tell the close matches apart better.
  claim if result is some(step) and not close.is_empty() {
    every other in untaken {
      separation(other, close, weights) <= separation(step.reading, close, weights)
    }
  }

  // It doesn't stop while a reading could tell close matches apart, or while there's no match.
  claim if result is none {
    every other in untaken {
      not close.is_empty() and separation(other, close, weights) == 0
    }
  }

  // Nor does it stop while a reading looks for a symptom of any labeled incident.
  claim if result is none {
    every symptom: Symptom {
      not untaken.has(symptom.measure.reading)
        or every then in past { sign(then, symptom) != :present }
    }
  }

  if close.is_empty() {
    reading = try untaken.max_by(other => separation(other, past, weights))
    return Step { reading, purpose: :search }
  }

  sharpest = try untaken.max_by(other => separation(other, close, weights))
  if separation(sharpest, close, weights) > 0 {
    return Step { reading: sharpest, purpose: :separate }
  }

  // The candidates agree, but this incident may still be a new one that only looks like them.
  telling = try untaken.max_by(other => support(other, close, weights))
  if support(telling, close, weights) > 0 { return Step { reading: telling, purpose: :confirm } }

  // An incident that's distant so far may turn out closer, once its own symptoms are looked for.
  needed = untaken.filter(other => past.any(then => has_symptom_in(then, other)))
  reading = try needed.max_by(other => separation(other, past, weights))
  Step { reading, purpose: :rule_out }
}
