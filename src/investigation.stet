// Takes the overview, and then further readings one at a time, for as long as they can help.
import ./history { History }
import ./planner { Purpose, Step }
import ./readings { take_reading }
import ./recording { Recording }
import ./service { Service }
import ./similarity { Match }
import ./symptoms { Findings, Measure, Measurements, Reading, Symptom, sign }

// A further reading, with the numbers of the incidents that it was picked for.
pub data Followup { reading: Reading, purpose: Purpose, candidates: List<Int> }

pub data Investigation {
  findings: Findings,
  close: List<Match>,
  followups: List<Followup>,
  untaken: List<Reading>,
  problems: List<Text>,
  unjudged: List<Measure>,  // these were measured, but no healthy recording has them
}

// The findings of the matches that are close so far. Only the claims below use this.
fn close_findings(
  so_far: Measurements,
  healthy: [Measurements],
  length: Duration,
  past: History,
) -> List<Findings> {
  similarity.close_matches(symptoms.find(so_far, healthy, length), past.findings, past.weights)
    .map(one => past.findings[one.at])
}

// Returns the numbers of the incidents that a step would rule out, lowest first, or else those of
// the close matches, best first.
fn candidates_of(step: Step, close: [Match], past: History) -> List<Int> {
  if step.purpose != :rule_out { return close.map(one => past.cases[one.at].number) }
  var numbers = List<Int>()
  for at, then in past.findings {
    if planner.has_symptom_in(then, step.reading) { numbers.push(past.cases[at].number) }
  }

  numbers.sorted()
}

// With `is_full`, it takes every reading at once, and picks none.
pub fn investigate(
  service: Service,
  length: Duration,
  is_full: Bool,
  healthy: [Measurements],
  past: History,
) -> Investigation {
  // The verdict rests on all that was found, and is never "new" while a reading is left to try.
  claim if succeeds {
    result.close.is_empty() == not past.findings.any(
      then => similarity.score(result.findings, then, past.weights).is_close()
    )
  }

  claim if succeeds and result.close.is_empty() {
    result.untaken.is_empty() and every other: Reading { take_reading(reading: other) called }
  }

  // It returns findings that were judged by all the healthy recordings and the watch's length, and
  // their close matches.
  claim if succeeds {
    last symptoms.find(healthy: usual, length: watched) returned judged
      and usual == healthy
      and watched == length
      and identical(result.findings, judged)
      and result.close == similarity.close_matches(result.findings, past.findings, past.weights)
  }

  // It doesn't stop while a reading that's left could tell the close matches apart.
  claim if succeeds {
    close = result.close.map(one => past.findings[one.at])
    every other: Reading {
      take_reading(reading: other) called or planner.separation(other, close, past.weights) == 0
    }
  }

  // It never skips a reading that looks for a symptom of any labeled incident.
  claim if succeeds {
    every symptom: Symptom {
      take_reading(reading: symptom.measure.reading) called
        or every then in past.findings { sign(then, symptom) != :present }
    }
  }

  // No reading is taken twice.
  claim before take_reading(next, _, _, _) { not take_reading(reading: next) called }

  // Of the readings that are left, the next is the one that best tells apart the matches that are
  // close on all the evidence so far.
  claim before take_reading(next, _, _, so_far) {
    close = close_findings(so_far.measurements, healthy, length, past)
    is_full or next == :overview or close.is_empty() or every other: Reading {
      take_reading(reading: other) called
        or planner.separation(other, close, past.weights)
          <= planner.separation(next, close, past.weights)
    }
  }

  var found = Recording {}, untaken = List<Reading>(), followups = List<Followup>()
  for at, reading in Reading.all {
    invariant every other: Reading {
      untaken.has(other) == (Int(other) < at and not is_full and other != :overview)
    }

    invariant every other: Reading {
      (take_reading(reading: other) called) == (Int(other) < at and not untaken.has(other))
    }

    if is_full or reading == :overview {
      take_reading(reading, service, length, edit found)
    } else {
      untaken.push(reading)
    }
  }

  loop {
    invariant every other: Reading { untaken.has(other) != (take_reading(reading: other) called) }

    findings = symptoms.find(found.measurements, healthy, length)
    close = similarity.close_matches(findings, past.findings, past.weights)
    candidates = close.map(one => past.findings[one.at])
    step = planner.next_step(untaken, candidates, past.findings, past.weights) else {
      unjudged =
        found.measurements.keys().filter(measure => not healthy.any(one => one.has(measure)))
      return Investigation {
        findings,
        close,
        followups,
        untaken,
        problems: found.problems,
        unjudged,
      }
    }

    take_reading(step.reading, service, length, edit found)
    untaken.retain(reading => reading != step.reading)
    followups.push(Followup {
      reading: step.reading,
      purpose: step.purpose,
      candidates: candidates_of(step, close, past),
    })
  }
}
