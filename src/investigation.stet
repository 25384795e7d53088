// Takes the overview, and then further readings one at a time, for as long as they can help.
import ./history { History }
import ./planner { Purpose }
import ./readings { take_reading }
import ./recording { Recording }
import ./service { Service }
import ./similarity { Match }
import ./symptoms { Findings, Measure, Measurements, Reading }

// A further reading, with the numbers of the incidents that were close when it was picked.
pub data Followup { reading: Reading, purpose: Purpose, candidates: List<Int> }

pub data Investigation {
  findings: Findings,
  close: List<Match>,
  followups: List<Followup>,
  untaken: List<Reading>,
  problems: List<Text>,
  unjudged: List<Measure>,  // these were measured, but no healthy recording has them
}

// With `is_full`, it takes every reading at once, and picks none.
pub fn investigate(
  service: Service,
  length: Duration,
  is_full: Bool,
  healthy: [Measurements],
  past: History,
) -> Investigation {
  // The verdict rests on all that was found, and is never "new" while a reading is left to try.
  claim if succeeds {
    result.close.is_empty() == not past.findings.any(
      then => similarity.score(result.findings, then, past.weights).is_close()
    )
  }

  claim if succeeds and result.close.is_empty() { result.untaken.is_empty() }

  var found = Recording {}, untaken = List<Reading>(), followups = List<Followup>()
  for reading in Reading.all {
    if is_full or reading == :overview {
      take_reading(reading, service, length, edit found)
    } else {
      untaken.push(reading)
    }
  }

  loop {
    findings = symptoms.find(found.measurements, healthy)
    close = similarity.close_matches(findings, past.findings, past.weights)
    candidates = close.map(one => past.findings[one.at])
    step = planner.next_step(untaken, candidates, past.findings, past.weights) else {
      unjudged =
        found.measurements.keys().filter(measure => not healthy.any(one => one.has(measure)))
      return Investigation {
        findings,
        close,
        followups,
        untaken,
        problems: found.problems,
        unjudged,
      }
    }

    take_reading(step.reading, service, length, edit found)
    untaken.retain(reading => reading != step.reading)
    followups.push(Followup {
      reading: step.reading,
      purpose: step.purpose,
      candidates: close.map(one => past.cases[one.at].number),
    })
  }
}
