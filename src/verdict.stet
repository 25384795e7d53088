// Decides what there is to say about an incident, from one ranking of the labeled ones.
import ./history { History }
import ./mix { Mix, Part }
import ./similarity { Match }
import ./symptoms { Findings }

pub type Verdict = seen_before(SeenBefore) | new(NewIncident)

pub data SeenBefore {
  best: Match,
  tie: Match?,  // another fault that's just as similar, and isn't in the mix
  mix: Mix?,
  described: List<Match>,  // those to show with their notes
  left_out: Int,           // how many close matches aren't among them
}

// There's no nearest case unless it shares a symptom.
pub data NewIncident { nearest: Match?, mix: Mix? }

fn find_tie(close: [Match], parts: [Part], past: History) -> Match? {
  best = close[0]
  close.first_where(other => {
    other.score.percent() == best.score.percent()
      and not past.cases[other.at].is_same_fault(past.cases[best.at])
      and not mix.has_fault(parts, past.cases[other.at])
  })
}

// The top close matches lead the ranking, so the other parts come after them.
fn to_describe(close: [Match], parts: [Part], top: Int) -> List<Match> {
  // Every part is described, as are the top close matches, and nothing else is.
  claim every found: Match {
    result.has(found)
      == (close.first_items(top).has(found) or parts.any(part => part.found == found))
  }

  claim if top >= 0 and parts.is_empty() { result == close[..min(top, close.size)] }

  leading = close.first_items(top)
  leading + parts.map(part => part.found).filter(found => not leading.has(found))
}

// The first `top` close matches are described, and any parts of a mix.
pub fn decide(now: Findings, past: History, top: Int) -> Verdict {
  // An incident is new exactly when no labeled one is close enough.
  claim (result is :new(_)) == similarity.close_matches(now, past.findings, past.weights).is_empty()

  // Otherwise the best match is the first of those that are, and the top ones are described.
  claim if result is :seen_before(seen) {
    close = similarity.close_matches(now, past.findings, past.weights)
    seen.best == close[0] and seen.described == to_describe(close, seen.mix?.parts else [], top)
  }

  ranking = similarity.rank(now, past.findings, past.weights)
  close = similarity.close_in(ranking)
  together = mix.find(now, ranking, past)
  if close.is_empty() {
    nearest = ranking.first_items(1).first_where(found => found.score.shared > 0)
    return :new(NewIncident { nearest, mix: together })
  }

  parts = together?.parts else []
  described = to_describe(close, parts, top)
  :seen_before(SeenBefore {
    best: close[0],
    tie: find_tie(close, parts, past),
    mix: together,
    left_out: close.size - described.count(found => found.score.is_close()),
    described,
  })
}
