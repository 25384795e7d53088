// Says how alike two incidents are. It's given only their findings, so it can't be swayed by a
// process number or a date.
import ./symptoms { Findings, Sign, Symptom, sign }

pub type Weight = Int where 100 <= it <= 1000
pub type Percent = Int where 0 <= it <= 100

// A symptom that nearly every incident has weighs 100, and one that nearly none has weighs 1000.
// One imaginary incident is added to each side, so that a short history doesn't give extremes.
pub fn rarity(present: Size, absent: Size) -> Weight {
  with_it: i128 = present + 1
  without_it: i128 = absent + 1
  Int(1000 * (with_it + without_it) / (10 * with_it + without_it))
}

// A rarer symptom never weighs less. It's the odds that count, since two symptoms may have been
// read in different numbers of incidents.
pub proof fn lower_odds_never_weigh_less(
  rare_present: Size,
  rare_absent: Size,
  common_present: Size,
  common_absent: Size,
) {
  require (rare_present + 1) * (common_absent + 1) <= (common_present + 1) * (rare_absent + 1)

  claim rarity(rare_present, rare_absent) >= rarity(common_present, common_absent)

  quotients_keep_order(
    1000 * (rare_present + rare_absent + 2),
    10 * (rare_present + 1) + rare_absent + 1,
    1000 * (common_present + common_absent + 2),
    10 * (common_present + 1) + common_absent + 1,
  )
}

proof fn quotients_keep_order(top: Int, bottom: Int, other_top: Int, other_bottom: Int) {
  require top >= 0 and bottom > 0 and other_top >= 0 and other_bottom > 0
  require top * other_bottom >= other_top * bottom

  claim top / bottom >= other_top / other_bottom

  spec quotient = other_top / other_bottom
  prove quotient * other_bottom * bottom <= other_top * bottom
}

pub fn count_signs(incidents: [Findings], symptom: Symptom, wanted: Sign) -> Size {
  incidents.count(findings => sign(findings, symptom) == wanted)
}

pub type Weights { by_symptom: List<Weight> } where by_symptom.size == Symptom.all.size

pub fn Weights.of(self, symptom: Symptom) -> Weight { @by_symptom[Int(symptom)] }

pub fn weigh(past: [Findings]) -> Weights {
  // An incident in which a symptom is unread makes it neither rarer nor more common.
  claim every symptom: Symptom {
    result.of(symptom)
      == rarity(count_signs(past, symptom, :present), count_signs(past, symptom, :absent))
  }

  by_symptom = Symptom.all.map(symptom => {
    rarity(count_signs(past, symptom, :present), count_signs(past, symptom, :absent))
  })

  Weights { by_symptom }
}

pub type Relation = both | only_now | only_then | neither | unknown

pub table relation(now: Sign, then: Sign) -> Relation {
  :unread  | _        => :unknown
  _        | :unread  => :unknown
  :present | :present => :both
  :present | :absent  => :only_now
  :absent  | :present => :only_then
  :absent  | :absent  => :neither
}

// The weight of the symptoms that two incidents share, and of those that only one of them has.
pub data Score { shared: Size, differing: Size }

// Symptoms that neither has aren't counted, or any two incidents would look alike.
pub fn score(now: Findings, then: Findings, weights: Weights) -> Score {
  claim result.shared == Symptom.all.sum(symptom => {
    if sign(now, symptom) == :present and sign(then, symptom) == :present {
      weights.of(symptom)
    } else {
      0
    }
  })

  claim result.differing == Symptom.all.sum(symptom => {
    if now.has(symptom) and then.has(symptom) and sign(now, symptom) != sign(then, symptom) {
      weights.of(symptom)
    } else {
      0
    }
  })

  var shared = 0, differing = 0
  for symptom in Symptom.all {
    match relation(sign(now, symptom), sign(then, symptom)) {
      :both => shared += weights.of(symptom)
      :only_now | :only_then => differing += weights.of(symptom)
      :neither | :unknown => {}
    }
  }

  Score { shared, differing }
}

// If a symptom is unread in one incident, nothing that the other says about it changes the score.
pub proof fn unread_is_ignored(
  partial: Findings,
  one: Findings,
  other: Findings,
  weights: Weights,
) {
  require every symptom: Symptom {
    if partial.has(symptom) { sign(one, symptom) == sign(other, symptom) }
  }

  claim score(partial, one, weights) == score(partial, other, weights)
  claim score(one, partial, weights) == score(other, partial, weights)
}

pub fn Score.percent(self) -> Percent {
  claim if @shared == 0 { result == 0 }
  claim if @shared > 0 {
    result * (@shared + @differing) <= 100 * @shared < (result + 1) * (@shared + @differing)
  }

  if @shared == 0 { 0 } else { 100 * @shared / (@shared + @differing) }
}

pub fn Score.is_close(self) -> Bool {
  claim result == (@shared > 0 and @shared >= @differing)

  @percent() >= 50
}

pub proof fn close_shares_a_symptom(now: Findings, then: Findings, weights: Weights) {
  claim if score(now, then, weights).is_close() {
    Symptom.all.any(symptom => sign(now, symptom) == :present and sign(then, symptom) == :present)
  }
}

// `at` is the incident's position among those that were ranked.
pub data Match { at: Size, score: Score }

// Of two that are equally similar, the one with more evidence comes first, and then the one that
// was given first.
pub fn rank(now: Findings, past: [Findings], weights: Weights) -> List<Match> {
  claim result.size == past.size
  claim every found in result {
    found.at < past.size and found.score == score(now, past[found.at], weights)
  }

  claim every at in 0..past.size { result.any(found => found.at == at) }
  claim every later in 0..result.size {
    every earlier in 0..later {
      result[earlier].score.percent() >= result[later].score.percent()
    }
  }

  List
    .filled_by(past.size, at => Match { at, score: score(now, past[at], weights) })
    .sorted_by(found => (-found.score.percent(), -found.score.shared))
}

pub fn close_in(ranking: [Match]) -> List<Match> { ranking.filter(found => found.score.is_close()) }

// Returns the past incidents that are close enough, best first. With none, the incident is new.
pub fn close_matches(now: Findings, past: [Findings], weights: Weights) -> List<Match> {
  claim result.is_empty() == not past.any(then => score(now, then, weights).is_close())
  claim every found in result {
    found.at < past.size
      and found.score == score(now, past[found.at], weights)
      and found.score.is_close()
  }

  // No close match is left out, and none comes before a more similar one.
  claim every at in 0..past.size {
    if score(now, past[at], weights).is_close() { result.any(found => found.at == at) }
  }

  claim every later in 0..result.size {
    every earlier in 0..later {
      result[earlier].score.percent() >= result[later].score.percent()
    }
  }

  claim if result.first() is some(best) {
    every then in past { score(now, then, weights).percent() <= best.score.percent() }
  }

  close_in(rank(now, past, weights))
}
