import ./sample_findings { showing }

fn ranked(now: Findings, past: [Findings]) -> List<(Int, Int)> {
  rank(now, past, weigh(past)).map(found => (Int(found.at), Int(found.score.percent())))
}

expect rarity(0, 0) == 181
expect rarity(1, 99) == 850
expect rarity(99, 1) == 101

test "sharing a rare symptom counts for more than sharing a common one" {
  past = [showing([:busy]), showing([:busy]), showing([:busy]), showing([:stopped_helpers])]
  expect ranked(showing([:busy, :stopped_helpers]), past) == [(3, 63), (0, 36), (1, 36), (2, 36)]
}

test "a symptom's rarity is among the incidents in which it was read" {
  // Both are in two incidents, but the locks were read in only four of the hundred.
  var past = List.filled(96, showing([], unread: [:awaiting_lock]))
  past.append([
    showing([:busy, :awaiting_lock]),
    showing([:busy, :awaiting_lock]),
    showing([]),
    showing([]),
  ])
  expect weigh(past).of(:busy) == 790 and weigh(past).of(:awaiting_lock) == 181
}

test "an unread symptom is neither a match nor a mismatch" {
  past = [showing([:busy, :many_threads])]
  expect ranked(showing([:busy], unread: [:many_threads]), past) == [(0, 100)]
  expect ranked(showing([:busy]), past) == [(0, 50)]
  expect ranked(showing([], unread: [:busy, :many_threads]), past) == [(0, 0)]
}

test "of two perfect matches, the one with more evidence comes first" {
  past = [showing([:busy], unread: [:many_threads]), showing([:busy, :many_threads])]
  expect ranked(showing([:busy, :many_threads]), past) == [(1, 100), (0, 100)]
}

test "having no symptoms, or no readings, is close to nothing" {
  past = [showing([]), showing([], unread: Symptom.all), showing([:busy])]
  expect close_matches(showing([]), past, weigh(past)).is_empty()
  expect close_matches(Map(), past, weigh(past)).is_empty()
  expect close_matches(showing([:busy]), [], weigh([])).is_empty()
}

test "an incident with a symptom is a perfect match for itself" (
  first: Symptom,
  more: List<Symptom>,
  others: List<List<Symptom>>,
) {
  now = showing(more + [first])
  past = others.map(present => showing(present)) + [now]
  expect close_matches(now, past, weigh(past))
    .any(found => found.at == others.size and found.score.percent() == 100)
}
