import ./sample_findings { showing }
import ./similarity { relation, weigh }

fn plan(close: [Findings], distant: [Findings] = [], taken: [Reading] = []) -> Step? {
  past = close + distant
  untaken = Reading.all.filter(reading => reading != :overview and not taken.has(reading))
  next_step(untaken, close, past, weigh(past))
}

test "the reading that splits the candidates most evenly comes first" {
  close = [
    showing([:half_closed, :awaiting_lock]),
    showing([:half_closed]),
    showing([]),
    showing([]),
  ]

  distant = [showing([:awaiting_lock])]
  expect plan(close, distant) == Step { reading: :sockets, purpose: :separate }
  expect plan(close, distant, taken: [:sockets]) == Step { reading: :locks, purpose: :separate }
  expect plan(close, distant, taken: [:sockets, :locks]) is none
}

test "a reading that one candidate never had doesn't separate them" {
  close = [showing([:awaiting_lock, :many_files]), showing([], unread: [:awaiting_lock])]
  expect plan(close) == Step { reading: :files, purpose: :separate }
}

test "a lone match is confirmed by its own symptoms" {
  expect plan([showing([:busy, :heavy_writing])]) == Step { reading: :traffic, purpose: :confirm }
  expect plan([showing([:busy])]) is none

  // What only distant incidents had has to wait.
  expect plan([showing([:heavy_writing])], [showing([:awaiting_lock, :extra_locks])])
    == Step { reading: :traffic, purpose: :confirm }
}

test "what distant incidents had is ruled out last, by what best tells all the incidents apart" {
  close = [showing([:busy])]
  distant = [showing([:awaiting_lock]), showing([:backlog, :half_closed]), showing([:full_pipe])]
  expect plan(close, distant) == Step { reading: :sockets, purpose: :rule_out }

  // The locks and the waits tie.
  expect plan(close, distant, taken: [:sockets]) == Step { reading: :locks, purpose: :rule_out }
  expect plan(close, distant, taken: [:sockets, :locks])
    == Step { reading: :waits, purpose: :rule_out }
  expect plan(close, distant, taken: [:sockets, :locks, :waits]) is none
}

test "the close matches count too, among the incidents to tell apart" {
  close = [showing([:busy], unread: [:awaiting_lock])]
  distant = [
    showing([:awaiting_lock], unread: [:backlog]),
    showing([:backlog], unread: [:awaiting_lock]),
  ]
  expect plan(close, distant) == Step { reading: :sockets, purpose: :rule_out }
}

test "a symptom is looked for even if it tells no incidents apart, but not if it was only unread" {
  close = [showing([:busy], unread: [:backlog])]
  expect plan(close, [showing([:backlog])]) == Step { reading: :sockets, purpose: :rule_out }
  expect plan(close, [showing([], unread: [:awaiting_lock])]) is none
}

test "with no match, it goes on until every reading is taken" {
  expect plan([], [showing([:full_pipe]), showing([])])
    == Step { reading: :waits, purpose: :search }
  expect plan([]) == Step { reading: :locks, purpose: :search }
  expect plan([], taken: Reading.all) is none
}

data Candidate { present: List<Symptom>, unread: List<Symptom> }

test "separation is the weight of the differences between every two candidates" (
  drawn: List<Candidate>,
  reading: Reading,
) {
  candidates = drawn.map(one => showing(one.present, one.unread))
  weights = weigh(candidates)
  var expected = 0
  for later in 0..candidates.size {
    for earlier in 0..later {
      for symptom in Symptom.all.filter(one => one.measure.reading == reading) {
        how = relation(sign(candidates[earlier], symptom), sign(candidates[later], symptom))
        if how is :only_now | :only_then { expected += weights.of(symptom) }
      }
    }
  }

  expect separation(reading, candidates, weights) == expected
}
