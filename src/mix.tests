import ./sample_findings { history_of, showing }

// Returns the mix in brief, as "70%: #3 busy or #1; #2 backlog; left idle".
fn mix_of(now: Findings, solved: [(Str, Findings)]) -> Text {
  past = history_of(solved)
  mix = find(now, similarity.rank(now, past.findings, past.weights), past) else return "no mix"
  var pieces = List<Text>()
  for part in mix.parts {
    or_else = part.alternative.map(other => " or #{past.cases[other.at].number}") else ""
    pieces.push("#{past.cases[part.found.at].number} {names(part.explains)}{or_else}")
  }

  if not mix.unexplained.is_empty() { pieces.push("left {names(mix.unexplained)}") }
  "{mix.score.percent()}%: {pieces.join("; ")}"
}

fn names(found: [Symptom]) -> Text { found.map(symptom => symptom.name).join(" ") }

test "one fault isn't a mix, and nor is having no symptoms, readings or history" {
  solved = [("spin", showing([:busy])), ("swamped", showing([:backlog]))]
  expect mix_of(showing([:busy, :backlog]), solved) == "100%: #2 backlog; #1 busy"
  expect mix_of(showing([:busy]), solved) == "no mix"
  expect mix_of(showing([]), solved) == "no mix"
  expect mix_of(Map(), solved) == "no mix"
  expect mix_of(showing([:busy, :backlog]), []) == "no mix"
}

test "a part explains only what no earlier part had" {
  solved = [("spin", showing([:busy, :one_spinning])), ("swamped", showing([:busy, :backlog]))]
  expect mix_of(showing([:busy, :one_spinning, :backlog]), solved)
    == "100%: #2 busy backlog; #1 one_spinning"
  expect mix_of(showing([:busy, :backlog]), solved) == "no mix"
}

test "a fault is a part only once, whatever its capitals" {
  solved = [("Überlast", showing([:busy])), ("üBERLAST", showing([:backlog]))]
  expect mix_of(showing([:busy, :backlog]), solved) == "no mix"
}

test "a part has to explain twice the weight that's against it" {
  // Each symptom is in one incident, so they all weigh the same.
  solved = [
    ("spin", showing([:one_spinning, :busy, :busy_in_kernel])),
    ("swamped", showing([:backlog, :unread_data, :silent])),
  ]

  expect mix_of(showing([:one_spinning, :busy, :busy_in_kernel, :backlog, :unread_data]), solved)
    == "83%: #1 one_spinning busy busy_in_kernel; #2 backlog unread_data"
  expect mix_of(showing([:one_spinning, :busy, :busy_in_kernel, :backlog]), solved) == "no mix"
}

test "the best match is a part if it's close enough, whatever is against it" {
  // "swamped" is 50% similar, with as much weight against it as for it.
  solved = [("swamped", showing([:backlog, :silent], unread: [:busy])), ("spin", showing([:busy]))]

  expect mix_of(showing([:busy, :backlog]), solved) == "64%: #1 backlog; #2 busy"
}

test "a symptom that's unread now doesn't count against a part" {
  solved = [("spin", showing([:busy])), ("swamped", showing([:backlog, :silent]))]
  expect mix_of(showing([:busy, :backlog]), solved) == "no mix"
  expect mix_of(showing([:busy, :backlog], unread: [:silent]), solved)
    == "100%: #2 backlog; #1 busy"
}

test "a symptom that's unread in a part stays unexplained, and doesn't count against the mix" {
  now = showing([:busy, :backlog, :silent])
  swamped = ("swamped", showing([:backlog]))
  expect mix_of(now, [("spin", showing([:busy])), swamped])
    == "54%: #2 backlog; #1 busy; left silent"
  expect mix_of(now, [("spin", showing([:busy], unread: [:silent])), swamped])
    == "100%: #1 busy; #2 backlog; left silent"
}

test "parts that aren't close enough together are no mix" {
  solved = [("spin", showing([:busy])), ("swamped", showing([:backlog]))]
  expect mix_of(showing([:busy, :backlog, :silent, :deleted_code]), solved) == "no mix"
}

test "an alternative is the first later incident whose fault isn't in the mix" {
  solved = [
    ("flood", showing([:backlog])),
    ("storm", showing([:backlog])),
    ("SPIN", showing([:backlog])),
    ("Swamped", showing([:backlog])),
    ("swamped", showing([:backlog])),
    ("spin", showing([:busy])),
  ]

  expect mix_of(showing([:busy, :backlog]), solved) == "100%: #6 busy; #5 backlog or #2"
}

test "an alternative has to explain just the same symptoms, and enough of them" {
  now = showing([:one_spinning, :busy, :busy_in_kernel, :backlog, :unread_data])
  (findings, ending) = each(
    (showing([:backlog, :unread_data]), " or #1"),
    (showing([:backlog]), ""),
    (showing([:backlog, :unread_data, :silent]), ""),
  )

  solved = [
    ("flood", findings),
    ("swamped", showing([:backlog, :unread_data])),
    ("spin", showing([:one_spinning, :busy, :busy_in_kernel])),
  ]

  expect mix_of(now, solved)
    == "100%: #3 one_spinning busy busy_in_kernel; #2 backlog unread_data{ending}"
}
