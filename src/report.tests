import ./sample_findings { showing }

// With so few symptoms, incidents are often close.
table Trouble | symptom: Symptom {
  busy        | :busy
  stopped     | :stopped_helpers
  locked      | :awaiting_lock
}

data Past { troubles: List<Trouble>, is_labeled: Bool, is_own: Bool, recorded: u32 }

fn incident_of(troubles: [Trouble], service: Str, recorded: u32) -> Incident {
  findings = showing(troubles.map(trouble => trouble.symptom))
  Incident { service, recorded: Moment.from_seconds(recorded), findings }
}

// Each labeled incident gets two notes, which name its number.
fn casebook_of(drawn: [Past]) -> Casebook {
  var book = Casebook.new()
  for past in drawn {
    service = if past.is_own { "relay" } else { "alarms" }
    number = book.add(:incident(incident_of(past.troubles, service, past.recorded)))
    if not past.is_labeled { continue }
    for notes in ["First try on {number}.", "Second try on {number}."] {
      book.label(number, "fault", Repair { written: Moment.epoch(), notes })
    }
  }

  book
}

// A slow model of the whole comparison. It returns the number and the percentage of each close
// match, the best first.
fn model_matches(now: [Trouble], drawn: [Past]) -> List<(Int, Int)> {
  labeled = drawn.filter(past => past.is_labeled)
  var close = List<(Int, Int, Bool, Int)>()
  for at, past in drawn {
    var shared = 0, either = 0
    for trouble in Trouble.all {
      // The weight is 1000 / (1 + 9 * share), with one more incident that has it and one that
      // hasn't.
      total = labeled.size + 2
      weight = 1000 * total / (total + 9 * (labeled.count(one => one.troubles.has(trouble)) + 1))
      if now.has(trouble) and past.troubles.has(trouble) { shared += weight }
      if now.has(trouble) or past.troubles.has(trouble) { either += weight }
    }

    if past.is_labeled and shared > 0 and 2 * shared >= either {
      close.push((100 * shared / either, shared, past.is_own, at + 1))
    }
  }

  close.sorted().reversed().map(((percent, _, _, number)) => (number, percent))
}

test "the best matches are shown in order, each with its own notes and no others" (
  now: List<Trouble>,
  drawn: List<Past>,
  more_shown: u8,
) {
  top = 1 + Int(more_shown)
  past = history.gather(casebook_of(drawn), "relay")
  shown = saved_incident(999, incident_of(now, "relay", 0), past, top)
  expected = model_matches(now, drawn).first_items(top)
  expect shown.contains("This incident is new") == expected.is_empty()
  expect shown.count("Repair notes") == 2 * expected.size
  expect shown.count(" try on ") == 2 * expected.size
  if expected.first() is some((best, _)) { expect shown.contains("Seen before: #{best} fault\n") }

  sections = shown.split_text("\n\n").filter(section => section.contains("Repair notes"))
  expect sections.size == expected.size
  for at, (number, percent) in expected {
    expect sections[at].starts_with("#{number} fault (")
    expect sections[at].contains("): {percent}% similar\n")
    expect sections[at].contains("First try on {number}.")
      and sections[at].contains("Second try on {number}.")
  }
}
