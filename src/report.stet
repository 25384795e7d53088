// Words what the tool prints. Names and notes come from other people, so they're made safe to show.
import printf
import time
import unicode
import ./casebook { Casebook, Healthy, Incident, Repair }
import ./history { Case, History }
import ./investigation { Followup, Investigation }
import ./mix { Mix, Part }
import ./similarity { Match, Relation, relation }
import ./symptoms { Finding, Findings, Measure, Symptom, sign }
import ./verdict { NewIncident, SeenBefore }

pub fn safe(text: Str) -> Text { printf.replace_control_chars(text) }

pub fn problem_lines(problems: [Text]) -> Text {
  problems.map(problem => "  Couldn't read: {safe(problem)}\n").join("")
}

pub fn listing(book: Casebook) -> Text {
  if book.entries.is_empty() { return "The casebook is empty.\n" }
  var rows: List<List<Text>> = [["#", "DATE", "SERVICE", "WHAT"]]
  for number, entry in book.entries {
    rows.push(match entry {
      :healthy(healthy) => [
        "{number}",
        "{time.date(healthy.recorded)}",
        healthy.service,
        "(healthy)",
      ]
      :incident(incident) => [
        "{number}",
        "{time.date(incident.recorded)}",
        incident.service,
        incident.label else "(not labeled yet)",
      ]
    })
  }

  unicode.format_table(rows, [:right])
}

pub fn pruned(numbers: [Int]) -> Text {
  if numbers.is_empty() { return "Nothing to prune.\n" }
  if numbers.size > 5 { return "Pruned {numbers.size} incidents.\n" }
  "Pruned {numbers.map(number => "#{number}").join(", ")}.\n"
}

// Tabs are harmless, and notes may quote a file that needs them.
fn indented(text: Str, by: Str) -> Text {
  text.lines().map(line => by + line.split('\t').map(part => safe(part)).join("\t") + "\n").join("")
}

fn measure_name(measure: Measure) -> Text { measure.name.replace("_", " ") }

fn healthy_range(finding: Finding) -> Text {
  low = finding.healthy_low.with_commas()
  high = finding.healthy_high.with_commas()
  if low == high { low } else { "{low} to {high}" }
}

pub fn symptom_lines(findings: Findings) -> Text {
  var rows = List<List<Text>>()
  for symptom, finding in findings {
    if finding.is_present {
      value = "{finding.value.with_commas()}{symptom.measure.unit}"
      rows.push([symptom.title, value, "(healthy: {healthy_range(finding)})"])
    }
  }

  if rows.is_empty() { return "  none in what was read\n" }
  indented(unicode.format_table(rows, []), "  ")
}

fn repair_lines(repairs: [Repair]) -> Text {
  repairs
    .map(
      repair => "  Repair notes of {time.date(repair.written)}:\n{indented(repair.notes, "    ")}"
    )
    .join("")
}

// Of the symptoms that couldn't be compared, only those that one side has are worth a mention.
fn contrast_lines(now: Findings, then: Findings) -> Text {
  headings: List<(Relation, Str)> = [
    (:both, "Both have:"),
    (:only_now, "Only now:"),
    (:only_then, "Only then:"),
    (:unknown, "Not compared:"),
  ]

  seen = Symptom.all.filter(one => sign(now, one) == :present or sign(then, one) == :present)
  var lines = ""
  for (wanted, heading) in headings {
    listed = seen.filter(symptom => relation(sign(now, symptom), sign(then, symptom)) == wanted)
    if not listed.is_empty() { lines.add("  {heading.pad_end(14)}{titles_of(listed)}\n") }
  }

  lines
}

fn case_name(case: Case) -> Text { "#{case.number} {safe(case.label)}" }

fn match_lines(now: Findings, found: Match, past: History) -> Text {
  case = past.cases[found.at]
  origin = "{safe(case.service)}, {time.date(case.recorded)}"
  "{case_name(case)} ({origin}): {found.score.percent()}% similar\n"
    + contrast_lines(now, past.findings[found.at])
}

fn titles_of(listed: [Symptom]) -> Text { listed.map(symptom => symptom.title).join(", ") }

fn part_line(part: Part, past: History) -> Text {
  case = past.cases[part.found.at]
  or_else = part.alternative.map(other => " (or {case_name(past.cases[other.at])})") else ""
  "  {case_name(case)} ({safe(case.service)}): {titles_of(part.explains)}{or_else}\n"
}

fn mix_lines(found: Mix, past: History) -> Text {
  var lines = "\nThese faults together are {found.score.percent()}% similar:\n"
  for part in found.parts { lines.add(part_line(part, past)) }
  if not found.unexplained.is_empty() {
    lines.add("  Unexplained: {titles_of(found.unexplained)}\n")
  }

  lines
}

// The nearest case and any mix are shown without notes, which may be for some other fault.
fn new_incident_lines(now: Findings, new: NewIncident, past: History) -> Text {
  var text = "This incident is new: no past case is close enough.\n"
  if new.mix is some(found) {
    text.add("{mix_lines(found, past)}  (seen show N gives their notes.)\n")
  }

  if new.nearest is some(found) { text.add("\nThe nearest is {match_lines(now, found, past)}") }
  text
}

fn seen_before_lines(now: Findings, seen: SeenBefore, past: History) -> Text {
  // Notes are those of the match that was described last, and each match that's shown gets its own.
  claim before repair_lines(repairs) {
    last match_lines(found: shown) returned _ and repairs == past.cases[shown.at].repairs
  }

  claim repair_lines.calls.size == seen.described.size

  var text = "Seen before: {case_name(past.cases[seen.best.at])}\n"
  if seen.tie is some(other) {
    text.add("But {case_name(past.cases[other.at])} is just as similar.\n")
  }

  if seen.mix is some(found) { text.add(mix_lines(found, past)) }
  for found in seen.described {
    text.add("\n{match_lines(now, found, past)}{repair_lines(past.cases[found.at].repairs)}")
  }

  if seen.left_out > 0 {
    text.add("\nClose matches not shown: {seen.left_out} (see --top).\n")
  }

  text
}

fn verdict_lines(now: Findings, past: History, top: Int) -> Text {
  // A new incident is offered no repair, and one that has a close match is never called new.
  claim if similarity.close_matches(now, past.findings, past.weights).is_empty() {
    repair_lines never called
  } else {
    new_incident_lines never called
  }

  match verdict.decide(now, past, top) {
    :seen_before(seen) => seen_before_lines(now, seen, past)
    :new(new) => new_incident_lines(now, new, past)
  }
}

fn followup_line(followup: Followup) -> Text {
  numbers = followup.candidates
  named = if numbers.size > 5 {
    "{numbers.size} {if followup.purpose == :rule_out { "incidents" } else { "close matches" }}"
  } else {
    numbers.map(number => "#{number}").join(", ")
  }

  reason = match followup.purpose {
    :separate => "to tell apart {named}"
    :confirm => "to confirm {named}"
    :rule_out => "to rule out {named}"
    :search => "since nothing was close yet"
  }

  "  Then read {followup.reading.title}, {reason}.\n"
}

fn reading_lines(found: Investigation) -> Text {
  var lines = if found.followups.is_empty() and found.untaken.is_empty() {
    "Tried every reading.\n"
  } else {
    "Took the overview.\n"
  }

  for followup in found.followups { lines.add(followup_line(followup)) }
  if not found.untaken.is_empty() {
    titles = found.untaken.map(reading => reading.title).join("; ")
    lines.add("  Not needed: {titles}. (--full takes them all.)\n")
  }

  if not found.unjudged.is_empty() {
    lines.add(
      "  No healthy value to compare with: {found.unjudged.map(measure_name).join(", ")}.\n"
    )
  }

  lines + problem_lines(found.problems)
}

pub fn investigation(service: Str, found: Investigation, past: History, top: Int) -> Text {
  "{reading_lines(found)}\nSymptoms of {safe(service)}:\n{symptom_lines(found.findings)}\n"
    + verdict_lines(found.findings, past, top)
}

pub fn healthy_recording(number: Int, healthy: Healthy) -> Text {
  rows = Measure.all.map(measure => {
    value = healthy.measurements.get(measure).map(amount => "{amount.with_commas()}{measure.unit}")
    row: List<Text> = [measure_name(measure), value else "couldn't be read"]
    row
  })

  "#{number}, a healthy recording of {safe(healthy.service)} at {time.format(healthy.recorded)}:\n"
    + indented(unicode.format_table(rows, []), "  ")
}

// An incident that nobody has solved is compared again, since the casebook may have grown.
pub fn saved_incident(number: Int, incident: Incident, past: History, top: Int) -> Text {
  heading =
    "#{number}, an incident of {safe(incident.service)} at {time.format(incident.recorded)}:\n"
  ending = if incident.label is some(label) {
    "Labeled as {safe(label)}\n{repair_lines(incident.repairs)}"
  } else {
    verdict_lines(incident.findings, past, top)
  }

  "{heading}{symptom_lines(incident.findings)}\n{ending}"
}
