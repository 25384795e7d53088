import random
import ./sample_findings { showing }

// With so few symptoms, incidents are often close. They're in their usual order.
table Trouble | symptom: Symptom {
  leaking     | :rising_memory
  busy        | :busy
  stopped     | :stopped_helpers
  locked      | :awaiting_lock
  swamped     | :backlog
  replaced    | :deleted_code
}

type Name = fault | flaw | bug | snag | hitch

data Seen { troubles: List<Trouble>, unread: List<Trouble> }

data Past {
  seen: Seen,
  name: Name,
  is_capitals: Bool,
  is_labeled: Bool,
  is_own: Bool,
  recorded: u32,
}

fn Seen.has(self, trouble: Trouble) -> Bool { @troubles.has(trouble) and not @unread.has(trouble) }

fn Seen.lacks(self, trouble: Trouble) -> Bool {
  not @troubles.has(trouble) and not @unread.has(trouble)
}

fn Past.label(self) -> Text {
  if @is_capitals { @name.name.upper_ascii() } else { @name.name }
}

fn Past.service(self) -> Text {
  if @is_own { "relay" } else { "alarms" }
}

fn incident_of(seen: Seen, service: Str, recorded: u32) -> Incident {
  findings = showing(seen.troubles.map(one => one.symptom), seen.unread.map(one => one.symptom))
  Incident { service, recorded: Moment.from_seconds(recorded), findings }
}

// Each labeled incident gets two notes, which name its number.
fn casebook_of(drawn: [Past]) -> Casebook {
  var book = Casebook.new()
  for past in drawn {
    number = book.add(:incident(incident_of(past.seen, past.service(), past.recorded)))
    if not past.is_labeled { continue }
    for notes in ["First try on {number}.", "Second try on {number}."] {
      book.label(number, past.label(), Repair { written: Moment.epoch(), notes })
    }
  }

  book
}

// Returns the verdict of `show`, without the lines that compare symptoms.
fn shown_verdict(now: Seen, drawn: [Past], top: Int) -> Text {
  past = history.gather(casebook_of(drawn), "relay")
  (_, verdict) = saved_incident(999, incident_of(now, "relay", 0), past, top).cut_text("\n\n")
  headings = ["  Both have:", "  Only now:", "  Only then:", "  Not compared:"]
  (verdict else panic("a blank line comes before the verdict")).lines()
    .filter(line => not headings.any(heading => line.starts_with(heading)))
    .map(line => "{line}\n")
    .join("")
}

// A slow model of the whole comparison.
data Model { now: Seen, drawn: List<Past> }
data Ranked { number: Int, past: Past, percent: Int, shared: Int }
data ModelPart { ranked: Ranked, among: List<Trouble>, explains: List<Trouble> }

// A weight is 1000 / (1 + 9 * share), with one more incident that has it and one that hasn't.
fn Model.weight(self, is_counted: fn(Trouble) -> Bool) -> Int {
  Trouble.all.filter(is_counted).sum(trouble => {
    with_it = @drawn.count(past => past.is_labeled and past.seen.has(trouble)) + 1
    total = with_it + @drawn.count(past => past.is_labeled and past.seen.lacks(trouble)) + 1
    1000 * total / (total + 9 * with_it)
  })
}

// Returns the percentage, and the weight that's shared.
fn Model.compare(self, then: Seen) -> (Int, Int) {
  shared = @weight(one => @now.has(one) and then.has(one))
  differing =
    @weight(one => (@now.has(one) and then.lacks(one)) or (@now.lacks(one) and then.has(one)))
  (if shared == 0 { 0 } else { 100 * shared / (shared + differing) }, shared)
}

fn Model.ranking(self) -> List<Ranked> {
  var ranking = List<Ranked>()
  for at, past in @drawn {
    (percent, shared) = @compare(past.seen)
    if past.is_labeled {
      ranking.push(Ranked { number: at + 1, past, percent, shared })
    }
  }

  ranking.sorted_by(one => (one.percent, one.shared, one.past.is_own, one.number)).reversed()
}

fn is_named(parts: [ModelPart], one: Ranked) -> Bool {
  parts.any(part => part.ranked.past.name == one.past.name)
}

fn Model.fits(self, then: Seen, unexplained: [Trouble]) -> Bool {
  unexplained.any(one => then.has(one))
    and @weight(one => unexplained.has(one) and then.has(one))
      >= 2 * @weight(one => then.has(one) and @now.lacks(one))
}

// Returns the parts and the block that lists them, which are both empty if there's no mix.
fn Model.mix(self, ranking: [Ranked]) -> (List<ModelPart>, Text) {
  var parts = List<ModelPart>(), unexplained = Trouble.all.filter(one => @now.has(one))
  for at, ranked in ranking {
    then = ranked.past.seen
    if (at == 0 and ranked.percent >= 50)
        or (not is_named(parts, ranked) and @fits(then, unexplained)) {
      explains = unexplained.filter(one => then.has(one))
      parts.push(ModelPart { ranked, among: unexplained, explains })
      unexplained.retain(one => not then.has(one))
    }
  }

  troubles = Trouble.all.filter(one => parts.any(part => part.ranked.past.seen.has(one)))
  lacked = Trouble.all.filter(one => parts.all(part => part.ranked.past.seen.lacks(one)))
  unread = Trouble.all.filter(one => not troubles.has(one) and not lacked.has(one))
  (percent, _) = @compare(Seen { troubles, unread })
  if parts.size < 2 or percent < 50 { return ([], "") }

  var block = "\nThese faults together are {percent}% similar:\n"
  for part in parts {
    place = ranking.find(part.ranked) else panic("each part is ranked")
    rival = ranking[place + 1..].first_where(other => {
      not is_named(parts, other)
        and @fits(other.past.seen, part.among)
        and part.among.filter(one => other.past.seen.has(one)) == part.explains
    })

    block.add("  {part.ranked.name()} ({part.ranked.past.service()}): {titled(part.explains)}")
    block.add(if rival is some(other) { " (or {other.name()})\n" } else { "\n" })
  }

  if not unexplained.is_empty() { block.add("  Unexplained: {titled(unexplained)}\n") }
  (parts, block)
}

fn titled(troubles: [Trouble]) -> Text { troubles.map(one => one.symptom.title).join(", ") }

fn Ranked.name(self) -> Text { "#{@number} {@past.label()}" }

fn Ranked.heading(self) -> Text {
  date = time.date(Moment.from_seconds(@past.recorded))
  "{@name()} ({@past.service()}, {date}): {@percent}% similar\n"
}

fn Model.verdict(self, top: Int) -> Text {
  ranking = @ranking()
  (parts, block) = @mix(ranking)
  close = ranking.filter(one => one.percent >= 50)
  if close.is_empty() {
    var text = "This incident is new: no past case is close enough.\n{block}"
    if not parts.is_empty() { text.add("  (seen show N gives their notes.)\n") }
    if ranking.first() is some(nearest) and nearest.shared > 0 {
      text.add("\nThe nearest is {nearest.heading()}")
    }

    return text
  }

  var text = "Seen before: {close[0].name()}\n"
  tie = close.first_where(one => {
    one.percent == close[0].percent
      and one.past.name != close[0].past.name
      and not is_named(parts, one)
  })

  if tie is some(other) { text.add("But {other.name()} is just as similar.\n") }
  text.add(block)
  var left_out = 0
  for at, one in ranking {
    if (at < top and close.has(one)) or parts.any(part => part.ranked == one) {
      text.add("\n{one.heading()}")
      for attempt in ["First", "Second"] {
        text.add("  Repair notes of 1970-01-01:\n    {attempt} try on {one.number}.\n")
      }
    } else if close.has(one) {
      left_out += 1
    }
  }

  if left_out > 0 {
    text.add("\nClose matches not shown: {left_out} (see --top).\n")
  }

  text
}

test "the best matches are shown in order, each with its own notes and no others" (
  now: Seen,
  drawn: List<Past>,
  more_shown: u8,
) {
  top = 1 + Int(more_shown)
  expect shown_verdict(now, drawn, top) == Model { now, drawn }.verdict(top)
}

// Each trouble is there in `tenths` of the draws, and is unread in one in ten.
fn draw_seen(edit rng: random.Rng, tenths: Int) -> Seen {
  var seen = Seen { troubles: [], unread: [] }
  for trouble in Trouble.all {
    if rng.below(10) < tenths { seen.troubles.push(trouble) }
    if rng.below(10) == 0 { seen.unread.push(trouble) }
  }

  seen
}

// A mix takes an incident with many troubles and past ones with few, which are seldom generated.
fn draw_busy_night(edit rng: random.Rng) -> Model {
  var drawn = List<Past>()
  for _ in 0..2 + rng.below(10) {
    is_repeat = not drawn.is_empty() and rng.below(4) == 0  // This makes ties.
    seen = if is_repeat { drawn[rng.below(drawn.size)].seen } else { draw_seen(edit rng, 3) }
    drawn.push(Past {
      seen,
      name: Name.all[rng.below(Name.all.size)],
      is_capitals: rng.below(2) == 0,
      is_labeled: rng.below(10) > 0,
      is_own: rng.below(2) == 0,
      recorded: u32(rng.below(1_000_000_000)),
    })
  }

  Model { now: draw_seen(edit rng, 7), drawn }
}

test "mixes are reported as the model has them" {
  var rng = random.new(1), verdicts = List<Text>()
  for _ in 0..1000 {
    model = draw_busy_night(edit rng)
    top = 1 + rng.below(3)
    verdicts.push(model.verdict(top))
    expect shown_verdict(model.now, model.drawn, top) == verdicts.last()
  }

  mixes = verdicts.filter(verdict => verdict.contains("These faults together"))
  for words in ["is new", "\nBut ", " (or ", "Unexplained", "not shown"] {
    expect mixes.count(verdict => verdict.contains(words)) >= 10
  }
}

test "what past incidents had in a reading that fails now has no effect on the verdict" (
  seed: u32,
  failed: Trouble,
) {
  var rng = random.new(seed)
  var model = draw_busy_night(edit rng)
  model.now.unread.push(failed)
  before = shown_verdict(model.now, model.drawn, 5)
  for edit past in model.drawn {
    past.seen.troubles.retain(trouble => trouble != failed)
    if rng.below(2) == 0 { past.seen.troubles.push(failed) }
  }

  expect shown_verdict(model.now, model.drawn, 5) == before
}
