// What `prune` removes, keeps and prints.
import server/scenarios {
  check_all_or_nothing, check_concurrent, main_host, read_file, run_command, start_command, wait,
}
import ./main { expect_printed, refusal, with_history, with_tool }
import ./sample_casebooks { saved_healthy, saved_incident, write_casebook }
import ./symptoms { Symptom }

const looked_for: List<Symptom> = [:stopped_helpers, :awaiting_lock]

fn empty_check(service: Str) -> Text { saved_incident(looked_for, [], service: service) }

// Adds #3 and #4 to the history, which are checks that found nothing.
fn with_empty_checks(scene: fn()) {
  with_history(() => {
    for _ in 0..2 {
      expect run_command("check relay 100").stdout.contains("none in what was read")
    }

    scene()
  })
}

test "prune removes the incidents that had no symptom, however much was read" with scenarios {
  listing = """
    #  DATE        SERVICE  WHAT
    1  2026-11-03  relay    (healthy)
    2  2026-11-03  relay    paused helper
    4  2026-11-03  relay    (not labeled yet)

    """
  with_tool(() => {
    write_casebook([
      saved_healthy,
      saved_incident(looked_for, [:stopped_helpers], ("paused helper", "Send it SIGCONT.")),
      empty_check("relay"),
      saved_incident(looked_for, [:awaiting_lock]),
      saved_incident([:stopped_helpers], [], service: "archiver"),
    ])

    expect_printed("--book book prune", "Pruned #3, #5.\n")
    expect_printed("--book book list", listing)
    expect_printed("--book book prune", "Nothing to prune.\n")
    expect_printed("healthy relay 100", "Saved as #6, a healthy recording of relay.\n")
  })
}

test "prune keeps an incident with no symptom if it has repair notes" with scenarios {
  with_empty_checks(() => {
    expect run_command("label 3 'bad certificate' --repair 'Renew it.'").exit_code == 0
    shown = run_command("show 3").stdout
    expect shown.contains("none in what was read") and shown.contains("Renew it.")
    expect_printed(each("prune", "prune --service relay"), "Pruned #4.\n")
    expect_printed("show 3", shown)
  })
}

test "prune --service goes by the exact name, and names up to five" with scenarios {
  services = ["relay", "archiver", "Relay", "relay", "relay2", "relay", "relay", "relay"]
  with_tool(() => {
    write_casebook(services.map(name => empty_check(name)))
    expect_printed("--book book prune --service relay", "Pruned #1, #4, #6, #7, #8.\n")
    expect_printed("--book book prune --service decoder", "Nothing to prune.\n")
    expect_printed("prune --service ''", "Nothing to prune.\n")
    expect_printed("prune --service Relay", "Pruned #3.\n")
    expect_printed("prune", "Pruned #2, #5.\n")
  })
}

test "more than five pruned incidents are counted" with scenarios {
  with_tool(() => {
    write_casebook([saved_healthy] + List.filled(6, empty_check("relay")))
    expect_printed("--book book prune", "Pruned 6 incidents.\n")
  })
}

test "prune doesn't start a casebook" with scenarios {
  with_tool(() => {
    expect_printed("--book book prune", "Nothing to prune.\n")
    expect read_file("book/casebook.json") is none
  })
}

test "a prune that removes nothing changes nothing, and works on a full disk" with scenarios {
  with_history(() => {
    saved = read_file("book/casebook.json")
    if each(false, true) {
      main_host().edit_disk(disk => { disk.free_bytes = 0 })
    }

    expect_printed("prune", "Nothing to prune.\n")
    expect read_file("book/casebook.json") == saved
  })
}

test "the help has prune and its option" with scenarios {
  with_tool(() => {
    expect run_command("--help").stdout.contains("\n  prune ")
    expect run_command("prune --help").stdout.contains("--service NAME")
  })
}

// Whether it's a healthy recording, whether it's the relay's, whether it has notes, and what it
// found of two symptoms.
type DrawnEntry = (Bool, Bool, Bool, Bool?, Bool?)

fn drawn_entry(drawn: DrawnEntry) -> Text {
  (is_healthy, is_relay, has_notes, stopped, waiting) = drawn
  if is_healthy { return saved_healthy }
  found = [(Symptom.stopped_helpers, stopped), (Symptom.awaiting_lock, waiting)]
  taken = found.filter(one => one.1 is not none).map(one => one.0)
  present = found.filter(one => one.1 == true).map(one => one.0)
  solved: (Str, Str)? = if has_notes { ("fault", "Mend it.") } else { none }
  saved_incident(taken, present, solved, if is_relay { "relay" } else { "alarms" }, value: 1)
}

test "prune removes what show prints with no symptom and no notes, and changes nothing else" (
  drawn: [DrawnEntry; 8],
  is_for_relay: Bool,
) with scenarios {
  with_tool(() => {
    write_casebook(drawn.map(drawn_entry))
    before = List.filled_by(drawn.size, at => run_command("show {at + 1}"))
    expect run_command(if is_for_relay { "prune --service relay" } else { "prune" }).exit_code == 0
    for at, shown in before {
      is_pruned = shown.stdout.contains("none in what was read")
        and not shown.stdout.contains("Repair notes")
        and (not is_for_relay or shown.stdout.contains("an incident of relay at"))
      expect run_command("show {at + 1}")
        == if is_pruned { refusal("there's no #{at + 1} in the casebook") } else { shown }
    }
  })
}

test "whatever fails, a prune is saved whole or not at all" with scenarios {
  with_empty_checks(() => check_all_or_nothing("prune", reads: ["list", "show 2"]))
}

test "a prune and a colleague's change act as if one came after the other" with scenarios {
  other = each("label 3 x --repair y", "healthy alarms 100", "forget 4", "prune")
  (first, second) = each(("prune", other), (other, "prune"))
  with_empty_checks(() => check_concurrent(first, second, reads: ["list", "show 2"]))
}

test "a check that began before a prune doesn't undo it, or reuse its numbers" with scenarios {
  with_empty_checks(() => {
    checking = start_command("check relay 200")
    wait(2s)
    expect_printed("prune", "Pruned #3, #4.\n")
    expect checking.wait_for_exit(1m) == 0
    expect run_command("list").stdout.lines()[1..].map(line => line.cut(' ').0).join(" ") == "1 2 5"
  })
}
