// That the casebook keeps its notes, and what happens if it's damaged or a save fails.
import shlex
import server/scenarios {
  check_all_or_nothing, check_concurrent, main_host, read_file, run_command, start_command, wait,
  write_file,
}
import ./main { expect_printed, refusal, with_history, with_tool }
import ./sample_casebooks { saved_incident, write_casebook }

// As an earlier release saved it.
const earlier_casebook = """
  \{"last_number": 2, "entries": [
    [1, \{"healthy": \{"service": "relay", "recorded": "2026-11-03T02:15:00Z",
      "measurements": [["memory", 12000]]}}],
    [2, \{"incident": \{"service": "relay", "recorded": "2026-11-03T02:15:00Z",
      "findings": [
        ["much_memory",
          \{"is_present": true, "value": 1200000, "healthy_low": 9000, "healthy_high": 12000}],
        ["stopped_helpers",
          \{"is_present": false, "value": 0, "healthy_low": 0, "healthy_high": 0}]],
      "label": "leak",
      "repairs": [
        \{"written": "2026-11-03T02:15:00Z", "notes": "Restart it."},
        \{"written": "2026-12-24T23:59:59Z", "notes": "Set this:\\ncache\\t64M\\u001b[2J"}]}}]]}
  """

test "a casebook that was saved earlier can be labeled, shown and cleared out" with scenarios {
  shown = """
    #2, an incident of relay at 2026-11-03T02:15:00.000Z:
      much memory  1,200,000 KiB  (healthy: 9,000 to 12,000)

    Labeled as cache leak
      Repair notes of 2026-11-03:
        Restart it.
      Repair notes of 2026-12-24:
        Set this:
        cache\t64M\u{fffd}[2J

    """
  with_tool(() => {
    write_file("book/casebook.json", earlier_casebook)
    expect_printed("label 2 'cache leak' --repair 'Restart it.'", "Labeled #2 as cache leak.\n")
    expect_printed("show 2", shown)
    expect run_command("label 1 leak --repair 'Restart it.'")
      == refusal("#1 is a healthy recording, not an incident")
    expect run_command("check Relay 1")
      == refusal("there's no healthy recording of Relay to compare with")
    expect_printed("forget 1", "Forgot #1.\n")
    expect_printed("list", "#  DATE        SERVICE  WHAT\n2  2026-11-03  relay    cache leak\n")
  })
}

test "notes that are given in two parts are both kept" with scenarios {
  with_history(() => {
    expect run_command("label 2 x --repair 'Drain it first.' --repair 'Restart it.'").exit_code == 0
    expect run_command("show 2").stdout.ends_with("    Drain it first.\n    Restart it.\n")
  })
}

test "a tab in the notes is shown as a tab" with scenarios {
  with_history(() => {
    expect run_command("label 2 x --repair 'Add to /etc/hosts:\n10.0.0.7\trelay'").exit_code == 0
    expect run_command(each("check relay 200", "show 2")).stdout.contains("    10.0.0.7\trelay\n")
  })
}

test "notes can't send commands to the reader's terminal" with scenarios {
  with_history(() => {
    expect run_command("label 2 'a\u{1b}[2Jb' --repair 'c\u{1b}[2Jd'").exit_code == 0
    shown = run_command(each("check relay 200", "show 2", "list")).stdout
    expect shown.contains("[2Jb") and not shown.has('\u{1b}')
  })
}

// What people type or paste, including what a shell, JSON or the command line treats specially.
const pieces: List<Text> = [
  "x",
  " ",
  "\t",
  "\n",
  "'",
  "\"",
  "\\",
  "\{",
  "--top",
  "$1",
  "é",
  "海",
  "👩‍🔧",
]

test "all that's written in the notes is shown as it was written" (
  first: List<u8>,
  more: List<List<u8>>,
) with scenarios {
  parts =
    ([first] + more).map(picks => "<{picks.map(pick => pieces[Int(pick) % pieces.size]).join("")}>")
  with_history(() => {
    options = parts.map(part => shlex.join(["--repair", part])).join(" ")
    expect run_command("label 2 x {options}").exit_code == 0
    expect run_command("show 2").stdout
      .ends_with(":\n    {parts.join("\n").replace("\n", "\n    ")}\n")
  })
}

table Writer | arguments: Str {
  label      | "label 2 one --repair 'First idea.'"
  relabel    | "label 2 two --repair 'Second idea.'"
  healthy    | "healthy alarms 100"
  forget     | "forget 2"
}

test "two colleagues at once act as if one came after the other" with scenarios {
  (first, second) = each(
    (Writer.label, Writer.relabel),
    (Writer.healthy, Writer.label),
    (Writer.label, Writer.healthy),
    (Writer.forget, Writer.label),
  )

  with_history(() => check_concurrent(first.arguments, second.arguments, reads: ["list", "show 2"]))
}

test "whatever fails, the notes are the old ones, or those and the new" with scenarios {
  with_history(() => check_all_or_nothing(Writer.label.arguments, reads: ["list", "show 2"]))
}

test "notes that are written during a check aren't lost when it saves" with scenarios {
  with_history(() => {
    checking = start_command("check relay 200")
    wait(2s)
    expect run_command(Writer.label.arguments).exit_code == 0
    expect checking.wait_for_exit(1m) == 0
    expect run_command("show 2").stdout.contains("First idea.")
    expect run_command("show 3").exit_code == 0
  })
}

test "the report is printed even if the disk is full" with scenarios {
  with_history(() => {
    main_host().edit_disk(disk => { disk.free_bytes = 0 })
    outcome = run_command("check relay 200")
    expect outcome.exit_code == 3 and outcome.stdout.contains("kill -CONT it.")
    expect outcome.stderr.starts_with("seen: this incident wasn't saved: ")
  })
}

test "no command takes a damaged or denied casebook for an empty one" with scenarios {
  with_history(() => {
    saved = read_file("book/casebook.json") else panic("the history was saved")
    is_denied = each(false, true)
    kept = if is_denied { saved } else { saved.first_bytes(saved.size - 10) }
    write_file("book/casebook.json", kept)
    if is_denied {
      main_host().edit_disk(disk => { disk.denied = ["book/casebook.json"] })
    }

    for command in [
      "healthy relay 100",
      "check relay 200",
      "label 2 x --repair y",
      "list",
      "show 2",
      "forget 1",
      "prune",
    ] {
      outcome = run_command(command)
      expect outcome.exit_code == 2 and outcome.stdout == ""
      expect outcome.stderr.contains(if is_denied { "access is denied" } else { "is damaged" })
    }

    main_host().edit_disk(disk => { disk.denied = [] })
    expect read_file("book/casebook.json") == kept
  })
}

test "a casebook that lacks its counter or its entries is damaged" with scenarios {
  (command, damaged) = each(
    ("prune", `{}`),
    ("list", `{}`),
    ("forget 7", `{"last_number": 7}`),
    ("show 1", `{"entries": []}`),
  )

  with_tool(() => {
    write_file("book/casebook.json", damaged)
    outcome = run_command(command)
    expect outcome.exit_code == 2 and outcome.stdout == "" and outcome.stderr.contains("damaged")
    expect read_file("book/casebook.json") == damaged

    write_file("book/casebook.json", `{"last_number": 7, "entries": []}`)
    expect_printed("list", "The casebook is empty.\n")
  })
}

test "prune fails as forget does if the casebook is damaged or can't be saved" with scenarios {
  with_tool(() => {
    write_casebook([saved_incident([:stopped_helpers, :awaiting_lock], [])])
    (book, reason) = each(("book", "damaged"), ("book", "full"), ("book/casebook.json", "folder"))
    if reason == "damaged" { write_file("book/casebook.json", `{"last_number": 3, "entr`) }
    if reason == "full" {
      main_host().edit_disk(disk => { disk.free_bytes = 0 })
    }

    saved = read_file("book/casebook.json")
    outcome = run_command("--book {book} prune")
    expect outcome.exit_code == 2 and outcome.stdout == "" and outcome.stderr.contains(reason)
    expect read_file("book/casebook.json") == saved
    expect run_command("--book {book} forget 1").exit_code == 2
  })
}
