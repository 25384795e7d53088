// Which past cases `check` and `show` name, and how they describe them.
import server/scenarios { CommandResult, main_host, move_clock, run_command }
import ./fake_proc { MadeUp }
import ./main { add_lookalike, expect_last_shown, refusal, start, start_service, with_history }
import ./sample_casebooks { saved_incident }
import ./symptoms { Symptom }

test "a close match is shown with its differences and its repair notes" with scenarios {
  with_history(() => {
    start_service(MadeUp { number: 300, started: 99_000 }, "T")
    expected = """
      Took the overview.
        Not needed: file locks; waits; memory maps; open files; sockets; reads and writes. (--full takes them all.)

      Symptoms of relay:
        stopped helpers  1  (healthy: 0)

      Seen before: #2 paused uploader

      #2 paused uploader (relay, 2027-03-01): 50% similar
        Both have:    stopped helpers
        Only then:    much memory
        Repair notes of 2027-03-01:
          kill -CONT it.
          Then drain the queue.

      Saved as #3. Once it's solved: seen label 3 FAULT --repair NOTES

      """
    expect run_command("check relay 300") == CommandResult { stdout: expected }
  })
}

test "each close match is shown with its own differences and notes" with scenarios {
  with_history(() => {
    add_lookalike()
    expected = """
      Seen before: #3 jammed log

      #3 jammed log (relay, 2027-03-01): 100% similar
        Both have:    much memory, stopped helpers, blocked on a full pipe
        Repair notes of 2027-03-01:
          Restart the logger.

      #2 paused uploader (relay, 2027-03-01): 58% similar
        Both have:    much memory, stopped helpers
        Only now:     blocked on a full pipe
        Repair notes of 2027-03-01:
          kill -CONT it.
          Then drain the queue.

      Saved as #4.
      """
    expect run_command("check relay 400").stdout.contains(expected)
  })
}

test "--top limits the matches that are shown" with scenarios {
  with_history(() => {
    expect run_command("check relay 200").exit_code == 0
    expect run_command("label 3 'Paused Uploader' --repair 'Same again.'").exit_code == 0
    shown = run_command("check relay 200 --top 1").stdout
    expect shown.contains("Seen before: #3 Paused Uploader\n\n") and not shown.contains("CONT")
    expect shown.contains("Close matches not shown: 1 (see --top).")
  })
}

test "of equal matches, the service's own come first, and then the latest" with scenarios {
  with_history(() => {
    expect run_command("healthy alarms 100").exit_code == 0
    for (number, name) in [(4, "alarms"), (5, "relay"), (6, "alarms")] {
      expect run_command("check {name} 200 --full").exit_code == 0
      expect run_command("label {number} paused --repair Resume.").exit_code == 0
    }

    (name, order) = each(("relay", "#5 #2 #6 #4"), ("alarms", "#6 #4 #5 #2"))
    shown = run_command("check {name} 200").stdout
    headings = shown.lines().filter(line => line.ends_with("% similar"))
    expect headings.map(line => line.cut(' ').0).join(" ") == order
  })
}

test "another fault that ties with the best is named, though --top leaves it out" with scenarios {
  taken: List<Symptom> = [:stopped_helpers]
  incidents = [
    saved_incident(taken, taken, ("paused helper", "Send it SIGCONT.")),
    saved_incident(taken, taken, ("debugger", "Detach it."), "archiver"),
    saved_incident(taken, taken, ("Paused Helper", "Resume it."), "archiver"),
    saved_incident(taken, taken),
  ]

  expected = """
    #4, an incident of relay at 2026-11-03T02:15:00.000Z:
      stopped helpers  1  (healthy: 0)

    Seen before: #1 paused helper
    But #2 debugger is just as similar.

    #1 paused helper (relay, 2026-11-03): 100% similar
      Both have:    stopped helpers
      Repair notes of 2026-11-03:
        Send it SIGCONT.

    #3 Paused Helper (archiver, 2026-11-03): 100% similar
      Both have:    stopped helpers
      Repair notes of 2026-11-03:
        Resume it.

    Close matches not shown: 1 (see --top).

    """
  expect_last_shown(incidents, expected, "--top 2")
}

test "another service's incident counts, and is shown under that service's name" with scenarios {
  with_history(() => {
    expect run_command("healthy alarms 100").exit_code == 0
    outcome = run_command("check alarms 200")
    expect outcome.exit_code == 0 and outcome.stdout.contains("kill -CONT it.")
    expect outcome.stdout.contains("#2 paused uploader (relay, 2027-03-01): 100% similar")
    expect run_command("show 4").stdout.contains("Seen before: #2 paused uploader\n")
  })
}

test "a distant case makes the incident new, and its notes aren't offered" with scenarios {
  with_history(() => {
    start_service(MadeUp { number: 300, descriptors: 40 }, "T")
    outcome = run_command("check relay 300")
    expect outcome.exit_code == 1 and outcome.stdout.contains("This incident is new")
    expect outcome.stdout.contains("The nearest is #2") and not outcome.stdout.contains("CONT")
  })
}

test "of several distant cases, the nearest is the one that's named" with scenarios {
  with_history(() => {
    start_service(
      MadeUp { number: 500, memory: 90_000, waits_in: "futex_wait", held_locks: 1 },
      "T",
    )
    expect run_command("check relay 500 --full").exit_code == 1
    expect run_command("label 3 deadlock --repair 'Restart it.'").exit_code == 0
    start_service(MadeUp { number: 300, descriptors: 40 }, "T")
    expect run_command("check relay 300").stdout.contains("The nearest is #2 paused uploader")
  })
}

test "what can't be read is neither a match nor a mismatch" with scenarios {
  with_history(() => {
    start_service(MadeUp { number: 300 }, "T")
    main_host().edit_disk(disk => { disk.denied = ["/proc/301/status"] })
    shown = run_command("check relay 300").stdout
    expect shown.contains("100% similar") and shown.contains("Not compared: much memory")
    expect shown.contains("Couldn't read: /proc/301/status: access is denied")
  })
}

test "process numbers and dates never change the report" (
  main_number: u8,
  helper_number: u8,
  started: u32,
  days_later: u16,
) with scenarios {
  with_history(() => {
    add_lookalike()
    expected = run_command("check relay 400").stdout

    // The helper's number may be on either side of its parent's.
    number = 1000 + 2 * Int(main_number)
    start([
      MadeUp { number, started, memory: 90_000, waits_in: "pipe_write" },
      MadeUp { number: 1001 + 2 * Int(helper_number), parent: number, started, state: "T" },
    ])

    move_clock(24h * Int(days_later))
    expect run_command("check relay {number}").stdout.cut_text("Saved as").0
      == expected.cut_text("Saved as").0
  })
}

test "neither an incident nor a healthy recording expires, even if the clock is wrong"
    with scenarios {
  with_history(() => {
    expected = run_command("check relay 200").stdout.cut_text("Saved as").0
    expect expected.contains("Seen before: #2 paused uploader\n")
    move_clock(24h * each(366, 100 * 366, -366))
    expect run_command("check relay 200").stdout.cut_text("Saved as").0 == expected
    expect run_command("show 3").stdout.contains("Seen before: #2 paused uploader\n")
  })
}

test "an unsolved incident is compared again when it's shown" with scenarios {
  with_history(() => {
    start_service(MadeUp { number: 500, descriptors: 40 })
    expect run_command("check relay 500").exit_code == 1
    expect run_command("check relay 500").exit_code == 1
    expect run_command("show 3").stdout.contains("This incident is new")
    expect run_command("label 4 leak --repair 'Close them.'").exit_code == 0
    expect run_command("show 3").stdout.contains("Seen before: #4 leak")
    expect run_command("show 4").stdout
      .ends_with("Labeled as leak\n  Repair notes of 2027-03-01:\n    Close them.\n")
    expect run_command("show 1").stdout.contains("4,000 KiB")
    expect run_command("show 5") == refusal("there's no #5 in the casebook")
  })
}

const rival_symptoms: List<Symptom> = [:stopped_helpers, :awaiting_lock, :backlog, :deleted_code]

// Two labeled incidents with no symptom in common, and then one in which only `present` were read.
fn after_rivals(present: [Symptom]) -> List<Text> {
  [
    saved_incident(rival_symptoms, rival_symptoms[..1], ("paused helper", "Send it SIGCONT.")),
    saved_incident(
      rival_symptoms,
      rival_symptoms[1..],
      ("half-done upgrade", "Finish the upgrade."),
    ),
    saved_incident(present, present),
  ]
}

test "a saved incident is compared on all that was read for it" with scenarios {
  expected = """
    #3, an incident of relay at 2026-11-03T02:15:00.000Z:
      stopped helpers              1  (healthy: 0)
      waiting for a file lock      1  (healthy: 0)
      connections aren't accepted  6  (healthy: 0)
      running deleted code         3  (healthy: 0)

    Seen before: #2 half-done upgrade

    These faults together are 100% similar:
      #2 half-done upgrade (relay): waiting for a file lock, connections aren't accepted, running deleted code
      #1 paused helper (relay): stopped helpers

    #2 half-done upgrade (relay, 2026-11-03): 75% similar
      Both have:    waiting for a file lock, connections aren't accepted, running deleted code
      Only now:     stopped helpers
      Repair notes of 2026-11-03:
        Finish the upgrade.

    #1 paused helper (relay, 2026-11-03): 25% similar
      Both have:    stopped helpers
      Only now:     waiting for a file lock, connections aren't accepted, running deleted code
      Repair notes of 2026-11-03:
        Send it SIGCONT.

    """
  expect_last_shown(after_rivals(rival_symptoms), expected)
}

test "a saved incident isn't compared on what wasn't read for it" with scenarios {
  expected = """
    #3, an incident of relay at 2026-11-03T02:15:00.000Z:
      stopped helpers  1  (healthy: 0)

    Seen before: #1 paused helper

    #1 paused helper (relay, 2026-11-03): 100% similar
      Both have:    stopped helpers
      Repair notes of 2026-11-03:
        Send it SIGCONT.

    """
  expect_last_shown(after_rivals([:stopped_helpers]), expected)
}
