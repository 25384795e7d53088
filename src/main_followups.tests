// Which further readings a check takes, and the reasons that it gives.
import server/scenarios { run_command }
import ./fake_proc { MadeUp }
import ./main { add_lookalike, start_service, upgrading, with_history, with_rivals }
import ./symptoms { Reading }

test "a further reading separates two close matches" with scenarios {
  with_history(() => {
    add_lookalike()
    (pid, verdict) = each((200, "#2 paused uploader"), (400, "#3 jammed log"))
    shown = run_command("check relay {pid}").stdout
    expect shown.starts_with(
      "Took the overview.\n  Then read waits, to tell apart #3, #2.\n  Not needed"
    )
    expect shown.contains("Seen before: {verdict}\n\n")
  })
}

test "a tie is admitted if the reading that would settle it can't be taken" with scenarios {
  with_history(() => {
    add_lookalike()
    start_service(MadeUp { number: 500, memory: 90_000, waits_in: "0" }, "T")
    shown = run_command("check relay 500").stdout
    expect shown.count("Then read") == 1 and shown.contains("Linux won't say")
    expect shown.contains("Seen before: #3 jammed log\nBut #2 paused uploader is just as similar.")
  })
}

test "distant incidents have no say until the close matches are told apart" with scenarios {
  with_history(() => {
    add_lookalike()

    // Over the whole casebook, the locks would tell more incidents apart than the waits.
    start_service(MadeUp { number: 500, held_locks: 1, awaited_locks: 1 })
    expect run_command("check relay 500").exit_code == 1
    expect run_command("label 4 'stale lock' --repair 'Remove it.'").exit_code == 0
    steps = """
      Took the overview.
        Then read waits, to tell apart #3, #2.
        Then read file locks, to rule out #4.
        Not needed
      """
    expect run_command("check relay 400").stdout.starts_with(steps)
  })
}

test "a fault that the overview misses is still found" with scenarios {
  with_history(() => {
    start_service(MadeUp { number: 500, waits_in: "futex_wait" })
    first = run_command("check relay 500")
    expect first.exit_code == 1
    for reading in Reading.all[1..] { expect first.stdout.count("Then read {reading.title},") == 1 }

    expect run_command("label 3 deadlock --repair 'Restart it.'").exit_code == 0
    second = run_command("check relay 500").stdout
    expect second.count("Then read") == 1 and second.contains("Seen before: #3 deadlock")
  })
}

test "a match on the overview doesn't hide a better one" with scenarios {
  with_rivals(() => {
    start_service(upgrading(400), "T")
    steps = """
      Took the overview.
        Then read file locks, to rule out #3.
        Then read memory maps, to tell apart #3, #2.
        Then read sockets, to confirm #3.
        Not needed: waits; open files; reads and writes. (--full takes them all.)
      """
    outcome = run_command("check relay 400")
    expect outcome.stdout.contains("Seen before: #3 half-done upgrade\n")
    expect outcome.stdout.contains("#3 half-done upgrade (relay, 2027-03-01): 75% similar\n")
    expect outcome.exit_code == 0 and outcome.stdout.starts_with(steps)
  })
}

test "a match stands once the other incidents are ruled out" with scenarios {
  with_rivals(() => {
    steps = """
      Took the overview.
        Then read file locks, to rule out #3.
        Then read memory maps, to rule out #3.
        Then read sockets, to rule out #3.
        Not needed: waits; open files; reads and writes. (--full takes them all.)
      """
    shown = run_command("check relay 200").stdout
    expect shown.starts_with(steps)
    expect shown.contains("#2 paused helper (relay, 2027-03-01): 100% similar\n")
  })
}

test "an incident that's forgotten or has no label needn't be ruled out" with scenarios {
  with_rivals(() => {
    expect run_command("forget 3").exit_code == 0
    if each(false, true) { expect run_command("check relay 300").exit_code == 1 }
    expect run_command("check relay 200").stdout.starts_with("Took the overview.\n  Not needed")
  })
}

test "any service's incidents are ruled out, and up to five are named in order" with scenarios {
  with_rivals(() => {
    (count, named) = each((5, "#3, #6, #7, #8, #9"), (6, "6 incidents"))
    start_service(MadeUp { number: 400, held_locks: 1 })
    expect run_command("healthy alarms 100").exit_code == 0
    expect run_command("check relay 400").exit_code == 1  // #5 gets no label.
    for number in 6..5 + count {
      _ = run_command("check {if number % 2 == 0 { "alarms" } else { "relay" }} 400 --full")
      expect run_command("label {number} 'stale lock' --repair 'Remove it.'").exit_code == 0
    }

    expect run_command("check relay 200").stdout.contains(
      "  Then read file locks, to rule out {named}.\n  Then read memory maps, to rule out #3.\n"
    )
  })
}
