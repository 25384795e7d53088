// What `check` and `show` print when several known faults have struck at once.
import server/scenarios { run_command }
import ./fake_proc { MadeUp }
import ./main { expect_last_shown, start_service, upgrading, with_rivals, with_tool }
import ./sample_casebooks { saved_incident }
import ./symptoms { Reading, Symptom }

test "a spin and a leak at once each get their repair" with scenarios {
  taken: List<Symptom> = [:rising_memory, :one_spinning, :busy, :stopped_helpers]
  incidents = [
    saved_incident(taken, [:one_spinning, :busy], ("spin", "Restart the decoder.")),
    saved_incident(taken, [:rising_memory], ("cache leak", "Empty the cache.")),
    saved_incident(taken, [:stopped_helpers], ("paused helper", "Send it SIGCONT.")),
    saved_incident(taken, [:rising_memory, :one_spinning, :busy]),
  ]

  expected = """
    #4, an incident of relay at 2026-11-03T02:15:00.000Z:
      rising memory        114,000 KiB a minute  (healthy: 0)
      one spinning thread  1                     (healthy: 0)
      high CPU use         99% of a core         (healthy: 0)

    Seen before: #1 spin

    These faults together are 100% similar:
      #1 spin (relay): one spinning thread, high CPU use
      #2 cache leak (relay): rising memory

    #1 spin (relay, 2026-11-03): 66% similar
      Both have:    one spinning thread, high CPU use
      Only now:     rising memory
      Repair notes of 2026-11-03:
        Restart the decoder.

    #2 cache leak (relay, 2026-11-03): 33% similar
      Both have:    rising memory
      Only now:     one spinning thread, high CPU use
      Repair notes of 2026-11-03:
        Empty the cache.

    """
  expect_last_shown(incidents, expected)
}

test "a part is described beyond --top, and isn't called just as similar" with scenarios {
  taken: List<Symptom> = [:stopped_helpers, :awaiting_lock]
  incidents = [
    saved_incident(taken, [:stopped_helpers], ("paused helper", "Send it SIGCONT.")),
    saved_incident(taken, [:awaiting_lock], ("stale lock", "End the old exporter.")),
    saved_incident(taken, [:stopped_helpers, :awaiting_lock]),
  ]

  expected = """
    #3, an incident of relay at 2026-11-03T02:15:00.000Z:
      stopped helpers          1  (healthy: 0)
      waiting for a file lock  1  (healthy: 0)

    Seen before: #2 stale lock

    These faults together are 100% similar:
      #2 stale lock (relay): waiting for a file lock
      #1 paused helper (relay): stopped helpers

    #2 stale lock (relay, 2026-11-03): 50% similar
      Both have:    waiting for a file lock
      Only now:     stopped helpers
      Repair notes of 2026-11-03:
        End the old exporter.

    #1 paused helper (relay, 2026-11-03): 50% similar
      Both have:    stopped helpers
      Only now:     waiting for a file lock
      Repair notes of 2026-11-03:
        Send it SIGCONT.

    """
  expect_last_shown(incidents, expected, "--top 1")
}

test "another fault that fits a part is named, and undescribed matches are counted" with scenarios {
  taken: List<Symptom> = [:rising_memory, :one_spinning, :busy]
  incidents = [
    saved_incident(taken, [:one_spinning, :busy], ("spin", "Restart the decoder.")),
    saved_incident(taken, [:one_spinning, :busy], ("Spin", "Replace the bad frame.")),
    saved_incident(taken, [:rising_memory], ("queue leak", "Drain the queue.")),
    saved_incident(taken, [:rising_memory], ("cache leak", "Empty the cache.")),
    saved_incident(taken, [:rising_memory, :one_spinning, :busy]),
  ]

  expected = """
    #5, an incident of relay at 2026-11-03T02:15:00.000Z:
      rising memory        114,000 KiB a minute  (healthy: 0)
      one spinning thread  1                     (healthy: 0)
      high CPU use         99% of a core         (healthy: 0)

    Seen before: #2 Spin

    These faults together are 100% similar:
      #2 Spin (relay): one spinning thread, high CPU use
      #4 cache leak (relay): rising memory (or #3 queue leak)

    #2 Spin (relay, 2026-11-03): 66% similar
      Both have:    one spinning thread, high CPU use
      Only now:     rising memory
      Repair notes of 2026-11-03:
        Replace the bad frame.

    #4 cache leak (relay, 2026-11-03): 33% similar
      Both have:    rising memory
      Only now:     one spinning thread, high CPU use
      Repair notes of 2026-11-03:
        Empty the cache.

    Close matches not shown: 1 (see --top).

    """
  expect_last_shown(incidents, expected, "--top 1")
}

test "a part may have had a symptom that's absent now, and a mix may leave one unexplained"
    with scenarios {
  taken: List<Symptom> = [
    :rising_memory,
    :rising_threads,
    :many_threads,
    :stuck_threads,
    :stopped_helpers,
    :awaiting_lock,
    :many_mappings,
    :heavy_writing,
  ]
  incidents = [
    saved_incident(
      taken,
      [:stuck_threads, :stopped_helpers, :awaiting_lock],
      ("frozen disk", "Reseat the disk."),
    ),
    saved_incident(
      taken,
      [:rising_threads, :many_threads, :many_mappings],
      ("thread leak", "Cap the pool."),
    ),
    saved_incident(taken, [:rising_memory, :heavy_writing], ("log flood", "Turn off tracing.")),
    saved_incident(taken, [
      :rising_memory,
      :rising_threads,
      :many_threads,
      :stuck_threads,
      :stopped_helpers,
      :awaiting_lock,
    ]),
  ]

  expected = """
    #4, an incident of relay at 2026-11-03T02:15:00.000Z:
      rising memory                114,000 KiB a minute  (healthy: 0)
      rising threads               300 a minute          (healthy: 0)
      many threads                 25                    (healthy: 0)
      threads stuck in the kernel  2                     (healthy: 0)
      stopped helpers              1                     (healthy: 0)
      waiting for a file lock      1                     (healthy: 0)

    Seen before: #1 frozen disk

    These faults together are 71% similar:
      #1 frozen disk (relay): threads stuck in the kernel, stopped helpers, waiting for a file lock
      #2 thread leak (relay): rising threads, many threads
      Unexplained: rising memory

    #1 frozen disk (relay, 2026-11-03): 50% similar
      Both have:    threads stuck in the kernel, stopped helpers, waiting for a file lock
      Only now:     rising memory, rising threads, many threads
      Repair notes of 2026-11-03:
        Reseat the disk.

    #2 thread leak (relay, 2026-11-03): 28% similar
      Both have:    rising threads, many threads
      Only now:     rising memory, threads stuck in the kernel, stopped helpers, waiting for a file lock
      Only then:    many memory maps
      Repair notes of 2026-11-03:
        Cap the pool.

    """
  expect_last_shown(incidents, expected)
}

test "a part's symptom that's unread now isn't held against it" with scenarios {
  taken: List<Symptom> = [:rising_memory, :one_spinning, :busy, :heavy_writing]
  incidents = [
    saved_incident(taken, [:one_spinning, :busy], ("spin", "Restart the decoder.")),
    saved_incident(taken, [:rising_memory, :heavy_writing], ("log flood", "Turn off tracing.")),
    saved_incident([:rising_memory, :one_spinning, :busy], [:rising_memory, :one_spinning, :busy]),
  ]

  expected = """
    #3, an incident of relay at 2026-11-03T02:15:00.000Z:
      rising memory        114,000 KiB a minute  (healthy: 0)
      one spinning thread  1                     (healthy: 0)
      high CPU use         99% of a core         (healthy: 0)

    Seen before: #1 spin

    These faults together are 100% similar:
      #1 spin (relay): one spinning thread, high CPU use
      #2 log flood (relay): rising memory

    #1 spin (relay, 2026-11-03): 66% similar
      Both have:    one spinning thread, high CPU use
      Only now:     rising memory
      Repair notes of 2026-11-03:
        Restart the decoder.

    #2 log flood (relay, 2026-11-03): 33% similar
      Both have:    rising memory
      Only now:     one spinning thread, high CPU use
      Not compared: heavy writing
      Repair notes of 2026-11-03:
        Turn off tracing.

    """
  expect_last_shown(incidents, expected)
}

test "one fault under two spellings isn't a mix" with scenarios {
  taken: List<Symptom> = [:rising_memory, :one_spinning, :busy]
  incidents = [
    saved_incident(taken, [:one_spinning, :busy], ("spin", "Restart the decoder.")),
    saved_incident(taken, [:rising_memory], ("SPIN", "Replace the bad frame.")),
    saved_incident(taken, [:rising_memory, :one_spinning, :busy]),
  ]

  expected = """
    #3, an incident of relay at 2026-11-03T02:15:00.000Z:
      rising memory        114,000 KiB a minute  (healthy: 0)
      one spinning thread  1                     (healthy: 0)
      high CPU use         99% of a core         (healthy: 0)

    Seen before: #1 spin

    #1 spin (relay, 2026-11-03): 66% similar
      Both have:    one spinning thread, high CPU use
      Only now:     rising memory
      Repair notes of 2026-11-03:
        Restart the decoder.

    """
  expect_last_shown(incidents, expected)
}

test "a mix with no close match is still new, and has no notes" with scenarios {
  taken: List<Symptom> = [:stopped_helpers, :awaiting_lock, :backlog, :deleted_code]
  incidents = [
    saved_incident(taken, [:stopped_helpers], ("paused helper", "Send it SIGCONT.")),
    saved_incident(taken, [:awaiting_lock], ("stale lock", "End the old exporter.")),
    saved_incident(
      taken,
      [:deleted_code],
      ("half-done upgrade", "Finish the upgrade."),
      "archiver",
    ),
    saved_incident(taken, [:stopped_helpers, :awaiting_lock, :backlog, :deleted_code]),
  ]

  expected = """
    #4, an incident of relay at 2026-11-03T02:15:00.000Z:
      stopped helpers              1  (healthy: 0)
      waiting for a file lock      1  (healthy: 0)
      connections aren't accepted  6  (healthy: 0)
      running deleted code         3  (healthy: 0)

    This incident is new: no past case is close enough.

    These faults together are 64% similar:
      #2 stale lock (relay): waiting for a file lock
      #1 paused helper (relay): stopped helpers
      #3 half-done upgrade (archiver): running deleted code
      Unexplained: connections aren't accepted
      (seen show N gives their notes.)

    The nearest is #2 stale lock (relay, 2026-11-03): 21% similar
      Both have:    waiting for a file lock
      Only now:     stopped helpers, connections aren't accepted, running deleted code

    """
  expect_last_shown(incidents, expected)
}

test "known faults that explain too little aren't named" with scenarios {
  taken: List<Symptom> = [:stopped_helpers, :awaiting_lock, :half_closed, :backlog, :heavy_writing]
  incidents = [
    saved_incident(taken, [:stopped_helpers], ("paused helper", "Send it SIGCONT.")),
    saved_incident(taken, [:awaiting_lock], ("stale lock", "End the old exporter.")),
    saved_incident(taken, [
      :stopped_helpers,
      :awaiting_lock,
      :half_closed,
      :backlog,
      :heavy_writing,
    ]),
  ]

  expected = """
    #3, an incident of relay at 2026-11-03T02:15:00.000Z:
      stopped helpers               1                           (healthy: 0)
      waiting for a file lock       1                           (healthy: 0)
      connections left half closed  40                          (healthy: 0)
      connections aren't accepted   6                           (healthy: 0)
      heavy writing                 500,000,000 bytes a minute  (healthy: 0)

    This incident is new: no past case is close enough.

    The nearest is #2 stale lock (relay, 2026-11-03): 14% similar
      Both have:    waiting for a file lock
      Only now:     stopped helpers, connections left half closed, connections aren't accepted, heavy writing

    """
  expect_last_shown(incidents, expected)
}

test "a check names both faults with their notes, and so does showing what it saved"
    with scenarios {
  with_rivals(() => {
    start_service(upgrading(400), "T")
    verdict = """
      Seen before: #3 half-done upgrade

      These faults together are 100% similar:
        #3 half-done upgrade (relay): waiting for a file lock, connections aren't accepted, running deleted code
        #2 paused helper (relay): stopped helpers

      #3 half-done upgrade (relay, 2027-03-01): 75% similar
        Both have:    waiting for a file lock, connections aren't accepted, running deleted code
        Only now:     stopped helpers
        Repair notes of 2027-03-01:
          Finish the upgrade.

      #2 paused helper (relay, 2027-03-01): 25% similar
        Both have:    stopped helpers
        Only now:     waiting for a file lock, connections aren't accepted, running deleted code
        Repair notes of 2027-03-01:
          Send it SIGCONT.

      """
    outcome = run_command("check relay 400")
    expect outcome.exit_code == 0 and outcome.stdout.contains("\n\n{verdict}\nSaved as #4.")
    expect run_command("show 4").stdout.ends_with("\n\n{verdict}")
  })
}

test "a check that finds three known faults names them, but exits as new" with scenarios {
  with_tool(() => {
    expect run_command("healthy relay 100").exit_code == 0
    for (number, fault, process, helper_state) in [
      (2, "paused", MadeUp { number: 200 }, "T"),
      (3, "locked", MadeUp { number: 300, awaited_locks: 1 }, "S"),
      (4, "upgraded", MadeUp { number: 400, deleted_mappings: 3 }, "S"),
    ] {
      start_service(process, helper_state)
      expect run_command("check relay {process.number} --full").exit_code == 1
      expect run_command("label {number} {fault} --repair 'Mend it.'").exit_code == 0
    }

    start_service(MadeUp { number: 500, awaited_locks: 1, deleted_mappings: 3 }, "T")
    verdict = """
      This incident is new: no past case is close enough.

      These faults together are 100% similar:
        #4 upgraded (relay): running deleted code
        #3 locked (relay): waiting for a file lock
        #2 paused (relay): stopped helpers
        (seen show N gives their notes.)

      The nearest is #4 upgraded (relay, 2027-03-01): 33% similar
        Both have:    running deleted code
        Only now:     stopped helpers, waiting for a file lock

      Saved as #5.
      """
    outcome = run_command("check relay 500")
    expect outcome.exit_code == 1 and outcome.stdout.contains(verdict)
    expect not outcome.stdout.contains("Mend it.")
    for reading in Reading.all[1..] { expect outcome.stdout.contains("Then read {reading.title},") }
  })
}

test "names in a mix can't send commands to the reader's terminal" with scenarios {
  with_tool(() => {
    expect run_command("healthy 'a\u{1b}[2J' 100").exit_code == 0
    for (number, process) in [
      (2, MadeUp { number: 200, memory: 90_000 }),
      (3, MadeUp { number: 300, memory: 90_000 }),
      (4, MadeUp { number: 400, deleted_mappings: 3 }),
    ] {
      start_service(process)
      _ = run_command("check 'a\u{1b}[2J' {process.number} --full")
      expect run_command("label {number} 'b{number}\u{1b}[2J' --repair x").exit_code == 0
    }

    start_service(MadeUp { number: 500, memory: 90_000, deleted_mappings: 3 })
    shown = run_command("check 'a\u{1b}[2J' 500").stdout
    expect shown.contains("  #3 b3\u{fffd}[2J (a\u{fffd}[2J): much memory (or #2 b2\u{fffd}[2J)\n")
    expect not shown.has('\u{1b}')
  })
}
