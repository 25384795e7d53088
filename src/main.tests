// These tests run the real main on a simulated machine, whose /proc holds made-up processes.
import server/scenarios { CommandResult, main_host, move_clock, run_command }
import ./fake_proc { MadeUp, Tcp, write_proc }
import ./sample_casebooks { saved_incident, write_casebook }
import ./symptoms { Symptom }

pub fn start(processes: [MadeUp]) {
  main_host().edit_disk(disk => with Fs = edit disk { write_proc(processes) })
}

// Starts a service that has one helper, as the healthy one does.
pub fn start_service(main: MadeUp, helper_state: Str = "S") {
  start([main, MadeUp { number: main.number + 1, parent: main.number, state: helper_state }])
}

// The machine starts with a healthy service, whose main process is 100.
pub fn with_tool(scene: fn()) {
  scenarios.run(main, autostart: false, settings: ["SEEN_BOOK=book"], () => {
    start([MadeUp { number: 100 }, MadeUp { number: 101, parent: 100 }])
    scene()
  })
}

// Leaves #1, a healthy recording, and #2, a labeled incident with a stopped helper and much memory.
pub fn with_history(scene: fn()) {
  with_tool(() => {
    start_service(MadeUp { number: 200, memory: 90_000 }, "T")
    expect run_command("healthy relay 100").exit_code == 0
    expect run_command("check relay 200").exit_code == 1
    expect run_command("label 2 'paused uploader' --repair 'kill -CONT it.\nThen drain the queue.'")
      == CommandResult { stdout: "Labeled #2 as paused uploader.\n" }
    scene()
  })
}

// Adds #3, which has the same overview as #2, but whose main process is blocked on a pipe.
pub fn add_lookalike() {
  start_service(MadeUp { number: 400, memory: 90_000, waits_in: "pipe_write" }, "T")
  expect run_command("check relay 400 --full").stdout.starts_with("Tried every reading.\n")
  expect run_command("label 3 'jammed log' --repair 'Restart the logger.'").exit_code == 0
}

// The main process of a service whose upgrade was left half done.
pub fn upgrading(number: Int) -> MadeUp {
  MadeUp {
    number,
    awaited_locks: 1,
    deleted_mappings: 3,
    tcp: [Tcp { state: :listening, unread: 6 }],
  }
}

// Leaves two labeled incidents with no symptom in common. #2 is a stopped helper, as process 200
// has. #3 shows nothing in the overview.
pub fn with_rivals(scene: fn()) {
  with_tool(() => {
    start_service(MadeUp { number: 200 }, "T")
    start_service(upgrading(300))
    expect run_command("healthy relay 100").exit_code == 0
    expect run_command("check relay 200 --full").exit_code == 1
    expect run_command("label 2 'paused helper' --repair 'Send it SIGCONT.'").exit_code == 0
    expect run_command("check relay 300 --full").exit_code == 1
    expect run_command("label 3 'half-done upgrade' --repair 'Finish the upgrade.'").exit_code == 0
    scene()
  })
}

pub fn refusal(message: Str) -> CommandResult {
  CommandResult { exit_code: 2, stderr: "seen: {message}\n" }
}

pub fn expect_printed(command: Str, stdout: Str) {
  expect run_command(command) == CommandResult { stdout }
}

// Saves the incidents as #1, #2 and so on, and expects `show` to print this for the last.
pub fn expect_last_shown(incidents: [Text], expected: Str, options: Str = "") {
  count = incidents.size
  with_tool(() => {
    write_casebook(incidents)
    expect run_command("--book book show {count} {options}") == CommandResult { stdout: expected }
  })
}

test "a healthy recording is saved and listed" with scenarios {
  with_tool(() => {
    expect run_command("list") == CommandResult { stdout: "The casebook is empty.\n" }
    expect run_command("healthy relay 100")
      == CommandResult { stdout: "Saved as #1, a healthy recording of relay.\n" }
    expect run_command("list").stdout
      == "#  DATE        SERVICE  WHAT\n1  2027-03-01  relay    (healthy)\n"
    expect run_command("list --book other").stdout == "The casebook is empty.\n"
  })
}

test "mistakes on the command line are refused" with scenarios {
  with_tool(() => {
    expect run_command("healthy relay 999") == refusal("no process 999 is running")
    expect run_command("healthy ' ' 100").stderr.contains("can't be blank")
    expect run_command("healthy relay 100 --for 10ms").stderr.contains("at least 1s")
    expect run_command("list").stdout == "The casebook is empty.\n"
  })
}

test "a close match is shown with its differences and its repair notes" with scenarios {
  with_history(() => {
    start_service(MadeUp { number: 300, started: 99_000 }, "T")
    expected = """
      Took the overview.
        Not needed: file locks; waits; memory maps; open files; sockets; reads and writes. (--full takes them all.)

      Symptoms of relay:
        stopped helpers  1  (healthy: 0)

      Seen before: #2 paused uploader

      #2 paused uploader (relay, 2027-03-01): 50% similar
        Both have:    stopped helpers
        Only then:    much memory
        Repair notes of 2027-03-01:
          kill -CONT it.
          Then drain the queue.

      Saved as #3. Once it's solved: seen label 3 FAULT --repair NOTES

      """
    expect run_command("check relay 300") == CommandResult { stdout: expected }
  })
}

test "a distant case makes the incident new, and its notes aren't offered" with scenarios {
  with_history(() => {
    start_service(MadeUp { number: 300, descriptors: 40 }, "T")
    outcome = run_command("check relay 300")
    expect outcome.exit_code == 1 and outcome.stdout.contains("This incident is new")
    expect outcome.stdout.contains("The nearest is #2") and not outcome.stdout.contains("CONT")
  })
}

test "of several distant cases, the nearest is the one that's named" with scenarios {
  with_history(() => {
    start_service(
      MadeUp { number: 500, memory: 90_000, waits_in: "futex_wait", held_locks: 1 },
      "T",
    )
    expect run_command("check relay 500 --full").exit_code == 1
    expect run_command("label 3 deadlock --repair 'Restart it.'").exit_code == 0
    start_service(MadeUp { number: 300, descriptors: 40 }, "T")
    expect run_command("check relay 300").stdout.contains("The nearest is #2 paused uploader")
  })
}

test "a check is judged by all of the service's healthy recordings" with scenarios {
  with_tool(() => {
    start_service(MadeUp { number: 200, memory: 90_000 })
    start_service(MadeUp { number: 300, memory: 900_000 })
    for pid in each([100, 200], [200, 100]) {
      expect run_command("healthy relay {pid}").exit_code == 0
    }

    expect run_command("check relay 300").stdout
      .contains("much memory  902,000 KiB  (healthy: 4,000 to 92,000)")
  })
}

test "what can't be read is neither a match nor a mismatch" with scenarios {
  with_history(() => {
    start_service(MadeUp { number: 300 }, "T")
    main_host().edit_disk(disk => { disk.denied = ["/proc/301/status"] })
    shown = run_command("check relay 300").stdout
    expect shown.contains("100% similar") and shown.contains("Not compared: much memory")
    expect shown.contains("Couldn't read: /proc/301/status: access is denied")
  })
}

test "what no healthy recording could read isn't judged" with scenarios {
  with_tool(() => {
    main_host().edit_disk(disk => { disk.denied = ["/proc/100/status"] })
    expect run_command("healthy relay 100").stdout.contains("Couldn't read")
    start_service(MadeUp { number: 200, memory: 90_000 })
    shown = run_command("check relay 200").stdout
    expect shown.contains("No healthy value to compare with: memory, memory growth.")
    expect shown.contains("none in what was read")
  })
}

test "--top limits the matches that are shown" with scenarios {
  with_history(() => {
    expect run_command("check relay 200").exit_code == 0
    expect run_command("label 3 'Paused Uploader' --repair 'Same again.'").exit_code == 0
    shown = run_command("check relay 200 --top 1").stdout
    expect shown.contains("Seen before: #3 Paused Uploader\n\n") and not shown.contains("CONT")
    expect shown.contains("Close matches not shown: 1 (see --top).")
  })
}

test "a check needs a healthy recording, and a label needs an incident" with scenarios {
  with_history(() => {
    expect run_command("check alarms 100")
      == refusal("there's no healthy recording of alarms to compare with")
    expect run_command("label 1 x --repair y")
      == refusal("#1 is a healthy recording, not an incident")
    expect run_command("label 9 x --repair y") == refusal("there's no #9 in the casebook")
  })
}

test "a further reading separates two close matches" with scenarios {
  with_history(() => {
    add_lookalike()
    (pid, verdict) = each((200, "#2 paused uploader"), (400, "#3 jammed log"))
    shown = run_command("check relay {pid}").stdout
    expect shown.starts_with(
      "Took the overview.\n  Then read waits, to tell apart #3, #2.\n  Not needed"
    )
    expect shown.contains("Seen before: {verdict}\n\n")
  })
}

test "distant incidents have no say until the close matches are told apart" with scenarios {
  with_history(() => {
    add_lookalike()

    // Over the whole casebook, the locks would tell more incidents apart than the waits.
    start_service(MadeUp { number: 500, held_locks: 1, awaited_locks: 1 })
    expect run_command("check relay 500").exit_code == 1
    expect run_command("label 4 'stale lock' --repair 'Remove it.'").exit_code == 0
    steps = """
      Took the overview.
        Then read waits, to tell apart #3, #2.
        Then read file locks, to rule out #4.
        Not needed
      """
    expect run_command("check relay 400").stdout.starts_with(steps)
  })
}

test "each close match is shown with its own differences and notes" with scenarios {
  with_history(() => {
    add_lookalike()
    expected = """
      Seen before: #3 jammed log

      #3 jammed log (relay, 2027-03-01): 100% similar
        Both have:    much memory, stopped helpers, blocked on a full pipe
        Repair notes of 2027-03-01:
          Restart the logger.

      #2 paused uploader (relay, 2027-03-01): 58% similar
        Both have:    much memory, stopped helpers
        Only now:     blocked on a full pipe
        Repair notes of 2027-03-01:
          kill -CONT it.
          Then drain the queue.

      Saved as #4.
      """
    expect run_command("check relay 400").stdout.contains(expected)
  })
}

test "if that reading can't be taken, the tie is admitted" with scenarios {
  with_history(() => {
    add_lookalike()
    start_service(MadeUp { number: 500, memory: 90_000, waits_in: "0" }, "T")
    shown = run_command("check relay 500").stdout
    expect shown.count("Then read") == 1 and shown.contains("Linux won't say")
    expect shown.contains("Seen before: #3 jammed log\nBut #2 paused uploader is just as similar.")
  })
}

test "a fault that the overview misses is still found" with scenarios {
  with_history(() => {
    start_service(MadeUp { number: 500, waits_in: "futex_wait" })
    first = run_command("check relay 500")
    expect first.exit_code == 1
    for reading in Reading.all[1..] { expect first.stdout.count("Then read {reading.title},") == 1 }

    expect run_command("label 3 deadlock --repair 'Restart it.'").exit_code == 0
    second = run_command("check relay 500").stdout
    expect second.count("Then read") == 1 and second.contains("Seen before: #3 deadlock")
  })
}

test "process numbers and dates never change the report" (
  main_number: u8,
  helper_number: u8,
  started: u32,
  days_later: u16,
) with scenarios {
  with_history(() => {
    add_lookalike()
    expected = run_command("check relay 400").stdout

    // The helper's number may be on either side of its parent's.
    number = 1000 + 2 * Int(main_number)
    start([
      MadeUp { number, started, memory: 90_000, waits_in: "pipe_write" },
      MadeUp { number: 1001 + 2 * Int(helper_number), parent: number, started, state: "T" },
    ])

    move_clock(24h * Int(days_later))
    expect run_command("check relay {number}").stdout.cut_text("Saved as").0
      == expected.cut_text("Saved as").0
  })
}

test "neither an incident nor a healthy recording expires, even if the clock is wrong"
    with scenarios {
  with_history(() => {
    expected = run_command("check relay 200").stdout.cut_text("Saved as").0
    expect expected.contains("Seen before: #2 paused uploader\n")
    move_clock(24h * each(366, 100 * 366, -366))
    expect run_command("check relay 200").stdout.cut_text("Saved as").0 == expected
    expect run_command("show 3").stdout.contains("Seen before: #2 paused uploader\n")
  })
}

test "another service's incident counts, and is shown under that service's name" with scenarios {
  with_history(() => {
    expect run_command("healthy alarms 100").exit_code == 0
    outcome = run_command("check alarms 200")
    expect outcome.exit_code == 0 and outcome.stdout.contains("kill -CONT it.")
    expect outcome.stdout.contains("#2 paused uploader (relay, 2027-03-01): 100% similar")
    expect run_command("show 4").stdout.contains("Seen before: #2 paused uploader\n")
  })
}

test "of equal matches, the service's own come first, and then the latest" with scenarios {
  with_history(() => {
    expect run_command("healthy alarms 100").exit_code == 0
    for (number, name) in [(4, "alarms"), (5, "relay"), (6, "alarms")] {
      expect run_command("check {name} 200 --full").exit_code == 0
      expect run_command("label {number} paused --repair Resume.").exit_code == 0
    }

    (name, order) = each(("relay", "#5 #2 #6 #4"), ("alarms", "#6 #4 #5 #2"))
    shown = run_command("check {name} 200").stdout
    headings = shown.lines().filter(line => line.ends_with("% similar"))
    expect headings.map(line => line.cut(' ').0).join(" ") == order
  })
}

test "an unsolved incident is compared again when it's shown" with scenarios {
  with_history(() => {
    start_service(MadeUp { number: 500, descriptors: 40 })
    expect run_command("check relay 500").exit_code == 1
    expect run_command("check relay 500").exit_code == 1
    expect run_command("show 3").stdout.contains("This incident is new")
    expect run_command("label 4 leak --repair 'Close them.'").exit_code == 0
    expect run_command("show 3").stdout.contains("Seen before: #4 leak")
    expect run_command("show 4").stdout
      .ends_with("Labeled as leak\n  Repair notes of 2027-03-01:\n    Close them.\n")
    expect run_command("show 1").stdout.contains("4,000 KiB")
    expect run_command("show 5") == refusal("there's no #5 in the casebook")
  })
}

test "a healthy recording that was a mistake is pointed out, and can be forgotten" with scenarios {
  with_history(() => {
    expect run_command("healthy relay 200").stdout.ends_with("If that's wrong: seen forget 3\n")
    expect run_command("check relay 200").stdout.contains("none in what was read")
    expect run_command("forget 3") == CommandResult { stdout: "Forgot #3.\n" }
    expect run_command("forget 3") == refusal("there's no #3 in the casebook")
    expect run_command("check relay 200").stdout.contains("Seen before: #2")
  })
}

const rival_symptoms: List<Symptom> = [:stopped_helpers, :awaiting_lock, :backlog, :deleted_code]

// Two labeled incidents with no symptom in common, and then one in which only `present` were read.
fn after_rivals(present: [Symptom]) -> List<Text> {
  [
    saved_incident(rival_symptoms, rival_symptoms[..1], ("paused helper", "Send it SIGCONT.")),
    saved_incident(
      rival_symptoms,
      rival_symptoms[1..],
      ("half-done upgrade", "Finish the upgrade."),
    ),
    saved_incident(present, present),
  ]
}

test "a saved incident is compared on all that was read for it" with scenarios {
  expected = """
    #3, an incident of relay at 2026-11-03T02:15:00.000Z:
      stopped helpers              1  (healthy: 0)
      waiting for a file lock      1  (healthy: 0)
      connections aren't accepted  6  (healthy: 0)
      running deleted code         3  (healthy: 0)

    Seen before: #2 half-done upgrade

    These faults together are 100% similar:
      #2 half-done upgrade (relay): waiting for a file lock, connections aren't accepted, running deleted code
      #1 paused helper (relay): stopped helpers

    #2 half-done upgrade (relay, 2026-11-03): 75% similar
      Both have:    waiting for a file lock, connections aren't accepted, running deleted code
      Only now:     stopped helpers
      Repair notes of 2026-11-03:
        Finish the upgrade.

    #1 paused helper (relay, 2026-11-03): 25% similar
      Both have:    stopped helpers
      Only now:     waiting for a file lock, connections aren't accepted, running deleted code
      Repair notes of 2026-11-03:
        Send it SIGCONT.

    """
  expect_last_shown(after_rivals(rival_symptoms), expected)
}

test "a saved incident isn't compared on what wasn't read for it" with scenarios {
  expected = """
    #3, an incident of relay at 2026-11-03T02:15:00.000Z:
      stopped helpers  1  (healthy: 0)

    Seen before: #1 paused helper

    #1 paused helper (relay, 2026-11-03): 100% similar
      Both have:    stopped helpers
      Repair notes of 2026-11-03:
        Send it SIGCONT.

    """
  expect_last_shown(after_rivals([:stopped_helpers]), expected)
}

test "a match on the overview doesn't hide a better one" with scenarios {
  with_rivals(() => {
    start_service(upgrading(400), "T")
    steps = """
      Took the overview.
        Then read file locks, to rule out #3.
        Then read memory maps, to tell apart #3, #2.
        Then read sockets, to confirm #3.
        Not needed: waits; open files; reads and writes. (--full takes them all.)
      """
    outcome = run_command("check relay 400")
    expect outcome.stdout.contains("Seen before: #3 half-done upgrade\n")
    expect outcome.stdout.contains("#3 half-done upgrade (relay, 2027-03-01): 75% similar\n")
    expect outcome.exit_code == 0 and outcome.stdout.starts_with(steps)
  })
}

test "a match stands once the other incidents are ruled out" with scenarios {
  with_rivals(() => {
    steps = """
      Took the overview.
        Then read file locks, to rule out #3.
        Then read memory maps, to rule out #3.
        Then read sockets, to rule out #3.
        Not needed: waits; open files; reads and writes. (--full takes them all.)
      """
    shown = run_command("check relay 200").stdout
    expect shown.starts_with(steps)
    expect shown.contains("#2 paused helper (relay, 2027-03-01): 100% similar\n")
  })
}

test "an incident that's forgotten or has no label needn't be ruled out" with scenarios {
  with_rivals(() => {
    expect run_command("forget 3").exit_code == 0
    if each(false, true) { expect run_command("check relay 300").exit_code == 1 }
    expect run_command("check relay 200").stdout.starts_with("Took the overview.\n  Not needed")
  })
}

test "any service's incidents are ruled out, and up to five are named in order" with scenarios {
  with_rivals(() => {
    (count, named) = each((5, "#3, #6, #7, #8, #9"), (6, "6 incidents"))
    start_service(MadeUp { number: 400, held_locks: 1 })
    expect run_command("healthy alarms 100").exit_code == 0
    expect run_command("check relay 400").exit_code == 1  // #5 gets no label.
    for number in 6..5 + count {
      _ = run_command("check {if number % 2 == 0 { "alarms" } else { "relay" }} 400 --full")
      expect run_command("label {number} 'stale lock' --repair 'Remove it.'").exit_code == 0
    }

    expect run_command("check relay 200").stdout.contains(
      "  Then read file locks, to rule out {named}.\n  Then read memory maps, to rule out #3.\n"
    )
  })
}
