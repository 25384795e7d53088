// These tests run the real main on a simulated machine, whose /proc holds made-up processes. This
// file has the helpers that all such tests share, and the tests of the command line and of healthy
// recordings. The files main_*.tests have most of the rest.
import server/scenarios { CommandResult, main_host, run_command }
import ./fake_proc { MadeUp, Tcp, write_proc }
import ./sample_casebooks { write_casebook }

pub fn start(processes: [MadeUp]) {
  main_host().edit_disk(disk => with Fs = edit disk { write_proc(processes) })
}

// Starts a service that has one helper, as the healthy one does.
pub fn start_service(main: MadeUp, helper_state: Str = "S") {
  start([main, MadeUp { number: main.number + 1, parent: main.number, state: helper_state }])
}

// The machine starts with a healthy service, whose main process is 100.
pub fn with_tool(scene: fn()) {
  scenarios.run(main, autostart: false, settings: ["SEEN_BOOK=book"], () => {
    start([MadeUp { number: 100 }, MadeUp { number: 101, parent: 100 }])
    scene()
  })
}

// Leaves #1, a healthy recording, and #2, a labeled incident with a stopped helper and much memory.
pub fn with_history(scene: fn()) {
  with_tool(() => {
    start_service(MadeUp { number: 200, memory: 90_000 }, "T")
    expect run_command("healthy relay 100").exit_code == 0
    expect run_command("check relay 200").exit_code == 1
    expect run_command("label 2 'paused uploader' --repair 'kill -CONT it.\nThen drain the queue.'")
      == CommandResult { stdout: "Labeled #2 as paused uploader.\n" }
    scene()
  })
}

// Adds #3, which has the same overview as #2, but whose main process is blocked on a pipe.
pub fn add_lookalike() {
  start_service(MadeUp { number: 400, memory: 90_000, waits_in: "pipe_write" }, "T")
  expect run_command("check relay 400 --full").stdout.starts_with("Tried every reading.\n")
  expect run_command("label 3 'jammed log' --repair 'Restart the logger.'").exit_code == 0
}

// The main process of a service whose upgrade was left half done.
pub fn upgrading(number: Int) -> MadeUp {
  MadeUp {
    number,
    awaited_locks: 1,
    deleted_mappings: 3,
    tcp: [Tcp { state: :listening, unread: 6 }],
  }
}

// Leaves two labeled incidents with no symptom in common. #2 is a stopped helper, as process 200
// has. #3 shows nothing in the overview.
pub fn with_rivals(scene: fn()) {
  with_tool(() => {
    start_service(MadeUp { number: 200 }, "T")
    start_service(upgrading(300))
    expect run_command("healthy relay 100").exit_code == 0
    expect run_command("check relay 200 --full").exit_code == 1
    expect run_command("label 2 'paused helper' --repair 'Send it SIGCONT.'").exit_code == 0
    expect run_command("check relay 300 --full").exit_code == 1
    expect run_command("label 3 'half-done upgrade' --repair 'Finish the upgrade.'").exit_code == 0
    scene()
  })
}

pub fn refusal(message: Str) -> CommandResult {
  CommandResult { exit_code: 2, stderr: "seen: {message}\n" }
}

pub fn expect_printed(command: Str, stdout: Str) {
  expect run_command(command) == CommandResult { stdout }
}

// Saves the incidents as #1, #2 and so on, and expects `show` to print this for the last.
pub fn expect_last_shown(incidents: [Text], expected: Str, options: Str = "") {
  count = incidents.size
  with_tool(() => {
    write_casebook(incidents)
    expect run_command("--book book show {count} {options}") == CommandResult { stdout: expected }
  })
}

test "mistakes on the command line are refused" with scenarios {
  with_tool(() => {
    expect run_command("healthy relay 999") == refusal("no process 999 is running")
    expect run_command("healthy ' ' 100").stderr.contains("can't be blank")
    expect run_command("healthy relay 100 --for 10ms").stderr.contains("at least 1s")
    expect run_command("list").stdout == "The casebook is empty.\n"
  })
}

test "a check needs a healthy recording, and a label needs an incident" with scenarios {
  with_history(() => {
    expect run_command("check alarms 100")
      == refusal("there's no healthy recording of alarms to compare with")
    expect run_command("label 1 x --repair y")
      == refusal("#1 is a healthy recording, not an incident")
    expect run_command("label 9 x --repair y") == refusal("there's no #9 in the casebook")
  })
}

test "a healthy recording is saved and listed" with scenarios {
  with_tool(() => {
    expect run_command("list") == CommandResult { stdout: "The casebook is empty.\n" }
    expect run_command("healthy relay 100")
      == CommandResult { stdout: "Saved as #1, a healthy recording of relay.\n" }
    expect run_command("list").stdout
      == "#  DATE        SERVICE  WHAT\n1  2027-03-01  relay    (healthy)\n"
    expect run_command("list --book other").stdout == "The casebook is empty.\n"
  })
}

test "a check is judged by all of the service's healthy recordings" with scenarios {
  with_tool(() => {
    start_service(MadeUp { number: 200, memory: 90_000 })
    start_service(MadeUp { number: 300, memory: 900_000 })
    for pid in each([100, 200], [200, 100]) {
      expect run_command("healthy relay {pid}").exit_code == 0
    }

    expect run_command("check relay 300").stdout
      .contains("much memory  902,000 KiB  (healthy: 4,000 to 92,000)")
  })
}

test "what no healthy recording could read isn't judged" with scenarios {
  with_tool(() => {
    main_host().edit_disk(disk => { disk.denied = ["/proc/100/status"] })
    expect run_command("healthy relay 100").stdout.contains("Couldn't read")
    start_service(MadeUp { number: 200, memory: 90_000 })
    shown = run_command("check relay 200").stdout
    expect shown.contains("No healthy value to compare with: memory, memory growth.")
    expect shown.contains("none in what was read")
  })
}

test "a healthy recording that was a mistake is pointed out, and can be forgotten" with scenarios {
  with_history(() => {
    expect run_command("healthy relay 200").stdout.ends_with("If that's wrong: seen forget 3\n")
    expect run_command("check relay 200").stdout.contains("none in what was read")
    expect run_command("forget 3") == CommandResult { stdout: "Forgot #3.\n" }
    expect run_command("forget 3") == refusal("there's no #3 in the casebook")
    expect run_command("check relay 200").stdout.contains("Seen before: #2")
  })
}
