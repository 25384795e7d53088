// These tests run the real main on a simulated machine, whose /proc holds made-up processes.
import server/scenarios { CommandResult, run_command, write_file }
import ./fake_proc { MadeUp }

fn start(processes: [MadeUp]) {
  for process in processes {
    for (path, contents) in process.files() { write_file(path, contents) }
  }
}

// The machine starts with a healthy service, whose main process is 100.
fn with_tool(scene: fn()) {
  scenarios.run(main, autostart: false, settings: ["SEEN_BOOK=book"], () => {
    start([MadeUp { number: 100 }, MadeUp { number: 101, parent: 100 }])
    scene()
  })
}

fn refusal(message: Str) -> CommandResult {
  CommandResult { exit_code: 2, stderr: "seen: {message}\n" }
}

test "a healthy recording is saved and listed" with scenarios {
  with_tool(() => {
    expect run_command("list") == CommandResult { stdout: "The casebook is empty.\n" }
    expect run_command("healthy relay 100")
      == CommandResult { stdout: "Saved as #1, a healthy recording of relay.\n" }
    expect run_command("list").stdout
      == "#  DATE        SERVICE  WHAT\n1  2027-03-01  relay    (healthy)\n"
    expect run_command("list --book other").stdout == "The casebook is empty.\n"
  })
}

test "mistakes on the command line are refused" with scenarios {
  with_tool(() => {
    expect run_command("healthy relay 999") == refusal("no process 999 is running")
    expect run_command("healthy ' ' 100").stderr.contains("can't be blank")
    expect run_command("healthy relay 100 --for 10ms").stderr.contains("at least 1s")
    expect run_command("list").stdout == "The casebook is empty.\n"
  })
}
