import server/scenarios { run_command }
import ./fake_proc { MadeUp }
import ./main { start_service, with_tool }
import ./watching { overview_of, record }

test "a tiny limit counts as any other does, until the process holds more than it" {
  (limit, percent) = each((4, 75), (3, 100), (2, 0), (0, 0))
  expect record(_ => [MadeUp { number: 100, limit }]).measurements.get(:descriptor_use) == percent
}

test "a main process that holds more than its limit is running out, unless the limit is tiny" {
  (limit, percent) = each((64, 100), (16, 100), (15, 0))
  found = overview_of(1s, 1h, _ => [MadeUp { number: 100, descriptors: 89, limit }])
  expect found[:descriptor_use] == percent
}

type Limit = Int where 16 <= it <= 130
type Few = Int where 0 <= it <= 40

// `room` is how many more files a process could open. Linux only gives out numbers below the limit,
// so those that it inherited at or above it take up none.
data Usage { limit: Limit, room: Few, inherited: Few }

// A helper that holds `excess` + 1 more descriptors than the limit that it has lowered.
data Sandbox { limit: Few, excess: Few, has_high_descriptor: Bool }

fn expect_descriptor_use(usage: Usage, is_in_helper: Bool, sandbox: Sandbox?) {
  taken = max(usage.limit - usage.room, 1)
  var processes: List<MadeUp> = [
    MadeUp { number: 100, limit: usage.limit, descriptors: 1 },
    MadeUp { number: 101, parent: 100, limit: usage.limit, descriptors: 1 },
  ]

  edit user = processes[if is_in_helper { 1 } else { 0 }]
  user.descriptors = taken
  user.high_descriptors = List.filled_by(usage.inherited, at => usage.limit + 7 * at)
  if sandbox is some(lowered) {
    limit = min(lowered.limit, usage.limit - 1)
    high: List<Int> = if lowered.has_high_descriptor { [200] } else { [] }
    descriptors = limit + lowered.excess + 1 - high.size
    processes.push(MadeUp { number: 102, parent: 100, limit, descriptors, high_descriptors: high })
  }

  expect overview_of(1s, 1h, _ => processes)[:descriptor_use] == 100 * taken / usage.limit
}

test "descriptor use is the share of the room that's gone, beside any sandboxed helper" (
  usage: Usage,
  is_in_helper: Bool,
  sandbox: Sandbox?,
) {
  expect_descriptor_use(usage, is_in_helper, sandbox)
}

test "a sandboxed helper neither causes nor hides running out" {
  usage = Usage { limit: each(16, 128), room: each(0, 10), inherited: each(0, 1) }
  sandbox = Sandbox { limit: each(0, 3, 40), excess: 0, has_high_descriptor: each(false, true) }
  expect_descriptor_use(usage, is_in_helper: false, sandbox)
}

test "a service with descriptor 200 open can run out of its 128" with scenarios {
  with_tool(() => {
    start_service(MadeUp { number: 200, descriptors: 89, high_descriptors: [200], limit: 128 })
    expect run_command("healthy relay 200").exit_code == 0
    start_service(MadeUp { number: 200, descriptors: 128, high_descriptors: [200], limit: 128 })
    expect run_command("check relay 200 --full").stdout
      .contains("running out of descriptors  100% of the limit")
  })
}
