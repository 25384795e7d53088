import ./fake_proc { MadeUp }
import ./overview { measured, sample_of, stat }
import ./sample_lives { Life, service_of, work_between }
import ./watching { a_minute, record }

fn percent_of_core(ticks: Int) -> Int { a_minute(ticks) / 60 }

test "CPU use is what was used during the overview, however helpers come and go" (
  lives: [Life; 3],
) {
  found = record(second => service_of(lives, second)).measurements
  work = work_between(lives, 0, 11)
  expect found[:cpu] == percent_of_core(3 * work) and found[:kernel_cpu] == percent_of_core(work)
}

test "a helper that nobody collects adds no CPU time that it didn't use, and hides none" (
  lives: [Life; 3],
) {
  found = record(second => service_of(lives, second, ignores_children: true)).measurements
  staying = lives.filter(life => not life.is_collected(11))
  expect percent_of_core(3 * work_between(staying, 0, 11))
    <= found[:cpu]
    <= percent_of_core(3 * work_between(lives, 0, 11))
}

test "CPU time counts once, though it's handed up from helper to helper" {
  // Each second, 102 collects a job that took 50 ticks. Then it and 101 end at once.
  found = record(second => {
    if second > 5 { return [MadeUp { number: 100, child_ticks: 700 + 50 * 6 }] }
    [
      MadeUp { number: 100 },
      MadeUp { number: 101, parent: 100, ticks: 300 },
      MadeUp { number: 102, parent: 101, child_ticks: 400 + 50 * second },
    ]
  })

  expect found.measurements[:cpu] == percent_of_core(50 * 6)
}

test "a service that keeps a core busy with short jobs isn't idle" {
  found = record(second => [
    MadeUp { number: 100, child_ticks: 100 * second },
    MadeUp { number: 101 + second, parent: 100 },
  ])

  expect found.measurements.get(:cpu) == 100
}

test "one thread that keeps running spins, and threads that take turns don't" {
  spinning = measured(second => sample_of(second, [stat(1), stat(2, :running, 100 * second)]))
  expect spinning.get(:spinning_threads) == 1 and spinning.get(:cpu) == 100

  taking_turns = measured(second => {
    sample_of(
      second,
      [1, 2].map(n => stat(n, if second % 2 == n % 2 { :running } else { :sleeping })),
    )
  })

  expect taking_turns.get(:spinning_threads) == 0
}

test "a spinning thread may be asleep in one sample, but not in two" {
  (asleep, spinning) = each((1, 1), (2, 0))
  found = measured(second => {
    sample_of(second, [stat(1, if second < asleep { :sleeping } else { :running })])
  })

  expect found.get(:spinning_threads) == spinning
}
