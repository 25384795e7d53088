// A made-up service whose helpers start, work, die and are collected, with Linux's bookkeeping.
import ./fake_proc { MadeUp }

type Seconds = Int where 0 <= it <= 40
type Pace = Int where 0 <= it <= 100

// A helper is born `born` seconds after `first_birth`, and does `pace` units of work in each second
// that it lives. It's then a zombie for as long as it lingers.
pub data Life { born: Seconds, lasts: Seconds, lingers: Seconds, pace: Pace }

// The readings begin at second 0, so some helpers have a past by then.
const first_birth = -10

fn Life.age(self, second: Int) -> Int { second - (first_birth + @born) }

// By the time that it can first be seen, it has already done a second's work.
fn Life.work(self, second: Int) -> Int { @pace * (@age(second) + 1).clamp(0, @lasts + 1) }

pub fn Life.is_collected(self, second: Int) -> Bool { @age(second) >= @lasts + @lingers }

// All that the helpers did from one second to another, whether or not anybody saw them.
pub fn work_between(lives: [Life], from: Int, to: Int) -> Int {
  lives.sum(life => life.work(to) - life.work(from))
}

// Lists the processes, the main one first. A unit of work is a byte read, two bytes written, two
// ticks of user time and one in the kernel. If the main process ignores SIGCHLD, a helper's totals
// go when it does.
pub fn service_of(lives: [Life], second: Int, ignores_children: Bool = false) -> List<MadeUp> {
  collected = lives
    .filter(life => life.is_collected(second) and not ignores_children)
    .sum(life => life.work(second))
  var all: List<MadeUp> = [
    MadeUp {
      number: 100,
      bytes_read: collected,
      written: 2 * collected,
      child_ticks: 2 * collected,
      child_kernel_ticks: collected,
    },
  ]

  for at, life in lives {
    if life.age(second) < 0 or life.is_collected(second) { continue }
    work = life.work(second)
    all.push(MadeUp {
      number: 101 + at,
      parent: 100,
      state: if life.age(second) < life.lasts { "S" } else { "Z" },
      bytes_read: work,
      written: 2 * work,
      ticks: 2 * work,
      kernel_ticks: work,
    })
  }

  all
}
