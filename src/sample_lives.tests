// A made-up service whose helpers start, work, die and are collected, with Linux's bookkeeping.
import ./fake_proc { MadeUp }

type Seconds = Int where 0 <= it <= 40
type Pace = Int where 0 <= it <= 100

// A helper is born `born` seconds after `first_birth`, and does `pace` units of work in each second
// that it lives. It's then a zombie for as long as it lingers.
pub data Life { born: Seconds, lasts: Seconds, lingers: Seconds, pace: Pace }

// The readings begin at second 0, so some helpers have a past by then.
const first_birth = -10

fn Life.age(self, second: Int) -> Int { second - (first_birth + @born) }
fn Life.work(self, second: Int) -> Int { @pace * @age(second).clamp(0, @lasts) }
fn Life.is_collected(self, second: Int) -> Bool { @age(second) >= @lasts + @lingers }

// All that the helpers did from one second to another, whether or not anybody saw them.
pub fn work_between(lives: [Life], from: Int, to: Int) -> Int {
  lives.sum(life => life.work(to) - life.work(from))
}

// Lists the processes, the main one first. A unit of work is a byte read and two bytes written.
pub fn service_of(lives: [Life], second: Int) -> List<MadeUp> {
  collected = lives.filter(life => life.is_collected(second)).sum(life => life.work(second))
  var all: List<MadeUp> = [MadeUp { number: 100, bytes_read: collected, written: 2 * collected }]
  for at, life in lives {
    if life.age(second) < 0 or life.is_collected(second) { continue }
    work = life.work(second)
    all.push(MadeUp {
      number: 101 + at,
      parent: 100,
      state: if life.age(second) < life.lasts { "S" } else { "Z" },
      bytes_read: work,
      written: 2 * work,
    })
  }

  all
}
