// What the readings of one service have found so far. Only amounts are kept, so this is where
// process numbers and start times are left behind.
import tasks
import ./procfs { Unreadable }
import ./symptoms { Amount, Measure, Measurements }

// What a further reading saw. Snapshots of one kind list the same measures in the same order.
pub type Snapshot = List<(Measure, Int)>

pub data Recording {
  measurements: Measurements = Map(),
  problems: List<Text> = [],  // why some measures are missing
}

// A value that's none, or that no real service could give, stays unread.
pub fn Recording.put(edit self, measure: Measure, value: Int?) {
  amount = Amount.of(value else return) else return
  @measurements[measure] = amount
}

// If `read` fails, this notes why and returns none.
pub fn Recording.attempt<T: Owned>(edit self, read: fn() -> T fails Unreadable) -> T? {
  read() catch failure {
    @problems.push_unique(failure.reason)
    return none
  }
}

pub fn per_minute(amount: Int, during: Duration) -> Int? {
  if during.ms() <= 0 { none } else { amount.mul_div(60_000, during.ms(), :half_even) }
}

pub fn pause(length: Duration) {
  if tasks.sleep(length) is not :woke { fail Unreadable { reason: "the reading was interrupted" } }
}
