// Takes a reading of a running service.
import ./descriptors
import ./mappings
import ./overview
import ./procfs { Stat, Unreadable }
import ./recording { Recording, Snapshot }
import ./service { Service }
import ./symptoms { Reading }
import ./traffic
import ./waits

// Keeps the median of three snapshots, so that a queue which is about to be read isn't a symptom.
fn steady(
  service: Service,
  length: Duration,
  look: fn([Stat]) -> Snapshot fails Unreadable,
) -> Snapshot {
  var snapshots = List<Snapshot>()
  for round in 0..3 {
    if round > 0 { recording.pause(length / 10) }
    snapshots.push(look(service.processes()))
  }

  List.filled_by(snapshots[0].size, at => {
    (snapshots[0][at].0, snapshots.map(snapshot => snapshot[at].1).sorted()[1])
  })
}

// A further reading that fails leaves its measures unread. But if the overview can't even follow
// the main process, there's nothing to compare, so that's a failure.
pub fn take_reading(reading: Reading, service: Service, length: Duration, edit into: Recording) {
  // A further reading that fails records nothing, not even a zero.
  claim if steady failed _ or traffic.rates failed _ {
    identical(into.measurements, (old into).measurements)
  }

  found = match reading {
    :overview => return overview.record(service, length, edit into)
    :locks => into.attempt(() => steady(service, length, descriptors.locks))
    :waits => into.attempt(() => steady(service, length, waits.count))
    :mappings => into.attempt(() => steady(service, length, mappings.count))
    :files => into.attempt(() => steady(service, length, descriptors.files))
    :sockets => into.attempt(() => steady(service, length, descriptors.sockets))
    :traffic => into.attempt(() => traffic.rates(service, length))
  }

  for (measure, value) in found else [] { into.put(measure, value) }
}
