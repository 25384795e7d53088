// Takes a reading of a running service.
import ./overview
import ./recording { Recording }
import ./service { Service }
import ./symptoms { Reading }

// `length` is how long to watch, for a reading that needs time.
pub fn take_reading(reading: Reading, service: Service, length: Duration, edit into: Recording) {
  match reading {
    :overview => overview.record(service, length, edit into)
  }
}
