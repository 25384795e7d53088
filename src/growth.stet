// Measures how fast a service leaks descriptors, threads or memory, from the overview's samples.
import ./recording { per_minute }
import ./samples { Sample, Shares, series }

// A leak lifts each third of the recording above the one before, from its lowest value to its
// highest. A single step or a sawtooth doesn't, and random noise does about once in 75 times.
fn is_rising(values: [Int]) -> Bool {
  third = values.size / 3
  early = values[..third].sorted()
  middle = values[third..2 * third].sorted()
  late = values[2 * third..].sorted()
  for at in 0..third {
    if not (early[at] < middle[at] < late[at]) { return false }
  }

  true
}

// From the lowest value in the first third to the lowest in the last.
fn rise(values: [Int]) -> Int {
  third = values.size / 3
  values[2 * third..].sorted()[0] - values[..third].sorted()[0]
}

// Returns the fastest steady rise in the main process, in the processes that last through the
// watch, or in helpers that pile up. Any other helper would only blur a leak, or pass for one.
pub fn rate(samples: [Sample], held: fn(Sample) -> Shares?) -> Int? {
  shares = try series(samples, held)

  // A helper that was ending in the last sample may have let go of its share already.
  staying = (try samples[samples.size - 1].survivors).keys()
  lasting = staying.filter(id => shares.all(now => now.has(id)))
  of_main = shares.map(now => now[samples[0].main()])
  of_lasting = shares.map(now => lasting.sum(id => now[id]))
  of_all = shares.map(now => now.values().sum())

  // Helpers pile up if their number rises. Small jobs can blur that, so it's enough that the total
  // rises while helpers keep coming to stay.
  are_piling_up = is_rising(shares.map(now => now.size))
    or (is_rising(of_all) and is_rising(shares.map(now => staying.count(id => now.has(id)))))

  var fastest = 0
  if is_rising(of_main) { fastest = max(fastest, rise(of_main)) }
  if is_rising(of_lasting) { fastest = max(fastest, rise(of_lasting)) }
  if are_piling_up { fastest = max(fastest, rise(of_all)) }
  per_minute(fastest, samples[2 * samples.size / 3].time - samples[0].time)
}
