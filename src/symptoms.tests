fn sign_of(symptom: Symptom, value: Amount, healthy: [Amount], length: Duration = 5s) -> Sign {
  recordings = healthy.map(usual => Map.of_pairs([(symptom.measure, usual)]))
  sign(find(Map.of_pairs([(symptom.measure, value)]), recordings, length), symptom)
}

test "a small service has to pass the margin, and a large one the percentage" {
  expect sign_of(:many_descriptors, 26, [10, 8]) == :absent
  expect sign_of(:many_descriptors, 27, [10, 8]) == :present
  expect sign_of(:many_descriptors, 1500, [800, 1000]) == :absent
  expect sign_of(:many_descriptors, 1501, [800, 1000]) == :present
}

test "a shortage is judged by the lowest healthy recording" {
  expect sign_of(:missing_helpers, 3, [5, 3, 4]) == :absent
  expect sign_of(:missing_helpers, 2, [5, 3, 4]) == :present
  expect sign_of(:idle, 0, [1]) == :absent
  expect sign_of(:idle, 0, [30]) == :present
}

test "a thread that always spins isn't a symptom, but one more is" {
  expect sign_of(:one_spinning, 1, [1]) == :absent
  expect sign_of(:one_spinning, 2, [1]) == :present
  expect sign_of(:one_spinning, 3, [1]) == :absent
  expect sign_of(:several_spinning, 2, [1]) == :absent
  expect sign_of(:several_spinning, 3, [1]) == :present
}

test "a measure that's missing on either side is unread" {
  expect sign_of(:many_descriptors, 5000, []) == :unread
  expect sign(find(Map(), [Map.of_pairs([(Measure.helpers, 4)])], 5s), :missing_helpers) == :unread
}

test "every measure has a symptom" {
  expect Measure.all.all(measure => Symptom.all.any(symptom => symptom.measure == measure))
}

// For a service whose healthy value is 0, 8 or a billion, the nearest value that shows the symptom.
// These were worked out by hand, so that a slip in the table of symptoms can't change them too.
table first_shown(symptom: Symptom) -> (Amount?, Amount, Amount) {
  :rising_descriptors or :rising_threads       => (21, 29, 2_000_000_001)
  :restarting_helpers or :brief_helpers        => (21, 29, 2_000_000_001)
  :many_descriptors or :many_files             => (17, 25, 1_500_000_001)
  :many_channels or :many_connections          => (17, 25, 1_500_000_001)
  :near_limit                                  => (51, 55, 1_000_000_001)
  :rising_memory                               => (8193, 8201, 2_000_000_001)
  :much_memory                                 => (32_769, 32_777, 1_500_000_001)
  :many_threads                                => (5, 13, 1_500_000_001)
  :few_threads                                 => (none, 6, 799_999_999)
  :one_spinning or :stuck_threads or :main_stopped => (1, 9, 1_000_000_001)
  :stopped_helpers or :awaiting_lock or :full_pipe => (1, 9, 1_000_000_001)
  :awaiting_child or :deleted_code             => (1, 9, 1_000_000_001)
  :several_spinning                            => (2, 10, 1_000_000_002)
  :busy or :busy_in_kernel                     => (21, 29, 1_500_000_001)
  :idle                                        => (none, 1, 249_999_999)
  :dead_helpers or :extra_locks or :connecting => (1, 13, 1_500_000_001)
  :missing_helpers                             => (none, 7, 999_999_999)
  :extra_helpers                               => (2, 13, 1_500_000_001)
  :lost_connections                            => (none, 3, 499_999_999)
  :half_closed                                 => (3, 13, 1_500_000_001)
  :backlog                                     => (2, 17, 2_000_000_001)
  :unread_data or :unsent_data                 => (4097, 4105, 2_000_000_001)
  :awaiting_mutex                              => (1, 11, 1_250_000_001)
  :many_mappings                               => (101, 109, 1_500_000_001)
  :heavy_reading or :heavy_writing             => (10_000_001, 10_000_009, 3_000_000_001)
  :silent                                      => (none, 0, 49_999_999)
  :many_calls                                  => (60_001, 60_009, 3_000_000_001)
}

test "each symptom starts to show exactly where it should" {
  symptom = each(Symptom.all)
  (from_zero, from_few, from_many) = first_shown(symptom)
  is_growth = symptom is :rising_descriptors | :rising_threads | :rising_memory
  length = if is_growth { each(1s, 5s) } else { each(1s, 5s, 60s) }
  edges: List<(Amount, Amount?)> = [(0, from_zero), (8, from_few), (1_000_000_000, from_many)]
  for (usual, edge) in edges {
    first = edge else continue
    expect sign_of(symptom, first, [usual], length) == :present
    expect sign_of(symptom, if first > usual { first - 1 } else { first + 1 }, [usual], length)
      == :absent
  }
}

test "growth starts to show sooner in a longer watch, of up to a minute" {
  (length, count, memory) = each(
    (1s, 21, 8193),
    (5s, 21, 8193),
    (7500ms, 14, 5462),
    (10s, 11, 4097),
    (60s, 2, 683),
    (600s, 2, 683),
  )
  edges: List<(Symptom, Amount)> = [
    (:rising_descriptors, count),
    (:rising_threads, count),
    (:rising_memory, memory),
  ]
  for (symptom, first) in edges {
    expect sign_of(symptom, first, [0], length) == :present
    expect sign_of(symptom, first - 1, [0], length) == :absent
  }
}

test "growth has to be over double the highest healthy growth, however long the watch" {
  length = each(10s, 60s, 600s)
  expect sign_of(:rising_descriptors, each(15, 20), [0, 10], length) == :absent
  expect sign_of(:rising_descriptors, 21, [0, 10], length) == :present
}

test "a service that's busy when healthy can still run out of descriptors" {
  expect sign_of(:near_limit, 100, [69]) == :present
}
