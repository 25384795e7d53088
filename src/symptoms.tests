fn sign_of(symptom: Symptom, value: Amount, healthy: [Amount]) -> Sign {
  recordings = healthy.map(usual => Map.of_pairs([(symptom.measure, usual)]))
  sign(find(Map.of_pairs([(symptom.measure, value)]), recordings), symptom)
}

test "a small service has to pass the margin, and a large one the percentage" {
  expect sign_of(:many_descriptors, 26, [10, 8]) == :absent
  expect sign_of(:many_descriptors, 27, [10, 8]) == :present
  expect sign_of(:many_descriptors, 1500, [800, 1000]) == :absent
  expect sign_of(:many_descriptors, 1501, [800, 1000]) == :present
}

test "a shortage is judged by the lowest healthy recording" {
  expect sign_of(:missing_helpers, 3, [5, 3, 4]) == :absent
  expect sign_of(:missing_helpers, 2, [5, 3, 4]) == :present
  expect sign_of(:idle, 0, [1]) == :absent
  expect sign_of(:idle, 0, [30]) == :present
}

test "a thread that always spins isn't a symptom, but one more is" {
  expect sign_of(:one_spinning, 1, [1]) == :absent
  expect sign_of(:one_spinning, 2, [1]) == :present
  expect sign_of(:one_spinning, 3, [1]) == :absent
  expect sign_of(:several_spinning, 2, [1]) == :absent
  expect sign_of(:several_spinning, 3, [1]) == :present
}

test "a measure that's missing on either side is unread" {
  expect sign_of(:many_descriptors, 5000, []) == :unread
  expect sign(find(Map(), [Map.of_pairs([(Measure.helpers, 4)])]), :missing_helpers) == :unread
}

test "every measure has a symptom" {
  expect Measure.all.all(measure => Symptom.all.any(symptom => symptom.measure == measure))
}
