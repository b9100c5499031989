test "a note lists four mistakes, and counts the rest" {
  stretches = List.filled_by(6, i => Stretch { from: i * 1_000_000, to: i * 1_000_000 })
  expect stretches_text(stretches[..4]) == "off schedule at km 0, km 1, km 2, km 3"
  expect stretches_text(stretches) == "off schedule at km 0, km 1, km 2, km 3 and 2 more"
}

test "a crew is told of both a bad odometer and an uneven pace" {
  expect advice(Diagnosis { odometer_ppm: -12_500, driving: :uneven }) == [
    "Looks like a miscalibrated odometer, reading about 1.25% low.",
    "The pace was also uneven.",
  ]
}
