test "a hold climbs through the available heights, and stays at the top" {
  heights = [0, 399, 400, 799, 800, 60_000].map(ms => Pace.patient.height_after(ms, [1, 3, 5]))
  expect heights == [1, 1, 3, 3, 5, 5]
}

test "a rush has longer beats where there are more heights to climb" {
  expect Pace.rush.beat_ms([1, 3, 5]) == 1700
  expect Pace.rush.beat_ms([1, 2, 3, 4, 5, 6, 7]) == 2700
}
