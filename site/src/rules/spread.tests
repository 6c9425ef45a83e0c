test "times from 11:00 to 28:30 are drawn on a scale from 10 to 30 minutes" {
  times = [1320, 1349, 1350, 3420]
  scale = Scale.around(times)
  expect scale.marks() == [(15, 25.0), (20, 50.0), (25, 75.0)]

  // Each bar is 15 seconds wide.
  bars = scale.bars(times)
  expect bars[4] == 2 and bars[5] == 1 and bars[74] == 1
}

test "every time is in one bar" (times: List<u16>) {
  ticks = times.map(time => Int(time))
  expect Scale.around(ticks).bars(ticks).sum() == ticks.size
}

// The slowest flights, with every bag tagged for 20 seconds, take about 70 minutes.
test "however far apart the times are, their labels are at least a ninth of the scale apart" {
  marks = Scale.around([0, each(0..80) * ticks_per_minute]).marks()
  expect not marks.is_empty()
  for i in 1..marks.size { expect marks[i].1 - marks[i - 1].1 > 11.0 }
}
