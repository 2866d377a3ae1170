const upward = Scale { low: -150, high: 850, start: 110.0, end: 10.0 }

test "values and pixels convert both ways" {
  expect upward.pixel(350) == 60.0
  expect [60.0, -99.0, 999.0].map(pixel => upward.value(pixel)) == [350, 850, -150]
}

test "ticks are round numbers with room between them" {
  ticks = upward.ticks(10.0, round_numbers, 15.0)
  expect ticks.map(tick => tick.count) == [0, 20, 40, 60, 80]
  expect ticks[0].pixel == 95.0
}
