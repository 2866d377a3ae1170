import ../rules/plan { Plan }

const upward = Scale { low: -150, high: 850, start: 110.0, end: 10.0 }

test "values and pixels convert both ways" {
  expect upward.pixel(350) == 60.0
  expect [60.0, -99.0, 999.0].map(pixel => upward.value(pixel)) == [350, 850, -150]
}

test "ticks are round numbers with room between them" {
  ticks = upward.ticks(10.0, round_numbers, 15.0)
  expect ticks.map(tick => tick.count) == [0, 20, 40, 60, 80]
  expect ticks[0].pixel == 95.0
}

test "a pace axis that spans only a few seconds still has ticks" {
  narrow = Scale { low: 359, high: 399, start: pace_top, end: pace_bottom }
  expect narrow.ticks(10.0, round_seconds, 24.0).map(tick => tick.count) == [36, 37, 38, 39]
}

test "so does the widest one, for a crawl up a cliff" {
  wide = Scale { low: 0, high: 52_200, start: pace_top, end: pace_bottom }
  expect wide.ticks(1.0, round_seconds, 24.0).size == 4

  // The greatest fade makes that half as wide again.
  expect Scale { ..wide, high: 78_300 }.ticks(1.0, round_seconds, 24.0).size == 6
}

test "any plan fits in its frame" (plan: Plan) {
  run = Schedule(plan)
  frame = Frame(run, 800.0)
  expect run.legs.all(leg => pace_top <= frame.pace.pixel(run.pace_of(leg)) <= pace_bottom)
  expect frame.pace_ticks(plan.unit).size > 0 and frame.height_ticks(plan.unit).size > 0
  expect frame.distance_ticks(plan.unit).size > 0
}
