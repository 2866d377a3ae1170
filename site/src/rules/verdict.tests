import ./fixtures { Sketch, one_hill, per_km, pin_km }

test "a goal may reach the limit, but not pass it" {
  // The descent is run at exactly 4:33.
  plan = Plan { ..one_hill(), limit: per_km(273) }
  expect judge_goal(plan, 1400) is :within_reach
  expect judge_goal(plan, 1399) is :over_limit
  expect nearest_goal(Plan { ..plan, goal: each(1, 1000, 1399) }) == 1400
}

test "a slow pin can put the goal out of reach" {
  var plan = Plan { ..one_hill(), limit: per_km(270) }
  expect plan.pins.add(pin_km(1, 2, 420))
  expect judge(Schedule(plan)) is :over_limit

  // The free ground needs 270 / 0.91 * 3.41 = 1,011.8 seconds, besides the pin and the stop.
  expect nearest_goal(plan) == 1012 + 420 + 26
}

test "no goal makes up for a pin that's over the limit" {
  var plan = Plan { ..one_hill(), limit: per_km(240) }
  expect plan.pins.add(pin_km(0, 1, 239))
  expect judge(Schedule(plan)) is :pin_over_limit
  expect nearest_goal(plan) is none
}

test "a pin past the finish counts for nothing" {
  var plan = Plan { ..one_hill(), limit: per_km(240) }
  expect plan.pins.add(pin_km(5, 6, 100))
  expect judge(Schedule(plan)) is :within_reach
}

test "a goal that the stops use up is out of reach, even with no limit" {
  expect judge_goal(one_hill(), each(1, 26, 27)) is :no_time_left
}

test "a course that's all pinned has just one finish" {
  var plan = one_hill()
  expect plan.pins.add(pin_km(0, 5, 300))
  expect judge_goal(plan, 1375) is :no_time_left
  expect judge_goal(plan, 1376) is :within_reach
  expect judge_goal(plan, 1377) is :time_to_spare
  expect nearest_goal(Plan { ..plan, goal: each(1000, 2000) }) == 1376
}

test "a prediction is held to the limit too, and has no goal to change" {
  plan = Plan { ..one_hill(), aim: :flat_pace, limit: per_km(280) }
  expect judge(Schedule(plan)) is :over_limit
  expect nearest_goal(plan) is none
}

test "the goal that's offered is the soonest in reach" (sketch: Sketch) {
  plan = Plan { ..sketch.plan(), aim: :goal_time }
  if judge(Schedule(plan)) is :over_limit | :no_time_left {
    goal = nearest_goal(plan) else panic("a later goal should be in reach")
    expect judge_goal(plan, goal - 1) is not :within_reach
  }
}
