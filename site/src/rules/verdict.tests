import ./fixtures {
  Sketch, late_valley, one_hill, per_km, pin_km, staged_valley, valley_to_the_park, with_cutoffs,
}
import ./model { Model }
import ./pins { Pin }
import ./plan { Aim }
import ./profile { Point, Profile }
import ./random_plans { random_plan }
import ./span { Span }
import ./splits { splits_of }

test "a goal may reach the limit, but not pass it" {
  // The flat and the descent at 4:33, and the climb 17% slower, take 1,274.9 seconds and the stop.
  plan = Plan { ..one_hill(), limit: per_km(273) }
  for goal in 1301..=1400 { expect judge_goal(plan, goal) is :within_reach }
  expect judge_goal(plan, 1300) is :over_limit
  expect nearest_goal(Plan { ..plan, goal: each(1, 1000, 1300) }) == 1301
}

test "a slow pin can put the goal out of reach" {
  var plan = Plan { ..one_hill(), limit: per_km(270) }
  expect plan.pins.add(pin_km(1, 2, 440))
  expect judge(Schedule(plan)) is :over_limit

  // The rest needs 270 * 3.5 = 945 seconds, besides the pin and the stop.
  expect nearest_goal(plan) == 945 + 440 + 26
}

test "no goal makes up for a pin that's over the limit" {
  var plan = Plan { ..one_hill(), limit: per_km(240) }
  expect plan.pins.add(pin_km(0, 1, 239))
  expect judge(Schedule(plan)) is :pin_over_limit
  expect nearest_goal(plan) is none
}

test "a pin past the finish counts for nothing" {
  var plan = Plan { ..one_hill(), limit: per_km(240) }
  expect plan.pins.add(pin_km(5, 6, 100))
  expect judge(Schedule(plan)) is :within_reach
}

test "a goal that the stops use up is out of reach, even with no limit" {
  expect judge_goal(one_hill(), each(1, 26, 27)) is :no_time_left
}

test "a course that's all pinned has just one finish" {
  var plan = one_hill()
  expect plan.pins.add(pin_km(0, 5, 300))
  expect judge_goal(plan, 1375) is :no_time_left
  expect judge_goal(plan, 1376) is :within_reach
  expect judge_goal(plan, 1377) is :time_to_spare
  expect nearest_goal(Plan { ..plan, goal: each(1000, 2000) }) == 1376
}

test "a prediction can be over the limit too, and has no goal to change" {
  plan = Plan { ..one_hill(), aim: :flat_pace, limit: per_km(301) }
  expect judge(Schedule(plan)) is :over_limit
  expect nearest_goal(plan) is none
}

test "other reasons come before a cutoff, and the offer makes every cutoff" {
  (goal, verdict, offer) = each(
    (50 * 60, Verdict.over_limit, 50 * 60 + 49),
    (51 * 60 + 8, Verdict.misses_cutoff, 51 * 60 + 7),
    (52 * 60 + 12, Verdict.misses_cutoff, 51 * 60 + 7),
    (20 * 3600, Verdict.time_to_spare, 51 * 60 + 7),
  )
  expect judge_goal(late_valley(), goal) == verdict
  expect nearest_goal(Plan { ..late_valley(), goal }) == offer
  expect nearest_goal(Plan { ..late_valley(), goal, aim: :flat_pace }) is none
}

test "no goal is offered if her limit can't get her to a cutoff in time" {
  plan = with_cutoffs(staged_valley(), [("Mill", "7:14")])
  (goal, verdict) = each((52 * 60 + 12, Verdict.misses_cutoff), (50 * 60, Verdict.over_limit))
  expect judge_goal(plan, goal) == verdict and nearest_goal(Plan { ..plan, goal }) is none
}

test "a sooner goal is offered with no limit, or for a cutoff at the finish" {
  unlimited = with_cutoffs(Plan { ..staged_valley(), limit: none }, [("Bridge", "24:00")])
  expect nearest_goal(unlimited) == 50 * 60 + 23
  expect nearest_goal(valley_to_the_park()) == 52 * 60
}

test "the goal that's offered is the soonest in reach" (sketch: Sketch) {
  plan = Plan { ..sketch.plan(), aim: :goal_time }
  if judge(Schedule(plan)) is :over_limit | :no_time_left {
    goal = nearest_goal(plan) else panic("a later goal should be in reach")
    expect judge_goal(plan, goal - 1) is not :within_reach
  }
}

test "the plain model agrees with the verdict, and with the goal that's offered" (seed: u64) {
  plan = random_plan(seed)
  if Model(plan).is_in_reach() is some(is_in_reach) {
    expect (judge(Schedule(plan)) is :within_reach) == is_in_reach
  }

  goal = nearest_goal(plan) else return
  expect Model(Plan { ..plan, goal }).is_in_reach() != false
  nearer = if goal > plan.goal { goal - 1 } else { goal + 1 }
  expect Model(Plan { ..plan, goal: nearer }).is_in_reach() != true
}

// Otherwise the tests that use them could pass without trying much.
test "random plans get every verdict, and the model is seldom unsure of one" {
  plans = List.filled_by(500, seed => random_plan(u64(seed)))
  verdicts = plans.map(plan => judge(Schedule(plan)))
  for verdict in Verdict.all { expect verdicts.count(one => one == verdict) >= 10 }
  expect verdicts.count(one => one is :within_reach) >= 200
  expect plans.count(plan => Model(plan).is_in_reach() is none) <= 5
}

test "no goal is offered if even the longest would break the limit" {
  // 100 level kilometers, and 300 that take three times as long, are as hard as 1,000 level ones.
  var plan = Plan { ..one_hill(), length: units.longest_race, limit: units.slowest_pace, stops: [] }
  plan.curve.adjust(5, 200)
  plan.curve.adjust(3, 200)
  plan.profile = Profile(List.filled_by(4, i => Point {
    at: (i + 1) * 100 * units.kilometer,
    height: i % 2 * 5000 * units.meter,
  }))

  expect nearest_goal(Plan { ..plan, goal: each(1, longest_goal) }) is none
  expect nearest_goal(Plan { ..plan, limit: per_km(3599) }) == 1000 * 3599
}

test "the most extreme plan stays in range" {
  var plan = Plan { ..one_hill(), length: units.longest_race, flat_pace: units.slowest_pace }
  (plan.aim, plan.goal) = (each(Aim.goal_time, Aim.flat_pace), each(1, longest_goal))
  plan.fade = each(0, 50)
  plan.profile = Profile(List.filled_by(100, i => Point {
    at: i * 4 * units.kilometer,
    height: i % 2 * units.highest_height,
  }))

  if each(false, true) {
    expect plan.pins.add(Pin { span: Span { from: 1, to: plan.length }, pace: units.fastest_pace })
  }

  expect_the_rules_hold(plan)
}

test "any plan that could be saved stays in range" (plan: Plan) { expect_the_rules_hold(plan) }

fn expect_the_rules_hold(plan: Plan) {
  run = Schedule(Plan { ..plan, goal: nearest_goal(plan) else plan.goal })
  total = splits_of(run).sum(split => split.running + split.stopped)
  expect total
    == if plan.aim is :goal_time and judge(run) is :within_reach {
      run.plan.goal
    } else {
      run.finish()
    }
}
