// Slowing down in the second half, from the plan to the splits, the verdict and the offer.
import ./model
import ./examples { Example }
import ./fixtures { fading_climb, flat_race, per_km, pin_km, ten_k, valley }
import ./notation { time_text }
import ./plan { Plan, Stop }
import ./random_plans { random_plan }
import ./schedule { Schedule }
import ./splits { splits_of }
import ./units { kilometer }
import ./verdict { judge, judge_goal, nearest_goal }

// Each split's running time, and then the finish.
fn times(plan: Plan) -> Text {
  run = Schedule(plan)
  "{splits_of(run).map(split => time_text(split.running)).join(" ")} = {time_text(run.finish())}"
}

test "with a goal, the first half gets quicker to pay for the second" {
  expect times(flat_race(10, 3150, 10))
    == "5:00 5:00 5:00 5:00 5:00 5:30 5:30 5:30 5:30 5:30 = 52:30"
  expect times(flat_race(10, 3150, 0)) == "5:15 ".repeat(10) + "= 52:30"
}

test "halfway may fall inside a split, and moves with the finish, and a stop doesn't fade" {
  stops: List<Stop> = [Stop { at: 4 * kilometer, seconds: 30 }]
  plan = Plan { ..flat_race(5, 1, 20), aim: :flat_pace, stops }
  expect times(plan) == "5:00 5:00 5:30 6:00 6:00 = 28:00"
  expect times(Plan { ..plan, length: 10 * kilometer })
    == "5:00 5:00 5:00 5:00 5:00 6:00 6:00 6:00 6:00 6:00 = 55:30"
}

test "halfway is half the distance, and not half the effort or the time" {
  plan = Plan { ..valley(50 * 60), limit: none, fade: 10 }
  expect times(Plan { ..plan, aim: :flat_pace })
    == "4:33 4:33 5:00 5:00 5:00 5:30 5:30 5:30 6:26 6:26 = 53:28"
  expect Schedule(plan).clock_at(5 * kilometer) == 22 * 60 + 32
}

test "halfway may fall inside a slope" {
  run = Schedule(fading_climb())
  expect run.clock_at(5 * kilometer) == 29 * 60 + 15 and run.finish() == 3600 + 4 * 60 + 21
}

test "ground that's as steep as the curve goes still fades" {
  plan = Plan {
    ..ten_k([(0, 0), (10_000, 9000)], 1),
    aim: :flat_pace,
    flat_pace: per_km(3600),
    fade: 50,
  }

  run = Schedule(plan)
  expect run.legs.map(leg => run.pace_of(leg)) == [6 * per_km(3600), 9 * per_km(3600)]
}

test "adding the fade to a slope's cost rounds nothing" {
  // At 0.01%, the cost is 1.0003. That's 200 km at 3,601.08 seconds, and 200 at 3,781.134.
  plan = Plan { ..ten_k([(0, 0), (400_000, 40)], 1), length: 400 * kilometer, aim: :flat_pace }
  expect Schedule(Plan { ..plan, flat_pace: per_km(3600), fade: 5 }).finish() == 1_476_443
}

test "a pin keeps its pace across halfway, and the rest makes up for it" {
  // That leaves 2,520 seconds for 4 km at the flat pace, and 4 at 1.1 times that.
  var plan = flat_race(10, 54 * 60, 10)
  expect plan.pins.add(pin_km(4, 6, 360))
  expect times(plan) == "5:00 5:00 5:00 5:00 6:00 6:00 5:30 5:30 5:30 5:30 = 54:00"
}

test "a descent is held only if its faded pace would break the limit" {
  plan = Plan { ..ten_k([(0, 200), (2000, 100), (8000, 100), (10_000, 0)], 1), aim: :flat_pace }

  // Even effort takes the last descent at 273 seconds, which these fades make 286.65 and 300.3.
  (slight, more) = (Plan { ..plan, fade: 5 }, Plan { ..plan, fade: 10 })
  expect times(slight) == "4:50 4:50 5:00 5:00 5:00 5:15 5:15 5:15 4:50 4:50 = 50:05"
  expect times(more) == "4:50 4:50 5:00 5:00 5:00 5:30 5:30 5:30 5:00 5:01 = 51:11"
  expect [slight, more].map(one => Schedule(one).held_length() / kilometer) == [4, 2]
}

test "the quicker first half can put a goal out of reach" {
  plan = Plan { ..flat_race(10, 50 * 60, 10), limit: per_km(290) }
  expect judge(Schedule(Plan { ..plan, fade: 0 })) is :within_reach
  expect judge(Schedule(plan)) is :over_limit

  // Five kilometers at 4:50, and five at 5:19.
  expect nearest_goal(plan) == 50 * 60 + 45
}

test "a fade never slows the first half, and never speeds up a prediction" (seed: u64) {
  plan = Plan { ..random_plan(seed), limit: none }
  (faded, even) = (Schedule(plan), Schedule(Plan { ..plan, fade: 0 }))
  for at in model.markers(plan) + model.corners(plan) {
    if plan.aim is :flat_pace { expect faded.clock_at(at) >= even.clock_at(at) }
    if 2 * at <= plan.length { expect faded.clock_at(at) <= even.clock_at(at) }
  }
}

test "the examples have no fade" { expect Example.all.all(example => example.plan().fade == 0) }

// The figure is what the program gave before there was a fade.
test "with a fade of 0, random plans have the times and the offers that they had" {
  var digest = 0
  for seed in 0..300 {
    plan = Plan { ..random_plan(u64(seed)), fade: 0 }
    for time in splits_of(Schedule(plan)).map(split => split.clock) + [nearest_goal(plan) else 0] {
      digest = (digest * 31 + time) % 1_000_000_007
    }
  }

  expect digest == 849_873_608
}
