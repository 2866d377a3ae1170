// Holding back to the limit, from the plan to the splits, the verdict and the offer.
import ./fixtures { per_km, pin_km, ten_k, valley }
import ./model { Model }
import ./notation { pace_text, time_text }
import ./plan { Plan, Stop }
import ./random_plans { random_plan, random_plan_near_its_limit }
import ./schedule { Schedule }
import ./splits { splits_of }
import ./units { kilometer }
import ./verdict { judge, judge_goal, nearest_goal }

fn running_times(run: Schedule) -> Text {
  splits_of(run).map(split => time_text(split.running)).join(" ")
}

test "a descent is held at the limit, and the rest makes up for it" {
  run = Schedule(each(valley(51 * 60 + 22), Plan { ..valley(1), aim: :flat_pace }))
  expect judge(run) is :within_reach and run.finish() == 51 * 60 + 22
  expect run.pacing.flat_pace == per_km(300) and run.held_length() == 2 * kilometer
  expect running_times(run) == "4:50 4:50 5:00 5:00 5:00 5:00 5:00 5:00 5:51 5:51"
}

test "nothing is held if the goal would need a flat pace that's over the limit" {
  // A flat pace of 4:50, with the descent held, takes 49:58.6.
  run = Schedule(valley(49 * 60 + 58))
  expect judge(run) is :over_limit and run.held_length() == 0
  expect running_times(run).starts_with("4:29")
  expect nearest_goal(run.plan) == 49 * 60 + 59
}

test "whether there's time to hold is judged before any rounding" {
  // At 4:53 the valley takes 3,029.62 seconds, and at 4:55 it takes 3,050.3.
  expect nearest_goal(Plan { ..valley(2000), limit: per_km(293) }) == 3030
  expect nearest_goal(Plan { ..valley(2000), limit: per_km(295) }) == 3051

  // Ten kilometers down and ten up take exactly 2,900 + 3,393 seconds, but the climb's pace is
  // rounded up.
  plan = Plan { ..ten_k([(0, 500), (10_000, 0), (20_000, 500)], 6293), length: 20 * kilometer }
  expect judge(Schedule(plan)) is :within_reach and Schedule(plan).pacing.flat_pace == per_km(290)
  expect judge_goal(plan, 6292) is :over_limit
}

test "making up for one descent can bring another to the limit" {
  plan = Plan { ..ten_k([(0, 300), (2000, 100), (4000, 0)], 47 * 60 + 30), limit: per_km(270) }
  even = Schedule(Plan { ..plan, limit: none })
  expect even.legs.map(leg => even.pace_of(leg) < per_km(270)) == [true, false, false]

  run = Schedule(plan)
  expect judge(run) is :within_reach and run.held_length() == 4 * kilometer
  expect running_times(run) == "4:30 4:30 4:30 4:30 4:55 4:55 4:55 4:55 4:55 4:55"
}

test "a slope that even effort takes just to the limit isn't held" {
  // With the first descent held, the flat pace is 5:00, so the second is run at 4:33.
  run = Schedule(Plan {
    ..ten_k([(0, 300), (2000, 100), (4000, 0)], 4 * 273 + 1800),
    limit: per_km(273),
  })

  expect judge(run) is :within_reach and run.held_length() == 2 * kilometer
}

fn pinned_valley(seconds: Int) -> Plan {
  var plan = Plan { ..valley(52 * 60 + 22), stops: [Stop { at: 7 * kilometer, seconds: 30 }] }
  expect plan.pins.add(pin_km(1, 2, seconds))
  plan
}

test "a pin is never held" {
  run = Schedule(pinned_valley(320))
  expect judge(run) is :within_reach and run.held_length() == kilometer
  expect running_times(run) == "4:50 5:20 5:00 5:00 5:00 5:00 5:00 5:00 5:51 5:51"

  expect judge(Schedule(pinned_valley(280))) is :pin_over_limit
  expect nearest_goal(pinned_valley(280)) is none
}

test "a prediction holds back unless its flat pace is over the limit" {
  at_limit = Schedule(Plan { ..valley(1), aim: :flat_pace, flat_pace: per_km(290) })
  expect judge(at_limit) is :within_reach and at_limit.finish() == 49 * 60 + 59

  over = Schedule(Plan { ..at_limit.plan, flat_pace: per_km(285) })
  expect judge(over) is :over_limit and over.finish() == 48 * 60 + 16
  expect running_times(over).starts_with("4:19")
}

test "a race that's all uphill may have a flat pace that's over the limit" {
  run = Schedule(ten_k([(0, 0), (10_000, 500)], 50 * 60))
  expect judge(run) is :within_reach and pace_text(run.pacing.flat_pace, :km) == "4:16"
  expect splits_of(run).all(split => split.running == 300)
}

test "a race that's all downhill has nowhere to make up time" {
  plan = ten_k([(0, 500), (10_000, 0)], 48 * 60 + 19)
  expect judge(Schedule(plan)) is :over_limit and nearest_goal(plan) == 48 * 60 + 20
  expect Schedule(plan).with_goal(48 * 60 + 20).held_length() == 0
}

test "a race of two descents can be run at the limit from end to end" {
  run = Schedule(ten_k([(0, 750), (5000, 250), (10_000, 0)], 48 * 60 + 20))
  expect judge(run) is :within_reach and splits_of(run).all(split => split.running == 290)
}

fn expect_the_models_holding(drawn: Plan) {
  for plan in [drawn, Plan { ..drawn, goal: nearest_goal(drawn) else drawn.goal }] {
    (run, plain) = (Schedule(plan), Model(plan))
    expect plain.is_in_reach() != (judge(run) is not :within_reach)
    for at in model.corners(plan) { expect plain.agrees_with(run.running_by(at), at) }

    // The page rounds up the flat pace and then the slope's, so a descent that's within 2 units of
    // the limit may keep to it without being held.
    lenient = Model(Plan { ..plan, limit: plan.limit.map(limit => limit - 2) })
    expect [plain.held_length(), lenient.held_length()].has(run.held_length())
  }
}

test "the plain model agrees on what's held, and on the clock" (seed: u64) {
  expect_the_models_holding(random_plan_near_its_limit(seed))
}

test "the plain model agrees when rounding takes a descent just to the limit" {
  plan = random_plan_near_its_limit(4_409_867_790_462_600_211)
  expect plan.fade == 0
  expect_the_models_holding(plan)
}

test "a limit that even effort keeps to changes no time" (seed: u64) {
  plan = random_plan(seed)
  even = Schedule(Plan { ..plan, limit: none })
  fastest = even.legs.map(leg => even.pace_of(leg)).min() else panic("a course has a leg")
  run = Schedule(Plan { ..plan, limit: units.Pace.of(fastest) })
  expect run.held_length() == 0 and splits_of(run) == splits_of(even)
}

// Otherwise the model could agree without much being tried.
test "random plans near their limit are often held, and often turned down" {
  runs = List.filled_by(300, seed => Schedule(random_plan_near_its_limit(u64(seed))))
  expect runs.count(run => judge(run) is :within_reach and run.held_length() > 0) >= 50
  expect runs.count(run => judge(run) is :over_limit) >= 20
}
