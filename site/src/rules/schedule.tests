import ./curve { Curve, Style }
import ./examples { Example }
import ./fixtures { Sketch, hectometer, largest, one_hill, per_km, pin_km }
import ./model { Model }
import ./notation { pace_text }
import ./plan { Aim }
import ./random_plans { random_plan }

fn paces(schedule: Schedule) -> List<Text> {
  schedule.legs.map(leg => pace_text(schedule.pace_of(leg), :km))
}

test "a goal is spread by effort" {
  schedule = Schedule(Plan { ..one_hill(), flat_pace: per_km(999) })
  expect schedule.pacing.flat_pace == per_km(300)
  expect paces(schedule) == ["5:00", "5:51", "4:33", "5:00"]
  expect schedule.finish() == 1400
}

test "a flat pace predicts the finish" {
  // 4.58 flat kilometers at 6:40 take 1,832 seconds, and then there's the stop.
  expect Schedule(Plan { ..one_hill(), aim: :flat_pace, flat_pace: per_km(400) }).finish() == 1858
}

test "the rest makes up for a pinned section" {
  var plan = one_hill()
  expect plan.pins.add(pin_km(1, 2, 420))

  // That leaves 954 seconds for 3.41 flat kilometers, or 279.8 each.
  expect paces(Schedule(plan)) == ["4:40", "7:00", "4:15", "4:40"]
  expect Schedule(plan).finish() == 1400
}

test "in a prediction, a pinned section moves the finish instead" {
  var plan = Plan { ..one_hill(), aim: :flat_pace }
  expect plan.pins.add(pin_km(1, 2, 420))
  expect paces(Schedule(plan)) == ["5:00", "7:00", "4:33", "5:00"]
  expect Schedule(plan).finish() == 1469
}

fn expect_the_models_clock(plan: Plan, places: [Int]) {
  (schedule, plain) = (Schedule(plan), Model(plan))
  for at in places {
    expect plain.agrees_with(schedule.running_by(at), at)
    expect schedule.clock_at(at) == schedule.running_by(at) + model.stopped(plan, 0, at)
  }
}

test "the clock matches a plain model at every 100 m of a short course" (sketch: Sketch) {
  plan = sketch.plan()
  expect_the_models_clock(plan, List.filled_by(plan.length / hectometer + 1, i => i * hectometer))
}

test "the clock matches a plain model on any course, with any curve" (seed: u64) {
  plan = random_plan(seed)
  expect_the_models_clock(plan, model.markers(plan) + model.corners(plan))
}

test "the clock matches a plain model on each example, and on the largest plan" {
  fade = each(0, 7, 50)
  for race in Example.all.map(example => example.plan()) + [largest()] {
    for style in Style.all {
      for aim in Aim.all {
        plan = Plan { ..race, aim, fade, curve: Curve(style) }
        expect_the_models_clock(plan, model.markers(plan) + model.corners(plan))
      }
    }
  }
}

test "changing the goal gives the schedule that a new plan would" (seed: u64, goal: Goal) {
  plan = random_plan(seed)
  expect Schedule(Plan { ..plan, goal }).with_goal(plan.goal) == Schedule(plan)
}
