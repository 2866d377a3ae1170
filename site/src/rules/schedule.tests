import ./fixtures { Sketch, hectometer, one_hill, per_km, pin_km }
import ./notation { pace_text }

fn paces(schedule: Schedule) -> List<Text> {
  schedule.legs.map(leg => pace_text(schedule.pace_of(leg), :km))
}

test "a goal is spread by effort" {
  schedule = Schedule(Plan { ..one_hill(), flat_pace: per_km(999) })
  expect schedule.flat_pace == per_km(300)
  expect paces(schedule) == ["5:00", "5:51", "4:33", "5:00"]
  expect schedule.finish() == 1400
}

test "a flat pace predicts the finish" {
  // 4.58 flat kilometers at 6:40 take 1,832 seconds, and then there's the stop.
  expect Schedule(Plan { ..one_hill(), aim: :flat_pace, flat_pace: per_km(400) }).finish() == 1858
}

test "the rest makes up for a pinned section" {
  var plan = one_hill()
  expect plan.pins.add(pin_km(1, 2, 420))

  // That leaves 954 seconds for 3.41 flat kilometers, or 279.8 each.
  expect paces(Schedule(plan)) == ["4:40", "7:00", "4:15", "4:40"]
  expect Schedule(plan).finish() == 1400
}

test "in a prediction, a pinned section moves the finish instead" {
  var plan = Plan { ..one_hill(), aim: :flat_pace }
  expect plan.pins.add(pin_km(1, 2, 420))
  expect paces(Schedule(plan)) == ["5:00", "7:00", "4:33", "5:00"]
  expect Schedule(plan).finish() == 1469
}

test "the clock matches a plain model that runs 100 m at a time" (sketch: Sketch) {
  plan = sketch.plan()
  starts = List.filled_by(plan.length / hectometer, i => i * hectometer)
  costs = starts.map(at => F64(plan.curve.cost(plan.profile.grade_at(at))) / 10_000.0)
  pinned = starts.map(at => plan.pins.pace_at(at).map(seconds_per_step))

  var time_left = F64(plan.goal - plan.stopped_by(plan.length)), effort = 0.0
  for i, cost in costs {
    if pinned[i] is some(seconds) { time_left -= seconds } else { effort += cost }
  }

  var flat_step = seconds_per_step(plan.flat_pace)
  if plan.aim is :goal_time and effort > 0.0 { flat_step = (time_left / effort).clamp(6.0, 360.0) }

  schedule = Schedule(plan)
  var clock = 0.0
  for i, at in starts {
    clock += pinned[i] else (flat_step * costs[i])
    expect (F64(schedule.running_by(at + hectometer)) - clock).abs() < 0.51
  }
}

fn seconds_per_step(pace: Pace) -> F64 { F64(pace) / F64(per_km(100)) * 10.0 }
