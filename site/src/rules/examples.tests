import ./schedule { Schedule }
import ./verdict { judge }

test "every example is within reach, as a goal and as a prediction" (
  example: Example,
  aim: plan.Aim,
) {
  expect judge(Schedule(Plan { ..example.plan(), aim })) is :within_reach
}

test "High Pass has a start time, and a checkpoint with a cutoff at each stop" {
  trail = Example.trail.plan()
  expect trail.start_time is not none
  expect trail.checkpoints.all.map(one => one.at) == trail.stops.map(stop => stop.at)
  expect trail.checkpoints.all.all(one => one.cutoff is not none)
}
