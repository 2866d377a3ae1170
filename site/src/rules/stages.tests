import ./fixtures { staged_valley }
import ./model { Model }
import ./plan { Stop }
import ./random_plans { random_plan }
import ./units { meter }

test "every stop exactly at a checkpoint is made there, except on the finish line" {
  var plan = staged_valley()
  plan.stops += [
    Stop { at: 1500 * meter, seconds: 0 },
    Stop { at: 5000 * meter, seconds: 15 },
    Stop { at: 8400 * meter - 1, seconds: 5 },
    Stop { at: 8400 * meter + 1, seconds: 5 },
    Stop { at: plan.length, seconds: 60 },
  ]
  expect stages_of(Schedule(plan)).map(stage => (stage.has_stop, stage.leaving - stage.arrival))
    == [(true, 0), (true, 45), (false, 0), (false, 0)]
}

test "the plain model agrees on the rows and their times" (seed: u64) {
  plan = random_plan(seed)
  (stages, plain) = (stages_of(Schedule(plan)), Model(plan))
  expect stages.map(stage => (Text(stage.end.name), Int(stage.end.at)))
    == model.checkpoint_rows(plan)

  var left = 0
  for stage in stages {
    at = stage.end.at
    expect plain.agrees_with(stage.arrival - model.stopped(plan, 0, at - 1), at)
    expect plain.agrees_with(stage.leaving - model.stopped(plan, 0, at), at)
    expect left + stage.seconds == stage.arrival
    left = stage.leaving
  }
}
