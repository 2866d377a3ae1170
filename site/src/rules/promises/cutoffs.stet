// Checkpoints change no time, and a plan is turned down for just the cutoffs that it misses.
part of promises

// Checkpoints, their cutoffs, the start time and the kind of band change no pace and no split.
pub proof fn checkpoints_change_no_split(run: Schedule, other: Schedule) {
  require other.plan == Plan {
    ..run.plan,
    checkpoints: other.plan.checkpoints,
    start_time: other.plan.start_time,
    band: other.plan.band,
  }

  claim other.legs == run.legs and other.pacing == run.pacing
  claim splits_of(other) == splits_of(run)
}

pub proof fn a_checkpoint_at_a_marker_is_left_at_its_time(
  shown: Results,
  stage: Stage,
  split: Split,
) {
  require shown.stages.has(stage) and shown.splits.has(split) and stage.end.at == split.span.to
  claim stage.leaving == split.clock
}

pub proof fn a_plan_that_misses_a_cutoff_has_no_band(
  shown: Results,
  one: Checkpoint,
  cutoff: Goal,
) {
  spec run = shown.schedule

  require run.plan.checkpoints.all.has(one) and 0 < one.at <= run.plan.length
  require one.cutoff == cutoff and run.clock_at(one.at) > cutoff

  claim judge(run) is not :within_reach and shown.bands.is_empty()
}

// No plan is turned down for a cutoff that it makes, and any other reason comes first.
pub proof fn only_a_missed_cutoff_is_blamed(run: Schedule) {
  require judge(run) is :misses_cutoff
  claim not makes_every_cutoff(run)
  claim run.plan.aim is :flat_pace or run.finish() == run.plan.goal
  claim if run.plan.limit is some(limit) {
    every leg in run.legs { run.pace_of(leg) >= limit }
  }
}

// A plan that's turned down for a cutoff has a row for the notice to name.
pub proof fn a_missed_cutoff_shows(run: Schedule, rows: [Stage]) {
  require judge(run) is :misses_cutoff and rows == stages_of(run)
  claim any row in rows { row.to_spare() is some(seconds) and seconds < 0 }

  only_a_missed_cutoff_is_blamed(run)
}

pub proof fn no_row_of_a_plan_in_reach_is_late(run: Schedule, row: Stage, cutoff: Goal) {
  require judge(run) is :within_reach and stages_of(run).has(row) and row.end.cutoff == cutoff
  claim row.leaving <= cutoff

  prove run.plan.checkpoints.all.has(row.end)
  prove row.leaving == run.clock_at(row.end.at)
}
