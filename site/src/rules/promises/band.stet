// What's on her wrist. results.stet says when there's a band, and which rows it has.
part of promises

// What's on her wrist can be run: it ends at her goal, and no row asks her to beat her limit by as
// much as a second.
pub proof fn a_band_can_be_run(shown: Results, row: Split) {
  spec (plan, rows) = (shown.schedule.plan, splits_on(shown.bands))

  require rows.has(row)

  claim if plan.aim is :goal_time { rows[rows.size - 1].clock == plan.goal }
  claim if plan.limit is some(limit) {
    (row.running + 1) * ticks_per_second > limit * row.span.length()
  }

  prove shown.verdict is :within_reach
  prove splits_of(shown.schedule).has(row)
  if plan.limit is some(limit) {
    run = shown.schedule
    prove every leg in run.legs { leg.pace(run.pacing) >= limit }
    prove row.span.length_behind(plan.length) == row.span.length()
    schedule.legs_bound_the_pace(run.legs, plan.length, run.pacing, row.span, limit)
    prove schedule.ticks_over(run.legs, run.pacing, row.span) >= limit * row.span.length()
  }
}

pub proof fn a_band_by_checkpoint_ends_at_the_goal(shown: Results) {
  spec (plan, rows) = (shown.schedule.plan, stages_on(shown.bands))

  require plan.aim is :goal_time and not rows.is_empty()

  claim rows[rows.size - 1].leaving == plan.goal
}
