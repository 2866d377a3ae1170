// No plan that can be run is turned down, and the goal that's offered is the nearest.
part of promises

// It's within reach, unless it misses a cutoff and is turned down for that.
spec fn is_judged_by_its_cutoffs(run: Schedule) -> Bool {
  if makes_every_cutoff(run) { judge(run) is :within_reach } else { judge(run) is :misses_cutoff }
}

// Cutoffs aside, a plan is turned down only if it misses its goal or breaks the limit.
pub proof fn a_fair_plan_is_in_reach(run: Schedule) {
  require run.plan.aim is :flat_pace or run.finish() == run.plan.goal
  require if run.plan.limit is some(limit) {
    every leg in run.legs { run.pace_of(leg) >= limit }
  }

  claim is_judged_by_its_cutoffs(run)
}

// The same, judged by the ground and her own pins, and not by the legs that the verdict reads.
pub proof fn a_plan_that_is_fair_everywhere_is_in_reach(run: Schedule, limit: Pace) {
  require run.plan.aim is :flat_pace or run.finish() == run.plan.goal
  require run.plan.limit == limit and every at in 0..run.plan.length { pace_due(run, at) >= limit }
  claim is_judged_by_its_cutoffs(run)

  prove every leg in run.legs { run.pace_of(leg) >= limit } by {
    a_leg_has_the_pace_due(run, leg, leg.span.from)
  }
}

spec fn pins_keep_to(plan: Plan, limit: Pace) -> Bool {
  every pin in plan.pins.all { pin.pace >= limit or pin.span.from >= plan.length }
}

// Only a cutoff turns down a goal that holding would meet with no flat pace or pin faster than her
// limit. That flat pace needn't be a whole number, so it's given as lying between two.
pub proof fn a_goal_that_holding_meets_is_in_reach(
  run: Schedule,
  limit: Pace,
  faster: Pace,
  slower: Pace,
) {
  require run.plan.aim is :goal_time and run.plan.limit == limit
  require limit <= faster and pins_keep_to(run.plan, limit)
  require held_time(run.legs, faster, limit) <= time_to_run(run.plan)
  require held_time(run.legs, slower, limit) >= time_to_run(run.plan)
  claim is_judged_by_its_cutoffs(run)

  schedule.holding_is_quickest_at_the_limit(run.legs, limit, faster)
  prove run.pacing.held_at == limit
  if slower <= run.pacing.flat_pace {
    schedule.a_course_takes_what_is_assumed_or_more(run.legs, run.plan.length, run.pacing, slower)
    schedule.a_slower_flat_pace_takes_longer(
      run.legs,
      Pacing { ..run.pacing, flat_pace: slower },
      run.pacing,
      run.plan.length,
    )
  }

  prove run.finish() == run.plan.goal
  prove every leg in run.legs { run.pace_of(leg) >= limit }
}

// Likewise for a prediction, if neither its flat pace nor a pin is faster than her limit.
pub proof fn a_prediction_that_can_hold_is_in_reach(run: Schedule, limit: Pace) {
  require run.plan.aim is :flat_pace and run.plan.limit == limit
  require limit <= run.plan.flat_pace and pins_keep_to(run.plan, limit)
  claim is_judged_by_its_cutoffs(run)
}

// If her goal isn't in reach and some other one is, she's offered one, and none in reach is nearer.
pub proof fn the_nearest_goal_in_reach_is_offered(plan: Plan, goal: Goal) {
  require judge(Schedule(plan)) is not :within_reach
  require judge(Schedule(Plan { ..plan, goal })) is :within_reach
  claim nearest_goal(plan) is some(offer)
    and judge(Schedule(Plan { ..plan, goal: offer })) is :within_reach
    and (offer - plan.goal).abs() <= (goal - plan.goal).abs()

  verdict.the_proposed_goal_is_the_nearest(Schedule(plan), goal)
}
