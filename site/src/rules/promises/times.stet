// What the clock shows, and how the splits and the stops add up to her goal.
part of promises

// The running time to any place is that of every millimeter before it, to the nearest second.
pub proof fn the_clock_follows_the_ground(run: Schedule, at: Position) {
  require at <= run.plan.length
  claim (run.running_by(at) * ticks_per_second - ticks_due(run, at)).abs() <= ticks_per_second / 2

  legs_take_what_is_due(run, at)
}

pub proof fn the_clock_never_runs_backward(run: Schedule, stretch: Span) {
  require stretch.to <= run.plan.length
  claim run.clock_at(stretch.from) <= run.clock_at(stretch.to)

  schedule.legs_bound_the_pace(run.legs, run.plan.length, run.pacing, stretch, 0)
}

// The seconds at the stops after one place, up to and including another, but not on the finish
// line. It reads the runner's own list, and takes nothing from `stopped_by`.
spec fn stops_between(plan: Plan, from: Int, to: Int) -> Int {
  plan.stops
    .filter(stop => from < stop.at <= to and stop.at < plan.length)
    .sum(stop => stop.seconds)
}

// No stop on the course is dropped, counted twice, or counted in the wrong split.
pub proof fn each_stop_counts_once(run: Schedule) {
  claim every split in splits_of(run) {
    split.stopped == stops_between(run.plan, split.span.from, split.span.to)
      and split.clock == run.running_by(split.span.to) + stops_between(run.plan, 0, split.span.to)
  } by {
    stopped_by_counts_the_stops(run.plan, split.span.from, split.span.to)
  }

  spec all_stops = stops_between(run.plan, 0, run.plan.length)
  claim splits_of(run).sum(split => split.stopped) == all_stops
  claim splits_of(run).sum(split => split.running) + all_stops == run.finish()
}

pub proof fn splits_add_up_to_the_goal(plan: Plan) {
  require plan.aim is :goal_time and judge(Schedule(plan)) is :within_reach
  claim splits_of(Schedule(plan)).sum(splits.seconds) == plan.goal
}

// A goal is met to the second whenever it lies between what the fastest and the slowest flat paces
// would give. So the rule above isn't kept by turning goals down.
pub proof fn a_possible_goal_is_met(plan: Plan) {
  require plan.aim is :goal_time

  spec running = plan.goal - plan.stopped_by(plan.length)

  require schedule.is_possible(Schedule(plan).legs, running, plan.length)

  claim Schedule(plan).finish() == plan.goal

  run = Schedule(plan)
  schedule.a_slower_flat_pace_takes_longer(
    run.legs,
    schedule.unheld(run.pacing.flat_pace),
    run.pacing,
    plan.length,
  )
  schedule.a_course_takes_what_is_assumed_or_more(
    run.legs, plan.length, run.pacing, units.fastest_pace,
  )
  schedule.total_is_nearly_exact(run.legs, plan.length, plan.length, run.pacing)
}
