// The rules that a runner relies on, stated for every plan. None of this file runs in the page.
import ./pins { Pin }
import ./plan { Plan }
import ./schedule { Schedule }
import ./span { Span }
import ./splits { splits_of }
import ./units { Pace, ticks_per_second }
import ./verdict { judge }

pub proof fn splits_add_up_to_the_goal(plan: Plan) {
  require plan.aim is :goal_time and judge(Schedule(plan)) is :within_reach
  claim splits_of(Schedule(plan)).sum(splits.seconds) == plan.goal
}

// A goal is met to the second whenever it lies between what the fastest and the slowest flat paces
// would give. So the rule above isn't kept by turning goals down.
pub proof fn a_possible_goal_is_met(plan: Plan) {
  require plan.aim is :goal_time

  spec running = plan.goal - plan.stopped_by(plan.length)

  require schedule.is_possible(Schedule(plan).legs, running, plan.length)

  claim Schedule(plan).finish() == plan.goal

  schedule.flat_pace_meets(Schedule(plan).legs, running, plan.length)
}

// Any part of a pinned section is run at its pace, whatever the goal, the hills and the other pins.
// Its time is within a second, so it's exact when that's a whole number, as for a mile at 9:00.
pub proof fn pinned_sections_keep_their_pace(run: Schedule, pin: Pin, stretch: Span) {
  require run.plan.pins.all.has(pin) and pin.span.covers(stretch) and stretch.to <= run.plan.length
  claim run.pace_over(stretch) == pin.pace
  claim (run.running_over(stretch) * ticks_per_second - pin.pace * stretch.length()).abs()
    < ticks_per_second

  schedule.legs_bound_the_pace(run.legs, run.plan.length, run.flat_pace, stretch, pin.pace)
}

// A plan that's called within reach has no stretch, however short, that's faster than the limit.
pub proof fn nothing_in_reach_breaks_the_limit(run: Schedule, limit: Pace, stretch: Span) {
  require judge(run) is :within_reach and run.plan.limit == limit and stretch.to <= run.plan.length
  claim run.pace_over(stretch) >= limit

  // Nor does rounding take as much as a second off the time that the limit allows.
  claim (run.running_over(stretch) + 1) * ticks_per_second > limit * stretch.length()

  schedule.legs_bound_the_pace(run.legs, run.plan.length, run.flat_pace, stretch, limit)
}

// A plan is turned down only if it misses its goal or breaks the limit.
pub proof fn a_fair_plan_is_in_reach(run: Schedule) {
  require run.plan.aim is :flat_pace or run.finish() == run.plan.goal
  require if run.plan.limit is some(limit) {
    every leg in run.legs { run.pace_of(leg) >= limit }
  }

  claim judge(run) is :within_reach
}

pub proof fn the_clock_never_runs_backward(run: Schedule, stretch: Span) {
  require stretch.to <= run.plan.length
  claim run.clock_at(stretch.from) <= run.clock_at(stretch.to)

  schedule.legs_bound_the_pace(run.legs, run.plan.length, run.flat_pace, stretch, 0)
}
