// Her limit is never broken, and she holds back to it wherever she can.
part of promises

// A plan that's called within reach has no stretch, however short, that's faster than the limit.
pub proof fn nothing_in_reach_breaks_the_limit(run: Schedule, limit: Pace, stretch: Span) {
  require judge(run) is :within_reach and run.plan.limit == limit and stretch.to <= run.plan.length
  claim run.pace_over(stretch) >= limit

  // Nor does rounding take as much as a second off the time that the limit allows.
  claim (run.running_over(stretch) + 1) * ticks_per_second > limit * stretch.length()

  schedule.legs_bound_the_pace(run.legs, run.plan.length, run.pacing, stretch, limit)
  schedule.ticks_bound_the_average(run, stretch, limit)
}

// She holds back, to her own limit, whenever that needs no flat pace faster than it, and only then.
pub proof fn she_holds_back_whenever_she_can(run: Schedule) {
  spec plan = run.plan
  spec can_hold = plan.limit is some(limit) and match plan.aim {
    :flat_pace => plan.flat_pace >= limit
    :goal_time => held_time(run.legs, limit, limit) <= time_to_run(plan)
  }

  claim run.pacing.held_at == if can_hold { plan.limit } else { none }
  claim if run.pacing.held_at is some(limit) { run.pacing.flat_pace >= limit }
}

// What's shown as held is just the unpinned ground where she holds back from even effort. It's run
// at exactly her limit, and only on a slope that her curve makes quicker than the flat.
pub proof fn what_is_held_is_at_the_limit(run: Schedule, leg: Leg, at: Position) {
  require run.legs.has(leg) and leg.span.has(at)

  spec grade = run.plan.profile.grade_at(at)
  claim run.is_held(leg)
    == (run.plan.pins.pace_at(at) is none and pace_due(run, at) > even_pace_due(run, grade, at))
  claim if run.is_held(leg) {
    run.plan.limit is some(limit)
      and pace_due(run, at) == limit
      and run.plan.curve.cost(grade) < 10_000
  }
}

// If even effort already keeps to her limit, nothing is held, and the limit changes no time.
pub proof fn a_limit_that_is_kept_changes_nothing(
  run: Schedule,
  even: Schedule,
  limit: Pace,
  at: Position,
) {
  require run.plan.limit == limit and even.plan == Plan { ..run.plan, limit: none }
  require every leg in even.legs { even.pace_of(leg) >= limit }
  claim run.clock_at(at) == even.clock_at(at)
  claim every leg in run.legs { not run.is_held(leg) }

  prove run.legs == even.legs
  prove run.plan.stopped_by(run.plan.length) == even.plan.stopped_by(run.plan.length)
  prove run.pacing.flat_pace == even.pacing.flat_pace

  schedule.equal_paces_take_equal_time(run.legs, run.pacing, even.pacing, at)
}
