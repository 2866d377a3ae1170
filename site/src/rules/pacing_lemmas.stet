// Facts about the pacing that's found for a goal, and about how it changes with the goal.
part of schedule

// How long a leg takes if it's held just where `so_far` holds it, in the unit of `held_time`.
// That's what a round of the search assumes.
spec fn assumed_time_of(leg: Leg, so_far: Pacing, flat_pace: Pace) -> Int {
  fixed_ticks(leg, so_far) * flat_load + flat_pace * free_effort(leg, so_far)
}

spec fn assumed_time(course: [Leg], so_far: Pacing, flat_pace: Pace) -> Int {
  total_fixed(course, so_far) * flat_load + flat_pace * total_effort(course, so_far)
}

proof fn a_leg_takes_what_is_assumed_or_more(leg: Leg, so_far: Pacing, flat_pace: Pace) {
  spec taken = leg.pace(Pacing { ..so_far, flat_pace }) * leg.span.length() * flat_load
  claim assumed_time_of(leg, so_far, flat_pace) <= taken
  claim if so_far.held_at is some(limit) {
    assumed_time_of(leg, so_far, flat_pace) <= held_time_of(leg, flat_pace, limit) <= taken
  }
}

pub proof fn a_course_takes_what_is_assumed_or_more(
  course: [Leg],
  end: Position,
  so_far: Pacing,
  flat_pace: Pace,
) {
  require every leg in course { leg.span.to <= end }

  spec taken = exact_ticks(course, Pacing { ..so_far, flat_pace }, end) * flat_load
  claim assumed_time(course, so_far, flat_pace) <= taken
  claim if so_far.held_at is some(limit) {
    assumed_time(course, so_far, flat_pace) <= held_time(course, flat_pace, limit) <= taken
  }

  last = course.last() else return
  earlier = course[..course.size - 1]
  a_course_takes_what_is_assumed_or_more(earlier, end, so_far, flat_pace)
  a_leg_takes_what_is_assumed_or_more(last, so_far, flat_pace)
  prove assumed_time(course, so_far, flat_pace)
    == assumed_time(earlier, so_far, flat_pace) + assumed_time_of(last, so_far, flat_pace)
}

proof fn no_leg_passes_the_end(course: [Leg], end: Position) {
  require run_to(course, end)
  claim every leg in course { leg.span.to <= end }

  last = course.last() else return
  no_leg_passes_the_end(course[..course.size - 1], last.span.from)
}

proof fn a_leg_is_quickest_at_the_limit(leg: Leg, limit: Pace, flat_pace: Pace) {
  require limit <= flat_pace
  claim held_time_of(leg, limit, limit) <= held_time_of(leg, flat_pace, limit)
  claim held_time_of(leg, limit, limit)
    == assumed_time_of(leg, Pacing { flat_pace: limit, held_at: limit }, limit)
}

pub proof fn holding_is_quickest_at_the_limit(course: [Leg], limit: Pace, flat_pace: Pace) {
  require limit <= flat_pace
  claim held_time(course, limit, limit) <= held_time(course, flat_pace, limit)
  claim held_time(course, limit, limit)
    == assumed_time(course, Pacing { flat_pace: limit, held_at: limit }, limit)

  last = course.last() else return
  holding_is_quickest_at_the_limit(course[..course.size - 1], limit, flat_pace)
  a_leg_is_quickest_at_the_limit(last, limit, flat_pace)
}

proof fn a_round_never_goes_too_far(course: [Leg], seconds: TimeLeft, so_far: Pacing) {
  require run_to(course, end_of(course))

  spec found = flat_pace_for(course, seconds, so_far)
  claim is_slow_enough(course, seconds, Pacing { ..so_far, flat_pace: found })

  end = end_of(course)
  total_is_nearly_exact(course, end, end, so_far)
  a_course_takes_what_is_assumed_or_more(course, end, so_far, found)
}

proof fn a_round_keeps_to_the_limit(course: [Leg], seconds: TimeLeft, so_far: Pacing, limit: Pace) {
  require run_to(course, end_of(course))
  require so_far.held_at == limit and has_time_to_hold(course, seconds, limit)
  claim assumed_time(course, so_far, limit) <= seconds * ticks_per_second * flat_load
  claim flat_pace_for(course, seconds, so_far) >= limit

  end = end_of(course)
  no_leg_passes_the_end(course, end)
  total_is_nearly_exact(course, end, end, so_far)
  a_course_takes_what_is_assumed_or_more(course, end, so_far, limit)
  holding_is_quickest_at_the_limit(course, limit, limit)
  prove assumed_time(course, so_far, limit) <= seconds * ticks_per_second * flat_load
}

proof fn the_last_round_goes_far_enough(course: [Leg], seconds: TimeLeft, so_far: Pacing) {
  require run_to(course, end_of(course))
  require if so_far.held_at is some(limit) { has_time_to_hold(course, seconds, limit) }

  spec found = flat_pace_for(course, seconds, so_far)
  claim if found >= so_far.flat_pace { is_fast_enough(course, seconds, so_far) }
  claim if so_far.held_at is some(limit) { found >= limit }

  if so_far.held_at is some(limit) { a_round_keeps_to_the_limit(course, seconds, so_far, limit) }
  total_is_nearly_exact(course, end_of(course), end_of(course), so_far)
  effort = total_effort(course, so_far)
  if effort == 0 or found < so_far.flat_pace or so_far.flat_pace == fastest_pace { return }

  wanted = (seconds * ticks_per_second - total_fixed(course, so_far)) * flat_load
  prove found * effort < wanted + effort
}

proof fn with_nothing_held_only_pins_are_fixed(course: [Leg], faster: Pacing, slower: Pacing) {
  require faster.held_at == slower.held_at
  claim if faster.flat_pace <= slower.flat_pace and holds_nothing(course, faster) {
    total_effort(course, slower) == total_effort(course, unheld(slowest_pace))
      and total_fixed(course, slower) == total_fixed(course, unheld(slowest_pace))
  }

  last = course.last() else return
  with_nothing_held_only_pins_are_fixed(course[..course.size - 1], faster, slower)
  prove if faster.flat_pace <= slower.flat_pace and last.is_held(slower) { last.is_held(faster) }
}

// The second has a flat pace that's no faster, and holds back if the first does.
spec fn is_gentler(faster: Pacing, slower: Pacing) -> Bool {
  faster.flat_pace <= slower.flat_pace
    and (faster.held_at is none or faster.held_at == slower.held_at)
}

proof fn a_slower_flat_pace_slows_a_leg(leg: Leg, faster: Pacing, slower: Pacing, at: Position) {
  require is_gentler(faster, slower)
  claim leg.pace(faster) <= leg.pace(slower)

  spec length = leg.span.length_behind(at)
  claim leg.pace(faster) * length <= leg.pace(slower) * length
}

pub proof fn a_slower_flat_pace_takes_longer(
  course: [Leg],
  faster: Pacing,
  slower: Pacing,
  at: Position,
) {
  require is_gentler(faster, slower)
  claim every leg in course { leg.pace(faster) <= leg.pace(slower) }

  claim exact_ticks(course, faster, at) <= exact_ticks(course, slower, at)

  last = course.last() else return
  a_slower_flat_pace_takes_longer(course[..course.size - 1], faster, slower, at)
  a_slower_flat_pace_slows_a_leg(last, faster, slower, at)
}

pub proof fn equal_paces_take_equal_time(course: [Leg], one: Pacing, other: Pacing, at: Position) {
  require every leg in course { leg.pace(one) == leg.pace(other) }
  claim exact_ticks(course, one, at) == exact_ticks(course, other, at)

  if course.size > 0 {
    equal_paces_take_equal_time(course[..course.size - 1], one, other, at)
  }
}

// Two schedules for one plan, which differ only in that the second may have a later goal.
pub spec fn has_later_goal(sooner: Schedule, later: Schedule) -> Bool {
  sooner.plan.goal <= later.plan.goal
    and later.plan == Plan { ..sooner.plan, goal: later.plan.goal }
    and later.legs == sooner.legs
}

// More time never makes a leg faster, except at the goal where holding begins. And once a goal is
// missed, going further the same way changes nothing.
pub proof fn more_time_is_never_faster(sooner: Schedule, later: Schedule) {
  require has_later_goal(sooner, later) and sooner.pacing.held_at == later.pacing.held_at
  claim every leg in sooner.legs { sooner.pace_of(leg) <= later.pace_of(leg) }
  claim sooner.finish() <= later.finish()
  claim if later.finish() > later.plan.goal or sooner.finish() < sooner.plan.goal {
    sooner.finish() == later.finish()
  }

  if sooner.plan.aim is :flat_pace or sooner.plan.goal == later.plan.goal { return }
  (course, end) = (sooner.legs, sooner.plan.length)
  prove later.plan.stopped_by(end) == sooner.plan.stopped_by(end)
  if is_all_pinned(course) {
    equal_paces_take_equal_time(course, sooner.pacing, later.pacing, end)
    return
  }

  if later.pacing.flat_pace < sooner.pacing.flat_pace {
    a_slower_flat_pace_takes_longer(course, later.pacing, sooner.pacing, end)
  }

  a_slower_flat_pace_takes_longer(course, sooner.pacing, later.pacing, end)
  prove if later.finish() > later.plan.goal { sooner.pacing == later.pacing }
  prove if sooner.finish() < sooner.plan.goal { sooner.pacing == later.pacing }
}

// Holding begins at some goal, and never ends. A goal before that is only too long if it's over the
// limit as well.
pub proof fn more_time_never_stops_holding(sooner: Schedule, later: Schedule) {
  require has_later_goal(sooner, later) and sooner.pacing.held_at != later.pacing.held_at
  claim later.pacing.held_at == later.plan.limit and later.finish() <= later.plan.goal
  claim if sooner.finish() < sooner.plan.goal {
    sooner.plan.limit is some(limit) and any leg in sooner.legs { sooner.pace_of(leg) < limit }
  }

  (course, end) = (sooner.legs, sooner.plan.length)
  prove later.plan.stopped_by(end) == sooner.plan.stopped_by(end)
  limit = sooner.plan.limit else return
  prove sooner.pacing.held_at is none
  if sooner.pacing.flat_pace < slowest_pace { return }
  if any leg in course { leg.pace(sooner.pacing) < limit } { return }

  holding = Pacing { flat_pace: slowest_pace, held_at: limit }
  prove sooner.pacing.flat_pace == slowest_pace
  prove every leg in course { leg.pace(sooner.pacing) >= limit }
  prove every leg in course { leg.pace(sooner.pacing) == leg.pace(holding) }
  no_leg_passes_the_end(course, end)
  equal_paces_take_equal_time(course, sooner.pacing, holding, end)
  a_course_takes_what_is_assumed_or_more(course, end, holding, slowest_pace)
  holding_is_quickest_at_the_limit(course, limit, slowest_pace)
}

// Of two goals that can both be run, the later gets her nowhere sooner. That's so even if holding
// begins between them, since the sooner had nothing to hold.
pub proof fn more_time_is_nowhere_sooner(sooner: Schedule, later: Schedule, at: Position) {
  require has_later_goal(sooner, later)
  require sooner.plan.aim is :flat_pace
    or (sooner.finish() == sooner.plan.goal and later.finish() == later.plan.goal)
  require if sooner.plan.limit is some(limit) {
    every leg in sooner.legs { sooner.pace_of(leg) >= limit }
  }

  claim sooner.clock_at(at) <= later.clock_at(at)

  (course, end) = (sooner.legs, sooner.plan.length)
  if sooner.plan.aim is :flat_pace or sooner.plan.goal == later.plan.goal { return }

  alike = Pacing { ..later.pacing, flat_pace: sooner.pacing.flat_pace }

  // The sooner keeps to the limit, so holding as the later does would change none of its paces.
  prove every leg in course { leg.pace(sooner.pacing) == leg.pace(alike) }
  equal_paces_take_equal_time(course, sooner.pacing, alike, end)
  equal_paces_take_equal_time(course, sooner.pacing, alike, at)
  if later.pacing.flat_pace < alike.flat_pace {
    a_slower_flat_pace_takes_longer(course, later.pacing, alike, end)
  }

  a_slower_flat_pace_takes_longer(course, alike, later.pacing, at)
}
