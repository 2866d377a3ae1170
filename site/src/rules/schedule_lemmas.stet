// Facts about the clock, for the proofs in promises.stet. Each induction takes off the last leg.
part of schedule

// The running time to a place, in numbers that can't overflow.
pub spec fn exact_ticks(course: [Leg], pacing: Pacing, at: Int) -> Int {
  course.sum(leg => leg.pace(pacing) * leg.span.length_behind(at))
}

pub spec fn ticks_over(course: [Leg], pacing: Pacing, stretch: Span) -> Int {
  exact_ticks(course, pacing, stretch.to) - exact_ticks(course, pacing, stretch.from)
}

spec fn total_effort(course: [Leg], pacing: Pacing) -> Int {
  course.sum(leg => free_effort(leg, pacing))
}

spec fn total_fixed(course: [Leg], pacing: Pacing) -> Int {
  course.sum(leg => fixed_ticks(leg, pacing))
}

proof fn last_leg_adds(course: [Leg], pacing: Pacing, at: Position) {
  require course.size > 0

  spec last = course[course.size - 1]
  spec earlier = exact_ticks(course[..course.size - 1], pacing, at)
  claim exact_ticks(course, pacing, at) == earlier + last.pace(pacing) * last.span.length_behind(at)
}

const slowest_on_any_slope = slowest_pace * curve.greatest_cost / flat_cost

proof fn a_leg_adds_little(leg: Leg, pacing: Pacing, at: Position) {
  spec length = leg.span.length()
  claim 0 <= free_effort(leg, pacing) <= length * curve.greatest_cost
  claim 0 <= fixed_ticks(leg, pacing) <= length * slowest_pace
  claim 0 <= leg.pace(pacing) * leg.span.length_behind(at) <= length * slowest_on_any_slope
}

// No sum over a course's legs can overflow.
proof fn sums_stay_small(course: [Leg], end: Position, pacing: Pacing, at: Position) {
  require run_to(course, end)
  claim 0 <= total_effort(course, pacing) <= end * curve.greatest_cost
  claim 0 <= total_fixed(course, pacing) <= end * slowest_pace
  claim 0 <= exact_ticks(course, pacing, at) <= end * slowest_on_any_slope

  last = course.last() else return
  sums_stay_small(course[..course.size - 1], last.span.from, pacing, at)
  a_leg_adds_little(last, pacing, at)
}

// A stretch is no faster than its fastest leg, and no slower than its slowest.
pub proof fn legs_bound_the_pace(
  course: [Leg],
  end: Position,
  pacing: Pacing,
  stretch: Span,
  pace: Int,
) {
  require run_to(course, end)

  spec at_that_pace = pace * stretch.length_behind(end)
  claim if every leg in course {
    if leg.span.overlaps(stretch) { leg.pace(pacing) >= pace }
  } {
    ticks_over(course, pacing, stretch) >= at_that_pace
  }

  claim if every leg in course {
    if leg.span.overlaps(stretch) { leg.pace(pacing) <= pace }
  } {
    ticks_over(course, pacing, stretch) <= at_that_pace
  }

  last = course.last() else return
  earlier = course[..course.size - 1]
  legs_bound_the_pace(earlier, last.span.from, pacing, stretch, pace)

  shared = last.span.length_behind(stretch.to) - last.span.length_behind(stretch.from)
  prove shared == stretch.length_behind(end) - stretch.length_behind(last.span.from)
  prove ticks_over(course, pacing, stretch)
    == ticks_over(earlier, pacing, stretch) + last.pace(pacing) * shared
}

pub proof fn ticks_bound_the_average(run: Schedule, stretch: Span, pace: Int) {
  spec ticks = ticks_over(run.legs, run.pacing, stretch)
  claim if ticks >= pace * stretch.length() { run.pace_over(stretch) >= pace }
  claim if ticks <= pace * stretch.length() { run.pace_over(stretch) <= pace }
}

// The time lies between what the fastest and the slowest flat paces would give.
pub spec fn is_possible(course: [Leg], seconds: Int, end: Position) -> Bool {
  ticks = seconds * ticks_per_second
  exact_ticks(course, Pacing { flat_pace: fastest_pace, held_at: none }, end)
    <= ticks
    <= exact_ticks(course, Pacing { flat_pace: slowest_pace, held_at: none }, end)
}

// Rounding a leg's pace up adds at most one tick for each millimeter.
proof fn leg_is_nearly_exact(leg: Leg, pacing: Pacing) {
  spec exact = fixed_ticks(leg, pacing) * flat_cost + pacing.flat_pace * free_effort(leg, pacing)
  spec length = leg.span.length()
  claim exact <= leg.pace(pacing) * length * flat_cost <= exact + length * flat_cost
}

proof fn total_is_nearly_exact(course: [Leg], end: Position, at: Position, pacing: Pacing) {
  require run_to(course, end) and end <= at

  spec effort = total_effort(course, pacing)
  spec exact = total_fixed(course, pacing) * flat_cost + pacing.flat_pace * effort
  claim exact <= exact_ticks(course, pacing, at) * flat_cost <= exact + end * flat_cost
  claim 0 <= effort <= end * curve.greatest_cost
  claim if effort == 0 {
    exact_ticks(course, pacing, at) == total_fixed(course, pacing)
  }

  last = course.last() else return
  earlier = course[..course.size - 1]
  total_is_nearly_exact(earlier, last.span.from, at, pacing)
  last_leg_adds(course, pacing, at)
  leg_is_nearly_exact(last, pacing)
  prove last.span.length_behind(at) == last.span.length()
}

const slowest_pacing = Pacing { flat_pace: slowest_pace, held_at: none }

// The flat pace that's found misses the time by less than half a second.
pub proof fn flat_pace_meets(course: [Leg], seconds: TimeLeft, end: Position) {
  require run_to(course, end) and is_possible(course, seconds, end)

  spec found = flat_pace_for(course, seconds, slowest_pacing)
  claim 0
    <= exact_ticks(course, Pacing { flat_pace: found, held_at: none }, end)
      - seconds * ticks_per_second
    < ticks_per_second / 2

  total_is_nearly_exact(course, end, end, Pacing { flat_pace: found, held_at: none })
  total_is_nearly_exact(course, end, end, Pacing { flat_pace: fastest_pace, held_at: none })
  total_is_nearly_exact(course, end, end, Pacing { flat_pace: slowest_pace, held_at: none })
  effort = total_effort(course, slowest_pacing)
  if effort == 0 { return }

  wanted = (seconds * ticks_per_second - total_fixed(course, slowest_pacing)) * flat_cost
  prove found == slowest_pace or found * effort >= wanted
  prove found == fastest_pace or found * effort < wanted + effort
}

// A time is missed only if the flat pace can go no further toward it, or makes no difference.
proof fn flat_pace_misses_only_at_an_end(course: [Leg], seconds: TimeLeft, end: Position) {
  require run_to(course, end)

  spec found = flat_pace_for(course, seconds, slowest_pacing)
  spec late = exact_ticks(course, Pacing { flat_pace: found, held_at: none }, end)
    - seconds * ticks_per_second
  claim late >= 0 or found == slowest_pace
  claim late < ticks_per_second / 2
    or found == fastest_pace
    or total_effort(course, slowest_pacing) == 0

  total_is_nearly_exact(course, end, end, Pacing { flat_pace: found, held_at: none })
  effort = total_effort(course, slowest_pacing)
  if effort == 0 { return }

  wanted = (seconds * ticks_per_second - total_fixed(course, slowest_pacing)) * flat_cost
  prove found == slowest_pace or found * effort >= wanted
  prove found == fastest_pace or found * effort < wanted + effort
}

proof fn flat_pace_grows_with_time(course: [Leg], less: TimeLeft, more: TimeLeft, end: Position) {
  require run_to(course, end) and less <= more
  claim flat_pace_for(course, less, slowest_pacing) <= flat_pace_for(course, more, slowest_pacing)
}

proof fn a_slower_flat_pace_slows_a_leg(leg: Leg, faster: Pace, slower: Pace, at: Position) {
  require faster <= slower
  claim leg.pace(Pacing { flat_pace: faster, held_at: none })
    <= leg.pace(Pacing { flat_pace: slower, held_at: none })

  spec length = leg.span.length_behind(at)
  claim leg.pace(Pacing { flat_pace: faster, held_at: none }) * length
    <= leg.pace(Pacing { flat_pace: slower, held_at: none }) * length
}

proof fn a_slower_flat_pace_takes_longer(course: [Leg], faster: Pace, slower: Pace, at: Position) {
  require faster <= slower
  claim every leg in course {
    leg.pace(Pacing { flat_pace: faster, held_at: none })
      <= leg.pace(Pacing { flat_pace: slower, held_at: none })
  }

  claim exact_ticks(course, Pacing { flat_pace: faster, held_at: none }, at)
    <= exact_ticks(course, Pacing { flat_pace: slower, held_at: none }, at)

  last = course.last() else return
  a_slower_flat_pace_takes_longer(course[..course.size - 1], faster, slower, at)
  a_slower_flat_pace_slows_a_leg(last, faster, slower, at)
}

// Two schedules for one plan, which differ only in that the second may have a later goal.
pub spec fn has_later_goal(sooner: Schedule, later: Schedule) -> Bool {
  sooner.plan.goal <= later.plan.goal
    and later.plan == Plan { ..sooner.plan, goal: later.plan.goal }
    and later.legs == sooner.legs
}

// More time never makes a leg faster. And once a goal is missed, going further the same way
// changes nothing.
pub proof fn more_time_is_never_faster(sooner: Schedule, later: Schedule) {
  require has_later_goal(sooner, later)
  claim every leg in sooner.legs { sooner.pace_of(leg) <= later.pace_of(leg) }
  claim sooner.finish() <= later.finish()
  claim if later.finish() > later.plan.goal or sooner.finish() < sooner.plan.goal {
    sooner.finish() == later.finish()
  }

  if sooner.plan.aim is :flat_pace { return }
  (course, end) = (sooner.legs, sooner.plan.length)
  stopped = sooner.plan.stopped_by(end)
  prove later.plan.stopped_by(end) == stopped
  flat_pace_grows_with_time(course, sooner.plan.goal - stopped, later.plan.goal - stopped, end)
  a_slower_flat_pace_takes_longer(course, sooner.pacing.flat_pace, later.pacing.flat_pace, end)
  flat_pace_misses_only_at_an_end(course, sooner.plan.goal - stopped, end)
  flat_pace_misses_only_at_an_end(course, later.plan.goal - stopped, end)
  prove if later.finish() > later.plan.goal { sooner.pacing.flat_pace == later.pacing.flat_pace }
  prove if sooner.finish() < sooner.plan.goal { sooner.pacing.flat_pace == later.pacing.flat_pace }
}
