// Facts about the clock, for proving the promises. Each induction takes off the last leg.
part of schedule

// The running time to a place, in numbers that can't overflow.
pub spec fn exact_ticks(course: [Leg], pacing: Pacing, at: Int) -> Int {
  course.sum(leg => leg.pace(pacing) * leg.span.length_behind(at))
}

pub spec fn ticks_over(course: [Leg], pacing: Pacing, stretch: Span) -> Int {
  exact_ticks(course, pacing, stretch.to) - exact_ticks(course, pacing, stretch.from)
}

spec fn total_effort(course: [Leg], pacing: Pacing) -> Int {
  course.sum(leg => free_effort(leg, pacing))
}

spec fn total_fixed(course: [Leg], pacing: Pacing) -> Int {
  course.sum(leg => fixed_ticks(leg, pacing))
}

proof fn last_leg_adds(course: [Leg], pacing: Pacing, at: Position) {
  require course.size > 0

  spec last = course[course.size - 1]
  spec earlier = exact_ticks(course[..course.size - 1], pacing, at)
  claim exact_ticks(course, pacing, at) == earlier + last.pace(pacing) * last.span.length_behind(at)
}

const slowest_on_any_slope = slowest_pace * greatest_load / flat_load

proof fn a_leg_adds_little(leg: Leg, pacing: Pacing, at: Position) {
  spec length = leg.span.length()
  claim 0 <= free_effort(leg, pacing) <= length * greatest_load
  claim 0 <= fixed_ticks(leg, pacing) <= length * slowest_pace
  claim 0 <= leg.pace(pacing) * leg.span.length_behind(at) <= length * slowest_on_any_slope
}

// No sum over a course's legs can overflow.
proof fn sums_stay_small(course: [Leg], end: Position, pacing: Pacing, at: Position) {
  require run_to(course, end)
  claim 0 <= total_effort(course, pacing) <= end * greatest_load
  claim 0 <= total_fixed(course, pacing) <= end * slowest_pace
  claim 0 <= exact_ticks(course, pacing, at) <= end * slowest_on_any_slope

  last = course.last() else return
  sums_stay_small(course[..course.size - 1], last.span.from, pacing, at)
  a_leg_adds_little(last, pacing, at)
}

// A stretch is no faster than its fastest leg, and no slower than its slowest.
pub proof fn legs_bound_the_pace(
  course: [Leg],
  end: Position,
  pacing: Pacing,
  stretch: Span,
  pace: Int,
) {
  require run_to(course, end)

  spec at_that_pace = pace * stretch.length_behind(end)
  claim if every leg in course {
    if leg.span.overlaps(stretch) { leg.pace(pacing) >= pace }
  } {
    ticks_over(course, pacing, stretch) >= at_that_pace
  }

  claim if every leg in course {
    if leg.span.overlaps(stretch) { leg.pace(pacing) <= pace }
  } {
    ticks_over(course, pacing, stretch) <= at_that_pace
  }

  last = course.last() else return
  earlier = course[..course.size - 1]
  legs_bound_the_pace(earlier, last.span.from, pacing, stretch, pace)

  shared = last.span.length_behind(stretch.to) - last.span.length_behind(stretch.from)
  prove shared == stretch.length_behind(end) - stretch.length_behind(last.span.from)
  prove ticks_over(course, pacing, stretch)
    == ticks_over(earlier, pacing, stretch) + last.pace(pacing) * shared
}

pub proof fn ticks_bound_the_average(run: Schedule, stretch: Span, pace: Int) {
  spec ticks = ticks_over(run.legs, run.pacing, stretch)
  claim if ticks >= pace * stretch.length() { run.pace_over(stretch) >= pace }
  claim if ticks <= pace * stretch.length() { run.pace_over(stretch) <= pace }
}

pub spec fn unheld(flat_pace: Pace) -> Pacing { Pacing { flat_pace, held_at: none } }

// The time lies between what the fastest and the slowest flat paces would give.
pub spec fn is_possible(course: [Leg], seconds: Int, end: Position) -> Bool {
  ticks = seconds * ticks_per_second
  exact_ticks(course, unheld(fastest_pace), end)
    <= ticks
    <= exact_ticks(course, unheld(slowest_pace), end)
}

// Rounding a leg's pace up adds at most one tick for each millimeter.
proof fn leg_is_nearly_exact(leg: Leg, pacing: Pacing) {
  spec exact = fixed_ticks(leg, pacing) * flat_load + pacing.flat_pace * free_effort(leg, pacing)
  spec length = leg.span.length()
  claim exact <= leg.pace(pacing) * length * flat_load <= exact + length * flat_load
}

pub proof fn total_is_nearly_exact(course: [Leg], end: Position, at: Position, pacing: Pacing) {
  require run_to(course, end) and end <= at

  spec effort = total_effort(course, pacing)
  spec exact = total_fixed(course, pacing) * flat_load + pacing.flat_pace * effort
  claim exact <= exact_ticks(course, pacing, at) * flat_load <= exact + end * flat_load
  claim 0 <= effort <= end * greatest_load
  claim if effort == 0 {
    exact_ticks(course, pacing, at) == total_fixed(course, pacing)
      and every leg in course { leg.fixed_pace(pacing) is not none }
  }

  last = course.last() else return
  earlier = course[..course.size - 1]
  total_is_nearly_exact(earlier, last.span.from, at, pacing)
  last_leg_adds(course, pacing, at)
  leg_is_nearly_exact(last, pacing)
  prove last.span.length_behind(at) == last.span.length()
}
