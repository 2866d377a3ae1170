// How fast she runs each piece of ground: even effort, the fade and pins.
part of promises

// Any unpinned stretch between two neighboring points is run at the even pace for the slope they
// make, unless it's held. If there's a fade, that goes for a stretch in either half.
pub proof fn a_free_slope_is_run_at_even_effort(run: Schedule, a: Point, b: Point, stretch: Span) {
  require run.plan.profile.are_neighbors(a, b) and a.at <= stretch.from and stretch.to <= b.at
  require not run.plan.pins.overlap(stretch) and stretch.to <= run.plan.length
  require run.plan.fade == 0
    or is_past_halfway(run.plan, stretch.from) == is_past_halfway(run.plan, stretch.to - 1)

  spec pace = unpinned_pace(run, grade_between(a, b), stretch.from)
  claim run.pace_over(stretch) == pace

  prove every leg in run.legs {
    if leg.span.overlaps(stretch) { leg.pace(run.pacing) == pace }
  } by {
    at = max(leg.span.from, stretch.from)
    prove run.plan.profile.grade_at(at) == grade_between(a, b)
  }

  schedule.legs_bound_the_pace(run.legs, run.plan.length, run.pacing, stretch, pace)
  schedule.ticks_bound_the_average(run, stretch, pace)
}

// She's never sent up a hill faster than her flat pace, unless her own curve or a pin says so.
pub proof fn no_climb_is_faster_than_the_flat(run: Schedule, a: Point, b: Point, stretch: Span) {
  require run.plan.profile.are_neighbors(a, b) and a.at <= stretch.from and stretch.to <= b.at
  require not run.plan.pins.overlap(stretch) and stretch.to <= run.plan.length
  require a.height <= b.height
  require every knot in curve.flat_knot..curve.knot_count { run.plan.curve.changes[knot] >= 0 }
  claim run.pace_over(stretch) >= run.pacing.flat_pace

  prove every leg in run.legs {
    if leg.span.overlaps(stretch) { leg.pace(run.pacing) >= run.pacing.flat_pace }
  } by {
    at = max(leg.span.from, stretch.from)

    // The leg lies on this climb, whichever half it's in.
    prove run.plan.profile.grade_at(at) == grade_between(a, b)
    a_climb_takes_longer(run, grade_between(a, b), at)
    if leg.span.has(at) { a_leg_has_the_pace_due(run, leg, at) }
  }

  schedule.legs_bound_the_pace(run.legs, run.plan.length, run.pacing, stretch, run.pacing.flat_pace)
}

// The two flat paces in the summary are those of level ground in each half.
pub proof fn the_flat_paces_are_run_on_the_level(run: Schedule, at: Position) {
  require run.plan.pins.pace_at(at) is none and run.plan.profile.grade_at(at) == 0
  claim pace_due(run, at)
    == if is_past_halfway(run.plan, at) { run.faded_flat_pace() } else { run.pacing.flat_pace }
}

// In the first half, or anywhere with a fade of 0, even effort is just the flat pace times the
// cost.
pub proof fn only_a_fade_slows_the_second_half(run: Schedule, grade: Grade, at: Position) {
  require run.plan.fade == 0 or not is_past_halfway(run.plan, at)
  claim even_pace_due(run, grade, at)
    == (run.pacing.flat_pace * run.plan.curve.cost(grade)).ceil_div(10_000)
}

// However steep a slope is, it's slower by the fade after halfway, but for the rounding of paces.
pub proof fn every_slope_fades(run: Schedule, grade: Grade, early: Position, late: Position) {
  require not is_past_halfway(run.plan, early) and is_past_halfway(run.plan, late)

  spec (first, second) = (even_pace_due(run, grade, early), even_pace_due(run, grade, late))
  claim (second * 100 - first * (100 + run.plan.fade)).abs() < 150
}

// In a prediction, a fade changes no time up to halfway, and gets her nowhere sooner after it.
pub proof fn a_fade_only_delays_a_prediction(run: Schedule, even: Schedule, at: Position) {
  require run.plan.aim is :flat_pace and even.plan == Plan { ..run.plan, fade: 0 }
  require at <= run.plan.length
  claim run.clock_at(at) >= even.clock_at(at)
  claim if 2 * at <= run.plan.length { run.clock_at(at) == even.clock_at(at) }

  a_fade_only_adds_ticks(run, even, at)
  legs_take_what_is_due(run, at)
  legs_take_what_is_due(even, at)
}

// Any part of a pinned section is run at its pace, whatever the goal, the hills and the other pins.
// Its time is within a second, so it's exact when that's a whole number, as for a mile at 9:00.
pub proof fn pinned_sections_keep_their_pace(run: Schedule, pin: Pin, stretch: Span) {
  require run.plan.pins.all.has(pin) and pin.span.covers(stretch) and stretch.to <= run.plan.length
  claim run.pace_over(stretch) == pin.pace
  claim (run.running_over(stretch) * ticks_per_second - pin.pace * stretch.length()).abs()
    < ticks_per_second

  schedule.legs_bound_the_pace(run.legs, run.plan.length, run.pacing, stretch, pin.pace)
  schedule.ticks_bound_the_average(run, stretch, pin.pace)
}
