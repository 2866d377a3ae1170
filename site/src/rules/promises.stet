// The rules that a runner relies on, stated for every plan. None of this file runs in the page.
import ./bands { rows_on, stages_on }
import ./checkpoints { Checkpoint }
import ./curve { Grade }
import ./legs { Leg, Pacing }
import ./pins { Pin }
import ./plan { Plan }
import ./profile { Point, grade_between }
import ./results { Results }
import ./schedule { Schedule, held_time }
import ./span { Span }
import ./splits { Split, splits_of }
import ./stages { Stage, stages_of }
import ./units { Goal, Pace, Position, ticks_per_second }
import ./verdict { judge, nearest_goal }

part promises_lemmas

// The millimeter after this place ends beyond half the race's distance.
spec fn is_past_halfway(plan: Plan, at: Int) -> Bool { 2 * (at + 1) > plan.length }

// Even effort: the one flat pace of the whole race, times the curve's cost for this grade, and
// slower by the fade in the second half.
spec fn even_pace(run: Schedule, grade: Grade, at: Int) -> Int {
  percent = if is_past_halfway(run.plan, at) { 100 + run.plan.fade } else { 100 }
  (run.pacing.flat_pace * (run.plan.curve.cost(grade) * percent)).ceil_div(1_000_000)
}

// Unpinned ground is run at even effort, or at her limit if she holds back and that would be
// faster.
spec fn unpinned_pace(run: Schedule, grade: Grade, at: Int) -> Int {
  max(even_pace(run, grade, at), run.pacing.held_at else 0)
}

// The pace that's due over the millimeter after this place. It knows nothing of legs.
spec fn pace_due(run: Schedule, at: Position) -> Int {
  run.plan.pins.pace_at(at) else unpinned_pace(run, run.plan.profile.grade_at(at), at)
}

spec fn ticks_due(run: Schedule, at: Position) -> Int {
  if at == 0 { 0 } else { ticks_due(run, at - 1) + pace_due(run, at - 1) }
}

// The running time to any place is that of every millimeter before it, to the nearest second.
pub proof fn the_clock_follows_the_ground(run: Schedule, at: Position) {
  require at <= run.plan.length
  claim (run.running_by(at) * ticks_per_second - ticks_due(run, at)).abs() <= ticks_per_second / 2

  legs_take_what_is_due(run, at)
}

// Any unpinned stretch between two neighboring points is run at the even pace for the slope they
// make, unless it's held. If there's a fade, that goes for a stretch in either half.
pub proof fn a_free_slope_is_run_at_even_effort(run: Schedule, a: Point, b: Point, stretch: Span) {
  require run.plan.profile.are_neighbors(a, b) and a.at <= stretch.from and stretch.to <= b.at
  require not run.plan.pins.overlap(stretch) and stretch.to <= run.plan.length
  require run.plan.fade == 0
    or is_past_halfway(run.plan, stretch.from) == is_past_halfway(run.plan, stretch.to - 1)

  spec pace = unpinned_pace(run, grade_between(a, b), stretch.from)
  claim run.pace_over(stretch) == pace

  prove every leg in run.legs {
    if leg.span.overlaps(stretch) { leg.pace(run.pacing) == pace }
  } by {
    at = max(leg.span.from, stretch.from)
    prove run.plan.profile.grade_at(at) == grade_between(a, b)
  }

  schedule.legs_bound_the_pace(run.legs, run.plan.length, run.pacing, stretch, pace)
  schedule.ticks_bound_the_average(run, stretch, pace)
}

// She's never sent up a hill faster than her flat pace, unless her own curve or a pin says so.
pub proof fn no_climb_is_faster_than_the_flat(run: Schedule, a: Point, b: Point, stretch: Span) {
  require run.plan.profile.are_neighbors(a, b) and a.at <= stretch.from and stretch.to <= b.at
  require not run.plan.pins.overlap(stretch) and stretch.to <= run.plan.length
  require a.height <= b.height
  require every knot in curve.flat_knot..curve.knot_count { run.plan.curve.changes[knot] >= 0 }
  claim run.pace_over(stretch) >= run.pacing.flat_pace

  prove every leg in run.legs {
    if leg.span.overlaps(stretch) { leg.pace(run.pacing) >= run.pacing.flat_pace }
  } by {
    at = max(leg.span.from, stretch.from)

    // The leg lies on this climb, whichever half it's in.
    prove run.plan.profile.grade_at(at) == grade_between(a, b)
    a_climb_takes_longer(run, grade_between(a, b), at)
    if leg.span.has(at) { a_leg_has_the_pace_due(run, leg, at) }
  }

  schedule.legs_bound_the_pace(run.legs, run.plan.length, run.pacing, stretch, run.pacing.flat_pace)
}

// In the first half, or anywhere with a fade of 0, even effort is just the flat pace times the
// cost.
pub proof fn only_a_fade_slows_the_second_half(run: Schedule, grade: Grade, at: Position) {
  require run.plan.fade == 0 or not is_past_halfway(run.plan, at)
  claim even_pace(run, grade, at)
    == (run.pacing.flat_pace * run.plan.curve.cost(grade)).ceil_div(10_000)
}

// However steep a slope is, it's slower by the fade after halfway, but for the rounding of paces.
pub proof fn every_slope_fades(run: Schedule, grade: Grade, early: Position, late: Position) {
  require not is_past_halfway(run.plan, early) and is_past_halfway(run.plan, late)

  spec (first, second) = (even_pace(run, grade, early), even_pace(run, grade, late))
  claim (second * 100 - first * (100 + run.plan.fade)).abs() < 150
}

// The two flat paces in the summary are those of level ground in each half.
pub proof fn the_flat_paces_are_run_on_the_level(run: Schedule, at: Position) {
  require run.plan.pins.pace_at(at) is none and run.plan.profile.grade_at(at) == 0
  claim pace_due(run, at)
    == if is_past_halfway(run.plan, at) { run.faded_flat_pace() } else { run.pacing.flat_pace }
}

// In a prediction, a fade changes no time up to halfway, and gets her nowhere sooner after it.
pub proof fn a_fade_only_delays_a_prediction(run: Schedule, even: Schedule, at: Position) {
  require run.plan.aim is :flat_pace and even.plan == Plan { ..run.plan, fade: 0 }
  require at <= run.plan.length
  claim run.clock_at(at) >= even.clock_at(at)
  claim if 2 * at <= run.plan.length { run.clock_at(at) == even.clock_at(at) }

  a_fade_only_adds_ticks(run, even, at)
  legs_take_what_is_due(run, at)
  legs_take_what_is_due(even, at)
}

// The seconds at the stops after one place, up to and including another, but not on the finish
// line. It reads the runner's own list, and takes nothing from `stopped_by`.
spec fn stops_between(plan: Plan, from: Int, to: Int) -> Int {
  plan.stops
    .filter(stop => from < stop.at <= to and stop.at < plan.length)
    .sum(stop => stop.seconds)
}

// No stop on the course is dropped, counted twice, or counted in the wrong split.
pub proof fn each_stop_counts_once(run: Schedule) {
  claim every split in splits_of(run) {
    split.stopped == stops_between(run.plan, split.span.from, split.span.to)
      and split.clock == run.running_by(split.span.to) + stops_between(run.plan, 0, split.span.to)
  } by {
    stopped_by_counts_the_stops(run.plan, split.span.from, split.span.to)
  }

  spec all_stops = stops_between(run.plan, 0, run.plan.length)
  claim splits_of(run).sum(split => split.stopped) == all_stops
  claim splits_of(run).sum(split => split.running) + all_stops == run.finish()
}

pub proof fn splits_add_up_to_the_goal(plan: Plan) {
  require plan.aim is :goal_time and judge(Schedule(plan)) is :within_reach
  claim splits_of(Schedule(plan)).sum(splits.seconds) == plan.goal
}

// A goal is met to the second whenever it lies between what the fastest and the slowest flat paces
// would give. So the rule above isn't kept by turning goals down.
pub proof fn a_possible_goal_is_met(plan: Plan) {
  require plan.aim is :goal_time

  spec running = plan.goal - plan.stopped_by(plan.length)

  require schedule.is_possible(Schedule(plan).legs, running, plan.length)

  claim Schedule(plan).finish() == plan.goal

  run = Schedule(plan)
  schedule.a_slower_flat_pace_takes_longer(
    run.legs,
    schedule.unheld(run.pacing.flat_pace),
    run.pacing,
    plan.length,
  )
  schedule.a_course_takes_what_is_assumed_or_more(
    run.legs, plan.length, run.pacing, units.fastest_pace,
  )
  schedule.total_is_nearly_exact(run.legs, plan.length, plan.length, run.pacing)
}

// Any part of a pinned section is run at its pace, whatever the goal, the hills and the other pins.
// Its time is within a second, so it's exact when that's a whole number, as for a mile at 9:00.
pub proof fn pinned_sections_keep_their_pace(run: Schedule, pin: Pin, stretch: Span) {
  require run.plan.pins.all.has(pin) and pin.span.covers(stretch) and stretch.to <= run.plan.length
  claim run.pace_over(stretch) == pin.pace
  claim (run.running_over(stretch) * ticks_per_second - pin.pace * stretch.length()).abs()
    < ticks_per_second

  schedule.legs_bound_the_pace(run.legs, run.plan.length, run.pacing, stretch, pin.pace)
  schedule.ticks_bound_the_average(run, stretch, pin.pace)
}

// A plan that's called within reach has no stretch, however short, that's faster than the limit.
pub proof fn nothing_in_reach_breaks_the_limit(run: Schedule, limit: Pace, stretch: Span) {
  require judge(run) is :within_reach and run.plan.limit == limit and stretch.to <= run.plan.length
  claim run.pace_over(stretch) >= limit

  // Nor does rounding take as much as a second off the time that the limit allows.
  claim (run.running_over(stretch) + 1) * ticks_per_second > limit * stretch.length()

  schedule.legs_bound_the_pace(run.legs, run.plan.length, run.pacing, stretch, limit)
  schedule.ticks_bound_the_average(run, stretch, limit)
}

// She leaves each checkpoint that counts no later than its cutoff.
spec fn makes_every_cutoff(run: Schedule) -> Bool {
  every one in run.plan.checkpoints.all {
    if 0 < one.at <= run.plan.length and one.cutoff is some(cutoff) {
      run.clock_at(one.at) <= cutoff
    }
  }
}

// It's within reach, unless it misses a cutoff and is turned down for that.
spec fn is_judged_by_its_cutoffs(run: Schedule) -> Bool {
  if makes_every_cutoff(run) { judge(run) is :within_reach } else { judge(run) is :misses_cutoff }
}

// Cutoffs aside, a plan is turned down only if it misses its goal or breaks the limit.
pub proof fn a_fair_plan_is_in_reach(run: Schedule) {
  require run.plan.aim is :flat_pace or run.finish() == run.plan.goal
  require if run.plan.limit is some(limit) {
    every leg in run.legs { run.pace_of(leg) >= limit }
  }

  claim is_judged_by_its_cutoffs(run)
}

// The same, judged by the ground and her own pins, and not by the legs that the verdict reads.
pub proof fn a_plan_that_is_fair_everywhere_is_in_reach(run: Schedule, limit: Pace) {
  require run.plan.aim is :flat_pace or run.finish() == run.plan.goal
  require run.plan.limit == limit and every at in 0..run.plan.length { pace_due(run, at) >= limit }
  claim is_judged_by_its_cutoffs(run)

  prove every leg in run.legs { run.pace_of(leg) >= limit } by {
    a_leg_has_the_pace_due(run, leg, leg.span.from)
  }
}

// The time that her goal leaves for running, in the unit of `held_time`.
spec fn time_to_run(plan: Plan) -> Int {
  (plan.goal - plan.stopped_by(plan.length)) * ticks_per_second * 1_000_000
}

// She holds back, to her own limit, whenever that needs no flat pace faster than it, and only then.
pub proof fn she_holds_back_whenever_she_can(run: Schedule) {
  spec plan = run.plan
  spec can_hold = plan.limit is some(limit) and match plan.aim {
    :flat_pace => plan.flat_pace >= limit
    :goal_time => held_time(run.legs, limit, limit) <= time_to_run(plan)
  }

  claim run.pacing.held_at == if can_hold { plan.limit } else { none }
  claim if run.pacing.held_at is some(limit) { run.pacing.flat_pace >= limit }
}

// What's shown as held is just the unpinned ground where she holds back from even effort. It's run
// at exactly her limit, and only on a slope that her curve makes quicker than the flat.
pub proof fn what_is_held_is_at_the_limit(run: Schedule, leg: Leg, at: Position) {
  require run.legs.has(leg) and leg.span.has(at)

  spec grade = run.plan.profile.grade_at(at)
  claim run.is_held(leg)
    == (run.plan.pins.pace_at(at) is none and pace_due(run, at) > even_pace(run, grade, at))
  claim if run.is_held(leg) {
    run.plan.limit is some(limit)
      and pace_due(run, at) == limit
      and run.plan.curve.cost(grade) < 10_000
  }
}

spec fn pins_keep_to(plan: Plan, limit: Pace) -> Bool {
  every pin in plan.pins.all { pin.pace >= limit or pin.span.from >= plan.length }
}

// Only a cutoff turns down a goal that holding would meet with no flat pace or pin faster than her
// limit. That flat pace needn't be a whole number, so it's given as lying between two.
pub proof fn a_goal_that_holding_meets_is_in_reach(
  run: Schedule,
  limit: Pace,
  faster: Pace,
  slower: Pace,
) {
  require run.plan.aim is :goal_time and run.plan.limit == limit
  require limit <= faster and pins_keep_to(run.plan, limit)
  require held_time(run.legs, faster, limit) <= time_to_run(run.plan)
  require held_time(run.legs, slower, limit) >= time_to_run(run.plan)
  claim is_judged_by_its_cutoffs(run)

  schedule.holding_is_quickest_at_the_limit(run.legs, limit, faster)
  prove run.pacing.held_at == limit
  if slower <= run.pacing.flat_pace {
    schedule.a_course_takes_what_is_assumed_or_more(run.legs, run.plan.length, run.pacing, slower)
    schedule.a_slower_flat_pace_takes_longer(
      run.legs,
      Pacing { ..run.pacing, flat_pace: slower },
      run.pacing,
      run.plan.length,
    )
  }

  prove run.finish() == run.plan.goal
  prove every leg in run.legs { run.pace_of(leg) >= limit }
}

// Likewise for a prediction, if neither its flat pace nor a pin is faster than her limit.
pub proof fn a_prediction_that_can_hold_is_in_reach(run: Schedule, limit: Pace) {
  require run.plan.aim is :flat_pace and run.plan.limit == limit
  require limit <= run.plan.flat_pace and pins_keep_to(run.plan, limit)
  claim is_judged_by_its_cutoffs(run)
}

// If even effort already keeps to her limit, nothing is held, and the limit changes no time.
pub proof fn a_limit_that_is_kept_changes_nothing(
  run: Schedule,
  even: Schedule,
  limit: Pace,
  at: Position,
) {
  require run.plan.limit == limit and even.plan == Plan { ..run.plan, limit: none }
  require every leg in even.legs { even.pace_of(leg) >= limit }
  claim run.clock_at(at) == even.clock_at(at)
  claim every leg in run.legs { not run.is_held(leg) }

  prove run.legs == even.legs
  prove run.plan.stopped_by(run.plan.length) == even.plan.stopped_by(run.plan.length)
  prove run.pacing.flat_pace == even.pacing.flat_pace

  schedule.equal_paces_take_equal_time(run.legs, run.pacing, even.pacing, at)
}

// If her goal isn't in reach and some other one is, she's offered one, and none in reach is nearer.
pub proof fn the_nearest_goal_in_reach_is_offered(plan: Plan, goal: Goal) {
  require judge(Schedule(plan)) is not :within_reach
  require judge(Schedule(Plan { ..plan, goal })) is :within_reach
  claim nearest_goal(plan) is some(offer)
    and judge(Schedule(Plan { ..plan, goal: offer })) is :within_reach
    and (offer - plan.goal).abs() <= (goal - plan.goal).abs()

  verdict.the_proposed_goal_is_the_nearest(Schedule(plan), goal)
}

// What's on her wrist can be run: it ends at her goal, and no row asks her to beat her limit by as
// much as a second.
pub proof fn a_band_can_be_run(shown: Results, row: Split) {
  spec (plan, rows) = (shown.schedule.plan, rows_on(shown.bands))

  require rows.has(row)

  claim if plan.aim is :goal_time { rows[rows.size - 1].clock == plan.goal }
  claim if plan.limit is some(limit) {
    (row.running + 1) * ticks_per_second > limit * row.span.length()
  }

  prove shown.verdict is :within_reach
  prove splits_of(shown.schedule).has(row)
  if plan.limit is some(limit) {
    run = shown.schedule
    prove every leg in run.legs { leg.pace(run.pacing) >= limit }
    prove row.span.length_behind(plan.length) == row.span.length()
    schedule.legs_bound_the_pace(run.legs, plan.length, run.pacing, row.span, limit)
    prove schedule.ticks_over(run.legs, run.pacing, row.span) >= limit * row.span.length()
  }
}

pub proof fn the_clock_never_runs_backward(run: Schedule, stretch: Span) {
  require stretch.to <= run.plan.length
  claim run.clock_at(stretch.from) <= run.clock_at(stretch.to)

  schedule.legs_bound_the_pace(run.legs, run.plan.length, run.pacing, stretch, 0)
}

pub proof fn a_plan_that_misses_a_cutoff_has_no_band(
  shown: Results,
  one: Checkpoint,
  cutoff: Goal,
) {
  spec run = shown.schedule

  require run.plan.checkpoints.all.has(one) and 0 < one.at <= run.plan.length
  require one.cutoff == cutoff and run.clock_at(one.at) > cutoff

  claim judge(run) is not :within_reach and shown.bands.is_empty()
}

// No plan is turned down for a cutoff that it makes, and any other reason comes first.
pub proof fn only_a_missed_cutoff_is_blamed(run: Schedule) {
  require judge(run) is :misses_cutoff
  claim not makes_every_cutoff(run)
  claim run.plan.aim is :flat_pace or run.finish() == run.plan.goal
  claim if run.plan.limit is some(limit) {
    every leg in run.legs { run.pace_of(leg) >= limit }
  }
}

// A plan that's turned down for a cutoff has a row for the notice to name.
pub proof fn a_missed_cutoff_shows(run: Schedule, rows: [Stage]) {
  require judge(run) is :misses_cutoff and rows == stages_of(run)
  claim any row in rows { row.to_spare() is some(seconds) and seconds < 0 }

  only_a_missed_cutoff_is_blamed(run)
}

pub proof fn no_row_of_a_plan_in_reach_is_late(run: Schedule, row: Stage, cutoff: Goal) {
  require judge(run) is :within_reach and stages_of(run).has(row) and row.end.cutoff == cutoff
  claim row.leaving <= cutoff

  prove run.plan.checkpoints.all.has(row.end)
  prove row.leaving == run.clock_at(row.end.at)
}

// Checkpoints, their cutoffs, the start time and the kind of band change no pace and no split.
pub proof fn checkpoints_change_no_split(run: Schedule, other: Schedule) {
  require other.plan == Plan {
    ..run.plan,
    checkpoints: other.plan.checkpoints,
    start_time: other.plan.start_time,
    band: other.plan.band,
  }

  claim other.legs == run.legs and other.pacing == run.pacing
  claim splits_of(other) == splits_of(run)
}

pub proof fn a_checkpoint_at_a_marker_is_left_at_its_time(
  shown: Results,
  stage: Stage,
  split: Split,
) {
  require shown.stages.has(stage) and shown.splits.has(split) and stage.end.at == split.span.to
  claim stage.leaving == split.clock
}

pub proof fn a_band_by_checkpoint_ends_at_the_goal(shown: Results) {
  spec (plan, rows) = (shown.schedule.plan, stages_on(shown.bands))

  require plan.aim is :goal_time and not rows.is_empty()

  claim rows[rows.size - 1].leaving == plan.goal
}
