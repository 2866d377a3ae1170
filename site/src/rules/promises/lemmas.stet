// Steps on the way to the promises.
part of promises

proof fn a_leg_has_the_pace_due(run: Schedule, leg: Leg, at: Position) {
  require run.legs.has(leg) and leg.span.has(at)
  claim leg.pace(run.pacing) == pace_due(run, at)
}

proof fn legs_take_what_is_due(run: Schedule, at: Position) {
  require at <= run.plan.length
  claim schedule.exact_ticks(run.legs, run.pacing, at) == ticks_due(run, at)

  if at == 0 { return }
  legs_take_what_is_due(run, at - 1)
  (step, pace) = (Span { from: at - 1, to: at }, pace_due(run, at - 1))
  prove every leg in run.legs {
    if leg.span.overlaps(step) { leg.pace(run.pacing) == pace }
  }

  schedule.legs_bound_the_pace(run.legs, run.plan.length, run.pacing, step, pace)
}

proof fn a_climb_takes_longer(run: Schedule, grade: Grade, at: Position) {
  require grade >= 0
  require every knot in curve.flat_knot..curve.knot_count { run.plan.curve.changes[knot] >= 0 }
  claim even_pace_due(run, grade, at) >= run.pacing.flat_pace
}

proof fn a_fade_only_adds_ticks(run: Schedule, even: Schedule, at: Position) {
  require run.plan.aim is :flat_pace and even.plan == Plan { ..run.plan, fade: 0 }
  claim ticks_due(run, at) >= ticks_due(even, at)
  claim if 2 * at <= run.plan.length { ticks_due(run, at) == ticks_due(even, at) }

  if at > 0 { a_fade_only_adds_ticks(run, even, at - 1) }
}

proof fn stopped_by_counts_the_stops(plan: Plan, from: Position, to: Position) {
  require from <= to
  claim plan.stopped_by(to) - plan.stopped_by(from) == stops_between(plan, from, to)
  claim plan.stopped_by(to) == stops_between(plan, 0, to)
}
