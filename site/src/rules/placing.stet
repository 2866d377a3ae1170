// Where things go when the runner points at a place, or asks for one more, without giving a number.
import ./legs { Leg }
import ./notation { distance_text }
import ./pins { Pin }
import ./plan { Plan }
import ./schedule { Schedule }
import ./span { Span }
import ./units { Pace, Position, Unit, fastest_pace, slowest_pace }
import ./curve

// People write 13.1 and 26.2 for finish lines that are a little further on. So a place that's
// within 1/50 of a unit of the finish, and within 1/500 of the race, is taken to be the finish.
fn is_near_finish(plan: Plan, at: Position) -> Bool {
  (at - plan.length).abs() <= min(plan.unit.length / 50, plan.length / 500)
}

pub fn rounded_to_finish(plan: Plan, at: Position) -> Position {
  if is_near_finish(plan, at) { plan.length } else { at }
}

// A stop at 5 km shows as 3.11 miles. A checkpoint that's given that distance is meant to be at the
// stop, and not five meters past it.
pub fn checkpoint_place(plan: Plan, at: Position) -> Position {
  if is_near_finish(plan, at) { return plan.length }
  shown = distance_text(at, plan.unit)
  alike = plan.stops.filter(stop => distance_text(stop.at, plan.unit) == shown)
  alike.min_by(stop => ((stop.at - at).abs(), stop.at))?.at else at
}

// A tenth of a mile or kilometer, or a hundredth in a short race.
fn snap_step(plan: Plan) -> F64 {
  parts = if plan.length < 3 * plan.unit.length { 100.0 } else { 10.0 }
  F64(plan.unit.length) / parts
}

// The nearest whole step, or else the finish.
pub fn snapped(plan: Plan, at: Int) -> Position {
  step = snap_step(plan)
  if F64(plan.length - at) < step / 2.0 { return plan.length }
  ((F64(at) / step).round() * step).round().to_int_clamped(0, plan.length)
}

// The next place that a pointer would snap to, going forward (1) or back (-1). Just over half a
// step gets there, where a whole one could skip the last place before the finish.
pub fn next_place(plan: Plan, at: Position, direction: Int) -> Position {
  snapped(plan, at + direction * (snap_step(plan) * 0.501).to_int_clamped())
}

// The middle of the longest stretch of the course that has none of these places in it.
fn middle_of_widest_gap(plan: Plan, taken: [Position]) -> Position {
  var from = 0, widest = 0, middle = 0
  for to in taken.filter(at => at < plan.length).sorted() + [Position(plan.length)] {
    if to - from > widest { (widest, middle) = (to - from, (from + to) / 2) }
    from = to
  }

  middle
}

pub fn emptiest_place(plan: Plan, taken: [Position]) -> Position {
  snapped(plan, middle_of_widest_gap(plan, taken))
}

// A short race has fewer round numbers than it may have checkpoints, so the rest go between them.
pub fn new_checkpoint_place(plan: Plan) -> Position {
  middle = middle_of_widest_gap(plan, plan.checkpoints.all.map(one => one.at))
  round = checkpoint_place(plan, snapped(plan, middle))
  if 0 < round <= plan.length and not plan.checkpoints.has_one_at(round) { round } else { middle }
}

// The legs as they'd be with no fade, since halfway doesn't end a slope.
fn slopes_of(schedule: Schedule) -> List<Leg> {
  if schedule.plan.fade == 0 { schedule.legs } else { legs.cut(Plan { ..schedule.plan, fade: 0 }) }
}

// The section to pin for a runner who points at this place, which is the slope that it's on. If
// that's most of the race, too little would be left to make up the time, so it's a mile or a
// kilometer of it, or half of a short race. That runs from marker to marker if the slope does.
pub fn section_at(schedule: Schedule, at: Int) -> Span? {
  slope = (try slopes_of(schedule).first_where(leg => leg.span.has(at))).span
  half_the_race = schedule.plan.length / 2
  if slope.length() <= half_the_race { return slope }

  length = min(schedule.plan.unit.length, half_the_race)
  from = (at - at % length).clamp(slope.from, slope.to - length)
  Span { from, to: from + length }
}

// The nearest pace that's a whole number of seconds, and that could have been typed.
pub fn whole_pace(pace: Int, unit: Unit) -> Pace {
  step = unit.pace_step()
  ((pace + step / 2) / step).clamp(fastest_pace.ceil_div(step), slowest_pace / step) * step
}

// A new pin starts this many seconds slower for each mile or kilometer.
pub const easing = 30

// It's none if the section is already as slow as a pin can be.
pub fn slower_pin(schedule: Schedule, span: Span) -> Pin? {
  claim match result {
    some(pin) => pin.span == span and pin.pace > schedule.pace_over(span)
    none => schedule.pace_over(span) > slowest_pace - schedule.plan.unit.pace_step()
  }

  (unit, current) = (schedule.plan.unit, schedule.pace_over(span))
  pace = whole_pace(current + easing * unit.pace_step(), unit)
  if pace > current { Pin { span, pace } } else { none }
}

// A section of the free slope with the most extra effort in it, or else of the longest.
pub fn hardest_section(schedule: Schedule) -> Span? {
  free = slopes_of(schedule).filter(leg => leg.pinned is none)
  hardest = try free.max_by(leg => (extra_effort(leg), leg.span.length()))
  section_at(schedule, hardest.span.from)
}

fn extra_effort(leg: Leg) -> Int { max(leg.cost - curve.flat_cost, 0) * leg.span.length() }
