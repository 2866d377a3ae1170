// Where a place on the course is taken to be, when the runner types its distance, points at it, or
// asks for one more point, stop or checkpoint.
import ./notation { distance_text }
import ./plan { Plan }
import ./units { Position }

// People write 13.1 and 26.2 for finish lines that are a little further on. So a place that's
// within 1/50 of a unit of the finish, and within 1/500 of the race, is taken to be the finish.
fn is_near_finish(plan: Plan, at: Position) -> Bool {
  (at - plan.length).abs() <= min(plan.unit.length / 50, plan.length / 500)
}

pub fn rounded_to_finish(plan: Plan, at: Position) -> Position {
  if is_near_finish(plan, at) { plan.length } else { at }
}

// A stop at 5 km shows as 3.11 miles. A checkpoint that's given that distance is meant to be at the
// stop, and not five meters past it.
pub fn checkpoint_place(plan: Plan, at: Position) -> Position {
  if is_near_finish(plan, at) { return plan.length }
  shown = distance_text(at, plan.unit)
  alike = plan.stops.filter(stop => distance_text(stop.at, plan.unit) == shown)
  alike.min_by(stop => ((stop.at - at).abs(), stop.at))?.at else at
}

// A tenth of a mile or kilometer, or a hundredth in a short race.
fn snap_step(plan: Plan) -> F64 {
  parts = if plan.length < 3 * plan.unit.length { 100.0 } else { 10.0 }
  F64(plan.unit.length) / parts
}

// The nearest whole step, or else the finish.
pub fn snapped(plan: Plan, at: Int) -> Position {
  step = snap_step(plan)
  if F64(plan.length - at) < step / 2.0 { return plan.length }
  ((F64(at) / step).round() * step).round().to_int_clamped(0, plan.length)
}

// The next place that a pointer would snap to, going forward (1) or back (-1). Just over half a
// step gets there, where a whole one could skip the last place before the finish.
pub fn next_place(plan: Plan, at: Position, direction: Int) -> Position {
  snapped(plan, at + direction * (snap_step(plan) * 0.501).to_int_clamped())
}

// The middle of the longest stretch of the course that has none of these places in it.
fn middle_of_widest_gap(plan: Plan, taken: [Position]) -> Position {
  var from = 0, widest = 0, middle = 0
  for to in taken.filter(at => at < plan.length).sorted() + [Position(plan.length)] {
    if to - from > widest { (widest, middle) = (to - from, (from + to) / 2) }
    from = to
  }

  middle
}

pub fn emptiest_place(plan: Plan, taken: [Position]) -> Position {
  snapped(plan, middle_of_widest_gap(plan, taken))
}

// A short race has fewer round numbers than it may have checkpoints, so the rest go between them.
pub fn new_checkpoint_place(plan: Plan) -> Position {
  middle = middle_of_widest_gap(plan, plan.checkpoints.all.map(one => one.at))
  round = checkpoint_place(plan, snapped(plan, middle))
  if 0 < round <= plan.length and not plan.checkpoints.has_one_at(round) { round } else { middle }
}
