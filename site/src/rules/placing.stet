// Where things go when the runner points at a place, or asks for one more, without giving a number.
import ./plan { Plan }
import ./units { Position }

// People write 13.1 and 26.2 for finish lines that are a little further on. So a place that's
// within 1/50 of a unit of the finish, and within 1/500 of the race, is taken to be the finish.
pub fn rounded_to_finish(plan: Plan, at: Position) -> Position {
  is_near = (at - plan.length).abs() <= min(plan.unit.length / 50, plan.length / 500)
  if is_near { plan.length } else { at }
}

// The nearest tenth of a mile or kilometer, or hundredth in a short race, or else the finish.
pub fn snapped(plan: Plan, at: Int) -> Position {
  parts = if plan.length < 3 * plan.unit.length { 100.0 } else { 10.0 }
  step = F64(plan.unit.length) / parts
  if F64(plan.length - at) < step / 2.0 { return plan.length }
  ((F64(at) / step).round() * step).round().to_int_clamped(0, plan.length)
}

// The middle of the longest stretch of the course that has none of these places in it.
pub fn emptiest_place(plan: Plan, taken: [Position]) -> Position {
  var from = 0, widest = 0, middle = 0
  for to in taken.filter(at => at < plan.length).sorted() + [Position(plan.length)] {
    if to - from > widest { (widest, middle) = (to - from, (from + to) / 2) }
    from = to
  }

  snapped(plan, middle)
}
