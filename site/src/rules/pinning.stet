// Which section a new pin covers, and the pace that it starts at.
import ./curve
import ./legs { Leg }
import ./pins { Pin }
import ./plan { Plan }
import ./schedule { Schedule }
import ./span { Span }
import ./units { Pace, Unit, fastest_pace, slowest_pace }

// The legs as they'd be with no fade, since halfway doesn't end a slope.
fn slopes_of(schedule: Schedule) -> List<Leg> {
  if schedule.plan.fade == 0 { schedule.legs } else { legs.cut(Plan { ..schedule.plan, fade: 0 }) }
}

// The section to pin for a runner who points at this place, which is the slope that it's on. If
// that's most of the race, too little would be left to make up the time, so it's a mile or a
// kilometer of it, or half of a short race. That runs from marker to marker if the slope does.
pub fn section_at(schedule: Schedule, at: Int) -> Span? {
  slope = (try slopes_of(schedule).first_where(leg => leg.span.has(at))).span
  half_the_race = schedule.plan.length / 2
  if slope.length() <= half_the_race { return slope }

  length = min(schedule.plan.unit.length, half_the_race)
  from = (at - at % length).clamp(slope.from, slope.to - length)
  Span { from, to: from + length }
}

// A section of the free slope with the most extra effort in it, or else of the longest.
pub fn hardest_section(schedule: Schedule) -> Span? {
  free = slopes_of(schedule).filter(leg => leg.pinned is none)
  hardest = try free.max_by(leg => (extra_effort(leg), leg.span.length()))
  section_at(schedule, hardest.span.from)
}

fn extra_effort(leg: Leg) -> Int { max(leg.cost - curve.flat_cost, 0) * leg.span.length() }

// The nearest pace that's a whole number of seconds, and that could have been typed.
pub fn whole_pace(pace: Int, unit: Unit) -> Pace {
  step = unit.pace_step()
  ((pace + step / 2) / step).clamp(fastest_pace.ceil_div(step), slowest_pace / step) * step
}

// A new pin starts this many seconds slower for each mile or kilometer.
pub const easing = 30

// It's none if the section is already as slow as a pin can be.
pub fn slower_pin(schedule: Schedule, span: Span) -> Pin? {
  claim match result {
    some(pin) => pin.span == span and pin.pace > schedule.pace_over(span)
    none => schedule.pace_over(span) > slowest_pace - schedule.plan.unit.pace_step()
  }

  (unit, current) = (schedule.plan.unit, schedule.pace_over(span))
  pace = whole_pace(current + easing * unit.pace_step(), unit)
  if pace > current { Pin { span, pace } } else { none }
}
