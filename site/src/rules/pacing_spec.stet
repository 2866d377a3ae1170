// The terms that `may_hold` and `serves_the_aim` are written in. None of this runs in the page.
part of schedule

// How long a leg takes if it's held wherever it needs to be, with no rounding at all. It's in
// millionths of a tick.
spec fn held_time_of(leg: Leg, flat_pace: Pace, limit: Pace) -> Int {
  pace = match leg.pinned {
    some(pinned) => pinned * 1_000_000
    none => max(flat_pace * leg.load, limit * 1_000_000)
  }

  pace * leg.span.length()
}

pub spec fn held_time(course: [Leg], flat_pace: Pace, limit: Pace) -> Int {
  course.sum(leg => held_time_of(leg, flat_pace, limit))
}

// It comes as close to the time as it can, and is plain even effort if that needs nothing held.
spec fn is_paced_for(course: [Leg], seconds: Int, pacing: Pacing) -> Bool {
  even = Pacing { ..pacing, flat_pace: even_flat_pace(course, seconds) }
  is_slow_enough(course, seconds, pacing)
    and is_fast_enough(course, seconds, pacing)
    and (pacing == even or not holds_nothing(course, even))
}

// A time is missed only if the flat pace can go no further toward it, or makes no difference.
spec fn is_slow_enough(course: [Leg], seconds: Int, pacing: Pacing) -> Bool {
  ticks_late(course, seconds, pacing) >= 0 or pacing.flat_pace == slowest_pace
}

spec fn is_fast_enough(course: [Leg], seconds: Int, pacing: Pacing) -> Bool {
  is_stuck = pacing.flat_pace == fastest_pace or is_all_pinned(course)
  ticks_late(course, seconds, pacing) < ticks_per_second / 2
    or (pacing.held_at is none and is_stuck)
}

spec fn ticks_late(course: [Leg], seconds: Int, pacing: Pacing) -> Int {
  exact_ticks(course, pacing, end_of(course)) - seconds * ticks_per_second
}

spec fn is_all_pinned(course: [Leg]) -> Bool {
  every leg in course { leg.pinned is not none }
}

spec fn holds_nothing(course: [Leg], pacing: Pacing) -> Bool {
  every leg in course { not leg.is_held(pacing) }
}

// The flat pace that even effort needs, with nothing held.
spec fn even_flat_pace(course: [Leg], seconds: Int) -> Pace {
  effort = total_effort(course, unheld(slowest_pace))
  if effort <= 0 { return slowest_pace }
  ticks = seconds * ticks_per_second - total_fixed(course, unheld(slowest_pace))
  ((ticks * flat_load + effort - 1) / effort).clamp(fastest_pace, slowest_pace)
}
