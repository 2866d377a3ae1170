// A leg is a stretch with one slope that's all pinned or all unpinned, so it has just one pace.
// With a fade, an unpinned one also lies in just one half of the race.
import ./curve { Cost, Curve, flat_cost, greatest_cost, least_cost }
import ./pins { Pins }
import ./plan { Fade, Plan, greatest_fade }
import ./profile { Profile, grade_changes_only_at_points }
import ./span { Span }
import ./units { Pace, Position }

// A load is a cost with the fade added. It's in millionths, so that adding the fade rounds nothing.
pub const flat_load = flat_cost * 100
pub const greatest_load = greatest_cost * (100 + greatest_fade)
pub type Load = Int where least_cost * 100 <= it <= greatest_load

pub fn load_of(cost: Cost, fade: Fade) -> Load { cost * (100 + fade) }

pub data Leg { span: Span, cost: Cost, load: Load, pinned: Pace? }

// How the legs that aren't pinned are run. `held_at` is the runner's limit, if she holds back to
// it.
pub data Pacing { flat_pace: Pace, held_at: Pace? }

// This is what even effort means: every free leg is run at one flat pace, times its load.
// It rounds up, so that rounding never makes a leg look faster than the runner's limit.
pub fn even_pace(flat_pace: Pace, load: Load) -> Int { (flat_pace * load).ceil_div(flat_load) }

pub fn Leg.is_held(self, pacing: Pacing) -> Bool {
  @pinned is none and pacing.held_at is some(limit) and even_pace(pacing.flat_pace, @load) < limit
}

// The pace of a leg that's pinned or held. Any other leg is free.
pub fn Leg.fixed_pace(self, pacing: Pacing) -> Pace? {
  if @is_held(pacing) { pacing.held_at } else { @pinned }
}

pub fn Leg.pace(self, pacing: Pacing) -> Int {
  @fixed_pace(pacing) else even_pace(pacing.flat_pace, @load)
}

// The legs run from the start to `end`, with no gap and no overlap.
pub spec fn run_to(legs: [Leg], end: Int) -> Bool {
  if legs.is_empty() { return end == 0 }
  legs[0].span.from == 0
    and legs[legs.size - 1].span.to == end
    and every i in 1..legs.size { legs[i].span.from == legs[i - 1].span.to }
}

pub spec fn end_of(legs: [Leg]) -> Position { legs.last()?.span.to else 0 }

// A leg has the pace of any pin that it overlaps, and is unpinned if there's none.
pub spec fn follows_pins(leg: Leg, pins: Pins) -> Bool {
  (every pin in pins.all {
    if pin.span.overlaps(leg.span) { leg.pinned == pin.pace }
  }) and (leg.pinned is none or any pin in pins.all { pin.span.covers(leg.span) })
}

// A leg's cost is the curve's for the grade at every place on it.
pub spec fn follows_ground(leg: Leg, profile: Profile, slope_curve: Curve) -> Bool {
  every at: Position {
    if leg.span.has(at) { leg.cost == slope_curve.cost(profile.grade_at(at)) }
  }
}

// Unless a leg is pinned, its load has the fade at every place on it that's past halfway, and at no
// other.
pub spec fn follows_fade(leg: Leg, length: Int, fade: Fade) -> Bool {
  if leg.pinned is none {
    (leg.span.from >= length / 2 or leg.load == leg.cost * 100)
      and (leg.span.to <= length / 2 or leg.load == leg.cost * (100 + fade))
  }
}

pub fn cut(plan: Plan) -> List<Leg> {
  claim run_to(result, plan.length)
  claim every leg in result { leg.span.to <= plan.length }
  claim every leg in result { follows_pins(leg, plan.pins) }
  claim every leg in result { follows_ground(leg, plan.profile, plan.curve) }
  claim every leg in result { follows_fade(leg, plan.length, plan.fade) }

  var legs = List<Leg>(), from: Position = 0
  while from < plan.length {
    leg = leg_from(plan, from)
    legs.push(leg)
    from = leg.span.to
  }

  legs
}

// The longest leg that starts here.
fn leg_from(plan: Plan, from: Position) -> Leg {
  require from < plan.length
  claim result.span.from == from and result.span.to <= plan.length
  claim follows_pins(result, plan.pins)
  claim follows_ground(result, plan.profile, plan.curve)
  claim follows_fade(result, plan.length, plan.fade)
  claim every point in plan.profile.points { not from < point.at < result.span.to }

  var to: Position = plan.length
  for point in plan.profile.points {
    if from < point.at < to { to = point.at }
  }

  for i, pin in plan.pins.all {
    invariant every seen in plan.pins.all[..i] {
      not from < seen.span.from < to and not from < seen.span.to < to
    }

    if from < pin.span.from < to { to = pin.span.from }
    if from < pin.span.to < to { to = pin.span.to }
  }

  pinned = plan.pins.pace_at(from)
  if plan.fade > 0 and pinned is none and from < plan.halfway() < to { to = plan.halfway() }

  prove every at: Position {
    if from <= at < to { plan.profile.grade_at(at) == plan.profile.grade_at(from) }
  } by {
    grade_changes_only_at_points(plan.profile, from, at)
  }

  cost = plan.curve.cost(plan.profile.grade_at(from))
  Leg { span: Span { from, to }, cost, load: load_of(cost, plan.fade_at(from)), pinned }
}
