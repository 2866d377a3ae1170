// A plan with a pace for every leg, from which the clock can be read at any place on the course.
import ./curve
import ./legs {
  Leg, Pacing, end_of, flat_load, follows_fade, follows_ground, follows_pins, greatest_load, run_to,
}
import ./plan { Plan, longest_stop, max_stops }
import ./span { Span }
import ./units {
  Goal, Pace, Position, fastest_pace, longest_goal, longest_race, nearest_second, slowest_pace,
  ticks_per_second,
}

part pacing_spec
part schedule_lemmas
part pacing_lemmas

pub type Schedule {
  pub readonly plan: Plan,
  pub readonly legs: List<Leg>,
  pub readonly pacing: Pacing,
}
  claim run_to(@legs, @plan.length)
  claim every leg in @legs { follows_pins(leg, @plan.pins) }
  claim every leg in @legs { follows_ground(leg, @plan.profile, @plan.curve) }
  claim every leg in @legs { follows_fade(leg, @plan.length, @plan.fade) }
  claim @pacing.held_at == if may_hold(@plan, @legs) { @plan.limit } else { none }
  claim if @pacing.held_at is some(limit) { @pacing.flat_pace >= limit }
  claim serves_the_aim(@plan, @legs, @pacing)
  // However a schedule was made, its plan decides the rest of it.
  claim @legs == legs.cut(@plan)
  claim @pacing == chosen_pacing(@plan, @legs)

// She holds back if she has a limit, and that needs no flat pace faster than it.
spec fn may_hold(plan: Plan, course: [Leg]) -> Bool {
  limit = plan.limit else return false
  if plan.aim is :flat_pace { return plan.flat_pace >= limit }
  seconds = plan.goal - plan.stopped_by(plan.length)
  held_time(course, limit, limit) <= seconds * ticks_per_second * flat_load
}

// A prediction runs at her flat pace, and a goal is paced for the time that the stops leave.
spec fn serves_the_aim(plan: Plan, course: [Leg], pacing: Pacing) -> Bool {
  if plan.aim is :flat_pace { return pacing.flat_pace == plan.flat_pace }
  is_paced_for(course, plan.goal - plan.stopped_by(plan.length), pacing)
}

// If no flat pace meets the goal, this is the schedule that comes closest.
pub fn Schedule.new(plan: Plan) -> Schedule {
  claim never panics
  claim terminates
  claim result.plan == plan
  claim if plan.aim is :flat_pace { result.pacing.flat_pace == plan.flat_pace }

  course = legs.cut(plan)
  Schedule { plan, legs: course, pacing: chosen_pacing(plan, course) }
}

// This is much quicker than making a new schedule, since the legs don't depend on the goal.
pub fn Schedule.with_goal(self, goal: Goal) -> Schedule {
  claim never panics
  claim terminates
  claim result == Schedule(Plan { ..@plan, goal })

  plan = Plan { ..@plan, goal }
  Schedule { plan, legs: @legs, pacing: chosen_pacing(plan, @legs) }
}

fn chosen_pacing(plan: Plan, course: [Leg]) -> Pacing {
  proved require run_to(course, plan.length)

  match plan.aim {
    :flat_pace => {
      can_hold = plan.limit is some(limit) and plan.flat_pace >= limit
      Pacing { flat_pace: plan.flat_pace, held_at: if can_hold { plan.limit } else { none } }
    }
    :goal_time => {
      seconds = plan.goal - plan.stopped_by(plan.length)
      can_hold = plan.limit is some(limit) and has_time_to_hold(course, seconds, limit)
      pacing_for(course, seconds, if can_hold { plan.limit } else { none })
    }
  }
}

// The seconds that a goal leaves for running. The stops may take more than all of it.
type TimeLeft = Int where -max_stops * longest_stop <= it <= longest_goal

// Whether she can hold back, and still take no longer than this, with a flat pace that's no faster
// than her limit. Nothing is rounded here.
fn has_time_to_hold(course: [Leg], seconds: TimeLeft, limit: Pace) -> Bool {
  proved require run_to(course, end_of(course))
  claim result == (held_time(course, limit, limit) <= seconds * ticks_per_second * flat_load)

  proof holding_is_quickest_at_the_limit(course, limit, limit)
  (effort, ticks) = left_for_free_legs(course, seconds, Pacing { flat_pace: limit, held_at: limit })
  i128(effort) * limit <= i128(ticks) * flat_load
}

// The pacing at which these legs take this many seconds. Making up for the legs that are held may
// bring more to the limit, so the flat pace is quickened until it settles.
fn pacing_for(course: [Leg], seconds: TimeLeft, held_at: Pace?) -> Pacing {
  proved require run_to(course, end_of(course))
  proved require if held_at is some(limit) { has_time_to_hold(course, seconds, limit) }
  claim result.held_at == held_at and result.flat_pace >= (held_at else fastest_pace)
  claim is_paced_for(course, seconds, result)

  spec even = Pacing { flat_pace: even_flat_pace(course, seconds), held_at }

  var pacing = Pacing { flat_pace: slowest_pace, held_at }
  loop {
    invariant pacing.held_at == held_at and pacing.flat_pace >= (held_at else fastest_pace)
    invariant is_slow_enough(course, seconds, pacing)
    invariant if holds_nothing(course, even) { pacing == even or pacing.flat_pace == slowest_pace }

    proof a_round_never_goes_too_far(course, seconds, pacing)
    proof the_last_round_goes_far_enough(course, seconds, pacing)
    proof sums_stay_small(course, end_of(course), pacing, 0)
    proof with_nothing_held_only_pins_are_fixed(course, even, pacing)
    flat_pace = flat_pace_for(course, seconds, pacing)
    prove if holds_nothing(course, even) { flat_pace == even.flat_pace }
    if flat_pace >= pacing.flat_pace { return pacing }
    pacing.flat_pace = flat_pace
  }
}

// The flat pace at which these legs take this many seconds, if no more are held than `so_far`
// holds. The free legs share whatever time the others leave, in proportion to their effort.
fn flat_pace_for(course: [Leg], seconds: TimeLeft, so_far: Pacing) -> Pace {
  proved require run_to(course, end_of(course))

  (effort, ticks) = left_for_free_legs(course, seconds, so_far)
  if effort == 0 { return slowest_pace }

  exact = (i128(ticks) * flat_load + effort - 1) / effort
  Int(exact.clamp(fastest_pace, slowest_pace))
}

// The effort of the free legs, and the ticks that the pinned and held ones leave for it.
fn left_for_free_legs(course: [Leg], seconds: TimeLeft, pacing: Pacing) -> (Int, Int) {
  proved require run_to(course, end_of(course))

  proof sums_stay_small(course, end_of(course), pacing, 0)
  fixed = course.sum(leg => fixed_ticks(leg, pacing))
  (course.sum(leg => free_effort(leg, pacing)), seconds * ticks_per_second - fixed)
}

fn free_effort(leg: Leg, pacing: Pacing) -> Int {
  if leg.fixed_pace(pacing) is none { leg.load * leg.span.length() } else { 0 }
}

fn fixed_ticks(leg: Leg, pacing: Pacing) -> Int {
  if leg.fixed_pace(pacing) is some(pace) { pace * leg.span.length() } else { 0 }
}

fn ticks_by(course: [Leg], pacing: Pacing, at: Position) -> Int {
  proved require run_to(course, end_of(course))
  claim result == exact_ticks(course, pacing, at)
  claim 0 <= result <= longest_race * slowest_on_any_slope

  proof sums_stay_small(course, end_of(course), pacing, at)
  course.sum(leg => leg.pace(pacing) * leg.span.length_behind(at))
}

// The seconds spent running by this place. Only this total is ever rounded, and never a leg's own
// time, so rounding can't build up along the course.
pub fn Schedule.running_by(self, at: Position) -> Int {
  nearest_second(ticks_by(@legs, @pacing, at))
}

// What the runner's watch shows as she leaves this place.
pub fn Schedule.clock_at(self, at: Position) -> Int { @running_by(at) + @plan.stopped_by(at) }

pub fn Schedule.finish(self) -> Int { @clock_at(@plan.length) }

// Her pace on the flat after halfway. The pacing's is the one before it.
pub fn Schedule.faded_flat_pace(self) -> Int {
  legs.even_pace(@pacing.flat_pace, legs.load_of(curve.flat_cost, @plan.fade))
}

pub fn Schedule.pace_of(self, leg: Leg) -> Int { leg.pace(@pacing) }
pub fn Schedule.is_held(self, leg: Leg) -> Bool { leg.is_held(@pacing) }

pub fn Schedule.held_length(self) -> Int {
  @legs.sum(leg => if @is_held(leg) { leg.span.length() } else { 0 })
}

pub fn Schedule.running_over(self, span: Span) -> Int {
  claim never panics

  @running_by(span.to) - @running_by(span.from)
}

// The average pace over a stretch, leaving out stops. It's taken before rounding, since half a
// second would distort the pace of a short last split.
pub fn Schedule.pace_over(self, span: Span) -> Int {
  claim never panics

  (ticks_by(@legs, @pacing, span.to) - ticks_by(@legs, @pacing, span.from)) / span.length()
}

pub fn Schedule.has_free_legs(self) -> Bool { @legs.any(leg => leg.pinned is none) }
pub fn Schedule.has_pinned_legs(self) -> Bool { @legs.any(leg => leg.pinned is not none) }
