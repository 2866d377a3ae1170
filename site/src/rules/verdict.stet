// Whether a plan can be run as it stands, and if not, which goal could be.
import ./checkpoints { Checkpoint }
import ./legs { Leg }
import ./plan { Plan }
import ./schedule { Schedule }
import ./units { Goal, longest_goal }

part verdict_lemmas

pub type Verdict =
  | within_reach
  | pin_over_limit  // A section is pinned faster than the runner's limit, so no goal would help.
  | over_limit      // Even effort would break her limit somewhere, and holding back can't help.
  | no_time_left    // No flat pace is fast enough, as when stops and pins use up the whole goal.
  | time_to_spare   // No flat pace is slow enough, as when the whole course is pinned.
  | misses_cutoff   // It would be within reach, but she leaves a checkpoint after it closes.

pub fn is_over_limit(schedule: Schedule, leg: Leg) -> Bool {
  schedule.plan.limit is some(limit) and schedule.pace_of(leg) < limit
}

fn is_missed(schedule: Schedule, checkpoint: Checkpoint) -> Bool {
  checkpoint.counts(schedule.plan.length)
    and checkpoint.cutoff is some(cutoff)
    and schedule.clock_at(checkpoint.at) > cutoff
}

pub fn judge(schedule: Schedule) -> Verdict {
  claim never panics

  // The reason that she's given is true. promises/reach.stet says when a plan is within reach.
  spec plan = schedule.plan
  claim if result is :pin_over_limit {
    plan.limit is some(limit) and any pin in plan.pins.all { pin.pace < limit }
  }

  claim if result is :over_limit {
    plan.limit is some(limit)
      and any leg in schedule.legs { leg.pinned is none and schedule.pace_of(leg) < limit }
  }

  claim if result is :no_time_left { plan.aim is :goal_time and schedule.finish() > plan.goal }
  claim if result is :time_to_spare { plan.aim is :goal_time and schedule.finish() < plan.goal }
  claim if result is :time_to_spare and plan.limit is some(limit) {
    every leg in schedule.legs { schedule.pace_of(leg) >= limit }
  }

  has_goal = schedule.plan.aim is :goal_time
  if schedule.legs.any(leg => leg.pinned is not none and is_over_limit(schedule, leg)) {
    :pin_over_limit
  } else if has_goal and schedule.finish() > schedule.plan.goal {
    :no_time_left
  } else if schedule.legs.any(leg => is_over_limit(schedule, leg)) {
    :over_limit
  } else if has_goal and schedule.finish() < schedule.plan.goal {
    :time_to_spare
  } else if schedule.plan.checkpoints.all.any(one => is_missed(schedule, one)) {
    :misses_cutoff
  } else {
    :within_reach
  }
}

pub fn judge_goal(plan: Plan, goal: Goal) -> Verdict { judge(Schedule(Plan { ..plan, goal })) }

// The goal to offer in place of one that can't be run.
pub fn nearest_goal(plan: Plan) -> Goal? {
  claim never panics
  claim terminates
  claim if result is some(goal) { judge_goal(plan, goal) is :within_reach }
  claim if judge(Schedule(plan)) is :within_reach { result is none }

  proposed = try proposed_goal(Schedule(plan))
  if judge_goal(plan, proposed) is :within_reach { proposed } else { none }
}

// If any other goal is in reach, this is the nearest one.
fn proposed_goal(schedule: Schedule) -> Goal? {
  match judge(schedule) {
    :time_to_spare | :misses_cutoff => latest_goal(schedule)
    :over_limit | :no_time_left => soonest_goal(schedule)
    :within_reach | :pin_over_limit => none
  }
}

// The goals that are too soon all come first, so the first that isn't is found by halving.
fn soonest_goal(schedule: Schedule) -> Goal {
  proved require is_too_soon(schedule)
  claim result >= schedule.plan.goal
  claim none_in_reach_up_to(schedule, result - 1)
  claim result == longest_goal or not is_too_soon(schedule.with_goal(result))

  var too_soon: Goal = schedule.plan.goal, late_enough: Goal = longest_goal
  while late_enough - too_soon > 1 {
    // The goal that's sought stays between the two.
    invariant late_enough == longest_goal or not is_too_soon(schedule.with_goal(late_enough))
    invariant none_in_reach_up_to(schedule, too_soon)
    invariant schedule.plan.goal <= too_soon <= late_enough

    middle = (too_soon + late_enough) / 2
    tried = schedule.with_goal(middle)
    proof sooner_is_no_better(schedule, tried)
    if is_too_soon(tried) { too_soon = middle } else { late_enough = middle }
  }

  late_enough
}

// Likewise, the goals that are too late all come last.
fn latest_goal(schedule: Schedule) -> Goal {
  proved require is_too_late(schedule)
  claim result == 1 or result < schedule.plan.goal
  claim none_in_reach_from(schedule, result + 1)
  claim result == 1 or not is_too_late(schedule.with_goal(result))

  proof later_is_no_better(schedule, schedule)
  var soon_enough: Goal = 1, too_late: Goal = schedule.plan.goal
  while too_late - soon_enough > 1 {
    invariant soon_enough == 1 or not is_too_late(schedule.with_goal(soon_enough))
    invariant none_in_reach_from(schedule, too_late)
    invariant (soon_enough == 1 or soon_enough < too_late) and too_late <= schedule.plan.goal

    middle = (soon_enough + too_late) / 2
    tried = schedule.with_goal(middle)
    proof later_is_no_better(schedule, tried)
    if is_too_late(tried) { too_late = middle } else { soon_enough = middle }
  }

  soon_enough
}

fn is_too_soon(schedule: Schedule) -> Bool { judge(schedule) is :over_limit | :no_time_left }
fn is_too_late(schedule: Schedule) -> Bool { judge(schedule) is :misses_cutoff | :time_to_spare }

spec fn is_turned_down(schedule: Schedule, goal: Goal) -> Bool {
  if schedule.with_goal(goal) returns tried and judge(tried) returns verdict {
    verdict is not :within_reach
  }
}

spec fn none_in_reach_up_to(schedule: Schedule, latest: Int) -> Bool {
  every goal: Goal {
    if goal <= latest { is_turned_down(schedule, goal) }
  }
}

spec fn none_in_reach_from(schedule: Schedule, soonest: Int) -> Bool {
  every goal: Goal {
    if goal >= soonest { is_turned_down(schedule, goal) }
  }
}
