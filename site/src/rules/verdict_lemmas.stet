// How the verdict changes with the goal, for the proofs about the goal that's offered.
part of verdict

// Goals that are too soon come first, then those in reach, and then those that are too late.
proof fn verdicts_come_in_order(sooner: Schedule, later: Schedule) {
  require schedule.has_later_goal(sooner, later)
  claim (judge(sooner) is :pin_over_limit) == (judge(later) is :pin_over_limit)
  claim if is_too_soon(later) { is_too_soon(sooner) }
  claim if judge(sooner) is :time_to_spare {
    judge(later) is :time_to_spare and later.finish() == sooner.finish()
  }

  if sooner.pacing.held_at == later.pacing.held_at {
    schedule.more_time_is_never_faster(sooner, later)
  } else {
    schedule.more_time_never_stops_holding(sooner, later)
  }
}

proof fn a_later_goal_is_too_late_too(sooner: Schedule, later: Schedule) {
  require schedule.has_later_goal(sooner, later)
  claim if is_too_late(sooner) { is_too_late(later) }

  verdicts_come_in_order(sooner, later)
  if judge(sooner) is not :misses_cutoff or judge(later) is not :within_reach { return }
  missed = sooner.plan.checkpoints.all.first_where(one => is_missed(sooner, one)) else return
  schedule.more_time_is_nowhere_sooner(sooner, later, missed.at)
  prove is_missed(later, missed)
}

proof fn goals_come_in_order(run: Schedule, sooner: Goal, later: Goal) {
  require sooner <= later

  spec (first, second) = (run.with_goal(sooner), run.with_goal(later))
  claim (judge(first) is :pin_over_limit) == (judge(second) is :pin_over_limit)
  claim if is_too_soon(second) { is_too_soon(first) }
  claim if is_too_late(first) { is_too_late(second) }
  claim if judge(first) is :time_to_spare {
    judge(second) is :time_to_spare and second.finish() == first.finish()
  }

  verdicts_come_in_order(first, second)
  a_later_goal_is_too_late_too(first, second)
}

proof fn sooner_is_no_better(run: Schedule, tried: Schedule) {
  require schedule.has_later_goal(run, tried)
  claim if is_too_soon(tried) { none_in_reach_up_to(run, tried.plan.goal) }

  if not is_too_soon(tried) { return }
  prove every goal: Goal {
    if goal <= tried.plan.goal { is_turned_down(run, goal) }
  } by {
    if run.with_goal(goal) returns sooner { verdicts_come_in_order(sooner, tried) }
  }
}

proof fn later_is_no_better(run: Schedule, tried: Schedule) {
  require schedule.has_later_goal(tried, run)
  claim if is_too_late(tried) { none_in_reach_from(run, tried.plan.goal) }

  if not is_too_late(tried) { return }
  prove every goal: Goal {
    if goal >= tried.plan.goal { is_turned_down(run, goal) }
  } by {
    if run.with_goal(goal) returns later { a_later_goal_is_too_late_too(tried, later) }
  }
}

proof fn the_soonest_goal_is_in_reach(run: Schedule, goal: Goal) {
  require is_too_soon(run) and judge(run.with_goal(goal)) is :within_reach

  spec soonest = soonest_goal(run)
  claim soonest <= goal and judge(run.with_goal(soonest)) is :within_reach

  goals_come_in_order(run, soonest, goal)
}

proof fn the_latest_goal_is_in_reach(run: Schedule, goal: Goal) {
  require is_too_late(run) and judge(run.with_goal(goal)) is :within_reach

  spec latest = latest_goal(run)
  claim goal <= latest < run.plan.goal and judge(run.with_goal(latest)) is :within_reach

  prove run.with_goal(run.plan.goal) == run
  if run.plan.goal <= goal { a_later_goal_is_too_late_too(run, run.with_goal(goal)) }
  prove goal < run.plan.goal
  prove not is_turned_down(run, goal)
  prove goal <= latest
  goals_come_in_order(run, goal, latest)
  prove judge(run.with_goal(latest)) is :within_reach
}

pub proof fn the_proposed_goal_is_the_nearest(run: Schedule, goal: Goal) {
  require judge(run) is not :within_reach and judge(run.with_goal(goal)) is :within_reach
  claim proposed_goal(run) is some(proposed)
    and judge(run.with_goal(proposed)) is :within_reach
    and (proposed - run.plan.goal).abs() <= (goal - run.plan.goal).abs()

  prove run.with_goal(run.plan.goal) == run

  if is_too_soon(run) {
    the_soonest_goal_is_in_reach(run, goal)
  } else if is_too_late(run) {
    the_latest_goal_is_in_reach(run, goal)
  } else {
    goals_come_in_order(run, min(goal, run.plan.goal), max(goal, run.plan.goal))
  }
}
