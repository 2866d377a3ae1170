// The times at each checkpoint. The page calls the way from one to the next a leg, but here that
// word is taken, so it's a stage.
import ./checkpoints { Checkpoint }
import ./plan { Plan }
import ./schedule { Schedule }
import ./span { Span }
import ./units { Position }

// `seconds` runs from leaving the stage before to arriving at `end`. `has_stop` and `stopped` are
// for the stops exactly there.
pub data Stage {
  span: Span,
  end: Checkpoint,
  seconds: Int,
  arrival: Int,
  has_stop: Bool,
  stopped: Int,
  leaving: Int,
}

// The seconds from her leaving to the cutoff, if there's one. They're negative if she misses it.
pub fn Stage.to_spare(self) -> Int? { (try @end.cutoff) - @leaving }

// The stages that end at a cutoff, each with its time to spare.
fn with_cutoffs(stages: [Stage]) -> List<(Stage, Int)> {
  stages.filter_map(stage => (stage, try stage.to_spare()))
}

pub fn first_missed(stages: [Stage]) -> (Stage, Int)? {
  claim if result is some((named, seconds)) {
    stages.has(named) and named.to_spare() == seconds and seconds < 0
  }

  claim every stage in stages {
    if stage.to_spare() is some(seconds) and seconds < 0 {
      result is some((named, _)) and named.end.at <= stage.end.at
    }
  }

  with_cutoffs(stages).filter(((_, to_spare)) => to_spare < 0).min_by(((stage, _)) => stage.end.at)
}

pub fn tightest(stages: [Stage]) -> (Stage, Int)? {
  claim if result is some((named, least)) { stages.has(named) and named.to_spare() == least }
  claim every stage in stages {
    if stage.to_spare() is some(seconds) {
      result is some((named, least))
        and (least < seconds or (least == seconds and named.end.at <= stage.end.at))
    }
  }

  with_cutoffs(stages).min_by(((stage, to_spare)) => (to_spare, stage.end.at))
}

pub fn stages_of(schedule: Schedule) -> List<Stage> {
  claim never panics
  claim terminates

  spec plan = schedule.plan

  // They run from the start to the finish, unless no checkpoint counts.
  claim result.is_empty() == every one in plan.checkpoints.all { not 0 < one.at <= plan.length }
  claim result.is_empty() or result[result.size - 1].span.to == plan.length
  claim every i, stage in result {
    stage.span.from == if i == 0 { 0 } else { result[i - 1].span.to }
  }

  // One ends at each checkpoint that counts, and one at "Finish" unless there's a checkpoint there.
  claim every stage in result { stage.end.at == stage.span.to <= plan.length }
  claim every one in plan.checkpoints.all {
    if 0 < one.at <= plan.length {
      any stage in result { stage.end == one }
    }
  }

  claim every stage in result { is_checkpoint_or_finish(plan, stage.end) }
  claim every stage in result { is_timed_by(schedule, stage) }

  // The stages and the stops at their ends add up to the finish, to the second.
  claim result.is_empty() or result.sum(stage => stage.seconds + stage.stopped) == schedule.finish()

  length = schedule.plan.length
  if not schedule.plan.checkpoints.all.any(one => one.counts(length)) { return [] }

  var stages = List<Stage>(), from: Position = 0
  while from < length {
    invariant from == (stages.last()?.span.to else 0) and from <= length
    invariant stages.sum(stage => stage.seconds + stage.stopped) == schedule.clock_at(from)

    stage = stage_from(schedule, from)
    stages.push(stage)
    from = stage.span.to
  }

  stages
}

fn stage_from(schedule: Schedule, from: Position) -> Stage {
  require from < schedule.plan.length

  end = next_checkpoint(schedule.plan, from)
  stopped = schedule.plan.stopped_by(end.at) - schedule.plan.stopped_by(end.at - 1)
  leaving = schedule.clock_at(end.at)
  arrival = leaving - stopped
  Stage {
    span: Span { from, to: end.at },
    end,
    seconds: arrival - schedule.clock_at(from),
    arrival,
    has_stop: schedule.plan.has_stop_in(Span { from: end.at - 1, to: end.at }),
    stopped,
    leaving,
  }
}

fn next_checkpoint(plan: Plan, from: Position) -> Checkpoint {
  require from < plan.length
  claim from < result.at <= plan.length and is_checkpoint_or_finish(plan, result)
  claim every one in plan.checkpoints.all { one == result or not from < one.at <= result.at }

  ahead = plan.checkpoints.all.filter(one => from < one.at <= plan.length)
  ahead.min_by(one => one.at) else Checkpoint { name: "Finish", at: plan.length }
}

spec fn is_checkpoint_or_finish(plan: Plan, end: Checkpoint) -> Bool {
  if plan.checkpoints.has_one_at(end.at) { return plan.checkpoints.all.has(end) }
  end == Checkpoint { name: "Finish", at: plan.length }
}

// She arrives before any stops exactly at the stage's end, and leaves after them.
spec fn is_timed_by(schedule: Schedule, stage: Stage) -> Bool {
  (plan, at) = (schedule.plan, stage.span.to)
  stage.leaving == schedule.clock_at(at)
    and stage.has_stop == (any stop in plan.stops { stop.at == at < plan.length })
    and stage.stopped
      == plan.stops.sum(stop => if stop.at == at < plan.length { stop.seconds } else { 0 })
    and stage.arrival == stage.leaving - stage.stopped
    and stage.seconds == stage.arrival - schedule.clock_at(stage.span.from)
}
