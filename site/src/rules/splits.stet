// The times at each marker, which are what the table and the wristband show.
import ./schedule { Schedule, ticks_over }
import ./span { Span }
import ./units { Position, ticks_per_second }

// The ground from one marker to the next. `clock` is the time at its end, after any stop there.
pub data Split { span: Span, running: Int, has_stop: Bool, stopped: Int, clock: Int }

pub fn splits_of(schedule: Schedule) -> List<Split> {
  claim never panics
  claim terminates

  spec plan = schedule.plan

  // There's a split for each mile or kilometer, and one for whatever is left at the end.
  claim result.size > 0 and result[result.size - 1].span.to == plan.length
  claim every i, split in result {
    split.span.from == i * plan.unit.length
      and split.span.to == min(split.span.from + plan.unit.length, plan.length)
  }

  // The splits and stops add up to each marker's time, and to the finish, to the second.
  claim every i, split in result { split.clock == result[..i + 1].sum(seconds) }
  claim every split in result { split.clock == schedule.clock_at(split.span.to) }
  claim result.sum(seconds) == schedule.finish()
  claim result.sum(split => split.stopped) == plan.stopped_by(plan.length)
  claim result.sum(split => split.running) == schedule.running_by(plan.length)

  // Each has just the running and the stops that lie on its own ground.
  claim every split in result {
    split.running == schedule.running_over(split.span)
      and split.stopped == plan.stopped_by(split.span.to) - plan.stopped_by(split.span.from)
  }

  // A split is marked for water if there's a stop on it, even one of no time, and only then.
  claim every split in result {
    split.has_stop == any stop in plan.stops {
      split.span.from < stop.at <= split.span.to and stop.at < plan.length
    }
  }

  // Rounding moves no split by as much as a second.
  claim every split in result {
    exact = ticks_over(schedule.legs, schedule.pacing, split.span)
    (split.running * ticks_per_second - exact).abs() < ticks_per_second
  }

  (length, unit) = (schedule.plan.length, schedule.plan.unit)
  var splits = List<Split>(), from: Position = 0
  while from < length {
    invariant from == min(splits.size * unit.length, length)
    invariant splits.sum(seconds) == schedule.clock_at(from)
    invariant splits.sum(split => split.stopped) == plan.stopped_by(from)
    invariant splits.sum(split => split.running) == schedule.running_by(from)

    to = min(from + unit.length, length)
    splits.push(split_over(schedule, Span { from, to }))
    from = to
  }

  splits
}

fn split_over(schedule: Schedule, span: Span) -> Split {
  Split {
    span,
    running: schedule.running_over(span),
    has_stop: schedule.plan.has_stop_in(span),
    stopped: schedule.plan.stopped_by(span.to) - schedule.plan.stopped_by(span.from),
    clock: schedule.clock_at(span.to),
  }
}

pub spec fn seconds(split: Split) -> Int { split.running + split.stopped }
