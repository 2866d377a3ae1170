// What the page shows for a plan. It's all worked out together, so the parts can't disagree.
import ./bands { Band, bands_of, checkpoint_bands_of, rows_on, stages_on }
import ./plan { Plan }
import ./schedule { Schedule }
import ./splits { Split, splits_of }
import ./stages { Stage, stages_of }
import ./verdict { Verdict, judge }

pub type Results {
  pub readonly schedule: Schedule,
  pub readonly verdict: Verdict,
  pub readonly splits: List<Split>,
  pub readonly stages: List<Stage>,
  pub readonly bands: List<Band>,
}
  claim @verdict == judge(@schedule)
  // The table has every split, unless they'd add up to something other than her goal.
  claim if @schedule.plan.aim is :goal_time and @schedule.finish() != @schedule.plan.goal {
    @splits.is_empty()
  } else {
    @splits == splits_of(@schedule)
  }
  claim if @verdict is :misses_cutoff { not @splits.is_empty() }
  // The checkpoints' table has every stage, whenever there are splits.
  claim if @splits.is_empty() { @stages.is_empty() } else { @stages == stages_of(@schedule) }
  // There's a band if the plan is in reach, and only then. Its rows are one table's, in order.
  claim @bands.is_empty() == (@verdict is not :within_reach)
  claim @bands.is_empty()
    or if @schedule.plan.band is :by_checkpoint and not @stages.is_empty() {
      stages_on(@bands) == @stages and rows_on(@bands).is_empty()
    } else {
      rows_on(@bands) == @splits and stages_on(@bands).is_empty()
    }

pub fn Results.new(plan: Plan) -> Results {
  claim never panics
  claim terminates
  claim result.schedule == Schedule(plan)

  run = Schedule(plan)
  verdict = judge(run)

  // A schedule that misses the goal is only the closest attempt, so its paces aren't shown.
  has_paces = plan.aim is :flat_pace or run.finish() == plan.goal
  shown = if has_paces { splits_of(run) } else { [] }
  staged = if has_paces { stages_of(run) } else { [] }
  printed = if verdict is not :within_reach {
    []
  } else if plan.band is :by_checkpoint and not staged.is_empty() {
    checkpoint_bands_of(staged)
  } else {
    bands_of(shown)
  }

  Results { schedule: run, verdict, splits: shown, stages: staged, bands: printed }
}

pub fn Results.has_band(self) -> Bool {
  claim result == (judge(@schedule) is :within_reach)

  not @bands.is_empty()
}
