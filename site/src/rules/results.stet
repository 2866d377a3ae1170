// What the page shows for a plan. It's all worked out together, so the parts can't disagree.
import ./bands { Band, checkpoint_bands_of, marker_bands_of, splits_on, stages_on }
import ./plan { BandKind, Plan }
import ./schedule { Schedule }
import ./splits { Split, splits_of }
import ./stages { Stage, stages_of }
import ./verdict { Verdict, judge }

pub type Results {
  pub readonly schedule: Schedule,
  pub readonly verdict: Verdict,
  pub readonly splits: List<Split>,
  pub readonly stages: List<Stage>,
  pub readonly band_kind: BandKind,
  pub readonly bands: List<Band>,
}
  claim @verdict == judge(@schedule)
  // The table has every split, unless they'd add up to something other than her goal.
  claim if @schedule.plan.aim is :goal_time and @schedule.finish() != @schedule.plan.goal {
    @splits.is_empty()
  } else {
    @splits == splits_of(@schedule)
  }
  claim if @verdict is :misses_cutoff { not @splits.is_empty() }
  // The checkpoints' table has every stage, whenever there are splits.
  claim if @splits.is_empty() { @stages.is_empty() } else { @stages == stages_of(@schedule) }
  // The band is by checkpoint if she chose that and there are stages, and otherwise by the marker.
  claim (@band_kind is :by_checkpoint)
    == (@schedule.plan.band is :by_checkpoint and not @stages.is_empty())
  // There's a band if the plan is in reach, and only then. Its rows are one table's, in order.
  claim @bands.is_empty() == (@verdict is not :within_reach)
  claim @bands.is_empty()
    or if @band_kind is :by_checkpoint {
      stages_on(@bands) == @stages and splits_on(@bands).is_empty()
    } else {
      splits_on(@bands) == @splits and stages_on(@bands).is_empty()
    }

pub fn Results.new(plan: Plan) -> Results {
  claim never panics
  claim terminates
  claim result.schedule == Schedule(plan)

  run = Schedule(plan)
  verdict = judge(run)

  // A schedule that misses the goal is only the closest attempt, so its paces aren't shown.
  has_paces = plan.aim is :flat_pace or run.finish() == plan.goal
  shown = if has_paces { splits_of(run) } else { [] }
  staged = if has_paces { stages_of(run) } else { [] }
  band_kind = if staged.is_empty() { BandKind.by_marker } else { plan.band }
  printed = match band_kind {
    _ if verdict is not :within_reach => []
    :by_marker => marker_bands_of(shown)
    :by_checkpoint => checkpoint_bands_of(staged)
  }

  Results { schedule: run, verdict, splits: shown, stages: staged, band_kind, bands: printed }
}

pub fn Results.has_band(self) -> Bool {
  claim result == (judge(@schedule) is :within_reach)

  not @bands.is_empty()
}
