// The rules that a runner relies on, stated for every plan. Each part has the rules on one subject,
// and this file has the terms that they share. None of it runs in the page.
import ./bands { splits_on, stages_on }
import ./checkpoints { Checkpoint }
import ./curve { Grade }
import ./legs { Leg, Pacing }
import ./pins { Pin }
import ./plan { Plan }
import ./profile { Point, grade_between }
import ./results { Results }
import ./schedule { Schedule, held_time }
import ./span { Span }
import ./splits { Split, splits_of }
import ./stages { Stage, stages_of }
import ./units { Goal, Pace, Position, ticks_per_second }
import ./verdict { judge, nearest_goal }

part promises/pace
part promises/times
part promises/limit
part promises/reach
part promises/cutoffs
part promises/band
part promises/lemmas

// The millimeter after this place ends beyond half the race's distance.
spec fn is_past_halfway(plan: Plan, at: Int) -> Bool { 2 * (at + 1) > plan.length }

// Even effort: the one flat pace of the whole race, times the curve's cost for this grade, and
// slower by the fade in the second half.
spec fn even_pace_due(run: Schedule, grade: Grade, at: Int) -> Int {
  percent = if is_past_halfway(run.plan, at) { 100 + run.plan.fade } else { 100 }
  (run.pacing.flat_pace * (run.plan.curve.cost(grade) * percent)).ceil_div(1_000_000)
}

// Unpinned ground is run at even effort, or at her limit if she holds back and that would be
// faster.
spec fn unpinned_pace(run: Schedule, grade: Grade, at: Int) -> Int {
  max(even_pace_due(run, grade, at), run.pacing.held_at else 0)
}

// The pace that's due over the millimeter after this place. It knows nothing of legs.
spec fn pace_due(run: Schedule, at: Position) -> Int {
  run.plan.pins.pace_at(at) else unpinned_pace(run, run.plan.profile.grade_at(at), at)
}

spec fn ticks_due(run: Schedule, at: Position) -> Int {
  if at == 0 { 0 } else { ticks_due(run, at - 1) + pace_due(run, at - 1) }
}

// She leaves each checkpoint that counts no later than its cutoff.
spec fn makes_every_cutoff(run: Schedule) -> Bool {
  every one in run.plan.checkpoints.all {
    if 0 < one.at <= run.plan.length and one.cutoff is some(cutoff) {
      run.clock_at(one.at) <= cutoff
    }
  }
}

// The time that her goal leaves for running, in the unit of `held_time`.
spec fn time_to_run(plan: Plan) -> Int {
  (plan.goal - plan.stopped_by(plan.length)) * ticks_per_second * 1_000_000
}
