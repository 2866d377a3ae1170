// Says why a plan can't be run, and offers the nearest goal that can.
import icons { Icon }
import ../rules/legs { Leg }
import ../rules/notation { length_text, pace_with_unit, span_text, time_text }
import ../rules/plan { Aim }
import ../rules/schedule { Schedule }
import ../rules/stages { Stage, first_missed, tightest }
import ../rules/units { Pace }
import ../rules/verdict { Verdict, nearest_goal }
import ../state

// A plan with no limit isn't turned down, but nor has it passed anything.
type Tone = passed | unchecked | refused

pub view Notice() {
  live offer = nearest_goal(state.plan)
  live has_limit = state.plan.limit is not none
  live tone = tone_of(state.verdict, @has_limit)

  <div class="notice {@tone.name}" role="status">
    match @tone {
      :passed => <Icon name={icons.circle_check}/>
      :unchecked => <Icon name={icons.info}/>
      :refused => <Icon name={icons.triangle_alert}/>
    }
    <p>
      <strong>{headline(state.verdict, state.plan.aim, @has_limit)}</strong>
      " {reason(state.schedule, state.verdict, state.stages)}"
      if state.verdict is :within_reach and tightest(state.stages) is some((stage, to_spare)) {
        " Your tightest cutoff is {stage.end.name}, with {time_text(to_spare)} to spare."
      }
      if state.plan.checkpoints.first_cutoff_past(state.plan.length) is some(unchecked) {
        " The cutoff at {unchecked.name} is past the finish, and isn't checked."
      }
    </p>
    if @offer is some(goal) {
      <button class="small" on.click={state.change(it => it.goal = goal)}>
        "Aim for {time_text(goal)}"
      </button>
    }
  </div>
}

table tone_of(verdict: Verdict, has_limit: Bool) -> Tone {
  :within_reach | true  => :passed
  :within_reach | false => :unchecked
  _             | _     => :refused
}

table headline(verdict: Verdict, aim: Aim, has_limit: Bool) -> Str {
  :within_reach  | _          | true  => "Within reach."
  :within_reach  | _          | false => "No limit set."
  :time_to_spare | _          | _     => "Too much time."
  :misses_cutoff | _          | _     => "Misses a cutoff."
  _              | :goal_time | _     => "Out of reach."
  _              | :flat_pace | _     => "Over your limit."
}

fn reason(run: Schedule, verdict: Verdict, stages: [Stage]) -> Text {
  match verdict {
    :within_reach => match run.plan.limit {
      some(limit) if run.held_length() > 0 => holding_back(run, limit)
      some(_) => "Your fastest stretch is {fastest(run, run.legs)}."
      none =>
        "Your fastest stretch is {fastest(run, run.legs)}. Enter your limit to check this plan."
    }
    :over_limit => "It takes {fastest(run, run.legs)}."
    :pin_over_limit => "You pinned {fastest(run, run.legs.filter(leg => leg.pinned is not none))}."
    :no_time_left | :time_to_spare if not run.has_free_legs() =>
      "The whole course is pinned, which fixes the finish at {time_text(run.finish())}."
    :no_time_left => "After any stops and pinned sections, this goal leaves too little time to run."
    :time_to_spare => "You couldn't go slowly enough to fill this goal."
    :misses_cutoff => too_late(run, stages)
  }
}

fn too_late(run: Schedule, stages: [Stage]) -> Text {
  (stage, to_spare) = first_missed(stages) else panic("a cutoff that's missed has a row")
  verb = if stage.end.at == run.plan.length { "reach" } else { "leave" }
  "You {verb} {stage.end.name} at {time_text(stage.leaving)}, {time_text(-to_spare)} after it closes."
}

fn holding_back(run: Schedule, limit: Pace) -> Text {
  pace = pace_with_unit(limit, run.plan.unit)
  length = length_text(run.held_length(), run.plan.unit)
  "You hold back to your limit of {pace} for {length} in all."
}

// The fastest of these legs, and how it compares with the limit if it breaks that.
fn fastest(run: Schedule, among: [Leg]) -> Text {
  leg = among.min_by(one => run.pace_of(one)) else panic("a verdict is about at least one leg")
  pace = pace_with_unit(run.pace_of(leg), run.plan.unit)
  stretch = "{pace} for {span_text(leg.span, run.plan.unit)}"
  if run.plan.limit is some(limit) and run.pace_of(leg) < limit {
    limit_text = pace_with_unit(limit, run.plan.unit)
    how = if pace == limit_text { "a shade faster" } else { "faster" }
    return "{stretch}, {how} than your limit of {limit_text}"
  }

  stretch
}
