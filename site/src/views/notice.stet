// Says whether the plan is within reach and why, and how it stands with its cutoffs. If her goal
// can't be run, it offers the nearest that can.
import icons { Icon }
import ../rules/legs { Leg }
import ../rules/notation { length_text, pace_with_unit, span_text, time_text }
import ../rules/results { Results }
import ../rules/schedule { Schedule }
import ../rules/stages { Stage, first_missed, tightest }
import ../rules/units { Pace }
import ../rules/verdict { nearest_goal }
import ../state

// A plan with no limit isn't turned down, but nor has it passed anything.
type Tone = passed | no_limit | refused

data Message { tone: Tone, headline: Text, sentences: List<Text> }

pub view Notice() {
  live message = message_for(state.results)
  live offer = nearest_goal(state.plan)

  <div class="notice {@message.tone.name}" role="status">
    match @message.tone {
      :passed => <Icon name={icons.circle_check}/>
      :no_limit => <Icon name={icons.info}/>
      :refused => <Icon name={icons.triangle_alert}/>
    }
    <p><strong>{@message.headline}</strong>" {@message.sentences.join(" ")}"</p>
    if @offer is some(goal) {
      <button class="small" on.click={state.change(it => it.goal = goal)}>
        "Aim for {time_text(goal)}"
      </button>
    }
  </div>
}

fn message_for(shown: Results) -> Message {
  plan = shown.schedule.plan
  var message = about_the_verdict(shown)
  if shown.verdict is :within_reach and tightest(shown.stages) is some((stage, to_spare)) {
    spare = time_text(to_spare)
    message.sentences.push("Your tightest cutoff is {stage.end.name}, with {spare} to spare.")
  }

  if plan.checkpoints.first_cutoff_past(plan.length) is some(beyond) {
    message.sentences.push("The cutoff at {beyond.name} is past the finish, and isn't checked.")
  }

  message
}

fn about_the_verdict(shown: Results) -> Message {
  run = shown.schedule
  too_fast = if run.plan.aim is :goal_time { "Out of reach." } else { "Over your limit." }
  too_slow = "Too much time."
  match shown.verdict {
    :within_reach => in_reach(run)
    :over_limit => refusal(too_fast, "It takes {fastest(run, run.legs)}.")
    :pin_over_limit => {
      pinned = run.legs.filter(leg => leg.pinned is not none)
      refusal(too_fast, "You pinned {fastest(run, pinned)}.")
    }
    :no_time_left if not run.has_free_legs() => refusal(too_fast, all_pinned(run))
    :no_time_left => refusal(
      too_fast,
      "After any stops and pinned sections, this goal leaves too little time to run.",
    )
    :time_to_spare if not run.has_free_legs() => refusal(too_slow, all_pinned(run))
    :time_to_spare => refusal(too_slow, "You couldn't go slowly enough to fill this goal.")
    :misses_cutoff => refusal("Misses a cutoff.", too_late(run, shown.stages))
  }
}

fn in_reach(run: Schedule) -> Message {
  limit = run.plan.limit else {
    sentences: List<Text> = [fastest_stretch(run), "Enter your limit to check this plan."]
    return Message { tone: :no_limit, headline: "No limit set.", sentences }
  }

  how = if run.held_length() > 0 { holding_back(run, limit) } else { fastest_stretch(run) }
  Message { tone: :passed, headline: "Within reach.", sentences: [how] }
}

fn refusal(headline: Str, reason: Str) -> Message {
  Message { tone: :refused, headline, sentences: [reason] }
}

fn all_pinned(run: Schedule) -> Text {
  "The whole course is pinned, which fixes the finish at {time_text(run.finish())}."
}

fn too_late(run: Schedule, stages: [Stage]) -> Text {
  (stage, to_spare) = first_missed(stages) else panic("a cutoff that's missed has a row")
  verb = if stage.end.at == run.plan.length { "reach" } else { "leave" }
  "You {verb} {stage.end.name} at {time_text(stage.leaving)}, {time_text(-to_spare)} after it closes."
}

fn holding_back(run: Schedule, limit: Pace) -> Text {
  pace = pace_with_unit(limit, run.plan.unit)
  length = length_text(run.held_length(), run.plan.unit)
  "You hold back to your limit of {pace} for {length} in all."
}

fn fastest_stretch(run: Schedule) -> Text { "Your fastest stretch is {fastest(run, run.legs)}." }

// The fastest of these legs, and how it compares with the limit if it breaks that.
fn fastest(run: Schedule, among: [Leg]) -> Text {
  leg = among.min_by(one => run.pace_of(one)) else panic("a verdict is about at least one leg")
  pace = pace_with_unit(run.pace_of(leg), run.plan.unit)
  stretch = "{pace} for {span_text(leg.span, run.plan.unit)}"
  if run.plan.limit is some(limit) and run.pace_of(leg) < limit {
    limit_text = pace_with_unit(limit, run.plan.unit)
    how = if pace == limit_text { "a shade faster" } else { "faster" }
    return "{stretch}, {how} than your limit of {limit_text}"
  }

  stretch
}
