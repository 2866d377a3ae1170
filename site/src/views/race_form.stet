import ../entries
import ../rules/examples { Distance }
import ../rules/notation { distance_text, pace_text, time_text }
import ../rules/plan { Aim }
import ../state
import ./field { Field }

pub view RaceForm() {
  <section class="panel race" aria-label="Your race">
    <label>
      "Race name"
      <input
        maxlength="40"
        value={state.plan.name}
        on.change={state.change(it => it.name = value.trim())}
      />
    </label>
    <DistanceFields/>
    <div class="segmented" role="group" aria-label="What to work out">
      <AimButton aim={:goal_time} label="Aim for a time"/>
      <AimButton aim={:flat_pace} label="Predict my finish"/>
    </div>
    <div class="pair"><AimField/><LimitField/></div>
    <FadeField/>
  </section>
}

view DistanceFields() {
  <div class="distance">
    <label>
      "Distance"
      <Field
        label="Distance"
        text={distance_text(state.plan.length, state.unit, places: 3)}
        unit={state.unit.name}
        on.enter={set_length(value)}
      />
    </label>
    <div class="segmented" role="group" aria-label="Standard distances">
      for distance in Distance.all {
        <button
          aria-pressed={state.plan.length == distance.length}
          on.click={state.change(it => it.length = distance.length)}
        >
          {distance.label}
        </button>
      }
    </div>
  </div>
}

view AimButton(aim: Aim, label: Str) {
  <button aria-pressed={state.plan.aim == aim} on.click={state.change(it => it.aim = aim)}>
    {label}
  </button>
}

view AimField() {
  match state.plan.aim {
    :goal_time => <label>
      "Goal time"
      <Field
        label="Goal time"
        text={time_text(state.plan.goal)}
        unit=""
        on.enter={set_goal(value)}
      />
    </label>
    :flat_pace => <label>
      "Pace on the flat"
      <Field
        label="Pace on the flat"
        text={pace_text(state.plan.flat_pace, state.unit)}
        unit="/{state.unit.name}"
        on.enter={set_flat_pace(value)}
      />
    </label>
  }
}

view LimitField() {
  <label>
    "Never faster than"
    <Field
      label="Never faster than"
      text={state.plan.limit.map(limit => pace_text(limit, state.unit)) else ""}
      unit="/{state.unit.name}"
      placeholder="No limit"
      on.enter={set_limit(value)}
    />
  </label>
}

view FadeField() {
  <div class="fade">
    <label>
      "Fade"
      <Field label="Fade" text="{state.plan.fade}" unit="%" on.enter={set_fade(value)}/>
    </label>
    <p class="hint">"How much slower you run the second half of the race."</p>
  </div>
}

fn set_length(text: Str) {
  length = entries.race_length(text) else return
  state.change(it => it.length = length)
}

fn set_goal(text: Str) {
  goal = entries.goal(text, state.plan.length) else return
  state.change(it => it.goal = goal)
}

fn set_flat_pace(text: Str) {
  pace = entries.pace(text) else return
  state.change(it => it.flat_pace = pace)
}

fn set_fade(text: Str) {
  fade = entries.fade(text) else return
  state.change(it => it.fade = fade)
}

fn set_limit(text: Str) {
  limit = entries.limit(text) else return
  state.change(it => it.limit = limit)
}
