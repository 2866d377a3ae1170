import ../rules/notation { pace_text, time_text, whole_height }
import ../rules/span { Span }
import ../state

pub view Summary() {
  live course = Span { from: 0, to: state.plan.length }
  live climb = state.plan.profile.gain_and_loss(0, state.plan.length).0

  <dl class="summary">
    <div class="finish" class.missed={state.verdict is not :within_reach}>
      match state.plan.aim {
        :goal_time => { <dt>"Goal"</dt><dd>{time_text(state.plan.goal)}</dd> }
        :flat_pace => {
          <dt>"Predicted finish"</dt><dd>{time_text(state.schedule.finish())}</dd>
        }
      }
    </div>
    <PaceFigure
      label="Flat pace"
      pace={if state.schedule.has_free_legs() { state.schedule.pacing.flat_pace } else { none }}
      later={if state.plan.fade > 0 { state.schedule.faded_flat_pace() } else { none }}
    />
    <PaceFigure label="Average moving" pace={state.schedule.pace_over(@course)}/>
    <div>
      <dt>"Climb"</dt>
      <dd>
        {whole_height(@climb, state.unit).with_commas()}<small>" {state.unit.height_name}"</small>
      </dd>
    </div>
    <div><dt>"At water"</dt><dd>{time_text(state.plan.stopped_by(state.plan.length))}</dd></div>
  </dl>
}

view PaceFigure(label: Str, pace: Int?, later: Int? = none) {
  <div>
    <dt>{label}</dt>
    if state.has_paces and pace is some(known) {
      <dd>
        {pace_text(known, state.unit)}<small>"/{state.unit.name}"</small>
        if later is some(faded) { <small>", then "</small>{pace_text(faded, state.unit)} }
      </dd>
    } else {
      <dd>"–"</dd>
    }
  </div>
}
