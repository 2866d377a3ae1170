import ../rules/curve { one_percent }
import ../rules/notation { distance_text, pace_with_unit, time_text, whole_height }
import ../rules/units { Position }
import ../state
import ./frame { Frame }

// A line through the chart at one place, with the figures for that place above it.
pub view Readout(frame: Frame, at: Position) {
  // At the finish line, the slope and the pace are those that led up to it.
  underfoot = min(at, state.plan.length - 1)
  grade = F64(state.plan.profile.grade_at(underfoot)) / F64(one_percent)
  height = whole_height(state.plan.profile.height_at(at), state.unit)
  leg = state.schedule.legs.first_where(one => one.span.has(underfoot)) else return

  <div class="readout" style.left="{frame.distance.pixel(at)}px" aria-hidden="true">
    // The label slides along its line as that crosses the chart, so it never leaves either side.
    <p style.translate="{-15 - 85 * at / state.plan.length}%">
      <b>"{distance_text(at, state.unit)} {state.unit.name}"</b>
      " · {height.with_commas()} {state.unit.height_name} · {grade.to_fixed(1)}%"
      if state.has_paces {
        " · {pace_with_unit(state.schedule.pace_of(leg), state.unit)}"
        if state.schedule.is_held(leg) { " held" }
        " · "
        <b>{time_text(state.schedule.clock_at(at))}</b>
      }
    </p>
  </div>
}
