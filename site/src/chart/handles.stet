// The parts of the chart that can be dragged. They're laid over the drawing, so that a finger
// anywhere else on it still scrolls the page.
import ../rules/pinning
import ../rules/span { Span }
import ../state
import ./drag { Grip }
import ./frame { Frame, hills_bottom, pace_bottom, pace_top }

pub view Handles(frame: Frame, on.grab: Grip) {
  <div class="handles" aria-hidden="true">
    if state.has_paces { <PaceHandles frame={frame} on.grab={on.grab(value)}/> }
    for i, stop in state.plan.stops key i {
      if stop.is_on_course(state.plan.length) {
        <Knob
          kind="stop"
          x={frame.distance.pixel(stop.at)}
          y={hills_bottom}
          on.grab={on.grab(:stop(i))}
        />
      }
    }
    for i, point in state.plan.profile.points key i {
      if point.at <= state.plan.length {
        <Knob
          kind="point"
          x={frame.distance.pixel(point.at)}
          y={frame.height.pixel(point.height)}
          on.grab={on.grab(:point(i))}
        />
      }
    }
  </div>
}

view PaceHandles(frame: Frame, on.grab: Grip) {
  fn grab_section(at: Int, pace: Int) {
    if state.plan.pins.index_at(at) is some(index) {
      return on.grab(:section(state.plan.pins.all[index].span, pace))
    }

    // A section may fade partway, and dragging its quicker part down mustn't speed it up.
    span = pinning.section_at(state.schedule, at) else return
    on.grab(:section(span, max(pace, state.schedule.pace_over(span))))
  }

  for i, leg in state.schedule.legs key i {
    pace = state.schedule.pace_of(leg)
    <Rail frame={frame} span={leg.span} pace={pace} on.grab={grab_section(value, pace)}/>
  }
  for i, pin in state.plan.pins.all key i {
    y = frame.pace.pixel(pin.pace)
    if pin.span.from < state.plan.length {
      <Knob
        kind="pin-start"
        x={frame.distance.pixel(pin.span.from)}
        y={y}
        on.grab={on.grab(:pin_start(i))}
      />
    }
    if pin.span.to <= state.plan.length {
      <Knob
        kind="pin-end"
        x={frame.distance.pixel(pin.span.to)}
        y={y}
        on.grab={on.grab(:pin_end(i))}
      />
    }
  }
}

view Knob(kind: Literal, x: F64, y: F64, on.grab) {
  <div class="knob {kind}" style.left="{x}px" style.top="{y}px" on.pointerdown={on.grab()}></div>
}

// The top of one leg's bar. It reports the place where it was grabbed.
view Rail(frame: Frame, span: Span, pace: Int, on.grab: Int) {
  left = frame.distance.pixel(span.from)

  <div
    class="rail"
    style.left="{left}px"
    style.width="{frame.distance.pixel(span.to) - left}px"
    style.top="{frame.pace.pixel(pace).clamp(pace_top, pace_bottom)}px"
    on.pointerdown={on.grab(frame.distance.value(left + event.x).clamp(span.from, span.to - 1))}
  ></div>
}
