// The hill profile, with the pace beneath it.
import page
import ../state
import ./frame { Frame, chart_height, pace_bottom, pace_top }
import ./layers { Hills, Markers, Paces, WaterStops }

pub view Chart() {
  var width = 800.0
  live frame = Frame(state.schedule, @width)

  // The chart is drawn at its real width, so that its text is the same size on any screen.
  task follow_width {
    await page.watch_rect("#chart", found => if found is some(box) {
      @width = max(box.width, 200.0)
    })
  }

  <svg
    id="chart"
    viewBox="0 0 {@width} {chart_height}"
    role="img"
    aria-label="The hill profile, with your pace beneath it"
  >
    <Markers frame={@frame}/>
    <Hills frame={@frame}/>
    <WaterStops frame={@frame}/>
    if state.has_paces {
      <Paces frame={@frame}/>
    } else {
      <text
        class="no-paces"
        x={@width / 2.0}
        y={(pace_top + pace_bottom) / 2.0}
        text-anchor="middle"
      >
        "No pace meets this goal."
      </text>
    }
  </svg>
}
