// The wristband, which is drawn at its real size both on the screen and on paper.
import icons { Icon }
import ../rules/notation { marker_text, time_text }
import ../rules/splits { Split }
import ../state

pub view Wristband() {
  <section class="panel wristband" aria-labelledby="wristband-title">
    <h2 id="wristband-title">"Wristband"</h2>
    if state.results.has_band() {
      <div class="bands">
        for i, band in state.results.bands key i { <Band columns={band.columns}/> }
      </div>
      <p class="hint">"Print at 100%, cut it out, cover it in clear tape and join the ends."</p>
      <p class="hint legend">
        <span>"▲ climb"</span>
        <span>"▽ descent"</span>
        <span><Icon name={icons.droplet}/>" water"</span>
        <span><Icon name={icons.pin}/>" pinned"</span>
      </p>
    } else {
      <p class="hint">"There will be a wristband once the plan is within reach."</p>
    }
  </section>
}

view Band(columns: [List<Split>]) {
  <div class="band">
    <div class="title">
      <span>{state.plan.name}</span>
      <b>{time_text(state.schedule.finish())}</b>
      <span>"by the {state.unit.noun}"</span>
    </div>
    <div class="times">
      for i, column in columns key i {
        <ol>
          for split in column key split.span.to { <Marker split={split}/> }
        </ol>
      }
    </div>
    <div class="tab" aria-hidden="true"></div>
  </div>
}

view Marker(split: Split) {
  (gain, loss) = state.plan.profile.gain_and_loss(split.span.from, split.span.to)

  // A split is a climb or a descent if its average grade is 1% or more.
  is_climb = (gain - loss) * 100 >= split.span.length()
  is_descent = (loss - gain) * 100 >= split.span.length()

  <li class.last={split.span.to == state.plan.length}>
    <span>{marker_text(split.span, state.unit)}</span>
    <span class="signs">
      if is_climb { <span class="up">"▲"</span> }
      if is_descent { <span class="down">"▽"</span> }
      if split.has_stop {
        <span class="water" role="img" aria-label="water"><Icon name={icons.droplet}/></span>
      }
      if state.plan.pins.overlap(split.span) {
        <span class="pin" role="img" aria-label="pinned"><Icon name={icons.pin}/></span>
      }
    </span>
    <b>{time_text(split.clock)}</b>
  </li>
}
