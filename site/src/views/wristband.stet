// The wristband, which is drawn at its real size both on the screen and on paper.
import icons { Icon }
import ../rules/notation { distance_text, marker_text, time_of_day_text, time_text }
import ../rules/plan { BandKind }
import ../rules/splits { Split }
import ../rules/stages { Stage }
import ../state

pub view Wristband() {
  <section class="panel wristband" aria-labelledby="wristband-title">
    <h2 id="wristband-title">"Wristband"</h2>
    <div class="segmented choice" role="group" aria-label="Kind of wristband">
      <KindButton kind={:by_marker} label="By the {state.unit.noun}"/>
      <KindButton kind={:by_checkpoint} label="By checkpoint"/>
    </div>
    if state.results.has_band() {
      if state.results.band_kind != state.plan.band {
        <p class="hint choice">"No checkpoint counts yet, so this is by the {state.unit.noun}."</p>
      }
      <div class="bands">
        for i, band in state.results.bands key i {
          match band {
            :by_marker(columns) => <MarkerBand columns={columns}/>
            :by_checkpoint(stages) => <CheckpointBand stages={stages}/>
          }
        }
      </div>
      <p class="hint">"Print at 100%, cut it out, cover it in clear tape and join the ends."</p>
      <Legend kind={state.results.band_kind}/>
    } else {
      <p class="hint">"There will be a wristband once the plan is within reach."</p>
    }
  </section>
}

view KindButton(kind: BandKind, label: Str) {
  <button aria-pressed={state.plan.band == kind} on.click={state.change(it => it.band = kind)}>
    {label}
  </button>
}

view Legend(kind: BandKind) {
  <p class="hint legend">
    if kind is :by_marker { <span>"▲ climb"</span><span>"▽ descent"</span> }
    <span><Icon name={icons.droplet}/>" water"</span>
    if kind is :by_marker {
      <span><Icon name={icons.pin}/>" pinned"</span>
    } else {
      <span>"Each time is when you leave."</span>
    }
  </p>
}

// The strip of paper that either kind of band is printed on.
view Strip(subtitle: Str, children: view()) {
  <div class="band">
    <div class="title">
      <span>{state.plan.name}</span>
      <b>{time_text(state.schedule.finish())}</b>
      <span>{subtitle}</span>
    </div>
    <div class="times">children()</div>
    <div class="tab" aria-hidden="true"></div>
  </div>
}

view MarkerBand(columns: [List<Split>]) {
  <Strip subtitle="by the {state.unit.noun}">
    for i, column in columns key i {
      <ol>
        for split in column key split.span.to { <Marker split={split}/> }
      </ol>
    }
  </Strip>
}

view Marker(split: Split) {
  (gain, loss) = state.plan.profile.gain_and_loss(split.span.from, split.span.to)

  // A split is a climb or a descent if its average grade is 1% or more.
  is_climb = (gain - loss) * 100 >= split.span.length()
  is_descent = (loss - gain) * 100 >= split.span.length()

  <li class.last={split.span.to == state.plan.length}>
    <span>{marker_text(split.span, state.unit)}</span>
    <span class="signs">
      if is_climb { <span class="up">"▲"</span> }
      if is_descent { <span class="down">"▽"</span> }
      if split.has_stop { <WaterSign/> }
      if state.plan.pins.overlap(split.span) {
        <span class="pin" role="img" aria-label="pinned"><Icon name={icons.pin}/></span>
      }
    </span>
    <b>{time_text(split.clock)}</b>
  </li>
}

view CheckpointBand(stages: [Stage]) {
  <Strip subtitle="by checkpoint">
    <ol class="stages">
      for stage in stages key stage.span.to { <CheckpointRow stage={stage}/> }
    </ol>
  </Strip>
}

view CheckpointRow(stage: Stage) {
  <li class.last={stage.end.at == state.plan.length}>
    <div>
      <span class="place">{stage.end.name}</span>
      if stage.has_stop { <span class="signs"><WaterSign/></span> }
      <b>{time_text(stage.leaving)}</b>
    </div>
    <div class="details">
      <span>"{distance_text(stage.end.at, state.unit)} {state.unit.name}"</span>
      if stage.end.cutoff is some(cutoff) { <span>"cutoff {time_text(cutoff)}"</span> }
      if state.plan.start_time is some(start) {
        <span class="time-of-day">{time_of_day_text(start, stage.leaving)}</span>
      }
    </div>
  </li>
}

view WaterSign() {
  <span class="water" role="img" aria-label="water"><Icon name={icons.droplet}/></span>
}
