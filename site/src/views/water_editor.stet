import icons { Icon }
import widgets/menus
import ../entries
import ../rules/notation { distance_text }
import ../rules/placing
import ../rules/plan { Stop, StopTime, max_stops }
import ../state
import ./entry_row { EntryRow, in_course_order }
import ./field { Field }

const usual_stop = 20
const spacings = [1, 2, 3, 5, 10]

pub view WaterEditor() {
  live stops = state.plan.stops

  if @stops.is_empty() {
    <p class="hint">"You have no stops planned. Any that you add count toward your finish time."</p>
  } else {
    <div class="entry-heads" aria-hidden="true"><span>"At"</span><span>"Stop for"</span></div>
  }
  <ul class="entries" aria-label="Water stops" tabindex="-1">
    for place, index in in_course_order(@stops.map(stop => stop.at)) key index {
      stop = @stops.get(index) else continue
      <StopRow name="stop {place + 1}" index={index} stop={stop}/>
    }
  </ul>
  <div class="row">
    <button disabled={@stops.size == max_stops} on.click={add_stop()}>
      <Icon name={icons.plus}/>"Add a stop"
    </button>
    <menus.Menu>
      view label() { "Space evenly" <Icon name={icons.chevron_down}/> }
      for count in spacings {
        <menus.MenuItem on.click={space_stops(count)}>
          "Every {count} {state.unit.name}"
        </menus.MenuItem>
      }
    </menus.Menu>
  </div>
}

view StopRow(name: Str, index: Int, stop: Stop) {
  <EntryRow
    name={name}
    warning={
      if stop.is_on_course(state.plan.length) {
        none
      } else {
        "Only stops between the start and the finish count."
      }
    }
    on.remove={_ = state.change(it => it.stops.remove(index))}
  >
    <Field
      label="Distance of {name}"
      text={distance_text(stop.at, state.unit)}
      unit={state.unit.name}
      on.enter={
        if entries.position(value) is some(at) { state.change(it => it.stops[index].at = at) }
      }
    />
    <Field
      label="Seconds at {name}"
      text="{stop.seconds}"
      unit="seconds"
      on.enter={
        if entries.stop_time(value) is some(seconds) {
          state.change(it => it.stops[index].seconds = seconds)
        }
      }
    />
  </EntryRow>
}

// A new stop is as long as the one that was added last.
fn new_stop_time() -> StopTime { state.plan.stops.last()?.seconds else usual_stop }

fn add_stop() {
  at = placing.emptiest_place(state.plan, state.plan.stops.map(stop => stop.at))
  added = Stop { at, seconds: new_stop_time() }
  state.change(it => it.stops.push(added))
}

fn space_stops(count: Int) {
  (spacing, seconds) = (count * state.unit.length, new_stop_time())
  if not state.change(it => it.space_stops(spacing, seconds)) {
    entries.refuse("Choose a spacing that gives this race from 1 to {max_stops} stops.")
  }
}
