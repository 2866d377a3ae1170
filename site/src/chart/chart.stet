// The hill profile, with the pace beneath it.
import page
import ../rules/placing { next_place, snapped }
import ../rules/profile { Point }
import ../rules/units { Position }
import ../state
import ./checkpoint_marks { CheckpointMarks }
import ./drag { Drag, Grip, height_at_pixel }
import ./frame { Frame, chart_height, hills_bottom, pace_bottom, pace_top }
import ./handles { Handles }
import ./layers { Hills, Markers, Paces, WaterStops }
import ./readout { Readout }

var width = 800.0
var pointed_at: Position? = none

// A handle hears a press just before the chart does, and leaves its grip here.
var grabbed: Grip? = none
var held: Drag? = none
var holding_pointer = 0

// A double click goes to the chart, even if its presses were on a point or a drop.
var has_pressed_a_knob = false

live frame = @held?.frame else Frame(state.schedule, @width)

// A drag is over once its preview has gone, whether that was kept, canceled or overtaken.
task let_go {
  run while not state.is_previewing

  @held = none
}

pub view Chart() {
  // The chart is drawn at its real width, so that its text is the same size on any screen.
  task follow_width {
    await page.watch_rect("#chart", found => if found is some(box) {
      @width = max(box.width, 200.0)
    })
  }

  <figure>
    <div
      id="chart"
      role="group"
      aria-label="Chart"
      tabindex="0"
      on.keydown={point_by_key(event)}
      on.blur={@pointed_at = none}
      on.pointerdown={press(event)}
      on.pointermove={move(event)}
      on.pointerup={if is_dragging_with(event) { state.keep_preview() }}
      on.pointercancel={if is_dragging_with(event) { state.drop_preview() }}
      on.pointerleave={@pointed_at = none}
      on.dblclick={add_point_or_unpin(event)}
    >
      <Drawing/>
      <CheckpointMarks frame={@frame}/>
      if @pointed_at is some(at) and at <= state.plan.length { <Readout frame={@frame} at={at}/> }
      <Handles frame={@frame} on.grab={@grabbed = value}/>
    </div>
    <figcaption class="hint">
      <b>"Drag a pace down to pin it slower."</b>
      " Drag the points and drops to shape the course. Double-click to add a point, or to unpin."
      " Point, or use ← and →, to read any place."
      if state.has_paces and state.schedule.held_length() > 0 {
        " Stripes show where you hold back."
      }
    </figcaption>
  </figure>
}

view Drawing() {
  <svg
    viewBox="0 0 {@width} {chart_height}"
    role="img"
    aria-label="The hill profile, with your pace beneath it"
  >
    <Markers frame={@frame}/>
    <Hills frame={@frame}/>
    <WaterStops frame={@frame}/>
    if state.has_paces {
      <Paces frame={@frame}/>
    } else {
      <text
        class="no-paces"
        x={@width / 2.0}
        y={(pace_top + pace_bottom) / 2.0}
        text-anchor="middle"
      >
        "No pace meets this goal."
      </text>
    }
  </svg>
}

fn is_dragging_with(pointer: PointerEvent) -> Bool {
  @held is not none and pointer.id == @holding_pointer
}

fn press(pointer: PointerEvent) {
  @has_pressed_a_knob = @grabbed is some(:point(_) | :stop(_))
  grip = @grabbed.take() else return
  if pointer.button != 0 or state.is_previewing { return }
  @held = Drag { grip, plan: state.plan, frame: @frame, x: pointer.x, y: pointer.y }
  @holding_pointer = pointer.id
  state.show_preview(state.plan)
}

fn move(pointer: PointerEvent) {
  drag = @held else {
    @pointed_at = snapped(state.plan, @frame.distance.value(pointer.x))
    return
  }

  if is_dragging_with(pointer) and drag.moved_to(pointer.x, pointer.y) is some((plan, place)) {
    state.show_preview(plan)
    @pointed_at = place
  }
}

fn point_by_key(key: KeyEvent) {
  if key.alt or key.ctrl or key.meta { return }
  at = min(@pointed_at else 0, state.plan.length)
  @pointed_at = match key.key {
    "ArrowRight" => next_place(state.plan, at, 1)
    "ArrowLeft" => next_place(state.plan, at, -1)
    "PageUp" => snapped(state.plan, at + state.unit.length)
    "PageDown" => snapped(state.plan, at - state.unit.length)
    "Home" => 0
    "End" => state.plan.length
    else => return
  }

  key.prevent_default()
}

fn add_point_or_unpin(pointer: PointerEvent) {
  if @has_pressed_a_knob { return }
  at = @frame.distance.value(pointer.x)
  if pointer.y <= hills_bottom {
    point = Point {
      at: snapped(state.plan, at),
      height: height_at_pixel(@frame, state.unit, pointer.y),
    }

    _ = state.change(it => it.profile.add(point))
  } else if state.plan.pins.index_at(at) is some(index) {
    state.change(it => it.pins.remove(index))
  }
}
