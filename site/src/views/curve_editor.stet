// The slope curve, whose knots move by dragging or by the arrow keys.
import ../chart/frame { Scale }
import ../rules/curve {
  Change, Curve, Knot, Style, flat_knot, greatest_change, knot_count, knot_grade, least_change,
  one_percent,
}
import ../rules/notation { pace_with_unit, signed }
import ../state

const width = 320.0
const height = 230.0
const top = 22.0
const bottom = 190.0

const grades = Scale {
  low: knot_grade(0),
  high: knot_grade(knot_count - 1),
  start: 20.0,
  end: 300.0,
}

// The height goes by ratio, which leaves room for the small changes that most slopes make.
fn log_cost(change: Int) -> F64 { (1.0 + F64(change) / 100.0).ln() }
const pixels_per_log = (bottom - top) / (log_cost(greatest_change) - log_cost(least_change))

fn y_of(change: Change) -> F64 {
  bottom - (log_cost(change) - log_cost(least_change)) * pixels_per_log
}

fn raised(change: Change, pixels: F64) -> Int {
  (((log_cost(change) + pixels / pixels_per_log).exp() - 1.0) * 100.0).round().to_int_clamped()
}

data Held { knot: Knot, change: Change, pointer: Int, client_y: F64 }

var held: Held? = none

task let_go {
  run while not state.is_previewing

  @held = none
}

pub view CurveEditor() {
  <p class="hint">
    "How much longer each slope takes you than the flat. Drag the dots to suit your legs."
  </p>
  <Drawing/>
  <div class="styles" role="group" aria-label="Ready-made curves">
    for style in Style.all {
      <button
        class="small"
        aria-pressed={state.plan.curve == Curve(style)}
        on.click={state.change(it => it.curve = Curve(style))}
      >
        {style.label}
      </button>
    }
  </div>
}

view Drawing() {
  live changes = state.plan.curve.changes
  live corners =
    List.filled_by(knot_count, knot => "{grades.pixel(knot_grade(knot))},{y_of(@changes[knot])}")

  <svg
    id="curve"
    viewBox="0 0 {width} {height}"
    role="group"
    aria-label="Slope curve"
    on.pointermove={move(event)}
    on.pointerup={if @held?.pointer == event.id { state.keep_preview() }}
    on.pointercancel={if @held?.pointer == event.id { state.drop_preview() }}
  >
    <CourseGrades/>
    <line class="flat" x1="0" x2={width} y1={y_of(0)} y2={y_of(0)}/>
    <polyline points={@corners.join(" ")}/>
    for knot in 0..knot_count { <KnotMark knot={knot} change={@changes[knot]}/> }
    <text class="axis" x="50" y={height - 4.0}>"← Downhill"</text>
    <text class="axis" x={width - 50.0} y={height - 4.0}>"Uphill →"</text>
  </svg>
}

// Shades the grades that this course has, since the rest of the curve changes nothing.
view CourseGrades() {
  found = state.schedule.legs.map(
    leg => state.plan.profile.grade_at(leg.span.from).clamp(grades.low, grades.high)
  )
  left = grades.pixel(found.min() else return) - 1.0
  right = grades.pixel(found.max() else return) + 1.0

  <rect class="course" x={left} y="16" width={right - left} height={bottom - 16.0} rx="4"/>
  <text class="axis" x={(left + right) / 2.0} y="11">"This course"</text>
}

view KnotMark(knot: Knot, change: Change) {
  (x, y) = (grades.pixel(knot_grade(knot)), y_of(change))
  grade = "{signed(knot_grade(knot) / one_percent)}%"

  <text class="axis" x={x} y={bottom + 17.0}>{grade}</text>
  if knot != flat_knot {
    <g
      class="knot"
      class.slower={change > 0}
      role="slider"
      tabindex="0"
      aria-label="Percent of extra time on a {grade} slope"
      aria-orientation="vertical"
      aria-valuemin={least_change}
      aria-valuemax={greatest_change}
      aria-valuenow={change}
      on.pointerdown={grab(knot, event)}
      on.pointermove={}
      on.keydown={nudge(knot, event)}
    >
      <circle class="reach" cx={x} cy={y} r="15"/>
      <circle cx={x} cy={y} r="5.5"/>
      <text x={x} y={y - 12.0}>"{signed(change)}%"</text>
    </g>
  }
}

fn grab(knot: Knot, pointer: PointerEvent) {
  if pointer.button != 0 or state.is_previewing { return }
  @held = Held {
    knot,
    change: state.plan.curve.changes[knot],
    pointer: pointer.id,
    client_y: pointer.client_y,
  }

  state.show_preview(state.plan)
}

fn move(pointer: PointerEvent) {
  if @held is some(held) and held.pointer == pointer.id {
    pixels = (held.client_y - pointer.client_y) * width / pointer.width
    var plan = state.plan
    plan.curve.adjust(held.knot, raised(held.change, pixels))
    state.show_preview(plan)
  }
}

fn nudge(knot: Knot, press: KeyEvent) {
  step = match press.key {
    "ArrowUp" | "ArrowRight" => 1
    "ArrowDown" | "ArrowLeft" => -1
    "PageUp" => 10
    "PageDown" => -10
    else => return
  }

  press.prevent_default()
  wanted = state.plan.curve.changes[knot] + step
  state.change(it => it.curve.adjust(knot, wanted))
}
