// The parts of the chart that only show things.
import ../rules/curve { one_percent }
import ../rules/legs { Leg }
import ../rules/notation { pace_text }
import ../rules/schedule { Schedule }
import ../rules/verdict { is_over_limit }
import ../state
import ./frame { Frame, hills_bottom, hills_top, pace_bottom, pace_top }

// A leg needs this many pixels to have its pace written on it, and more for a long one.
const label_width = 30.0
const digit_width = 7.0

// The room that the limit's label and the title of the paces each take, at the left.
const caption_width = 120.0
const caption_height = 14.0
const title_baseline = pace_bottom - 5.0

// A slope's color is at its strongest from this grade on.
const steep_grade = 6 * one_percent

// A drop of water, drawn from its tip.
const drop_outline = "q6 7 6 11 a6 6 0 0 1 -12 0 q0 -4 6 -11z"

fn slope_opacity(grade: Int) -> F64 {
  0.12 + 0.68 * F64(min(grade.abs(), steep_grade)) / F64(steep_grade)
}

fn slope_class(grade: Int) -> Literal {
  if grade > 0 { "uphill" } else if grade < 0 { "downhill" } else { "level" }
}

pub view Markers(frame: Frame) {
  <text
    class="axis title"
    x={frame.distance.start - 14.0}
    y={hills_bottom + 23.0}
    text-anchor="end"
  >
    {state.unit.name}
  </text>
  for tick in frame.distance_ticks(state.unit) {
    <line class="grid" x1={tick.pixel} x2={tick.pixel} y1={pace_top} y2={pace_bottom}/>
    <text class="axis marker-label" x={tick.pixel} y={hills_bottom + 23.0} text-anchor="middle">
      {tick.count}
    </text>
  }
}

view GridLine(frame: Frame, y: F64, label: Str) {
  <line class="grid" x1={frame.distance.start} x2={frame.distance.end} y1={y} y2={y}/>
  <text class="axis" x={frame.distance.start - 9.0} y={y + 4.0} text-anchor="end">{label}</text>
}

pub view Hills(frame: Frame) {
  live base = "{frame.distance.end},{hills_bottom} {frame.distance.start},{hills_bottom}"
  live ridge = state.plan.profile.outline(0, state.plan.length)
    .map(point => "{frame.distance.pixel(point.at)},{frame.height.pixel(point.height)}")

  <text class="axis title" x={frame.distance.start - 9.0} y={hills_top - 12.0} text-anchor="end">
    {state.unit.height_name}
  </text>
  for tick in frame.height_ticks(state.unit) {
    <GridLine frame={frame} y={tick.pixel} label="{tick.count}"/>
  }
  <polygon class="ground" points="{@ridge.join(" ")} {@base}"/>
  for i, leg in state.schedule.legs key i { <Slope frame={frame} leg={leg}/> }
  <polyline class="ridge" points={@ridge.join(" ")}/>
}

view Slope(frame: Frame, leg: Leg) {
  grade = state.plan.profile.grade_at(leg.span.from)
  (left, right) = (frame.distance.pixel(leg.span.from), frame.distance.pixel(leg.span.to))
  left_top = frame.height.pixel(state.plan.profile.height_at(leg.span.from))
  right_top = frame.height.pixel(state.plan.profile.height_at(leg.span.to))

  <polygon
    class={slope_class(grade)}
    opacity={slope_opacity(grade)}
    points="{left},{hills_bottom} {left},{left_top} {right},{right_top} {right},{hills_bottom}"
  />
}

pub view WaterStops(frame: Frame) {
  for i, stop in state.plan.stops key i {
    if stop.is_on_course(state.plan.length) {
      <path class="drop" d="M{frame.distance.pixel(stop.at)} {hills_bottom - 11.0} {drop_outline}"/>
    }
  }
}

fn steps(frame: Frame, schedule: Schedule) -> Text {
  treads = schedule.legs.map(leg => {
    y = frame.pace.pixel(schedule.pace_of(leg)).clamp(pace_top, pace_bottom)
    "{frame.distance.pixel(leg.span.from)},{y} {frame.distance.pixel(leg.span.to)},{y}"
  })

  treads.join(" ")
}

fn limit_baseline(frame: Frame, limit: Int) -> F64 { frame.pace.pixel(limit) - 4.0 }

pub view Paces(frame: Frame) {
  <pattern
    id="stripes"
    width="7"
    height="7"
    patternUnits="userSpaceOnUse"
    patternTransform="rotate(45)"
  >
    <rect class="stripe" width="1.5" height="7"/>
  </pattern>
  for tick in frame.pace_ticks(state.unit) {
    <GridLine
      frame={frame}
      y={tick.pixel}
      label={pace_text(tick.count * state.unit.pace_step(), state.unit)}
    />
  }
  if state.plan.limit is some(limit) and frame.pace.low <= limit <= frame.pace.high {
    y = frame.pace.pixel(limit)
    <line class="limit" x1={frame.distance.start} x2={frame.distance.end} y1={y} y2={y}/>
    <text class="limit-label" x={frame.distance.start + 4.0} y={limit_baseline(frame, limit)}>
      "Your limit, {pace_text(limit, state.unit)}"
    </text>
  }
  if state.schedule.has_pinned_legs() {
    <polyline class="steps unpinned" points={steps(frame, state.unpinned)}/>
  }
  <polyline class="steps" points={steps(frame, state.schedule)}/>
  for i, leg in state.schedule.legs key i { <PaceBar frame={frame} leg={leg}/> }
  <text class="axis title" x={frame.distance.start + 4.0} y={title_baseline}>
    "Pace per {state.unit.noun}"
  </text>
}

view PaceBar(frame: Frame, leg: Leg) {
  grade = state.plan.profile.grade_at(leg.span.from)
  pace = state.schedule.pace_of(leg)
  (left, right) = (frame.distance.pixel(leg.span.from), frame.distance.pixel(leg.span.to))
  y = frame.pace.pixel(pace).clamp(pace_top, pace_bottom)

  <g
    class="bar"
    class.pinned={leg.pinned is not none}
    class.held={state.schedule.is_held(leg)}
    class.too-fast={is_over_limit(state.schedule, leg)}
  >
    <rect
      class={slope_class(grade)}
      opacity={slope_opacity(grade) / 2.0}
      x={left}
      y={y}
      width={right - left}
      height={pace_bottom - y}
    />
    if state.schedule.is_held(leg) { <HeldMarks left={left} right={right} y={y}/> }
    <line x1={left} x2={right} y1={y} y2={y}/>
    <PaceLabel frame={frame} label={pace_text(pace, state.unit)} left={left} right={right} y={y}/>
  </g>
}

// It's left out if it would overlap another label.
view PaceLabel(frame: Frame, label: Str, left: F64, right: F64, y: F64) {
  (middle, width) = ((left + right) / 2.0, max(label_width, digit_width * F64(label.size)))
  has_room_below = y + 20.0 < pace_bottom
  baseline = if has_room_below { y + 16.0 } else { y - 7.0 }
  captions = [title_baseline, state.plan.limit.map(limit => limit_baseline(frame, limit))]
  meets_a_caption = middle - width / 2.0 < frame.distance.start + caption_width
    and captions.any(
      caption => caption is some(other) and (baseline - other).abs() < caption_height
    )

  if right - left >= width and not meets_a_caption {
    <text x={middle} y={baseline} text-anchor="middle">{label}</text>
  }
}

// A held leg is striped. It also has a post at each end, which shows even if it's a few steps long.
view HeldMarks(left: F64, right: F64, y: F64) {
  <path class="stripes" fill="url(#stripes)" d="M{left} {y} H{right} V{pace_bottom} H{left} z"/>
  <path class="posts" d="M{left} {y - 2.0} v12 M{right} {y - 2.0} v12"/>
}
