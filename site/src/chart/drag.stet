// What dragging a part of the chart does to the plan.
import ../rules/notation { whole_height }
import ../rules/pinning { whole_pace }
import ../rules/pins { Pin }
import ../rules/placing { snapped }
import ../rules/plan { Plan }
import ../rules/span { Span }
import ../rules/units { Height, Position, Unit, highest_height, lowest_height }
import ./frame { Frame }

// A pointer has to go this many pixels in a direction to change anything in it. So a click pins
// nothing, and raising a point doesn't nudge it off a distance that was typed.
const slack = 3.0

// What the runner has taken hold of.
pub type Grip =
  | point(index: Int)
  | stop(index: Int)
  | section(span: Span, pace: Int)
  | pin_start(index: Int)
  | pin_end(index: Int)

// How things stood at the press. The frame is kept so that the axes hold still under the pointer.
pub data Drag { grip: Grip, plan: Plan, frame: Frame, x: F64, y: F64 }

// The plan with the pointer here, and the place that the dragged thing is now at. It's none if
// something is in the way.
pub fn Drag.moved_to(self, x: F64, y: F64) -> (Plan, Position)? {
  var plan = @plan
  place = match @grip {
    :point(index) => try @move_point(edit plan, index, x, y)
    :stop(index) => {
      plan.stops[index].at = @slid(plan.stops[index].at, x)
      if not plan.stops[index].is_on_course(plan.length) { return none }
      plan.stops[index].at
    }
    :section(span, pace) => try @pin_section(edit plan, span, pace, y)
    :pin_start(index) | :pin_end(index) => try @resize_pin(edit plan, index, x)
  }

  (plan, place)
}

fn Drag.slid(self, at: Position, x: F64) -> Position {
  if (x - @x).abs() < slack { return at }
  snapped(@plan, @frame.distance.value(@frame.distance.pixel(at) + x - @x))
}

fn Drag.move_point(self, edit plan: Plan, index: Int, x: F64, y: F64) -> Position? {
  var point = copy plan.profile.points[index]
  point.at = @slid(point.at, x)
  if (y - @y).abs() >= slack {
    point.height = height_at_pixel(@frame, plan.unit, @frame.height.pixel(point.height) + y - @y)
  }

  if plan.profile.move(index, point) { point.at } else { none }
}

fn Drag.pin_section(self, edit plan: Plan, span: Span, pace: Int, y: F64) -> Position? {
  middle = (span.from + min(span.to, plan.length)) / 2
  if (y - @y).abs() < slack { return middle }

  dragged = @frame.pace.value(@frame.pace.pixel(pace) + y - @y)
  pin = Pin { span, pace: whole_pace(dragged, plan.unit) }

  // A steep climb can be slower than any pin, and dragging that down mustn't speed it up.
  if y > @y and pin.pace < pace { return none }

  fits = match plan.pins.index_at(span.from) {
    some(index) => plan.pins.replace(index, pin)
    none => plan.pins.add(pin)
  }

  if fits { middle } else { none }
}

fn Drag.resize_pin(self, edit plan: Plan, index: Int, x: F64) -> Position? {
  pin = @plan.pins.all[index]
  is_start = @grip is :pin_start(_)
  edge = @slid(if is_start { pin.span.from } else { pin.span.to }, x)
  span = if is_start { Span.between(edge, pin.span.to) } else { Span.between(pin.span.from, edge) }
  if plan.pins.replace(index, Pin { ..pin, span: try span }) { edge } else { none }
}

// The height at this pixel, to the nearest foot or meter.
pub fn height_at_pixel(frame: Frame, unit: Unit, y: F64) -> Height {
  rounded = F64(whole_height(frame.height.value(y), unit)) * unit.height_size
  rounded.round().to_int_clamped(lowest_height, highest_height)
}
