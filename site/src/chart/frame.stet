// Where distances, heights and paces fall in the chart, in pixels.
import ../rules/schedule { Schedule }
import ../rules/units { Unit, meter }

pub const hills_top = 24.0
pub const hills_bottom = 200.0
pub const pace_top = 238.0
pub const pace_bottom = 410.0
pub const chart_height = 416.0
const left_margin = 44.0
const right_margin = 10.0

// Maps the values from `low` to `high` onto the pixels from `start` to `end`.
pub data Scale { low: Int, high: Int, start: F64, end: F64 } where low < high

pub fn Scale.pixel(self, value: Int) -> F64 {
  (@start + (@end - @start) * F64(value - @low) / F64(@high - @low)).round_to(1)
}

// A pixel that's off the scale gives the value at its nearer end.
pub fn Scale.value(self, pixel: F64) -> Int {
  share = (pixel - @start) / (@end - @start)
  (F64(@low) + share * F64(@high - @low)).round().to_int_clamped(@low, @high)
}

// `count` is the number that a tick is labeled with.
pub data Tick { key count: Int, pixel: F64 }

// The round numbers of some unit that fit on the scale, at least `gap` pixels apart.
fn Scale.ticks(self, unit_size: F64, steps: [Int], gap: F64) -> List<Tick> {
  unit_pixels = (@end - @start).abs() * unit_size / F64(@high - @low)
  step = steps.first_where(size => F64(size) * unit_pixels >= gap) else return []
  first = (F64(@low) / unit_size / F64(step)).ceil().to_int_clamped()
  last = (F64(@high) / unit_size / F64(step)).floor().to_int_clamped()
  List.filled_by(last + 1 - first, i => {
    count = (first + i) * step
    Tick { count, pixel: @pixel((F64(count) * unit_size).to_int_clamped()) }
  })
}

// Faster paces are drawn higher, so the limit is a ceiling.
pub data Frame { distance: Scale, height: Scale, pace: Scale }

pub fn Frame.new(schedule: Schedule, width: F64) -> Frame {
  Frame {
    distance: Scale {
      low: 0,
      high: schedule.plan.length,
      start: left_margin,
      end: width - right_margin,
    },
    height: height_scale(schedule),
    pace: pace_scale(schedule),
  }
}

// There's room to drag a point higher or lower, and a gentle course isn't blown up into mountains.
fn height_scale(schedule: Schedule) -> Scale {
  heights = schedule.plan.profile.outline(0, schedule.plan.length).map(point => Int(point.height))
  (lowest, highest) = extremes(heights)
  range = max(highest - lowest, 100 * meter)
  Scale {
    low: lowest - range / 4,
    high: lowest + range * 9 / 8,
    start: hills_bottom,
    end: hills_top,
  }
}

// There's room to drag a section slower. The limit is included if it's near enough to matter.
fn pace_scale(schedule: Schedule) -> Scale {
  (fastest, slowest) = extremes(schedule.legs.map(leg => schedule.pace_of(leg)))
  range = max(slowest - fastest, fastest / 6)
  var top = fastest
  if schedule.plan.limit is some(limit) and limit > fastest - range { top = min(limit, fastest) }
  Scale {
    low: max(top - range / 6, 0),
    high: slowest + range / 2,
    start: pace_top,
    end: pace_bottom,
  }
}

fn extremes(values: [Int]) -> (Int, Int) {
  (some(least), some(greatest)) = (values.min(), values.max()) else panic("a course is never empty")
  (least, greatest)
}

const round_numbers = [1, 2, 5, 10, 20, 50, 100, 200, 500, 1000, 2000, 5000, 10_000]
const round_seconds = [1, 2, 5, 10, 15, 30, 60, 120, 300, 600, 1800, 3600, 7200, 14_400]

pub fn Frame.distance_ticks(self, unit: Unit) -> List<Tick> {
  @distance.ticks(F64(unit.length), round_numbers, 28.0)
}

pub fn Frame.height_ticks(self, unit: Unit) -> List<Tick> {
  @height.ticks(unit.height_size, round_numbers, 24.0)
}

pub fn Frame.pace_ticks(self, unit: Unit) -> List<Tick> {
  @pace.ticks(F64(unit.pace_step()), round_seconds, 24.0)
}
