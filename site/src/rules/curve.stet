// How much a slope slows or speeds a runner who keeps her effort even.
import json { Json }
import ./units { highest_height, lowest_height }

// A grade is in hundredths of a percent, so 500 climbs 5 m in every 100.
pub const one_percent = 100

// The steepest slope goes from the lowest height to the highest in one millimeter.
const steepest_grade = (highest_height - lowest_height) * 100 * one_percent
pub type Grade = Int where -steepest_grade <= it <= steepest_grade

// A cost multiplies the flat pace, in ten-thousandths, so 11,700 takes 17% longer than the flat.
pub const flat_cost = 10_000
pub const least_cost = flat_cost / 2
pub const greatest_cost = 6 * flat_cost
pub type Cost = Int where least_cost <= it <= greatest_cost

// The percent of extra time that a grade takes. It's negative if that grade saves time.
pub const least_change = -40
pub const greatest_change = 200
pub type Change = Int where least_change <= it <= greatest_change

// The curve has a knot at every 5% of grade from -20% to 20%, and runs straight between them.
pub const knot_count = 9
pub const flat_knot = 4
const knot_spacing = 5 * one_percent
pub type Knot = Int where 0 <= it < knot_count

pub type Curve { pub readonly changes: List<Change> }
  claim @changes.size == knot_count and @changes[flat_knot] == 0

pub Curve is Json

pub table Style | label: Str {
  typical       | "Typical"
  climber       | "Strong climber"
  cautious      | "Careful downhill"
  bold          | "Bold downhill"
}

pub fn Curve.new(style: Style) -> Curve {
  match style {
    :typical => Curve { changes: [8, -6, -12, -9, 0, 17, 46, 85, 130] }
    :climber => Curve { changes: [8, -6, -12, -9, 0, 12, 33, 62, 98] }
    :cautious => Curve { changes: [35, 12, -2, -4, 0, 17, 46, 85, 130] }
    :bold => Curve { changes: [-14, -20, -19, -12, 0, 17, 46, 85, 130] }
  }
}

pub fn knot_grade(knot: Knot) -> Int { (knot - flat_knot) * knot_spacing }

// The flat knot stays where it is, since that's what the others are measured from.
pub fn Curve.adjust(edit self, knot: Knot, change: Int) {
  if knot != flat_knot { @changes[knot] = change.clamp(least_change, greatest_change) }
}

// Past its last knots, the curve goes on rising if it was, and otherwise stays level. So a cliff
// is never quicker than the steepest slope that the runner has described.
pub fn Curve.cost(self, grade: Grade) -> Cost {
  claim if grade == 0 { result == flat_cost }
  claim every knot in 0..knot_count {
    if grade == knot_grade(knot) { result == flat_cost + @changes[knot] * 100 }
  }

  // From one knot to the next, 5% later, it's within a ten-thousandth of the straight line.
  claim every knot in 0..8 {
    past = grade - (knot * 500 - 2000)
    if 0 <= past <= 500 {
      on_line = @changes[knot] * (500 - past) + @changes[knot + 1] * past
      ((result - 10_000) * 5 - on_line).abs() < 5
    }
  }

  claim if grade <= -2000 { result == beyond(@changes[1], @changes[0], -2000 - grade) }
  claim if grade >= 2000 { result == beyond(@changes[7], @changes[8], grade - 2000) }

  left = (grade.floor_div(knot_spacing) + flat_knot).clamp(0, knot_count - 2)
  (from, to) = (@cost_at(left), @cost_at(left + 1))
  on_line = from + (to - from) * (grade - knot_grade(left)) / knot_spacing
  on_line.clamp(min(from, to), greatest_cost)
}

fn Curve.cost_at(self, knot: Knot) -> Cost { flat_cost + @changes[knot] * flat_cost / 100 }

// The cost of a grade that's this far past an end knot, given the changes at the two knots there.
spec fn beyond(inner: Change, outer: Change, past: Int) -> Int {
  min(10_000 + outer * 100 + max(outer - inner, 0) * past / 5, 60_000)
}
