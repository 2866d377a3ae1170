// A slow, plain account of a race, written from README.md. It reads a plan's fields, and uses none
// of the functions or constants that it's there to check. Keep it that way.
import ./plan { Plan }

// One second a kilometer, in the units of a plan's paces.
const second_per_km = 25_146.0

// A stretch with no elevation point, end of a pin or halfway inside it. `slowing` is 1.1 in the
// second half with a fade of 10. Paces are in seconds a kilometer.
data Piece { from: Int, to: Int, cost: F64, slowing: F64, pinned: F64? }

// No unpinned piece is run faster than `floor`, which is 0 if nothing may be held.
pub type Model { plan: Plan, pieces: List<Piece>, flat_pace: F64, floor: F64 }

pub fn Model.new(plan: Plan) -> Model {
  limit = F64(plan.limit else 0) / second_per_km
  var plain = Model { plan, pieces: pieces_of(plan), flat_pace: limit, floor: limit }
  if plan.aim is :flat_pace {
    plain.flat_pace = F64(plan.flat_pace) / second_per_km
    if plain.flat_pace < limit { plain.floor = 0.0 }
    return plain
  }

  // The margin is for the error in adding up floats, since a goal can be just what the limit
  // allows.
  if plain.running_by(plan.length) > time_to_run(plan) + 1e-8 { plain.floor = 0.0 }

  var faster = 60.0, slower = 3600.0
  for _ in 0..60 {
    plain.flat_pace = (faster + slower) / 2.0
    is_early = plain.running_by(plan.length) < time_to_run(plan)
    if is_early { faster = plain.flat_pace } else { slower = plain.flat_pace }
  }

  plain
}

fn Model.is_held(self, piece: Piece) -> Bool {
  piece.pinned is none and @flat_pace * piece.cost * piece.slowing < @floor
}

fn Model.pace(self, piece: Piece) -> F64 {
  if @is_held(piece) { @floor } else { piece.pinned else (@flat_pace * piece.cost * piece.slowing) }
}

pub fn Model.held_length(self) -> Int {
  @pieces.filter(piece => @is_held(piece)).sum(piece => piece.to - piece.from)
}

// The seconds spent running by this place, with no rounding.
fn Model.running_by(self, at: Int) -> F64 {
  var seconds = 0.0
  for piece in @pieces {
    if piece.from < at {
      seconds += @pace(piece) * F64(min(piece.to, at) - piece.from) / 1e6
    }
  }

  seconds
}

// The page rounds its paces up to a whole unit: first the flat pace, which a cost then multiplies
// by 6 at most, and then the slope's. So it may be slower than the model by 7 units, which is 0.11
// seconds in 400 km. In the second half, a fade multiplies the 6 too.
fn Model.faded_rounding(self) -> F64 { 6.0 * F64(@plan.fade) / 100.0 }

// The most seconds that this part of the rounding adds by a place.
fn Model.faded_drift(self, at: Int) -> F64 {
  @faded_rounding() / second_per_km * F64(max(at - @plan.length / 2, 0)) / 1e6
}

// Whether this is the running time to a place, to the nearest second, allowing for that rounding.
pub fn Model.agrees_with(self, seconds: Int, at: Int) -> Bool {
  late = F64(seconds) - @running_by(at)
  -0.500001 < late < 0.500001 + 7.0 / second_per_km * F64(at) / 1e6 + @faded_drift(at)
}

// How long after each cutoff she leaves, with no rounding. Under half a second doesn't show.
fn Model.lateness(self) -> List<F64> {
  var seconds = List<F64>()
  for one in @plan.checkpoints.all {
    if one.cutoff is some(cutoff) and one.at != 0 and one.at <= @plan.length {
      seconds.push(@running_by(one.at) + F64(stopped(@plan, 0, one.at) - cutoff))
    }
  }

  seconds
}

// Whether the plan meets its goal, keeps to its limit and makes its cutoffs. It's none if the
// page's rounding of paces could tip it either way.
pub fn Model.is_in_reach(self) -> Bool? {
  missed_by = if @plan.aim is :goal_time {
    (@running_by(@plan.length) - time_to_run(@plan)).abs()
  } else {
    0.0
  }

  // A held piece is exactly at the limit, so there's no doubt about it.
  to_spare = @pieces
    .filter(piece => not @is_held(piece))
    .map(piece => @pace(piece) * second_per_km - F64(@plan.limit else 0))
  drift = @faded_drift(@plan.length)
  if missed_by > 0.62 + drift { return false }
  if to_spare.any(margin => margin < -7.0 - @faded_rounding()) { return false }
  late = @lateness()
  if late.any(seconds => seconds > 0.500001) { return false }
  if late.any(seconds => seconds >= 0.38 - drift) { return none }
  if missed_by < 0.38 - drift and to_spare.all(margin => margin > 0.0) { true } else { none }
}

fn time_to_run(plan: Plan) -> F64 { F64(plan.goal - stopped(plan, 0, plan.length)) }

// The seconds at stops after one place, up to and including another, but not on the finish line.
pub fn stopped(plan: Plan, from: Int, to: Int) -> Int {
  var seconds = 0
  for stop in plan.stops {
    if from < stop.at <= to and stop.at != plan.length { seconds += stop.seconds }
  }

  seconds
}

// Each whole mile or kilometer, and then the finish.
pub fn markers(plan: Plan) -> List<Int> {
  spacing = if plan.unit is :mi { 1_609_344 } else { 1_000_000 }
  var places = List<Int>()
  while (places.size + 1) * spacing < plan.length { places.push((places.size + 1) * spacing) }
  places + [plan.length]
}

// The name and the place of each row of the checkpoints' table.
pub fn checkpoint_rows(plan: Plan) -> List<(Text, Int)> {
  var rows = List<(Text, Int)>()
  for one in plan.checkpoints.all.sorted_by(one => one.at) {
    if one.at != 0 and one.at <= plan.length { rows.push((one.name, one.at)) }
  }

  if rows.last() is some((_, at)) and at != plan.length { rows.push(("Finish", plan.length)) }
  rows
}

// The places where the pace may change, in order, from the start to the finish.
pub fn corners(plan: Plan) -> List<Int> {
  var places: List<Int> = [0, plan.length / 2, plan.length]
  for point in plan.profile.points { places.push(point.at) }
  for pin in plan.pins.all { places.extend([pin.span.from, pin.span.to]) }
  places.filter(at => at <= plan.length).sorted()
}

fn pieces_of(plan: Plan) -> List<Piece> {
  places = corners(plan)
  var pieces = List<Piece>()
  for i in 1..places.size {
    (from, to) = (places[i - 1], places[i])
    if from == to { continue }
    pin = plan.pins.all.first_where(one => one.span.from <= from and to <= one.span.to)
    pieces.push(Piece {
      from,
      to,
      cost: cost(plan, grade(plan, from, to)),
      slowing: if to <= plan.length / 2 { 1.0 } else { 1.0 + F64(plan.fade) / 100.0 },
      pinned: pin.map(one => F64(one.pace) / second_per_km),
    })
  }

  pieces
}

// In whole hundredths of a percent, rounded toward level.
fn grade(plan: Plan, from: Int, to: Int) -> Int {
  points = plan.profile.points.sorted_by(point => point.at)
  for i in 1..points.size {
    (a, b) = (points[i - 1], points[i])
    if a.at <= from and to <= b.at { return (b.height - a.height) * 10_000 / (b.at - a.at) }
  }

  0
}

// How many times as long as the flat this grade takes, to four decimal places.
fn cost(plan: Plan, grade: Int) -> F64 {
  percents = plan.curve.changes
  var extra = 0
  if grade < -2000 {
    extra = percents[0] * 100 + max(percents[0] - percents[1], 0) * (-2000 - grade) / 5
  } else if grade >= 2000 {
    extra = percents[8] * 100 + max(percents[8] - percents[7], 0) * (grade - 2000) / 5
  }

  for i, knot in [-2000, -1500, -1000, -500, 0, 500, 1000, 1500] {
    if knot <= grade < knot + 500 {
      extra = percents[i] * 100 + (percents[i + 1] - percents[i]) * (grade - knot) / 5
    }
  }

  min(1.0 + F64(extra) / 10_000.0, 6.0)
}
