// Plans of every size, with any curve and fade, and with points, stops and pins at any millimeter.
// Stet's own generated numbers lean small and would leave a long course bare, so these grow from a
// seed.
import random { Rng }
import ./checkpoints { Checkpoint }
import ./curve { Curve, Style }
import ./fixtures { per_km }
import ./pins { Pin }
import ./plan { Aim, Plan, Stop }
import ./profile { Point }
import ./span { Span }
import ./units { Goal, Position, Unit, kilometer, longest_race, meter, shortest_race }

pub fn random_plan(seed: u64) -> Plan {
  var rng = random.new(seed)
  longest = one_of(edit rng, [5 * kilometer, 50 * kilometer, longest_race])
  length = rng.between(shortest_race, longest)
  var plan = Plan {
    name: "Random",
    unit: one_of(edit rng, Unit.all),
    length,
    aim: one_of(edit rng, Aim.all),
    goal: length * rng.between(30, one_of(edit rng, [900, 900, 6000])) / kilometer,
    flat_pace: rng.between(per_km(180), per_km(900)),
    limit: if rng.below(3) == 0 { none } else { rng.between(per_km(120), per_km(400)) },
    curve: random_curve(edit rng),
  }

  // The hills run from a gentle roll to cliffs that are far past the ends of the curve.
  points = how_many(edit rng)
  relief = min(length / (points + 1) / one_of(edit rng, [4, 20, 200]), 9000 * meter)
  for _ in 0..points {
    height = rng.between(0, relief) - 100 * meter
    _ = plan.profile.add(Point { at: place(edit rng, plan), height })
  }

  for _ in 0..how_many(edit rng) {
    from = place(edit rng, plan)
    span = Span.between(from, min(place(edit rng, plan), from + length / 10)) else continue
    _ = plan.pins.add(Pin { span, pace: rng.between(per_km(300), per_km(900)) })
  }

  for _ in 0..how_many(edit rng) {
    plan.stops.push(Stop { at: place(edit rng, plan), seconds: rng.between(0, 90) })
  }

  has_cutoffs = rng.below(4) == 0
  for i in 0..how_many(edit rng) {
    at = place(edit rng, plan)
    cutoff = if has_cutoffs {
      Goal.of(plan.goal * at / length * rng.between(90, 200) / 100)
    } else {
      none
    }

    _ = plan.checkpoints.add(Checkpoint { name: "Aid {i}", at, cutoff })
  }

  if rng.below(2) == 0 {
    plan.fade = one_of(edit rng, [1, 50, rng.between(1, 50), rng.between(1, 15)])
  }

  plan
}

// Its limit is near both its flat pace and the one that its goal would need on level ground, so its
// descents are often held.
pub fn random_plan_near_its_limit(seed: u64) -> Plan {
  var plan = random_plan(seed), rng = random.new(~seed)
  seconds = rng.between(200, 360)
  plan.flat_pace = per_km(seconds)
  plan.goal =
    plan.length * seconds * (200 + plan.fade) / 200 / kilometer + plan.stopped_by(plan.length)
  plan.limit = plan.flat_pace * rng.between(one_of(edit rng, [850, 970]), 1005) / 1000
  plan
}

fn random_curve(edit rng: Rng) -> Curve {
  var drawn = Curve(one_of(edit rng, Style.all))
  for _ in 0..one_of(edit rng, [0, 2, 20]) {
    change = rng.between(curve.least_change, curve.greatest_change)
    drawn.adjust(rng.below(curve.knot_count), change)
  }

  drawn
}

// Half of these are anywhere, even past the finish. The rest are on or right beside a marker, an
// end of the course, or something that's already on it.
fn place(edit rng: Rng, plan: Plan) -> Position {
  anywhere = rng.between(0, min(plan.length + plan.length / 10, longest_race))
  if rng.below(2) == 0 { return anywhere }

  var landmarks: List<Int> = [0, plan.length, anywhere - anywhere % plan.unit.length]
  if plan.profile.points.last() is some(point) { landmarks.push(point.at) }
  if plan.pins.all.last() is some(pin) { landmarks.push(pin.span.to) }
  if plan.stops.last() is some(stop) { landmarks.push(stop.at) }
  (one_of(edit rng, landmarks) + rng.between(-1, 1)).clamp(0, longest_race)
}

fn how_many(edit rng: Rng) -> Int { rng.between(0, one_of(edit rng, [3, 12, 100])) }
fn one_of<T: Copy>(edit rng: Rng, choices: [T]) -> T { choices[rng.below(choices.size)] }
