import ./fixtures { Sketch, one_hill, pin_km }
import ./model { Model }
import ./plan { Plan, Stop }
import ./profile { Profile }
import ./random_plans { random_plan }
import ./units { kilometer }

fn rows(plan: Plan) -> List<(Int, Int, Int)> {
  splits_of(Schedule(plan)).map(split => (split.running, split.stopped, split.clock))
}

test "the last split is the partial one" {
  expect rows(one_hill())
    == [(300, 0, 300), (351, 0, 651), (273, 0, 924), (300, 26, 1250), (150, 0, 1400)]
}

test "a race that ends on a marker has no empty split, and spreads its odd seconds" {
  plan = Plan { ..one_hill(), length: 3 * kilometer, goal: 1000, profile: Profile([]) }
  expect rows(plan) == [(333, 0, 333), (334, 0, 667), (333, 0, 1000)]
}

test "a stop at a marker counts in the split that ends there" {
  plan = Plan { ..one_hill(), stops: [Stop { at: kilometer, seconds: 26 }] }
  expect rows(plan)[..2] == [(300, 26, 326), (351, 0, 677)]
}

test "each pinned kilometer takes just its pace" {
  var plan = Plan { ..one_hill(), goal: each(1400..1420) }
  expect plan.pins.add(pin_km(1, 3, 333))
  expect rows(plan)[1..3].map(row => row.0) == [333, 333]
}

test "miles and kilometers finish at the same time" (sketch: Sketch) {
  in_miles = rows(Plan { ..sketch.plan(), unit: :mi })
  in_kilometers = rows(Plan { ..sketch.plan(), unit: :km })
  expect in_miles.sum(row => row.0 + row.1) == in_kilometers.sum(row => row.0 + row.1)
}

test "two stops at one place both count, and one just past a marker waits for the next" {
  places: List<Int> = [kilometer + 1, kilometer, kilometer, kilometer - 1, 0, one_hill().length]
  stops = List.filled_by(6, i => Stop { at: places[i], seconds: 1 << i })
  expect rows(Plan { ..one_hill(), stops }).map(row => row.1) == [2 + 4 + 8, 1, 0, 0, 0]
}

test "each split has the plain model's marker, stops and clock" (seed: u64) {
  plan = random_plan(seed)
  (splits, plain) = (splits_of(Schedule(plan)), Model(plan))
  expect splits.map(split => Int(split.span.to)) == model.markers(plan)
  for split in splits {
    (from, to) = (split.span.from, split.span.to)
    expect split.stopped == model.stopped(plan, from, to)
    expect plain.agrees_with(split.clock - model.stopped(plan, 0, to), to)
  }
}
