import ./units { kilometer, meter }

fn point(km: Int, meters: Int) -> Point { Point { at: km * kilometer, height: meters * meter } }

// The points are out of order on purpose.
fn hill() -> Profile { Profile([point(5, 40), point(1, 20), point(3, 120)]) }

test "the ground is straight between points, and level beyond them" {
  heights = [0, 1, 2, 3, 4, 5, 9].map(km => hill().height_at(km * kilometer) / meter)
  expect heights == [20, 20, 70, 120, 80, 40, 40]
  expect [0, 1, 2, 3, 5].map(km => hill().grade_at(km * kilometer)) == [0, 500, 500, -400, 0]
}

test "with no points the ground is flat" {
  expect Profile([]).outline(0, kilometer) == [point(0, 0), point(1, 0)]
  expect Profile([]).grade_at(0) == 0
}

test "a summit between two places counts as both gain and loss" {
  expect hill().gain_and_loss(2 * kilometer, 4 * kilometer) == (50 * meter, 40 * meter)
}

test "two points can't share a place" {
  var profile = hill()
  expect not profile.add(point(3, 0))
  expect not profile.move(0, point(3, 0))
  expect profile == hill()
  expect profile.move(2, point(3, 0))
  profile.remove(0)
  expect profile.points == [point(1, 20), point(3, 0)]
}
