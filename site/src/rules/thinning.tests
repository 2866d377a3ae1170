// Each track is read from a file, as it is on the page.
import random
import ./fixtures { evenly_spaced, gpx_track, hills }
import ./gpx { read_course }
import ./profile { Profile }
import ./units { Height }

test "a hill is thinned to its feet and its summit, without the noise" {
  heights = List.filled_by(41, i => 300 - 5 * (i - 20).abs() + i % 2 * 2)
  course = read_course(gpx_track(evenly_spaced(heights)))
  expect course.length / meter == 4447
  expect course.profile.points.map(point => (point.at / meter, point.height / meter))
    == [(0, 200), (2223, 300), (4447, 200)]
}

test "a long, rough track keeps only so many points" {
  course = read_course(gpx_track(evenly_spaced(List.filled_by(3000, i => i * i % 97))))
  expect course.profile.points.size == 100 and course.has_lost_hills
}

// The corners of up to 200 slopes, from gentle to steep. In half the courses, some are under 150 m.
fn random_corners(seed: u64) -> List<Point> {
  var rng = random.new(seed), corners: List<Point> = [Point { at: 0, height: 4000 * meter }]
  (steepest, has_short_ones) = ([2, 10, 40][rng.below(3)], rng.below(2) == 0)
  for _ in 0..rng.between(2, 200) {
    is_short = has_short_ones and corners.size != 2 and rng.below(4) == 0
    run = if is_short { rng.between(10, 149) } else { rng.between(151, [300, 2000][rng.below(2)]) }
    last = corners[corners.size - 1]
    height =
      Height.of(last.height + run * meter * rng.between(-steepest, steepest) / 100) else break
    corners.push(Point { at: last.at + run * meter, height })
  }

  corners
}

// The corners, and points this far apart on the slopes between them.
fn recorded(corners: [Point], spacing: Int) -> List<Point> {
  var points: List<Point> = [corners[0]]
  for i in 1..corners.size {
    (from, to) = (corners[i - 1], corners[i])
    for at in (from.at + spacing)..to.at by spacing {
      height = from.height + (to.height - from.height) * (at - from.at) / (to.at - from.at)
      points.push(Point { at, height })
    }

    points.push(to)
  }

  points
}

// How far the ground ever is from the true course, on the slopes that are at least 150 m long.
fn greatest_error(ground: Profile, corners: [Point]) -> Int {
  var greatest = 0
  for i in 1..corners.size {
    if corners[i].at - corners[i - 1].at < 150 * meter { continue }
    for point in recorded(corners[i - 1..i + 1], 100 * meter) {
      greatest = max(greatest, (ground.height_at(point.at) - point.height).abs())
    }
  }

  greatest
}

test "the ground is within 20 m of any track, or has 100 points and says so" (seed: u64) {
  corners = random_corners(seed)
  spacing = [40, 130, 2000][Int(seed % 3)] * meter
  course = read_course(gpx_track(recorded(corners, spacing)))
  if course.has_lost_hills {
    expect course.profile.points.size == 100
    expect corners.any(one => (course.profile.height_at(one.at) - one.height).abs() > 20 * meter)
  } else {
    expect greatest_error(course.profile, corners) <= 20 * meter
  }
}

test "more than 40 points are kept only for hills of more than 20 m, and 100 may be just enough" {
  (corners, hill, points, has_lost_hills) =
    each((61, 20, 40, false), (61, 40, 61, false), (100, 200, 100, false), (101, 200, 100, true))
  track = hills(List.filled_by(corners, i => (i * 1000, i % 2 * hill)))
  course = read_course(gpx_track(track))
  expect (course.profile.points.size, course.has_lost_hills) == (points, has_lost_hills)
}

test "a GPS's jitter isn't taken for hills that need more points" {
  course = read_course(gpx_track(hills(List.filled_by(500, i => (i * 10, i % 2 * 30)))))
  expect course.profile.points.size < 40 and not course.has_lost_hills
}
