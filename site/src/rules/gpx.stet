// Reads a course from a GPX file, and thins its thousands of points to the few that give its shape.
import ./profile { Point, Profile }
import ./units { Height, Position, RaceLength, kilometer, meter }

const earth_radius = 6371.0 * F64(kilometer)
const most_points = 40

// Smaller bumps and shorter slopes than these are more likely to be a GPS's noise than hills.
const smallest_bump = 4 * meter
const shortest_slope = 150 * meter

// A track carries on from the one before if it starts within this distance of that one's end.
const widest_join = F64(200 * meter)

pub data Course { length: RaceLength, profile: Profile }
pub type GpxError = no_track | separate_tracks | no_elevations | wrong_length

// One point of the track, in radians.
data Fix { latitude: F64, longitude: F64, height: Height? }

pub fn read_course(file: Str) -> Course {
  gpx = without_comments(file)
  var fixes = read_tracks(gpx, "trk")
  if fixes.is_empty() { fixes = read_tracks(gpx, "rte") }
  if fixes.size < 2 { fail GpxError.no_track }

  var points = List<Point>(), traveled = 0.0, at: Position = 0
  for i, fix in fixes {
    if i > 0 { traveled += distance(fixes[i - 1], fix) }
    at = traveled.round().to_int(0, units.longest_race) else fail GpxError.wrong_length
    if fix.height is some(height) { points.push(Point { at, height }) }
  }

  length = RaceLength.of(at) else fail GpxError.wrong_length
  if points.size < 2 { fail GpxError.no_elevations }
  Course { length, profile: Profile(thinned(points)) }
}

fn without_comments(gpx: Str) -> Text {
  gpx.split_text("-->").list().map(piece => piece.cut_text("<!--").0).join("")
}

// A file may hold the stages of one race, which join up, or several races, which don't.
fn read_tracks(gpx: Str, tag: Str) -> List<Fix> {
  var fixes = List<Fix>()
  for track in gpx.split_text("</{tag}>") {
    stage = read_fixes(track, "{tag}pt")
    if (fixes.last(), stage.first()) is (some(end), some(start)) {
      if distance(end, start) > widest_join { fail GpxError.separate_tracks }
    }

    fixes.append(stage)
  }

  fixes
}

fn read_fixes(track: Str, tag: Str) -> List<Fix> {
  pieces = track.split_text("<{tag}").list()
  pieces[1..].filter_map(piece => read_fix(piece.cut_text("</{tag}").0))
}

// Reads what follows a tag's name, such as ` lat="47.1" lon="8.2"><ele>431</ele>`.
fn read_fix(element: Str) -> Fix? {
  (attributes, some(content)) = element.cut('>') else return none
  Fix {
    latitude: try read_angle(attributes, "lat"),
    longitude: try read_angle(attributes, "lon"),
    height: if attributes.ends_with("/") { none } else { read_height(content) },
  }
}

fn read_angle(attributes: Str, name: Str) -> F64? {
  rest = (try attributes.cut_text(name).1).replace("'", "\"")
  degrees = try (try rest.cut('"').1).cut('"').0.trim().to_float()
  if degrees.abs() <= 180.0 { degrees.to_radians() } else { none }
}

fn read_height(content: Str) -> Height? {
  meters = try (try content.cut_text("<ele>").1).cut('<').0.trim().to_float()
  Height.of(try (meters * F64(meter)).round().to_int())
}

// The haversine formula, for the distance along the ground in millimeters.
fn distance(a: Fix, b: Fix) -> F64 {
  north = ((b.latitude - a.latitude) / 2.0).sin()
  east = ((b.longitude - a.longitude) / 2.0).sin()
  half_chord =
    (north * north + a.latitude.cos() * b.latitude.cos() * east * east).clamp(0.0, 1.0).sqrt()
  2.0 * earth_radius * half_chord.asin()
}

// Starts from the two ends, and keeps adding the point that the outline so far misses by most.
fn thinned(points: [Point]) -> List<Point> {
  var kept: List<Int> = [0, points.size - 1]
  while kept.size < most_points {
    kept.push(worst_missed(points, kept) else break)
    kept.sort()
  }

  kept.map(i => points[i])
}

fn worst_missed(points: [Point], kept: [Int]) -> Int? {
  var worst: Int? = none, worst_miss = smallest_bump
  for gap in 1..kept.size {
    (from, to) = (points[kept[gap - 1]], points[kept[gap]])
    for i in kept[gap - 1]..kept[gap] {
      if not from.at + shortest_slope <= points[i].at <= to.at - shortest_slope { continue }
      miss = (points[i].height - profile.height_between(from, to, points[i].at)).abs()
      if miss > worst_miss { (worst, worst_miss) = (i, miss) }
    }
  }

  worst
}
