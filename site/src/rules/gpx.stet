// Reads a course from a GPX file, and thins its thousands of points to the few that give its shape.
import ./profile { Point, Profile, max_points }
import ./units { Height, Position, RaceLength, kilometer, meter }

const earth_radius = 6371.0 * F64(kilometer)

// A track gets more than the usual points only while the ground is further from it than this.
const usual_points = 40
const close_enough = 20 * meter

// Smaller bumps and shorter slopes than these are more likely to be a GPS's noise than hills.
const smallest_bump = 4 * meter
const shortest_slope = 150 * meter

// A track carries on from the one before if it starts within this distance of that one's end.
const widest_join = F64(200 * meter)

pub data Course { length: RaceLength, profile: Profile, has_lost_hills: Bool }
pub type GpxError = no_track | separate_tracks | no_elevations | wrong_length

// One point of the track, in radians.
data Fix { latitude: F64, longitude: F64, height: Height? }

pub fn read_course(file: Str) -> Course {
  gpx = without_comments_or_cdata(file)
  var fixes = read_tracks(gpx, "trk")
  if fixes.is_empty() { fixes = read_tracks(gpx, "rte") }
  if fixes.size < 2 { fail GpxError.no_track }

  var points = List<Point>(), traveled = 0.0, at: Position = 0
  for i, fix in fixes {
    if i > 0 { traveled += distance(fixes[i - 1], fix) }
    at = traveled.round().to_int(0, units.longest_race) else fail GpxError.wrong_length
    if fix.height is some(height) { points.push(Point { at, height }) }
  }

  length = RaceLength.of(at) else fail GpxError.wrong_length
  if points.size < 2 { fail GpxError.no_elevations }
  (outline, has_lost_hills) = thinned(points)
  Course { length, profile: Profile(outline), has_lost_hills }
}

// Drops each comment, and turns each CDATA section into plain text, so that any `<` that's left
// starts a tag. Either may hold what looks like the other, so they're read in one pass.
fn without_comments_or_cdata(gpx: Str) -> Text {
  var plain = "", rest: Str = gpx
  loop {
    (before, after) = rest.cut_text("<!")
    plain.add(before)
    rest = after else return plain
    if rest.strip_prefix("--") is some(comment) {
      rest = comment.cut_text("-->").1 else ""
    } else if rest.strip_prefix("[CDATA[") is some(section) {
      (text, following) = section.cut_text("]]>")
      plain.add(text.replace("<", "&lt;"))
      rest = following else ""
    } else {
      plain.add("<!")
    }
  }
}

// A file may hold the stages of one race, which join up, or several races, which don't.
fn read_tracks(gpx: Str, tag: Str) -> List<Fix> {
  var fixes = List<Fix>()
  for track in gpx.split_text("</{tag}>") {
    stage = read_fixes(track, "{tag}pt")
    if (fixes.last(), stage.first()) is (some(end), some(start)) {
      if distance(end, start) > widest_join { fail GpxError.separate_tracks }
    }

    fixes.append(stage)
  }

  fixes
}

fn read_fixes(track: Str, tag: Str) -> List<Fix> {
  pieces = track.split_text("<{tag}").list()
  pieces[1..].filter_map(piece => read_fix(piece.cut_text("</{tag}").0))
}

// Reads what follows a tag's name, such as ` lat="47.1" lon="8.2"><ele>431</ele>`.
fn read_fix(element: Str) -> Fix? {
  (attributes, some(content)) = element.cut('>') else return none
  Fix {
    latitude: try read_angle(attributes, "lat"),
    longitude: try read_angle(attributes, "lon"),
    height: if attributes.ends_with("/") { none } else { read_height(content) },
  }
}

fn read_angle(attributes: Str, name: Str) -> F64? {
  rest = (try attributes.cut_text(name).1).replace("'", "\"")
  degrees = try (try rest.cut('"').1).cut('"').0.trim().to_float()
  if degrees.abs() <= 180.0 { degrees.to_radians() } else { none }
}

fn read_height(content: Str) -> Height? {
  meters = try (try content.cut_text("<ele>").1).cut('<').0.trim().to_float()
  Height.of(try (meters * F64(meter)).round().to_int())
}

// The haversine formula, for the distance along the ground in millimeters.
fn distance(a: Fix, b: Fix) -> F64 {
  north = ((b.latitude - a.latitude) / 2.0).sin()
  east = ((b.longitude - a.longitude) / 2.0).sin()
  half_chord =
    (north * north + a.latitude.cos() * b.latitude.cos() * east * east).clamp(0.0, 1.0).sqrt()
  2.0 * earth_radius * half_chord.asin()
}

// Starts from the two ends, and keeps adding the point that the outline so far misses by most. It
// also says whether it ran out of room before it was close enough.
fn thinned(points: [Point]) -> (List<Point>, Bool) {
  var kept: List<Int> = [0, points.size - 1]
  while kept.size < usual_points {
    kept.push(worst_missed(points, kept, smallest_bump, _ => false) else break)
    kept.sort()
  }

  is_on_long_slope = on_long_slopes(points)
  while worst_missed(points, kept, close_enough, i => is_on_long_slope[i]) is some(missed) {
    if kept.size == max_points { return (kept.map(i => points[i]), true) }
    kept.push(missed)
    kept.sort()
  }

  (kept.map(i => points[i]), false)
}

// A point that's near a kept one would make a short slope, so it's passed over unless `is_sure`.
fn worst_missed(points: [Point], kept: [Int], tolerance: Int, is_sure: fn(Int) -> Bool) -> Int? {
  var worst: Int? = none, worst_miss = tolerance
  for gap in 1..kept.size {
    (from, to) = (points[kept[gap - 1]], points[kept[gap]])
    for i in kept[gap - 1]..kept[gap] {
      margin = if is_sure(i) { 1 } else { shortest_slope }
      if not from.at + margin <= points[i].at <= to.at - margin { continue }
      miss = (points[i].height - profile.height_between(from, to, points[i].at)).abs()
      if miss > worst_miss { (worst, worst_miss) = (i, miss) }
    }
  }

  worst
}

// Whether each point is on a stretch that rises, falls or stays level for too long to be noise.
fn on_long_slopes(points: [Point]) -> List<Bool> {
  var is_on_one = List.filled(points.size, false), start = 0
  for end in 1..points.size {
    if end + 1 < points.size and direction(points, end) == direction(points, end + 1) { continue }
    if points[end].at - points[start].at >= shortest_slope { is_on_one[start..end + 1].fill(true) }
    start = end
  }

  is_on_one
}

fn direction(points: [Point], to: Int) -> Int {
  (points[to].height - points[to - 1].height).clamp(-1, 1)
}
