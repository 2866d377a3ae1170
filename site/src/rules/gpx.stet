// Reads a course from a GPX file.
import ./earth { Location, distance }
import ./profile { Point, Profile }
import ./thinning { thinned }
import ./units { Height, Position, RaceLength, meter }

// A track carries on from the one before if it starts within this distance of that one's end.
const widest_join = F64(200 * meter)

pub data Course { length: RaceLength, profile: Profile, has_lost_hills: Bool }
pub type GpxError = no_track | separate_tracks | no_elevations | wrong_length

// One point of the track.
data Fix { location: Location, height: Height? }

pub fn read_course(file: Str) -> Course {
  gpx = without_comments_or_cdata(file)
  var fixes = read_tracks(gpx, "trk")
  if fixes.is_empty() { fixes = read_tracks(gpx, "rte") }
  if fixes.size < 2 { fail GpxError.no_track }

  var points = List<Point>(), traveled = 0.0, at: Position = 0
  for i, fix in fixes {
    if i > 0 { traveled += distance(fixes[i - 1].location, fix.location) }
    at = traveled.round().to_int(0, units.longest_race) else fail GpxError.wrong_length
    if fix.height is some(height) { points.push(Point { at, height }) }
  }

  length = RaceLength.of(at) else fail GpxError.wrong_length
  if points.size < 2 { fail GpxError.no_elevations }
  outline = thinned(points)
  Course { length, profile: Profile(outline.points), has_lost_hills: outline.has_lost_hills }
}

// Drops each comment, and turns each CDATA section into plain text, so that any `<` that's left
// starts a tag. Either may hold what looks like the other, so they're read in one pass.
fn without_comments_or_cdata(gpx: Str) -> Text {
  var plain = "", rest: Str = gpx
  loop {
    (before, after) = rest.cut_text("<!")
    plain.add(before)
    rest = after else return plain
    if rest.strip_prefix("--") is some(comment) {
      rest = comment.cut_text("-->").1 else ""
    } else if rest.strip_prefix("[CDATA[") is some(section) {
      (text, following) = section.cut_text("]]>")
      plain.add(text.replace("<", "&lt;"))
      rest = following else ""
    } else {
      plain.add("<!")
    }
  }
}

// A file may hold the stages of one race, which join up, or several races, which don't.
fn read_tracks(gpx: Str, tag: Str) -> List<Fix> {
  var fixes = List<Fix>()
  for track in gpx.split_text("</{tag}>") {
    stage = read_fixes(track, "{tag}pt")
    if (fixes.last(), stage.first()) is (some(end), some(start)) {
      if distance(end.location, start.location) > widest_join { fail GpxError.separate_tracks }
    }

    fixes.append(stage)
  }

  fixes
}

fn read_fixes(track: Str, tag: Str) -> List<Fix> {
  pieces = track.split_text("<{tag}").list()
  pieces[1..].filter_map(piece => read_fix(piece.cut_text("</{tag}").0))
}

// Reads what follows a tag's name, such as ` lat="47.1" lon="8.2"><ele>431</ele>`.
fn read_fix(element: Str) -> Fix? {
  (attributes, some(content)) = element.cut('>') else return none
  location = Location {
    latitude: try read_angle(attributes, "lat"),
    longitude: try read_angle(attributes, "lon"),
  }

  Fix { location, height: if attributes.ends_with("/") { none } else { read_height(content) } }
}

fn read_angle(attributes: Str, name: Str) -> F64? {
  rest = (try attributes.cut_text(name).1).replace("'", "\"")
  degrees = try (try rest.cut('"').1).cut('"').0.trim().to_float()
  if degrees.abs() <= 180.0 { degrees.to_radians() } else { none }
}

fn read_height(content: Str) -> Height? {
  meters = try (try content.cut_text("<ele>").1).cut('<').0.trim().to_float()
  Height.of(try (meters * F64(meter)).round().to_int())
}
